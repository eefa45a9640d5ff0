// Proves that a mistyped pole height never moves a find sideways.
part of review

// Where the find lay, seen from above, if the tripod stood as this bump left it.
spec fn Find.spot_after(self, bump: Bump?) -> Spot {
  if bump is some(moved) { moved.to.locate(@shot.reading) } else { @logged.spot }
}

spec fn Find.best_spot(self) -> Spot { (@proposal?.point else @logged).spot }

spec fn Find.is_placed_by(self, before: Footing, after: Footing?) -> Bool {
  opaque
  identical(@best_spot(), @spot_after((after else before).latest_possible_bump()))
    and if @fallback is some(point) { identical(point.spot, @spot_after(before.bump)) }
}

spec fn Find.has_same_spots(self, other: Find) -> Bool {
  identical(@logged.spot, other.logged.spot)
    and identical(@best_spot(), other.best_spot())
    and if @fallback is some(mine) and other.fallback is some(theirs) {
      identical(mine.spot, theirs.spot)
    }
}

// Whatever heights are typed, each find gets the same east and north, with or without bumps.
pub proof fn heights_move_no_find_sideways(a: Setup, b: Setup, tolerance: Tolerance) {
  require a.has_same_plan(b)
  require review(a, tolerance) returns _, review(b, tolerance) returns _
  claim every at, finds in review(a, tolerance).finds {
    every index, find in finds { find.has_same_spots(review(b, tolerance).finds[at][index]) }
  }

  movement.heights_are_ignored(a, b, tolerance)
  ours = review(a, tolerance)
  theirs = review(b, tolerance)
  prove identical(a.logged_pose(), b.logged_pose())
  prove every at, check in ours.checks { identical(check.footing, theirs.checks[at].footing) }
  prove every at, finds in ours.finds {
    every index, find in finds { find.has_same_spots(theirs.finds[at][index]) }
  } by {
    prove a.stretches[at].has_same_plan(b.stretches[at])
    other = theirs.finds[at][index]
    prove identical(find.shot.reading, other.shot.reading)
    prove identical(find.logged.spot, other.logged.spot)
    prove find.is_placed_by(ours.checks[at].footing, ours.checks.get(at + 1)?.footing)
    prove other.is_placed_by(ours.checks[at].footing, ours.checks.get(at + 1)?.footing)
  }
}
