// Proves that a mistyped pole height never moves a find sideways.
part of review

spec fn Find.has_same_spots(self, other: Find) -> Bool {
  opaque
  identical(@logged.spot, other.logged.spot)
    and identical(@best_spot(), other.best_spot())
    and if @fallback is some(mine) and other.fallback is some(theirs) {
      identical(mine.spot, theirs.spot)
    }
}

// Whatever heights are typed, each find gets the same east and north, with or without bumps. A
// height can unsettle a free station, though, and then its finds get no proposal.
pub proof fn heights_move_no_find_sideways(
  a: Setup,
  b: Setup,
  tolerance: Tolerance,
  at: Int,
  index: Int,
) {
  require a.has_same_plan(b)
  require 0 <= at < a.stretches.size, 0 <= index < a.stretches[at].finds.size
  require review(a, tolerance) returns _, review(b, tolerance) returns _

  spec ours = review(a, tolerance).finds[at][index]
  spec theirs = review(b, tolerance).finds[at][index]
  claim identical(ours.logged.spot, theirs.logged.spot)
  claim if a.is_settled() and b.is_settled() { ours.has_same_spots(theirs) }

  prove a.stretches[at].has_same_plan(b.stretches[at])
  prove identical(a.logged_pose(), b.logged_pose())
  located_by_footings(a, tolerance, at, index)
  located_by_footings(b, tolerance, at, index)
  if a.is_settled() and b.is_settled() {
    movement.heights_are_ignored(a, b, tolerance)
    footings = movement.follow(a, tolerance)
    located_alike(ours, theirs, footings[at], footings.get(at + 1))
  }
}

proof fn located_by_footings(setup: Setup, tolerance: Tolerance, at: Int, index: Int) {
  require 0 <= at < setup.stretches.size, 0 <= index < setup.stretches[at].finds.size
  require review(setup, tolerance) returns _

  spec find = review(setup, tolerance).finds[at][index]
  spec footings = movement.follow(setup, tolerance)
  claim identical(find.shot.reading, setup.stretches[at].finds[index].reading)
  claim identical(find.logged.spot, setup.logged_pose().locate(find.shot.reading))
  claim if setup.is_settled() { find.is_located_by(footings[at], footings.get(at + 1)) }
}

proof fn located_alike(a: Find, b: Find, before: Footing, after: Footing?) {
  require identical(a.shot.reading, b.shot.reading), identical(a.logged.spot, b.logged.spot)
  require a.is_located_by(before, after), b.is_located_by(before, after)
  claim a.has_same_spots(b)
}
