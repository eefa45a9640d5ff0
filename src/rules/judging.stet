// Says what the checks may make of a find, for the claims in review.stet.
part of review

// A good check lands on its marker with no correction, from a settled station.
pub spec fn lands_on_marker(setup: Setup, sighting: Sighting, tolerance: Tolerance) -> Bool {
  landed = setup.logged_point(sighting.shot)
  setup.is_settled()
    and millimetres(landed.spot.distance_to(sighting.marker.spot)) <= tolerance
    and -tolerance <= millimetres(landed.elevation - sighting.marker.elevation) <= tolerance
}

spec fn is_good_check(setup: Setup, at: Int, tolerance: Tolerance) -> Bool {
  0 <= at < setup.stretches.size and lands_on_marker(setup, setup.stretches[at].sighting, tolerance)
}

// Whether a check lands on its marker sideways, at half this shot's distance or more.
spec fn shows_direction(setup: Setup, at: Int, shot: Shot, tolerance: Tolerance) -> Bool {
  sight = Sight.of(setup.stretches[at].sighting)
  miss(setup.logged_pose(), sight) <= tolerance
    and shot.reading.range() <= 2 * sight.reading.range()
}

spec fn Find.is_left_alone(self) -> Bool { @proposal is none and @status() != :doubtful }

spec fn Find.is_unsettled(self) -> Bool {
  @status() == :doubtful
    and @caveat == :doubt(:fixes_disagree)
    and @proposal is none
    and @fallback is none
}

spec fn Find.keeps_its_spot(self) -> Bool {
  if @proposal is some(proposal) { identical(proposal.point.spot, @logged.spot) }
}

spec fn Check.is_undisturbed(self) -> Bool {
  @is_good and @footing.is_undisturbed() and @level.is_undisturbed()
}

// What a pair of checks says about each find between them.
spec fn Find.follows_from(self, before: Check, after: Check?) -> Bool {
  (if before.is_good and after is some(next) and not next.is_good { @status() == :doubtful })
    and (if @status() == :good { after is some(next) and next.is_good })
    and (if before.is_undisturbed() and (after else before).is_undisturbed() { @is_left_alone() })
    and (if (after else before).footing.latest_possible_bump() is none { @keeps_its_spot() })
}

spec fn Find.is_covered_by(self, after: Check?) -> Bool {
  if @status() == :good {
    after is some(next)
      and next.footing.bump is none
      and next.steady_range is some(range)
      and @shot.reading.range() <= 2 * range
  }
}

spec fn Find.is_flagged_if_far(self, setup: Setup) -> Bool {
  if setup.is_far_from_fixes(@best_spot()) { @caveat is not none and @status() != :good }
}

spec fn Find.is_doubted_by(self, before: Footing, after: Footing?) -> Bool {
  opaque
  is_clear = before.finding is :steady | :bumped and (after?.finding else :steady) == :steady
  (is_clear or @status() == :doubtful)
    and identical(@proposal?.bump, (after else before).latest_possible_bump())
}

// Where the find lay, seen from above, if the tripod stood as this bump left it.
spec fn Find.spot_after(self, bump: Bump?) -> Spot {
  if bump is some(moved) { moved.to.locate(@shot.reading) } else { @logged.spot }
}

spec fn Find.best_spot(self) -> Spot { (@proposal?.point else @logged).spot }

spec fn Find.is_located_by(self, before: Footing, after: Footing?) -> Bool {
  opaque
  identical(@best_spot(), @spot_after((after else before).latest_possible_bump()))
    and if @fallback is some(point) { identical(point.spot, @spot_after(before.bump)) }
}
