// Follows the tripod through one setup, as seen from above. No pole height has any effect here, so
// a check that misses sideways is never blamed on the pole.
import ./bumps { Bump }
import ./geometry { Pose, millimetres }
import ./setups { Setup }
import ./sights { Sight, Tolerance, all_fit, miss }
import ./trail { Finding }

// `bump` is the latest one that's known to have happened by this check. `suspected` is the next
// one, if this check couldn't have shown it.
pub data Footing { finding: Finding, bump: Bump?, suspected: Bump? = none }

pub fn Footing.latest_possible_bump(self) -> Bump? { @suspected else @bump }

pub spec fn every_check_fits(setup: Setup, tolerance: Tolerance) -> Bool {
  every stretch in setup.stretches {
    sighting = stretch.sighting
    landed = setup.logged_point(sighting.shot).spot
    millimetres(landed.distance_to(sighting.marker.spot)) <= tolerance
  }
}

pub spec fn Footing.is_undisturbed(self) -> Bool {
  @finding == :steady and @latest_possible_bump() is none
}

pub spec fn pose_after(bump: Bump?, logged: Pose) -> Pose { bump?.to else logged }

// A check passes if it lands on its marker from the tripod's position so far, and fails only if it
// doesn't. Only a bump changes that position.
pub spec fn Footing.is_true_of(
  self,
  sight: Sight,
  earlier: Bump?,
  logged: Pose,
  tolerance: Tolerance,
) -> Bool {
  fits = miss(pose_after(earlier, logged), sight) <= tolerance
  match @finding {
    :steady => fits and identical(@bump, earlier) and @suspected is none
    :inconclusive => fits and identical(@bump, earlier)
    :stray | :unexplained | :suspect => not fits and identical(@bump, earlier)
    :bumped => not fits and @bump is not none
  }
}

// A check that misses a suspect marker is put down to that marker, and so never shows a bump.
pub spec fn Footing.blames_marker_if(self, is_suspect: Bool) -> Bool {
  (@finding == :suspect) == (is_suspect and @finding is not :steady | :inconclusive)
}

// Whether this check may have been taken after the bump.
pub spec fn Footing.may_follow(self, bump: Bump, sight: Sight, tolerance: Tolerance) -> Bool {
  @finding.is_off_marker() or miss(bump.to, sight) <= tolerance
}

// No check is left steady if the bump that shows at `bad` may have come before it.
pub spec fn casts_doubt(
  bump: Bump,
  bad: Int,
  footings: [Footing],
  sights: [Sight],
  tolerance: Tolerance,
) -> Bool {
  bad <= footings.size <= sights.size and every at in 1..bad {
    if footings[at].finding == :steady {
      any later in at..bad {
        not footings[later].may_follow(bump, sights[later], tolerance)
      }
    }
  }
}

pub spec fn doubt_reaches_back(footings: [Footing], sights: [Sight], tolerance: Tolerance) -> Bool {
  every bad, footing in footings {
    if footing.finding == :bumped and footing.bump is some(bump) {
      casts_doubt(bump, bad, footings, sights, tolerance)
    }
  }
}

// Returns a footing for each of the setup's sightings, starting with the backsight.
pub fn follow(setup: Setup, tolerance: Tolerance) -> List<Footing> {
  claim result.size == setup.stretches.size
  claim if every_check_fits(setup, tolerance) {
    every footing in result { footing.is_undisturbed() }
  }

  claim every at, footing in result {
    sight = Sight.of(setup.stretches[at].sighting)
    footing.is_true_of(sight, result.get(at - 1)?.bump, setup.logged_pose(), tolerance)
  }

  claim doubt_reaches_back(result, sights_of(setup), tolerance)

  claim every at, footing in result {
    footing.blames_marker_if(setup.suspects(setup.stretches[at].sighting))
  }

  sights = sights_of(setup)
  prove if every_check_fits(setup, tolerance) { all_fit(setup.logged_pose(), sights, tolerance) }
  track(setup.logged_pose(), sights, tolerance)
}

pub proof fn heights_are_ignored(a: Setup, b: Setup, tolerance: Tolerance) {
  require a.has_same_plan(b)
  claim identical(follow(a, tolerance), follow(b, tolerance))

  prove identical(sights_of(a), sights_of(b))
  prove identical(a.logged_pose(), b.logged_pose())
}

pub fn sights_of(setup: Setup) -> List<Sight> {
  claim result.size == setup.stretches.size
  claim every at, sight in result {
    sighting = setup.stretches[at].sighting
    identical(sight, Sight.of(sighting, setup.suspects(sighting)))
  }

  setup.stretches.map(stretch => Sight.of(stretch.sighting, setup.suspects(stretch.sighting)))
}

// The trail chooses the bumps, and this then measures every check again. A second marker can move a
// bump's position after the trail has seen a check, and only the final position counts. It also
// means that what's proved of each footing holds whichever bumps the trail chose.
fn track(logged: Pose, sights: [Sight], tolerance: Tolerance) -> List<Footing> {
  claim result.size == sights.size
  claim if all_fit(logged, sights, tolerance) {
    every footing in result { footing.is_undisturbed() }
  }

  claim every at, footing in result {
    footing.is_true_of(sights[at], result.get(at - 1)?.bump, logged, tolerance)
  }

  claim doubt_reaches_back(result, sights, tolerance)
  claim every at, footing in result { footing.blames_marker_if(sights[at].is_suspect) }

  var footings = List<Footing>(), latest: Bump? = none
  for at, draft in trail.drafts(logged, sights, tolerance) {
    invariant footings.size == at and identical(latest, footings.last()?.bump)
    invariant doubt_reaches_back(footings, sights, tolerance)

    if miss(latest?.to else logged, sights[at]) <= tolerance {
      finding: Finding = if draft.finding == :steady { :steady } else { :inconclusive }
      footings.push(Footing { finding, bump: latest })
    } else if sights[at].is_suspect {
      footings.push(Footing { finding: :suspect, bump: latest })
    } else if draft.bump is some(bump) {
      doubt_earlier_checks(edit footings, sights, bump, tolerance)
      footings.push(Footing { finding: :bumped, bump })
      latest = bump
    } else {
      finding: Finding = if draft.finding == :stray { :stray } else { :unexplained }
      footings.push(Footing { finding, bump: latest })
    }
  }

  footings
}

// Whether the check at `later` finds the tripod steady, where it stood at `start`.
pub spec fn is_steady_since(footings: [Footing], start: Int, later: Int) -> Bool {
  0 <= start <= later < footings.size
    and footings[later].finding == :steady
    and identical(footings[later].bump, footings[start].bump)
}

// For each check, which of the steady ones from there until the next bump has the farthest marker.
pub fn farthest_steady_checks(footings: [Footing], sights: [Sight]) -> List<Int?> {
  require footings.size == sights.size
  proved require every at in 1..footings.size {
    footings[at].finding == :bumped or identical(footings[at].bump, footings[at - 1].bump)
  }

  claim result.size == sights.size
  claim every at, found in result {
    if found is some(later) { is_steady_since(footings, at, later) }
  }

  var checks: List<Int?> = List.filled(sights.size, none), farthest: Int? = none
  for at in reverse 0..sights.size {
    invariant if farthest is some(later) {
      is_steady_since(footings, at, later) and footings[at].finding != :bumped
    }

    is_nearer =
      farthest is some(later) and sights[at].reading.range() < sights[later].reading.range()
    if footings[at].finding == :steady and not is_nearer { farthest = at }
    if footings[at].finding == :bumped { farthest = none }
    checks[at] = farthest
  }

  checks
}

// The bump may have come before any of the checks since the last one that doesn't fit it. A check
// that's off its marker says nothing either way. The bump can't have come before the backsight.
fn doubt_earlier_checks(
  edit footings: List<Footing>,
  sights: [Sight],
  bump: Bump,
  tolerance: Tolerance,
) {
  require footings.size <= sights.size
  claim footings.size == old footings.size
  claim every at, footing in footings {
    identical(footing, (old footings)[at])
      or identical(footing, (old footings)[at].suspecting(bump))
  }

  claim casts_doubt(bump, footings.size, footings, sights, tolerance)

  for at in reverse 1..footings.size {
    if not footings[at].finding.is_off_marker() and miss(bump.to, sights[at]) > tolerance { return }

    footings[at] = footings[at].suspecting(bump)
  }
}

fn Footing.suspecting(self, bump: Bump) -> Footing {
  if @finding == :bumped { return self }
  finding = if @finding == :steady { Finding.inconclusive } else { @finding }
  Footing { ..self, finding, suspected: @suspected else bump }
}
