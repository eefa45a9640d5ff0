// Follows the tripod through one setup, as seen from above. No pole height has any effect here, so
// a check that misses sideways is never blamed on the pole.
import ./geometry { Pose, Reading, Spot, aim_and_slide, millimetres, resect }
import ./setups { Setup }
import ./survey_log { Sighting }

// How many millimetres a good check may miss its marker by.
pub type Tolerance = Int where it >= 1, "should be at least 1 mm"

// A bump shifts a standing tripod by no more than this many millimetres. Beyond that, it was
// carried, or the log names the wrong marker, and a correction would only hide the mistake.
pub const largest_bump = 200

// One marker alone shows a turn of no more than this many degrees. Beyond that, the log may just as
// well name the wrong one of two markers that are equally far away.
const largest_unconfirmed_turn = 10.0

// A sighting with no heights in it.
pub data Sight { reading: Reading, marker: Spot }

pub fn Sight.of(sighting: Sighting) -> Sight {
  Sight { reading: sighting.shot.reading, marker: sighting.marker.spot }
}

pub type Finding =
  | steady        // The check fits the tripod's position so far.
  | inconclusive  // It fits that, but it also fits the position that a bad check suggests.
  | bumped        // It's the first to show a new position.
  | stray         // It misses, but a later check fits the earlier position again.
  | unexplained   // It misses by more than a bump would.

// Whether the pole may have stood somewhere else than on the marker that the log names.
pub fn Finding.is_off_marker(self) -> Bool { self is :stray | :unexplained }

// The tripod's position before and after a bump. With no second marker, a sideways slide looks just
// like a turn, and is taken for one. `reach` is how many metres away the farthest marker that
// confirms the new position is.
pub data Bump { from: Pose, to: Pose, has_second_marker: Bool, reach: F64 }

// `bump` is the latest one that's known to have happened by this check. `suspected` is the next
// one, if this check couldn't have shown it.
pub data Footing { finding: Finding, bump: Bump?, suspected: Bump? = none }

pub fn Footing.latest_possible_bump(self) -> Bump? { @suspected else @bump }

// The checks before `end` that agree on one new position.
data Episode { bump: Bump, end: Int, is_undone: Bool }

pub spec fn every_check_fits(setup: Setup, tolerance: Tolerance) -> Bool {
  every stretch in setup.stretches {
    sighting = stretch.sighting
    landed = setup.logged_point(sighting.shot).spot
    millimetres(landed.distance_to(sighting.marker.spot)) <= tolerance
  }
}

pub spec fn Footing.is_undisturbed(self) -> Bool {
  @finding == :steady and @latest_possible_bump() is none
}

spec fn all_fit(pose: Pose, sights: [Sight], tolerance: Tolerance) -> Bool {
  every sight in sights { miss(pose, sight) <= tolerance }
}

pub spec fn pose_after(bump: Bump?, logged: Pose) -> Pose { bump?.to else logged }

// A check passes if it lands on its marker from the tripod's position so far, and fails only if it
// doesn't. Only a bump changes that position.
pub spec fn Footing.is_true_of(
  self,
  sight: Sight,
  earlier: Bump?,
  logged: Pose,
  tolerance: Tolerance,
) -> Bool {
  fits = miss(pose_after(earlier, logged), sight) <= tolerance
  match @finding {
    :steady => fits and identical(@bump, earlier) and @suspected is none
    :inconclusive => fits and identical(@bump, earlier)
    :stray | :unexplained => not fits and identical(@bump, earlier)
    :bumped => not fits and @bump is not none
  }
}

// Whether this check may have been taken after the bump.
pub spec fn Bump.may_precede(self, footing: Footing, sight: Sight, tolerance: Tolerance) -> Bool {
  footing.finding.is_off_marker() or miss(@to, sight) <= tolerance
}

// No check is left steady if the bump that shows at `bad` may have come before it.
pub spec fn Bump.casts_doubt(
  self,
  bad: Int,
  footings: [Footing],
  sights: [Sight],
  tolerance: Tolerance,
) -> Bool {
  bad <= footings.size <= sights.size and every at in 1..bad {
    if footings[at].finding == :steady {
      any later in at..bad { not @may_precede(footings[later], sights[later], tolerance) }
    }
  }
}

pub spec fn doubt_reaches_back(footings: [Footing], sights: [Sight], tolerance: Tolerance) -> Bool {
  every bad, footing in footings {
    if footing.finding == :bumped and footing.bump is some(bump) {
      bump.casts_doubt(bad, footings, sights, tolerance)
    }
  }
}

// Returns a footing for each of the setup's sightings, starting with the backsight.
pub fn follow(setup: Setup, tolerance: Tolerance) -> List<Footing> {
  claim result.size == setup.stretches.size
  claim if every_check_fits(setup, tolerance) {
    every footing in result { footing.is_undisturbed() }
  }

  claim every at, footing in result {
    sight = Sight.of(setup.stretches[at].sighting)
    footing.is_true_of(sight, result.get(at - 1)?.bump, setup.logged_pose(), tolerance)
  }

  claim doubt_reaches_back(result, sights_of(setup), tolerance)

  sights = sights_of(setup)
  prove if every_check_fits(setup, tolerance) { all_fit(setup.logged_pose(), sights, tolerance) }
  track(setup.logged_pose(), sights, tolerance)
}

pub proof fn heights_are_ignored(a: Setup, b: Setup, tolerance: Tolerance) {
  require a.has_same_plan(b)
  claim identical(follow(a, tolerance), follow(b, tolerance))

  prove identical(sights_of(a), sights_of(b))
  prove identical(a.logged_pose(), b.logged_pose())
}

pub fn sights_of(setup: Setup) -> List<Sight> {
  claim result.size == setup.stretches.size
  claim every at, sight in result { identical(sight, Sight.of(setup.stretches[at].sighting)) }

  setup.stretches.map(stretch => Sight.of(stretch.sighting))
}

fn track(logged: Pose, sights: [Sight], tolerance: Tolerance) -> List<Footing> {
  claim result.size == sights.size
  claim if all_fit(logged, sights, tolerance) {
    every footing in result { footing.is_undisturbed() }
  }

  claim every at, footing in result {
    footing.is_true_of(sights[at], result.get(at - 1)?.bump, logged, tolerance)
  }

  claim doubt_reaches_back(result, sights, tolerance)

  var footings = List<Footing>(), pose = logged, latest: Bump? = none
  while footings.size < sights.size {
    invariant footings.size <= sights.size

    invariant identical(latest, footings.last()?.bump)
      and identical(pose, pose_after(latest, logged))

    invariant doubt_reaches_back(footings, sights, tolerance)

    start = footings.size
    if miss(pose, sights[start]) <= tolerance {
      footings.push(Footing { finding: :steady, bump: latest })
      continue
    }

    episode = gather(sights, start, pose, tolerance)
    bump = episode.bump
    if episode.is_undone or not bump.is_credible(sights[start]) {
      failed: Finding = if episode.is_undone { :stray } else { :unexplained }
      for sight in sights[start..episode.end] {
        finding = if miss(pose, sight) <= tolerance { Finding.inconclusive } else { failed }
        footings.push(Footing { finding, bump: latest })
      }
    } else {
      doubt_earlier_checks(edit footings, sights, bump, tolerance)
      footings.push(Footing { finding: :bumped, bump })
      footings.grow_to(episode.end, Footing { finding: :steady, bump })
      pose = bump.to
      latest = bump
    }
  }

  footings
}

// Whether the check at `later` finds the tripod steady, where it stood at `start`.
pub spec fn is_steady_since(footings: [Footing], start: Int, later: Int) -> Bool {
  0 <= start <= later < footings.size
    and footings[later].finding == :steady
    and identical(footings[later].bump, footings[start].bump)
}

// For each check, which of the steady ones from there until the next bump has the farthest marker.
pub fn farthest_steady_checks(footings: [Footing], sights: [Sight]) -> List<Int?> {
  require footings.size == sights.size
  proved require every at in 1..footings.size {
    footings[at].finding == :bumped or identical(footings[at].bump, footings[at - 1].bump)
  }

  claim result.size == sights.size
  claim every at, found in result {
    if found is some(later) { is_steady_since(footings, at, later) }
  }

  var checks: List<Int?> = List.filled(sights.size, none), farthest: Int? = none
  for at in reverse 0..sights.size {
    invariant if farthest is some(later) {
      is_steady_since(footings, at, later) and footings[at].finding != :bumped
    }

    is_nearer =
      farthest is some(later) and sights[at].reading.range() < sights[later].reading.range()
    if footings[at].finding == :steady and not is_nearer { farthest = at }
    if footings[at].finding == :bumped { farthest = none }
    checks[at] = farthest
  }

  checks
}

// How far a sight lands from its marker, in millimetres.
pub fn miss(pose: Pose, sight: Sight) -> Int {
  millimetres(pose.locate(sight.reading).distance_to(sight.marker))
}

pub fn Bump.slide(self) -> Int { millimetres(@from.spot.distance_to(@to.spot)) }

// Whether a bump, and not a mistake in the log, is what made the check `first` miss.
fn Bump.is_credible(self, first: Sight) -> Bool {
  if @slide() > largest_bump { return false }

  // On a near marker, a slide can look like a large turn.
  if @has_second_marker or miss(@from, first) <= largest_bump { return true }
  @from.turn_to(@to).abs().to_degrees() <= largest_unconfirmed_turn
}

// An error in the fitted direction grows with distance, so a fit isn't trusted far past its
// markers.
pub fn Bump.covers(self, spot: Spot) -> Bool { @to.spot.distance_to(spot) <= 2.0 * @reach }

// Fits a new position to the bad check at `start`, and tries it on the checks that follow.
fn gather(sights: [Sight], start: Int, from: Pose, tolerance: Tolerance) -> Episode {
  claim start < result.end <= sights.size
  claim every at in start + 1..result.end { miss(result.bump.to, sights[at]) <= tolerance }

  first = sights[start]
  to = aim_and_slide(from.spot, first.reading, first.marker)
  reach = to.spot.distance_to(first.marker)
  var bump = Bump { from, to, has_second_marker: false, reach }
  for at in start + 1..sights.size {
    // A second marker only changes the position if the checks so far fit the new one too.
    invariant every done in start + 1..at { miss(bump.to, sights[done]) <= tolerance }

    next = sights[at]
    if rules_out(next, bump, tolerance) { return Episode { bump, end: at, is_undone: true } }
    is_second_marker = not bump.has_second_marker and are_well_apart(first, next, from)
    if is_second_marker and fit_to_ends(sights[start..at + 1], tolerance) is some(pose) {
      bump.to = pose
    }

    if miss(bump.to, next) > tolerance { return Episode { bump, end: at, is_undone: false } }
    if is_second_marker { bump.has_second_marker = true }
    bump.reach = max(bump.reach, bump.to.spot.distance_to(next.marker))
  }

  Episode { bump, end: sights.size, is_undone: false }
}

// Whether a check shows that the tripod stood as it did before the bump. One that's about as near
// to both positions shows nothing, as when a slight turn is checked on a marker close by.
fn rules_out(sight: Sight, bump: Bump, tolerance: Tolerance) -> Bool {
  before = miss(bump.from, sight)
  after = miss(bump.to, sight)
  before <= tolerance and (after > tolerance or after - before > tolerance / 2)
}

// Two markers that are close together would fix the direction poorly.
fn are_well_apart(first: Sight, second: Sight, pose: Pose) -> Bool {
  marker = first.marker
  marker.distance_to(second.marker) > marker.distance_to(pose.spot) / 2.0
}

// The position that the first and last sights give, if all of them could have come from it.
fn fit_to_ends(sights: [Sight], tolerance: Tolerance) -> Pose? {
  claim if result is some(fitted) {
    every sight in sights { miss(fitted, sight) <= tolerance }
  }

  first = sights[0]
  last = sights[sights.size - 1]
  pose = resect(first.reading, first.marker, last.reading, last.marker)
  ends_fit = miss(pose, first) + miss(pose, last) <= tolerance
  if ends_fit and sights.all(sight => miss(pose, sight) <= tolerance) { pose } else { none }
}

// The bump may have come before any of the checks since the last one that doesn't fit it. A check
// that's off its marker says nothing either way. The bump can't have come before the backsight.
fn doubt_earlier_checks(
  edit footings: List<Footing>,
  sights: [Sight],
  bump: Bump,
  tolerance: Tolerance,
) {
  require footings.size <= sights.size
  claim footings.size == old footings.size
  claim every at, footing in footings {
    identical(footing, (old footings)[at])
      or identical(footing, (old footings)[at].suspecting(bump))
  }

  claim bump.casts_doubt(footings.size, footings, sights, tolerance)

  for at in reverse 1..footings.size {
    if not footings[at].finding.is_off_marker() and miss(bump.to, sights[at]) > tolerance { return }

    footings[at] = footings[at].suspecting(bump)
  }
}

fn Footing.suspecting(self, bump: Bump) -> Footing {
  if @finding == :bumped { return self }
  finding = if @finding == :steady { Finding.inconclusive } else { @finding }
  Footing { ..self, finding, suspected: @suspected else bump }
}
