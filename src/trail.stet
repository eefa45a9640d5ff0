// Decides which of a setup's misses are bumps. A miss may be taken for one, and then be undone by a
// later check, so nothing is final until the setup's last check has been seen.
import ./geometry { Pose, aim_and_slide, resect }
import ./movement { Bump, Sight, Tolerance, all_fit, largest_bump, miss }

// One marker alone shows a turn of no more than this many degrees. Beyond that, the log may just as
// well name the wrong one of two markers that are equally far away.
const largest_unconfirmed_turn = 10.0

// A check is tried on this many earlier positions. Trying them all would take a time that grows
// with the square of a setup's size.
const positions_recalled = 10

pub type Role =
  | standing     // It calls for no new position.
  | first(Bump)  // It's the first to show this bump.
  | undone       // It fits a new position, but a later check fits an earlier one again.
  | unconfirmed  // It fits a new position that no bump would give.

// The checks that agree on one new position, starting with the one that `first` is the sight of.
// `was_left` says that later bumps were undone to get back to it. `spare` is the same episode
// without the second marker that moved it, in case that check was off its marker.
data Episode {
  bump: Bump,
  first: Sight,
  checks: List<Int> = [],
  was_left: Bool = false,
  spare: Box<Episode>? = none,
}

// Each of `bumps` starts from the one before it. `rival` is a position that the latest checks agree
// on, but that isn't credible.
type Trail {
  logged: Pose,
  sights: [Sight],
  tolerance: Tolerance,
  roles: List<Role>,
  bumps: List<Episode> = [],
  rival: Episode? = none,
}

pub fn roles(logged: Pose, sights: [Sight], tolerance: Tolerance) -> List<Role> {
  claim result.size == sights.size
  claim if all_fit(logged, sights, tolerance) {
    every role in result { role is :standing }
  }

  var trail = Trail { logged, sights, tolerance, roles: List.filled(sights.size, Role.standing) }
  for at in 0..sights.size { trail.add(at) }
  trail.leave_rival()
  for episode in trail.bumps {
    for at in episode.checks { trail.roles[at] = :standing }
    trail.roles[episode.checks[0]] = :first(episode.bump)
  }

  take trail.roles
}

fn Trail.add(edit self, at: Int) {
  sight = @sights[at]
  if @earlier_position(sight) is some(count) { @go_back(count) }
  if @bumps.is_empty() and @rival is none and miss(@logged, sight) <= @tolerance { return }

  @roles[at] = :undone  // This holds unless its episode is kept, or is left unconfirmed.
  if edit @latest() is some(latest) { latest.reconsider(sight, @tolerance) }
  var episode = @take_agreeing(sight) else Episode.new(@pose(), sight)
  episode.checks.push(at)
  @leave_rival()
  if episode.is_credible() { @bumps.push(episode) } else { @rival = episode }
}

fn Trail.latest(self) -> edit Episode? { @rival else @bumps.last() }

// Where the tripod stood after this many of `bumps`.
fn Trail.pose_after(self, count: Int) -> Pose { @bumps.get(count - 1)?.bump.to else @logged }

fn Trail.pose(self) -> Pose { @pose_after(@bumps.size) }

// How many of `bumps` are left, if this check shows that the tripod stands as it did earlier. One
// that's about as near to both positions shows nothing, as when a slight turn is checked on a
// marker close by.
fn Trail.earlier_position(self, sight: Sight) -> Int? {
  var after = miss(@latest()?.bump.to else @logged, sight), found: Int? = none
  for count in reverse max(@bumps.size - positions_recalled, 0)..=@bumps.size {
    if after <= @tolerance / 2 { break }

    before = miss(@pose_after(count), sight)
    if before <= @tolerance and (after > @tolerance or after - before > @tolerance / 2) {
      after = before
      found = count
    }
  }

  found
}

fn Trail.go_back(edit self, count: Int) {
  @rival = none
  if count == @bumps.size { return }

  @bumps.truncate(count)
  if edit @bumps.last() is some(episode) { episode.was_left = true }
}

fn Trail.leave_rival(edit self) {
  rival = @rival.take() else return
  for at in rival.checks { @roles[at] = :unconfirmed }
}

// Takes out the latest episode, if this check agrees with it, and fits its bump to the check too.
fn Trail.take_agreeing(edit self, sight: Sight) -> Episode? {
  bump = try @latest()?.bump_with(sight, @sights, @tolerance)
  episode = try (@rival.take() else @bumps.pop())
  episode.moved_to(bump, sight, @tolerance)
}

// With one marker, the tripod is taken to have turned, and to have slid only towards it or away.
fn Episode.new(from: Pose, first: Sight) -> Episode {
  to = aim_and_slide(from.spot, first.reading, first.marker)
  reach = to.spot.distance_to(first.marker)
  Episode { bump: Bump { from, to, has_second_marker: false, reach }, first }
}

// The episode with the bump that `bump_with` gave for this check.
fn Episode.moved_to(take self, bump: Bump, next: Sight, tolerance: Tolerance) -> Episode {
  if miss(@bump.to, next) <= tolerance { return Episode { ..self, bump } }

  @spare = none
  Episode { ..self, bump, spare: Box.of(copy self) }
}

// Changes places with the spare, if this check only fits that. A later check may change them back.
fn Episode.reconsider(edit self, next: Sight, tolerance: Tolerance) {
  spare = @spare else return
  if miss(@bump.to, next) <= tolerance or miss(spare.value.bump.to, next) > tolerance { return }

  if @spare.take() is some(boxed) { @spare = Box.of(replace(edit self, boxed.value)) }
}

// The bump that the episode's checks and the next one give, if they agree on a position.
fn Episode.bump_with(self, next: Sight, sights: [Sight], tolerance: Tolerance) -> Bump? {
  // What was undone may have been real, so a check that merely fits again adds no certainty.
  if @was_left and miss(@bump.to, next) <= tolerance { return @bump }

  var bump = @bump
  if not bump.has_second_marker and are_well_apart(@first, next, bump.from) {
    bump.has_second_marker = true
    if @refit(next, sights, tolerance) is some(pose) { bump.to = pose }
  }

  if miss(bump.to, next) > tolerance { return none }
  Bump { ..bump, reach: max(bump.reach, bump.to.spot.distance_to(next.marker)) }
}

// Two markers that are close together would fix the direction poorly.
fn are_well_apart(first: Sight, second: Sight, pose: Pose) -> Bool {
  marker = first.marker
  marker.distance_to(second.marker) > marker.distance_to(pose.spot) / 2.0
}

// The position that the first marker and a second one give, if all of the episode's checks could
// have come from it.
fn Episode.refit(self, second: Sight, sights: [Sight], tolerance: Tolerance) -> Pose? {
  pose = resect(@first.reading, @first.marker, second.reading, second.marker)
  ends_fit = miss(pose, @first) + miss(pose, second) <= tolerance
  if ends_fit and @checks.all(at => miss(pose, sights[at]) <= tolerance) { pose } else { none }
}

// Whether a bump, and not a mistake in the log, is what made the first check miss.
fn Episode.is_credible(self) -> Bool {
  if @bump.slide() > largest_bump { return false }

  // On a near marker, a slide can look like a large turn.
  if @bump.has_second_marker or miss(@bump.from, @first) <= largest_bump { return true }
  @bump.from.turn_to(@bump.to).abs().to_degrees() <= largest_unconfirmed_turn
}
