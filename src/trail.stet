// Decides which of a setup's misses are bumps. A miss may be taken for one, and then be undone by a
// later check, so nothing is final until the setup's last check has been seen.
import ./bumps { Bump, largest_bump }
import ./geometry { Pose, aim_and_slide, resect }
import ./sights { Sight, Tolerance, all_fit, miss }

// One marker alone shows a turn of no more than this many degrees. Beyond that, the log may just as
// well name the wrong one of two markers that are equally far away.
const largest_unconfirmed_turn = 10.0

// A check is tried on this many earlier positions. Trying them all would take a time that grows
// with the square of a setup's size.
const positions_recalled = 10

pub type Role =
  | standing     // It calls for no new position, or its marker is too suspect to.
  | first(Bump)  // It's the first to show this bump.
  | undone       // It fits a new position, but a later check fits an earlier one again.
  | unconfirmed  // It fits a new position that no bump would give.

// The checks that agree on one new position, starting with the one that `first` is the sight of.
// `was_left` says that a later position was undone to get back to it. `spare` is the same episode
// without the second marker that moved it, in case that check was off its marker.
data Episode {
  bump: Bump,
  first: Sight,
  checks: List<Int>,
  was_left: Bool = false,
  spare: Box<Episode>? = none,
}

// Each of `bumps` starts from the one before it. `rivals` start from the last of those, and are the
// positions that later checks have suggested, but that aren't credible. They close no episode,
// since a misnamed check gives one too.
type Trail {
  logged: Pose,
  sights: [Sight],
  tolerance: Tolerance,
  roles: List<Role>,
  bumps: List<Episode> = [],
  rivals: List<Episode> = [],
}

// The open episode that a check agrees with, or whose spare it does, and the bump that they give.
data Agreement { index: Int, is_with_spare: Bool, bump: Bump, is_last_resort: Bool }

pub fn roles(logged: Pose, sights: [Sight], tolerance: Tolerance) -> List<Role> {
  claim result.size == sights.size
  claim if all_fit(logged, sights, tolerance) {
    every role in result { role is :standing }
  }

  var trail = Trail { logged, sights, tolerance, roles: List.filled(sights.size, Role.standing) }
  spec unmoved = trail
  for at in 0..sights.size {
    invariant if all_fit(logged, sights, tolerance) { identical(trail, unmoved) }

    trail.add(at)
  }

  trail.leave_rival()
  for episode in trail.bumps {
    for at in episode.checks { trail.roles[at] = :standing }
    trail.roles[episode.checks[0]] = :first(episode.bump)
  }

  take trail.roles
}

fn Trail.add(edit self, at: Int) {
  claim @roles.size == old @roles.size
  claim if (old self).is_at_rest(old @sights[at]) { identical(self, old self) }

  sight = @sights[at]
  if @earlier_position(sight) is some(count) { @go_back(count) }
  if @is_at_rest(sight) { return }
  if sight.is_suspect and miss(@pose(), sight) > @tolerance { return }

  @roles[at] = :undone  // This holds unless its episode is kept, or is left unconfirmed.
  agreement = @best_agreement(sight)
  stays = agreement is some(last) and last.index == @rivals.size - 1 and not last.is_with_spare
  if not stays { @leave_rival() }
  found = agreement else return @keep(Episode.new(@pose(), sight, at))

  var episode = @take_open(found.index)
  if found.is_with_spare {
    episode.swap_with_spare()
  } else {
    episode.test_spare(sight, @tolerance)
  }

  episode.add(at, sight, found.bump, @tolerance)

  // It may be the episode's first marker that was misnamed, and this one that's sound.
  if found.is_last_resort { @rivals.push(Episode.new(@pose(), sight, at)) }
  @keep(episode)
}

// Whether this check fits the logged position, and no other is in question.
fn Trail.is_at_rest(self, sight: Sight) -> Bool {
  @bumps.is_empty() and @rivals.is_empty() and miss(@logged, sight) <= @tolerance
}

fn Trail.keep(edit self, take episode: Episode) {
  if is_credible(episode.bump, episode.first) {
    @rivals.clear()
    @bumps.push(episode)
  } else {
    @rivals.remove_range(0, max(@rivals.size - positions_recalled, 0))
    @rivals.push(episode)
  }
}

// The episodes that a check may join are the rivals, and at -1 the last bump.
fn Trail.open_episode(self, index: Int) -> read Episode? { @rivals.get(index) else @bumps.last() }

fn Trail.take_open(edit self, index: Int) -> Episode {
  if index >= 0 { return @rivals.remove(index) }

  @rivals.clear()
  @bumps.pop() else panic("the episode at -1 is the last bump")
}

// Where the tripod stood after this many of `bumps`.
fn Trail.pose_after(self, count: Int) -> Pose { @bumps.get(count - 1)?.bump.to else @logged }

fn Trail.pose(self) -> Pose { @pose_after(@bumps.size) }

// How many of `bumps` are left, if this check shows that the tripod stands as it did earlier. One
// that's about as near to both positions shows nothing, as when a slight turn is checked on a
// marker close by.
fn Trail.earlier_position(self, sight: Sight) -> Int? {
  latest = @open_episode(@rivals.size - 1)?.bump.to else @logged
  var after = miss(latest, sight), found: Int? = none
  for count in reverse max(@bumps.size - positions_recalled, 0)..=@bumps.size {
    if after <= @tolerance / 2 { break }

    before = miss(@pose_after(count), sight)
    if before <= @tolerance and (after > @tolerance or after - before > @tolerance / 2) {
      after = before
      found = count
    }
  }

  found
}

fn Trail.go_back(edit self, count: Int) {
  @rivals.clear()
  if count == @bumps.size { return }

  @bumps.truncate(count)
  if edit @bumps.last() is some(episode) { episode.was_left = true }
}

// The last rival's checks are unconfirmed, even if it's joined again and then undone.
fn Trail.leave_rival(edit self) {
  rival = @rivals.last() else return
  for at in reverse rival.checks {
    if @roles[at] is :unconfirmed { return }
    @roles[at] = :unconfirmed
  }
}

// The latest open episode that agrees with this check. A misnamed marker may be just as far from
// this one as the real one is, so a new fit that isn't credible is the last resort.
fn Trail.best_agreement(self, sight: Sight) -> Agreement? {
  var last_resort: Agreement? = none
  for index in reverse -1..@rivals.size {
    open = @open_episode(index) else continue
    spare = open.spare_for(sight, @tolerance)
    episode = spare else open
    bump = episode.bump_with(sight, @sights, @tolerance) else continue
    is_last_resort = not episode.fits(sight, @tolerance) and not is_credible(bump, episode.first)
    agreement = Agreement { index, is_with_spare: spare is not none, bump, is_last_resort }
    if not is_last_resort { return agreement }
    if last_resort is none { last_resort = agreement }
  }

  last_resort
}

// With one marker, the tripod is taken to have turned, and to have slid only towards it or away.
fn Episode.new(from: Pose, first: Sight, at: Int) -> Episode {
  to = aim_and_slide(from.spot, first.reading, first.marker)
  reach = to.spot.distance_to(first.marker)
  Episode { bump: Bump { from, to, has_second_marker: false, reach }, first, checks: [at] }
}

fn Episode.fits(self, sight: Sight, tolerance: Tolerance) -> Bool {
  miss(@bump.to, sight) <= tolerance
}

// The spare, if only that fits this check, or if the second marker left no credible bump.
fn Episode.spare_for(self, next: Sight, tolerance: Tolerance) -> read Episode? {
  spare = try @spare
  if @fits(next, tolerance) { return none }
  if spare.value.fits(next, tolerance) or not is_credible(@bump, @first) {
    spare.value
  } else {
    none
  }
}

// The one that's swapped out becomes the spare, since a later check may fit it again.
fn Episode.swap_with_spare(edit self) {
  spare = @spare.take() else panic("only an episode that has a spare is swapped")
  swapped_out = replace(edit self, spare.value)
  @spare = Box.of(swapped_out)
}

// The spare is given up once another check sides with a credible bump against it.
fn Episode.test_spare(edit self, next: Sight, tolerance: Tolerance) {
  if is_credible(@bump, @first) and @spare?.value.fits(next, tolerance) == false { @spare = none }
}

// Adds a check, with the bump that it gave.
fn Episode.add(edit self, at: Int, next: Sight, bump: Bump, tolerance: Tolerance) {
  if not @fits(next, tolerance) {
    is_undoing = is_credible(@bump, @first) and is_credible(bump, @first)
    @spare = Box.of(Episode { ..self, was_left: @was_left or is_undoing, spare: none })
  }

  @bump = bump
  @checks.push(at)
}

// The bump that the episode's checks and the next one give, if they agree on a position.
fn Episode.bump_with(self, next: Sight, sights: [Sight], tolerance: Tolerance) -> Bump? {
  // What was undone may have been real, so a check that merely fits again adds no certainty.
  if @was_left and @fits(next, tolerance) { return @bump }

  var bump = @bump
  if not bump.has_second_marker and are_well_apart(@first, next, bump.from) {
    bump.has_second_marker = true
    if @refit(next, sights, tolerance) is some(pose) { bump.to = pose }
  }

  if miss(bump.to, next) > tolerance { return none }
  Bump { ..bump, reach: max(bump.reach, bump.to.spot.distance_to(next.marker)) }
}

// Two markers that are close together would fix the direction poorly.
fn are_well_apart(first: Sight, second: Sight, pose: Pose) -> Bool {
  marker = first.marker
  marker.distance_to(second.marker) > marker.distance_to(pose.spot) / 2.0
}

// The position that the first marker and a second one give, if all of the episode's checks could
// have come from it.
fn Episode.refit(self, second: Sight, sights: [Sight], tolerance: Tolerance) -> Pose? {
  pose = resect(@first.reading, @first.marker, second.reading, second.marker)
  ends_fit = miss(pose, @first) + miss(pose, second) <= tolerance
  if ends_fit and @checks.all(at => miss(pose, sights[at]) <= tolerance) { pose } else { none }
}

// Whether a bump, and not a mistake in the log, is what made the check `first` miss.
fn is_credible(bump: Bump, first: Sight) -> Bool {
  if bump.slide() > largest_bump { return false }

  // On a near marker, a slide can look like a large turn.
  if bump.has_second_marker or miss(bump.from, first) <= largest_bump { return true }
  bump.from.turn_to(bump.to).abs().to_degrees() <= largest_unconfirmed_turn
}
