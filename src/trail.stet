// Decides which of a setup's misses are bumps. A miss may be taken for one, and then be undone by a
// later check, so nothing is final until the setup's last check has been seen.
//
// Three mistakes in the field can look like a bump:
// - A leaning pole gives a credible position, so it's one of `bumps` until `go_back` undoes it.
// - A misnamed marker gives a position that no bump would, and so does a carried tripod. That waits
//   among `rivals`, since a large knock looks the same until a second marker confirms it.
// - A disturbed marker is known only if its fix was left out. Its misses are then passed over.
import ./bumps { Bump }
import ./episodes { Agreement, Episode }
import ./geometry { Pose }
import ./sights { Sight, Tolerance, all_fit, miss }

// A check is tried on this many earlier positions. Trying them all would take a time that grows
// with the square of a setup's size.
const positions_recalled = 10

pub type Finding =
  | steady        // The check fits the tripod's position so far.
  | inconclusive  // It fits that, but it also fits the position that a bad check suggests.
  | bumped        // It's the first to show a new position.
  | stray         // It misses, but a later check fits the earlier position again.
  | unexplained   // It misses by more than a bump would.
  | suspect       // It misses a marker whose fix was left out.

// Whether the pole may have stood somewhere else than on the marker that the log names.
pub fn Finding.is_off_marker(self) -> Bool { self is :stray | :unexplained | :suspect }

// What the trail makes of a check, with the bump that it's the first to show, if any. It's
// `movement.track` that has the last word, and that finds a check inconclusive or suspect.
pub data Draft { finding: Finding, bump: Bump? = none }

// What has happened to one check. Nothing here is ever taken back.
data History {
  has_joined_episode: Bool = false,
  // It was in the latest rival when the next check went elsewhere, or when the setup ended.
  was_left_in_rival: Bool = false,
  // Which of the bumps it's in, once the setup has ended.
  final_bump: Int? = none,
}

// Each of `bumps` starts from the one before it. `rivals` all start from the last of those, and
// aren't credible. The last bump stays open beside them, so that a misnamed check can't come
// between it and its second marker.
type Trail {
  logged: Pose,
  sights: [Sight],
  tolerance: Tolerance,
  histories: List<History>,
  bumps: List<Episode> = [],
  rivals: List<Episode> = [],
}

// Where an episode is among the trail's `bumps` or `rivals`.
type Slot = bump(Int) | rival(Int)

pub fn drafts(logged: Pose, sights: [Sight], tolerance: Tolerance) -> List<Draft> {
  claim result.size == sights.size
  claim if all_fit(logged, sights, tolerance) {
    every draft in result { draft.finding == :steady }
  }

  var trail = Trail { logged, sights, tolerance, histories: List.filled(sights.size, History {}) }
  spec unmoved = trail
  for at in 0..sights.size {
    invariant if all_fit(logged, sights, tolerance) { identical(trail, unmoved) }

    trail.add(at)
  }

  trail.leave_rival()
  for index, episode in trail.bumps {
    for at in episode.checks { trail.histories[at].final_bump = index }
  }

  List.filled_by(sights.size, at => trail.draft(at))
}

fn Trail.draft(self, at: Int) -> Draft {
  history = @histories[at]
  if history.final_bump is some(index) {
    episode = @bumps[index]
    if episode.checks[0] == at { return Draft { finding: :bumped, bump: episode.bump } }
    return Draft { finding: :steady }
  }

  // This stands even if its rival was joined again, and then undone.
  if history.was_left_in_rival { return Draft { finding: :unexplained } }
  Draft { finding: if history.has_joined_episode { :stray } else { :steady } }
}

fn Trail.add(edit self, at: Int) {
  claim @histories.size == old @histories.size
  claim if (old self).is_at_rest(old @sights[at]) { identical(self, old self) }

  sight = @sights[at]
  if @earlier_position(sight) is some(count) { @go_back(count) }
  if @is_at_rest(sight) { return }
  if sight.is_suspect and miss(@pose(), sight) > @tolerance { return }

  @histories[at].has_joined_episode = true
  if @best_agreement(sight) is some((slot, agreement)) {
    @join(at, slot, agreement)
  } else {
    @leave_rival()
    @keep(Episode(@pose(), sight, at))
  }
}

// Whether this check fits the logged position, and no other is in question.
fn Trail.is_at_rest(self, sight: Sight) -> Bool {
  @bumps.is_empty() and @rivals.is_empty() and miss(@logged, sight) <= @tolerance
}

fn Trail.join(edit self, at: Int, slot: Slot, agreement: Agreement) {
  if slot != @latest_slot() or agreement.is_with_alternative { @leave_rival() }
  var episode = @take_episode(slot)
  episode.add(at, @sights[at], agreement, @tolerance)

  // It may be the episode's first marker that was misnamed, and this one that's sound.
  if agreement.implies_carrying { @rivals.push(Episode(@pose(), @sights[at], at)) }
  @keep(episode)
}

fn Trail.keep(edit self, take episode: Episode) {
  if episode.is_credible() {
    @rivals.clear()
    @bumps.push(episode)
  } else {
    @rivals.remove_range(0, max(@rivals.size - positions_recalled, 0))
    @rivals.push(episode)
  }
}

fn Trail.leave_rival(edit self) {
  rival = @rivals.last() else return
  for at in reverse rival.checks {
    // The rest were marked when it was last left, and going over them each time would be slow.
    if @histories[at].was_left_in_rival { return }
    @histories[at].was_left_in_rival = true
  }
}

// The latest open episode that agrees with this check. A carried tripod is the last resort.
fn Trail.best_agreement(self, sight: Sight) -> (Slot, Agreement)? {
  var carried: (Slot, Agreement)? = none, next = @latest_slot()
  while next is some(slot) {
    if @episode(slot).agreement(sight, @sights, @tolerance) is some(agreement) {
      if not agreement.implies_carrying { return (slot, agreement) }
      if carried is none { carried = (slot, agreement) }
    }

    next = @open_slot_before(slot)
  }

  carried
}

// The episode that the checks last pointed to, unless that's the logged position.
fn Trail.latest_slot(self) -> Slot? { @open_slot_before(:rival(@rivals.size)) }

// The episodes that a check may still join are the last bump, and then the rivals.
fn Trail.open_slot_before(self, slot: Slot) -> Slot? {
  :rival(index) = slot else return none
  if index > 0 { return :rival(index - 1) }
  if @bumps.is_empty() { none } else { :bump(@bumps.size - 1) }
}

fn Trail.episode(self, slot: Slot) -> read Episode {
  match slot {
    :bump(index) => @bumps[index]
    :rival(index) => @rivals[index]
  }
}

fn Trail.take_episode(edit self, slot: Slot) -> Episode {
  match slot {
    :bump(index) => {
      @rivals.clear()  // They start from this bump's position, which may now change.
      @bumps.remove(index)
    }
    :rival(index) => @rivals.remove(index)
  }
}

// Where the tripod stood after this many of `bumps`.
fn Trail.pose_after(self, count: Int) -> Pose {
  if count == 0 { @logged } else { @bumps[count - 1].bump.to }
}

fn Trail.pose(self) -> Pose { @pose_after(@bumps.size) }

// How many of `bumps` are left, if this check shows that the tripod stands as it did earlier. One
// that's about as near to both positions shows nothing, as when a slight turn is checked on a
// marker close by.
fn Trail.earlier_position(self, sight: Sight) -> Int? {
  latest = if @latest_slot() is some(slot) { @episode(slot).bump.to } else { @logged }
  var after = miss(latest, sight), found: Int? = none
  for count in reverse max(@bumps.size - positions_recalled, 0)..=@bumps.size {
    if after <= @tolerance / 2 { break }

    before = miss(@pose_after(count), sight)
    if before <= @tolerance and (after > @tolerance or after - before > @tolerance / 2) {
      after = before
      found = count
    }
  }

  found
}

fn Trail.go_back(edit self, count: Int) {
  @rivals.clear()
  if count == @bumps.size { return }

  @bumps.truncate(count)
  if edit @bumps.last() is some(episode) { episode.reinstate() }
}
