// Decides which of a setup's misses are bumps. A miss may be taken for one, and then be undone by a
// later check, so nothing is final until the setup's last check has been seen.
import ./bumps { Bump }
import ./episodes { Agreement, Episode }
import ./geometry { Pose }
import ./sights { Sight, Tolerance, all_fit, miss }

// A check is tried on this many earlier positions. Trying them all would take a time that grows
// with the square of a setup's size.
const positions_recalled = 10

pub type Role =
  | standing     // It calls for no new position, or its marker is too suspect to.
  | first(Bump)  // It's the first to show this bump.
  | undone       // It fits a new position, but a later check fits an earlier one again.
  | unconfirmed  // It fits a new position that no bump would give.

// Each of `bumps` starts from the one before it. `rivals` start from the last of those, and are the
// positions that later checks have suggested, but that aren't credible. They close no episode,
// since a misnamed check gives one too.
type Trail {
  logged: Pose,
  sights: [Sight],
  tolerance: Tolerance,
  roles: List<Role>,
  bumps: List<Episode> = [],
  rivals: List<Episode> = [],
}

pub fn roles(logged: Pose, sights: [Sight], tolerance: Tolerance) -> List<Role> {
  claim result.size == sights.size
  claim if all_fit(logged, sights, tolerance) {
    every role in result { role is :standing }
  }

  var trail = Trail { logged, sights, tolerance, roles: List.filled(sights.size, Role.standing) }
  spec unmoved = trail
  for at in 0..sights.size {
    invariant if all_fit(logged, sights, tolerance) { identical(trail, unmoved) }

    trail.add(at)
  }

  trail.leave_rival()
  for episode in trail.bumps {
    for at in episode.checks { trail.roles[at] = :standing }
    trail.roles[episode.checks[0]] = :first(episode.bump)
  }

  take trail.roles
}

fn Trail.add(edit self, at: Int) {
  claim @roles.size == old @roles.size
  claim if (old self).is_at_rest(old @sights[at]) { identical(self, old self) }

  sight = @sights[at]
  if @earlier_position(sight) is some(count) { @go_back(count) }
  if @is_at_rest(sight) { return }
  if sight.is_suspect and miss(@pose(), sight) > @tolerance { return }

  @roles[at] = :undone  // This holds unless its episode is kept, or is left unconfirmed.
  best = @best_agreement(sight)
  stays = best is some((last, how)) and last == @rivals.size - 1 and not how.is_with_alternative
  if not stays { @leave_rival() }
  (index, agreement) = best else return @keep(Episode.new(@pose(), sight, at))

  var episode = @take_open(index)
  episode.add(at, sight, agreement, @tolerance)

  // It may be the episode's first marker that was misnamed, and this one that's sound.
  if agreement.implies_carrying { @rivals.push(Episode.new(@pose(), sight, at)) }
  @keep(episode)
}

// Whether this check fits the logged position, and no other is in question.
fn Trail.is_at_rest(self, sight: Sight) -> Bool {
  @bumps.is_empty() and @rivals.is_empty() and miss(@logged, sight) <= @tolerance
}

fn Trail.keep(edit self, take episode: Episode) {
  if episode.is_credible() {
    @rivals.clear()
    @bumps.push(episode)
  } else {
    @rivals.remove_range(0, max(@rivals.size - positions_recalled, 0))
    @rivals.push(episode)
  }
}

// The episodes that a check may join are the rivals, and at -1 the last bump.
fn Trail.open_episode(self, index: Int) -> read Episode? { @rivals.get(index) else @bumps.last() }

fn Trail.take_open(edit self, index: Int) -> Episode {
  if index >= 0 { return @rivals.remove(index) }

  @rivals.clear()
  @bumps.pop() else panic("the episode at -1 is the last bump")
}

// Where the tripod stood after this many of `bumps`.
fn Trail.pose_after(self, count: Int) -> Pose { @bumps.get(count - 1)?.bump.to else @logged }

fn Trail.pose(self) -> Pose { @pose_after(@bumps.size) }

// How many of `bumps` are left, if this check shows that the tripod stands as it did earlier. One
// that's about as near to both positions shows nothing, as when a slight turn is checked on a
// marker close by.
fn Trail.earlier_position(self, sight: Sight) -> Int? {
  latest = @open_episode(@rivals.size - 1)?.bump.to else @logged
  var after = miss(latest, sight), found: Int? = none
  for count in reverse max(@bumps.size - positions_recalled, 0)..=@bumps.size {
    if after <= @tolerance / 2 { break }

    before = miss(@pose_after(count), sight)
    if before <= @tolerance and (after > @tolerance or after - before > @tolerance / 2) {
      after = before
      found = count
    }
  }

  found
}

fn Trail.go_back(edit self, count: Int) {
  @rivals.clear()
  if count == @bumps.size { return }

  @bumps.truncate(count)
  if edit @bumps.last() is some(episode) { episode.reinstate() }
}

// The last rival's checks are unconfirmed, even if it's joined again and then undone.
fn Trail.leave_rival(edit self) {
  rival = @rivals.last() else return
  for at in reverse rival.checks {
    if @roles[at] is :unconfirmed { return }
    @roles[at] = :unconfirmed
  }
}

// The latest open episode that agrees with this check. A carried tripod is the last resort.
fn Trail.best_agreement(self, sight: Sight) -> (Int, Agreement)? {
  var carried: (Int, Agreement)? = none
  for index in reverse -1..@rivals.size {
    open = @open_episode(index) else continue
    agreement = open.agreement(sight, @sights, @tolerance) else continue
    if not agreement.implies_carrying { return (index, agreement) }
    if carried is none { carried = (index, agreement) }
  }

  carried
}
