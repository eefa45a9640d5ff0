// Fits one new position of the tripod to the checks that agree on it. The first marker gives a
// rough position, and a second marker may move that.
import ./bumps { Bump, largest_bump }
import ./geometry { Pose, aim_and_slide, resect }
import ./sights { Sight, Tolerance, miss }

// One marker alone shows a turn of no more than this many degrees. Beyond that, the log may just as
// well name the wrong one of two markers that are equally far away.
const largest_unconfirmed_turn = 10.0

// The checks that agree on one new position, starting with the one that `first` is the sight of.
pub type Episode {
  pub readonly bump: Bump,
  pub readonly checks: List<Int>,
  first: Sight,
  // The pole may have leaned at the second marker, or that marker may be misnamed. So if it moved
  // the position, this is the episode without it. The two change places if a check sides with this.
  alternative: Box<Episode>? = none,
  // A later position was put down to a leaning pole, to get back to this one. That may have been a
  // real bump, so a check that merely fits this one again adds no certainty.
  is_reinstated: Bool = false,
}

// How a check agrees with an episode, and the bump that they give together.
pub data Agreement {
  bump: Bump,
  is_with_alternative: Bool,
  // The check moves the position so far that the tripod must have been carried. More likely, a
  // misnamed marker happens to be just as far from the other as the real one is.
  implies_carrying: Bool,
}

// With one marker, the tripod is taken to have turned, and to have slid only towards it or away.
pub fn Episode.new(from: Pose, first: Sight, at: Int) -> Episode {
  to = aim_and_slide(from.spot, first.reading, first.marker)
  reach = to.spot.distance_to(first.marker)
  Episode { bump: Bump { from, to, has_second_marker: false, reach }, checks: [at], first }
}

// Whether a bump, and not a misnamed marker or a carried tripod, is what made its checks miss.
pub fn Episode.is_credible(self) -> Bool { could_be_real(@bump, @first) }

fn could_be_real(bump: Bump, first: Sight) -> Bool {
  if bump.slide() > largest_bump { return false }

  // On a near marker, a slide can look like a large turn.
  if bump.has_second_marker or miss(bump.from, first) <= largest_bump { return true }
  bump.from.turn_to(bump.to).abs().to_degrees() <= largest_unconfirmed_turn
}

pub fn Episode.reinstate(edit self) { @is_reinstated = true }

// Returns none if no one position fits both the episode's checks and the next one.
pub fn Episode.agreement(self, next: Sight, sights: [Sight], tolerance: Tolerance) -> Agreement? {
  alternative = @alternative_for(next, tolerance)
  episode = alternative else self
  bump = try episode.bump_with(next, sights, tolerance)
  implies_carrying = not episode.fits(next, tolerance) and not could_be_real(bump, @first)
  Agreement { bump, is_with_alternative: alternative is not none, implies_carrying }
}

pub fn Episode.add(edit self, at: Int, next: Sight, agreement: Agreement, tolerance: Tolerance) {
  if agreement.is_with_alternative {
    @swap_with_alternative()
  } else if @rules_out_alternative(next, tolerance) {
    @alternative = none
  }

  if not @fits(next, tolerance) { @keep_as_alternative(agreement.bump) }
  @bump = agreement.bump
  @checks.push(at)
}

fn Episode.fits(self, sight: Sight, tolerance: Tolerance) -> Bool {
  miss(@bump.to, sight) <= tolerance
}

// The bump that the episode's checks and the next one give, if they agree on a position.
fn Episode.bump_with(self, next: Sight, sights: [Sight], tolerance: Tolerance) -> Bump? {
  if @is_reinstated and @fits(next, tolerance) { return @bump }

  var bump = @bump
  if not bump.has_second_marker and are_well_apart(@first, next, bump.from) {
    bump.has_second_marker = true
    if @refit(next, sights, tolerance) is some(pose) { bump.to = pose }
  }

  if miss(bump.to, next) > tolerance { return none }
  Bump { ..bump, reach: max(bump.reach, bump.to.spot.distance_to(next.marker)) }
}

// Two markers that are close together would fix the direction poorly.
fn are_well_apart(first: Sight, second: Sight, pose: Pose) -> Bool {
  marker = first.marker
  marker.distance_to(second.marker) > marker.distance_to(pose.spot) / 2.0
}

// The position that the first marker and a second one give, if all of the episode's checks could
// have come from it.
fn Episode.refit(self, second: Sight, sights: [Sight], tolerance: Tolerance) -> Pose? {
  pose = resect(@first.reading, @first.marker, second.reading, second.marker)
  ends_fit = miss(pose, @first) + miss(pose, second) <= tolerance
  if ends_fit and @checks.all(at => miss(pose, sights[at]) <= tolerance) { pose } else { none }
}

// The alternative, if only that fits this check, or if the second marker left no credible bump.
fn Episode.alternative_for(self, next: Sight, tolerance: Tolerance) -> read Episode? {
  alternative = try @alternative
  if @fits(next, tolerance) { return none }
  if alternative.value.fits(next, tolerance) or not @is_credible() {
    alternative.value
  } else {
    none
  }
}

// The alternative is given up once another check sides with a credible bump against it.
fn Episode.rules_out_alternative(self, next: Sight, tolerance: Tolerance) -> Bool {
  @alternative is some(other) and @is_credible() and not other.value.fits(next, tolerance)
}

// Going back from `refitted` would undo a possible bump only if both positions are credible.
fn Episode.keep_as_alternative(edit self, refitted: Bump) {
  is_reinstated = @is_reinstated or (@is_credible() and could_be_real(refitted, @first))
  @alternative = Box.of(Episode { ..self, alternative: none, is_reinstated })
}

// The one that's swapped out becomes the alternative, since a later check may fit it again.
fn Episode.swap_with_alternative(edit self) {
  alternative = @alternative.take() else panic("only an episode that has an alternative is swapped")
  swapped_out = replace(edit self, alternative.value)
  @alternative = Box.of(swapped_out)
}
