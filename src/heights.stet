// Explains the checks that land too high or too low. The instrument's height is in every
// measurement, but a pole height is only in those that were taken before the next one was typed.
import ./bumps { largest_bump }
import ./geometry { millimetres }
import ./movement { Footing }
import ./setups { Setup }
import ./sights { Tolerance }

pub type Cause =
  | tripod   // The instrument isn't at the height that the log gives.
  | pole     // The pole isn't at the height that was typed.
  | unclear  // It's one of those, and no check says which.

// `miss` is how many metres too high the check landed. `is_new` is false if it only repeats the
// check before it. `since` is the last earlier check that showed the instrument's height, if any.
pub data Fault { cause: Cause, miss: F64, is_new: Bool, since: Int? }

// `sunk` is how many metres the instrument is known to be below its logged height.
pub data Level { sunk: F64, fault: Fault? = none }

// How much too high the measurements that share this check's pole height are, besides `sunk`.
pub fn Level.pole_miss(self) -> F64? {
  fault = try @fault
  if fault.cause == :tripod { none } else { fault.miss }
}

// What's known about a run of checks that have one typed pole height, and miss by the same amount.
// A check that's off its marker says nothing about heights, so every clue passes over it.
data Clues {
  // How the next check differs from them.
  next: NextCheck,
  // No check has borne out the instrument's height yet, or the last one left it unclear.
  is_instrument_suspect: Bool,
  is_too_large_for_a_bump: Bool,
  was_bumped: Bool,
  // A bump that showed later may already have happened.
  is_bump_suspected: Bool,
  // The pole's height was typed anew since the check before, or was already wrong then.
  is_pole_suspect: Bool,
}

type NextCheck = fits | same_miss_with_another_pole | says_nothing

fn Clues.cause(self) -> Cause {
  if @next == :fits { return :pole }
  if @is_instrument_suspect {
    return if @next == :says_nothing { :unclear } else { :tripod }
  }

  if @is_too_large_for_a_bump { return :pole }
  if @next == :same_miss_with_another_pole { return :tripod }
  if @is_pole_suspect {
    return if @was_bumped or @is_bump_suspected { :unclear } else { :pole }
  }

  if @was_bumped { :tripod } else { :unclear }
}

pub spec fn every_height_fits(setup: Setup, tolerance: Tolerance) -> Bool {
  every stretch in setup.stretches {
    sighting = stretch.sighting
    up = millimetres(setup.logged_point(sighting.shot).elevation - sighting.marker.elevation)
    -tolerance <= up <= tolerance
  }
}

pub spec fn Level.is_undisturbed(self) -> Bool { @sunk == 0.0 and @fault is none }

// Returns a level for each of the setup's sightings, starting with the backsight.
pub fn explain(setup: Setup, footings: [Footing], tolerance: Tolerance) -> List<Level> {
  require footings.size == setup.stretches.size
  claim result.size == setup.stretches.size
  claim if every_height_fits(setup, tolerance) {
    every level in result { level.is_undisturbed() }
  }

  checks = Checks { setup, footings, tolerance }
  var levels = List<Level>(), sunk = 0.0, since: Int? = none
  while levels.size < footings.size {
    invariant if every_height_fits(setup, tolerance) {
      identical(sunk, 0.0) and every level in levels { level.is_undisturbed() }
    }

    start = levels.size
    if not checks.is_on_marker(start) or checks.fits(start, sunk) {
      levels.push(Level { sunk })
      if checks.is_on_marker(start) { since = start }
      continue
    }

    end = checks.end_of_run(start, sunk)
    cause = checks.clues(levels, end, sunk).cause()
    fault = Fault { cause, miss: checks.miss(start) - sunk, is_new: true, since }
    if cause == :tripod {
      sunk = checks.miss(start)
      since = checks.last_on_marker_before(end)
    }

    levels.push(Level { sunk, fault })
    repeat = Level { sunk, fault: Fault { ..fault, is_new: false } }
    for at in start + 1..end {
      // A check that's off its marker shows nothing, so it keeps the fault until a height is typed.
      keeps_fault = levels[at - 1].fault is not none and not checks.was_retyped_between(at - 1, at)
      levels.push(if checks.is_on_marker(at) or keeps_fault { repeat } else { Level { sunk } })
    }
  }

  levels
}

type Checks { setup: read Setup, footings: [Footing], tolerance: Tolerance }

// How many metres above its marker a check lands, with no correction.
fn Checks.miss(self, at: Int) -> F64 {
  @setup.stretches[at].sighting.height_miss(@setup.instrument_elevation())
}

fn Checks.is_on_marker(self, at: Int) -> Bool { not @footings[at].finding.is_off_marker() }

fn Checks.last_on_marker_before(self, at: Int) -> Int? {
  @footings[..at].find_last_where(footing => not footing.finding.is_off_marker())
}

fn Checks.pole(self, at: Int) -> F64 { @setup.stretches[at].sighting.shot.pole }

fn Checks.fits(self, at: Int, offset: F64) -> Bool {
  millimetres(@miss(at) - offset).abs() <= @tolerance
}

// A check that fits both ways counts for the nearer one, so that noise doesn't split a fault that's
// about as large as the tolerance.
fn Checks.repeats(self, at: Int, first: Int, sunk: F64) -> Bool {
  @fits(at, @miss(first)) and (@miss(at) - @miss(first)).abs() < (@miss(at) - sunk).abs()
}

fn Checks.end_of_run(self, start: Int, sunk: F64) -> Int {
  for at in start + 1..@footings.size {
    if not @is_on_marker(at) { continue }
    if @pole(at) != @pole(start) or not @repeats(at, start, sunk) { return at }
  }

  @footings.size
}

// The run starts just after the checks that have their `levels`.
fn Checks.clues(self, levels: [Level], end: Int, sunk: F64) -> Clues {
  start = levels.size
  previous = @last_on_marker_before(start)
  previous_cause = if previous is some(at) { levels[at].fault?.cause } else { none }
  Clues {
    next: @next_check(start, end, sunk),
    is_instrument_suspect: previous is none or previous_cause is some(:unclear),
    is_too_large_for_a_bump: millimetres(@miss(start) - sunk).abs() > largest_bump,
    was_bumped: @footings[start].finding == :bumped,
    is_bump_suspected: @footings[start].suspected is not none,
    is_pole_suspect: previous_cause is some(:pole)
      or (previous is some(at) and @was_retyped_between(at, start)),
  }
}

fn Checks.next_check(self, start: Int, end: Int, sunk: F64) -> NextCheck {
  if end == @footings.size { return :says_nothing }
  if @repeats(end, start, sunk) { return :same_miss_with_another_pole }

  // Another bump may have put the instrument's height right again.
  if @fits(end, sunk) and @footings[end].finding != :bumped { :fits } else { :says_nothing }
}

fn Checks.was_retyped_between(self, earlier: Int, later: Int) -> Bool {
  pole = @pole(later)
  @setup.stretches[earlier..later].any(stretch => {
    stretch.sighting.shot.pole != pole or stretch.finds.any(find => find.pole != pole)
  })
}
