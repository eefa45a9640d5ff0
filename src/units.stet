// Reads a log's setups in the unit of angle that the user gave, and refuses a log whose checks show
// that it was written in the other.
import ./review
import ./setups { Setup }
import ./sights { Tolerance }
import ./survey_log { AngleUnit, BadLog }

spec fn has_good_check(logged: [Setup], tolerance: Tolerance) -> Bool {
  any setup in logged {
    any stretch in setup.stretches { review.lands_on_marker(setup, stretch.sighting, tolerance) }
  }
}

// Whether the log can be read in this unit, and then has a good backsight or check.
spec fn fits(log: [u8], unit: AngleUnit, tolerance: Tolerance) -> Bool {
  setups_in(log, unit, tolerance) returns logged and has_good_check(logged, tolerance)
}

pub fn read_setups(log: [u8], unit: AngleUnit, tolerance: Tolerance) -> List<Setup> {
  // If a log fits some unit, no coordinates come from a unit that it doesn't fit.
  claim if succeeds and (fits(log, :degrees, tolerance) or fits(log, :gon, tolerance)) {
    has_good_check(result, tolerance)
  }

  // A log that fits its unit is never refused, and the unit is never switched.
  claim if fits(log, unit, tolerance) { succeeds }
  claim if succeeds {
    setups_in(log, unit, tolerance) returns logged and identical(result, logged)
  }

  // A log that fits neither unit is refused only if it can't be read.
  claim if not fits(log, :degrees, tolerance) and not fits(log, :gon, tolerance) {
    succeeds == setups_in(log, unit, tolerance) succeeds
  }

  logged = setups_in(log, unit, tolerance)
  if first_good_line(logged, tolerance) is not none { return logged }

  other = other_unit(unit)
  reread = setups_in(log, other, tolerance) catch BadLog(_) { return logged }
  line = first_good_line(reread, tolerance) else return logged
  fail BadLog {
    line,
    message: "no backsight or check is good in {unit.name}, but this one fits in {other.name}: "
      + "use --angles {other.name}",
  }
}

table other_unit(unit: AngleUnit) -> AngleUnit {
  :degrees => :gon
  :gon     => :degrees
}

fn setups_in(log: [u8], unit: AngleUnit, tolerance: Tolerance) -> List<Setup> {
  setups.split(survey_log.read(log, unit), tolerance)
}

fn first_good_line(logged: [Setup], tolerance: Tolerance) -> Int? {
  claim (result is not none) == has_good_check(logged, tolerance)

  for setup in logged {
    for stretch in setup.stretches {
      sighting = stretch.sighting
      is_good = setup.is_good(setup.landing(sighting), tolerance)
      prove is_good == review.lands_on_marker(setup, sighting, tolerance)
      if is_good { return sighting.shot.line }
    }
  }

  none
}
