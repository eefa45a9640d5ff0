// Reads a log's setups in the unit of angle that the user gave.
import ./movement { Tolerance }
import ./review
import ./setups { Setup }
import ./survey_log { AngleUnit }

spec fn has_good_check(logged: [Setup], tolerance: Tolerance) -> Bool {
  any setup in logged {
    any stretch in setup.stretches { review.lands_on_marker(setup, stretch.sighting, tolerance) }
  }
}

// Whether the log can be read in this unit, and then has a good backsight or check.
spec fn fits(log: [u8], unit: AngleUnit, tolerance: Tolerance) -> Bool {
  setups_in(log, unit) returns logged and has_good_check(logged, tolerance)
}

pub fn read_setups(log: [u8], unit: AngleUnit, tolerance: Tolerance) -> List<Setup> {
  // If a log fits some unit, no coordinates come from a unit that it doesn't fit.
  claim if succeeds and (fits(log, :degrees, tolerance) or fits(log, :gon, tolerance)) {
    has_good_check(result, tolerance)
  }

  // A log that fits its unit is never refused, and the unit is never switched.
  claim if fits(log, unit, tolerance) { succeeds }
  claim if succeeds {
    setups_in(log, unit) returns logged and identical(result, logged)
  }

  setups_in(log, unit)
}

fn setups_in(log: [u8], unit: AngleUnit) -> List<Setup> { setups.split(survey_log.read(log, unit)) }
