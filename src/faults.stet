// Tells the crew what went wrong at each check, and when.
import ./bumps { Bump }
import ./geometry { millimetres }
import ./heights { Fault }
import ./resection
import ./review { Check, Review }
import ./setups { Setup }
import ./survey_log { AngleUnit }
import ./wording { metres, when }

// The lines that tell what went wrong in a setup, if anything did.
pub fn describe_setup(reviewed: Review, unit: AngleUnit) -> List<Text> {
  checks = reviewed.checks else return describe_unsettled(reviewed.setup)
  var lines = List<Text>()
  for at in 0..checks.size { lines.append(describe_check(checks, at, unit)) }
  lines
}

// A headline for each fault that `checks[at]` is the first to show, with details indented below.
fn describe_check(checks: [Check], at: Int, unit: AngleUnit) -> List<Text> {
  check = checks[at]
  var lines = List<Text>()
  if off_marker(check) is some(reason) {
    lines.append(["The check on {when(check.sighting.shot)} can't be trusted.", "  It {reason}"])
  }

  if check.footing.finding == :bumped {
    bump = check.footing.bump else panic("a bumped footing has its bump")
    lines.append(describe_bump(checks, at, bump, unit))
  }

  if check.level.fault is some(fault) and fault.is_new {
    lines.append(describe_height(checks, at, fault))
  }

  lines
}

// How an unsettled station's fixes disagree.
fn describe_unsettled(setup: Setup) -> List<Text> {
  :free(fixed) = setup.stand else panic("only a free station can be unsettled")
  landings = fixed.kept.map(fix => setup.landing(fix))
  var lines = List<Text>()
  if not fixed.agrees_sideways {
    worst = largest(landings.map(landing => landing.sideways))
    lines.push("The fixes disagree sideways, and miss their markers by up to {worst} mm.")
  }

  if not fixed.agrees_in_height {
    worst = largest(landings.map(landing => landing.up.abs()))
    elevations = fixed.kept.map(fix => resection.elevation_by(fix)).sorted()
    spread = millimetres(elevations[elevations.size - 1] - elevations[0])
    lines.push("The fixes disagree in height, and miss their markers by up to {worst} mm.")
    lines.push("  The highest and the lowest are {spread} mm apart.")
  }

  lines
}

fn largest(misses: [Int]) -> Int { misses.max() else panic("a free station keeps some fixes") }

// Why the check itself is a doubtful measurement, if it is.
pub fn off_marker(check: Check) -> Str? {
  match check.footing.finding {
    :stray => "misses, yet a later check fits again: was the pole on the marker, and is that sound?"
    :unexplained => "misses by too much for a bump: is the marker misnamed, or a setup row missing?"
    :suspect => "misses a marker whose fix was left out: is that marker sound?"
    :steady | :inconclusive | :bumped => none
  }
}

fn describe_bump(checks: [Check], at: Int, bump: Bump, unit: AngleUnit) -> List<Text> {
  shot = checks[at].sighting.shot
  turn = bump.from.turn_to(bump.to)
  direction = if turn < 0.0 { "anticlockwise" } else { "clockwise" }
  turned = "{unit.of_radians(turn.abs()).to_fixed(3)} {unit.name} {direction}"
  var lines = List<Text>()
  if checks[..at].last_where(
    check => check.footing.finding == :steady or check.footing.finding == :bumped
  ) is some(earlier) {
    lines.push("The tripod was bumped between {when(earlier.sighting.shot)} and {when(shot)}.")
    lines.push("  It turned {turned} and slid {bump.slide()} mm.")
  } else {
    lines.push("The tripod didn't stand as the log says, by the time of {when(shot)}.")
    lines.push("  It was turned {turned}, and {bump.slide()} mm off its station.")
  }

  if not bump.has_second_marker {
    lines.push("  One marker can't tell a turn from a sideways slide, so this assumes a turn.")
  }

  lines
}

fn describe_height(checks: [Check], at: Int, fault: Fault) -> List<Text> {
  shot = checks[at].sighting.shot
  amount = "{millimetres(fault.miss).abs()} mm"
  typed = shot.typed.height.trim()
  fitting = metres(shot.pole + fault.miss)
  tripod = if fault.since is none {
    "instrument stood {amount} {if fault.miss > 0.0 { "lower" } else { "higher" }} than logged"
  } else {
    "tripod {if fault.miss > 0.0 { "sank" } else { "rose" }} {amount}"
  }

  match fault.cause {
    :pole => [
      "The pole height on {when(shot)} looks mistyped.",
      "  It's logged as {typed}, but {fitting} would fit.",
    ]
    :unclear => [
      "The height on {when(shot)} is out by {amount}, and no check says why.",
      "  Either the pole was {fitting} and not {typed}, or the {tripod}.",
    ]
    :tripod if fault.since is some(earlier) => [
      "The {tripod} between {when(checks[earlier].sighting.shot)} and {when(shot)}.",
    ]
    :tripod => ["The {tripod}."]
  }
}
