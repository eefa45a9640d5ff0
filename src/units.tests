import server/scenarios { CommandResult, run_command }
import ./main { Format, output_of, with_tool }
import ./testing/field { Crew, Events }
import ./testing/logs { site_log }
import ./testing/output { csv_rows, last_find }

// Nothing went wrong in the field, and the bead lay 8 m due east.
const gon_log = """
  kind,id,height,horizontal,zenith,distance,east,north,elevation
  marker,S1,,,,,500,300,1012.4
  marker,M1,,,,,500,310,1012.4
  setup,S1,1.5,,,,,,
  backsight,M1,1.5,0,100,10,,,
  find,bead-1,1.5,100,100,8,,,
  check,M1,1.5,0,100,10,,,

  """

const degrees_log: Text = gon_log.replace("100,", "90,")

test "a log that's read in the wrong unit is refused, with the option to use" with scenarios {
  (log, option, advice) = each(
    (gon_log, "", "degrees, but this one fits in gon: use --angles gon"),
    (degrees_log[..], "--angles gon", "gon, but this one fits in degrees: use --angles degrees"),
  )

  format = each("", "--csv")
  stderr = "tripod: line 5: no backsight or check is good in {advice}\n"
  with_tool(() => {
    expect run_command("{format} {option}", input: log) == CommandResult { exit_code: 1, stderr }
  })
}

test "a wrong unit is reported at the first check that would be good, at the tolerance in force" {
  (tolerance, line) = each((15, 7), (12, 7), (11, 8), (200, 5))
  log = gon_log.replace("backsight,M1,1.5", "backsight,M1,1.3").replace("M1,1.5", "M1,1.512")
    + "check,M1,1.5,0,100,10,,,\n"
  expect last_find(log, :degrees, tolerance) == "refused for line {line}"
}

test "a log with a good check in its unit keeps its answer, even if another fits the other unit" {
  expect last_find(gon_log, :gon) == "508.000,300.000,1012.400,good,,,,"
  expect last_find(degrees_log.replace("check,", "check,M1,1.5,0,100,10,,,\ncheck,"))
    == "508.000,300.000,1012.400,doubtful,,,,between the check on line 5 and the bad one on line 7"
}

test "a log with no good check in either unit keeps its answer" {
  expect last_find(degrees_log.replace("setup,S1,1.5", "setup,S1,1.8"))
    == "508.000,300.000,1012.700,corrected,508.000,300.000,1012.400,"
      + "lowered 300 mm for this pole height"
}

test "a log that the other unit would refuse keeps its answer" {
  log = degrees_log + "find,bead-2,1.5,380,90,8,,,\n"
  expect last_find(log) == "refused for line 8"
  expect last_find(log, :gon).contains(",corrected,")
}

test "good fixes in the other unit refuse a log, even if a check lands from the unsettled station" {
  log = site_log("""
    free,P1,,,,,,,
    fix,M1,1.5,0,100,20,,,
    fix,M2,1.5,100,100,15,,,
    find,bead-1,1.5,100,100,8,,,
    """)
  unsettled = """
    free,P2,,,,,,,
    fix,M1,1.5,0,90,20,,,
    fix,M2,1.2,90,90,15,,,
    fix,M3,1.8,180,90,10,,,
    check,M1,1.5,0,90,20,,,
    """
  expect csv_rows(log + each("", unsettled)) fails survey_log.BadLog {
    line: 7,
    message: "no backsight or check is good in degrees, but this one fits in gon: use --angles gon",
  }

  // Nor does that check refuse a log that's read in the other unit.
  expect csv_rows(site_log(unsettled), :gon).is_empty()
}

test "a bad row is reported before a wrong unit" {
  rows = each("\nfind,bead-2,1.5,380,100,8,,,", "setup,S1,1.5,,,,,,\nfind,bead-2,1.5,0,100,8,,,")
  expect last_find(gon_log + rows) == "refused for line 9"
}

test "a reshot with no find is reported before a wrong unit" with scenarios {
  stderr = "tripod: line 8: no find row above this reshot has the id bead-2\n"
  with_tool(() => {
    expect run_command("", input: gon_log + "reshot,bead-2,1.5,100,100,8,,,")
      == CommandResult { exit_code: 1, stderr }
  })
}

// Each of these logs starts with a good backsight.
test "a crew's log gives coordinates in its own unit alone, whatever else went wrong" (
  events: Events,
  angles: AngleUnit,
  format: Format,
) {
  (unit, full_circle) = each((AngleUnit.degrees, 360.0), (AngleUnit.gon, 400.0))
  var crew = Crew { ..Crew.unpacked(), full_circle, wobble: 0.001 }
  crew.set_up()
  for event in events {
    crew.undergo(event)
    crew.find()
    crew.check(:rock)
  }

  output = output_of(crew.log(), format, angles) catch _ { "" }
  expect output.is_empty() == (angles != unit)
}

// How many millimetres a sight is out. Most are at or just past a tolerance of 10 or 15.
table Miss | mm: Int {
  exact    | 0
  ten      | 10
  eleven   | -11
  fifteen  | -15
  sixteen  | 16
  gross    | 300
}

// A level sight of a marker that's 10 m away. In the wrong unit, it's over a metre out in height.
data Look { unit: AngleUnit, pole: Miss, distance: Miss }

fn Look.row(self, kind: Str, marker: Str, right_angles: Int) -> Text {
  right_angle = if @unit == :gon { 100 } else { 90 }
  "{kind},{marker},{1500 + @pole.mm}e-3,{right_angles * right_angle},{right_angle},"
    + "{10_000 + @distance.mm}e-3,,,"
}

fn Look.is_good(self, unit: AngleUnit, tolerance: Tolerance) -> Bool {
  @unit == unit and @pole.mm.abs() <= tolerance and @distance.mm.abs() <= tolerance
}

type Looks = List<Look> where it.size <= 3
data Session { backsight: Look, checks: Looks }
type Sessions = List<Session> where it.size <= 4

test "a log is refused just if its only good checks are in the other unit" (sessions: Sessions) {
  unit = each(AngleUnit.all)
  tolerance = each(10, 15, 300)
  var rows: List<Text> = [
    "kind,id,height,horizontal,zenith,distance,east,north,elevation",
    "marker,S,,,,,0,0,50",
    "marker,N,,,,,0,10,50",
    "marker,E,,,,,10,0,50",
  ]

  var looks = List<(Int, Look)>()
  for session in sessions {
    rows.push("setup,S,1.5,,,,,,")
    for at, look in [session.backsight] + session.checks {
      rows.push(if at == 0 { look.row("backsight", "N", 0) } else { look.row("check", "E", 1) })
      looks.push((rows.size, look))
      rows.push("find,F,1.5,45,95,4,,,")
    }
  }

  log = rows.join("\n")
  fits_its_unit = looks.any(((_, look)) => look.is_good(unit, tolerance))
  first_good = looks.first_where(((_, look)) => look.is_good(look.unit, tolerance))
  if not fits_its_unit and first_good is some((good_line, _)) {
    expect read_setups(log, unit, tolerance) fails survey_log.BadLog { line: good_line, .. }
  } else {
    expect read_setups(log, unit, tolerance) == setups.split(survey_log.read(log, unit), tolerance)
  }
}
