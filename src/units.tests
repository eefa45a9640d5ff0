// How many millimetres a sight is out. Most are at or just past a tolerance of 10 or 15.
table Miss | mm: Int {
  exact    | 0
  ten      | 10
  eleven   | -11
  fifteen  | -15
  sixteen  | 16
  gross    | 300
}

// A level sight of a marker that's 10 m away. In the wrong unit, it's over a metre out in height.
data Look { unit: AngleUnit, pole: Miss, distance: Miss }

fn Look.row(self, kind: Str, marker: Str, right_angles: Int) -> Text {
  right_angle = if @unit == :gon { 100 } else { 90 }
  "{kind},{marker},{1500 + @pole.mm}e-3,{right_angles * right_angle},{right_angle},"
    + "{10_000 + @distance.mm}e-3,,,"
}

fn Look.is_good(self, unit: AngleUnit, tolerance: Tolerance) -> Bool {
  @unit == unit and @pole.mm.abs() <= tolerance and @distance.mm.abs() <= tolerance
}

type Looks = List<Look> where it.size <= 3
data Session { backsight: Look, checks: Looks }
type Sessions = List<Session> where it.size <= 4

test "a log is refused just if its only good checks are in the other unit" (sessions: Sessions) {
  unit = each(AngleUnit.all)
  tolerance = each(10, 15, 300)
  var rows: List<Text> = [
    "kind,id,height,horizontal,zenith,distance,east,north,elevation",
    "marker,S,,,,,0,0,50",
    "marker,N,,,,,0,10,50",
    "marker,E,,,,,10,0,50",
  ]

  var looks = List<(Int, Look)>()
  for session in sessions {
    rows.push("setup,S,1.5,,,,,,")
    for at, look in [session.backsight] + session.checks {
      rows.push(if at == 0 { look.row("backsight", "N", 0) } else { look.row("check", "E", 1) })
      looks.push((rows.size, look))
      rows.push("find,F,1.5,45,95,4,,,")
    }
  }

  log = rows.join("\n")
  fits_its_unit = looks.any(((_, look)) => look.is_good(unit, tolerance))
  first_good = looks.first_where(((_, look)) => look.is_good(look.unit, tolerance))
  if not fits_its_unit and first_good is some((good_line, _)) {
    expect read_setups(log, unit, tolerance) fails survey_log.BadLog { line: good_line, .. }
  } else {
    expect read_setups(log, unit, tolerance) == setups.split(survey_log.read(log, unit), tolerance)
  }
}
