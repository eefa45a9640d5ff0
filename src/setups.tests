import ./survey_log

const start = """
  kind,id,height,horizontal,zenith,distance,east,north,elevation
  marker,S1,,,,,100,200,50
  marker,S2,,,,,110,210,50
  marker,M1,,,,,110,200,50

  """

const setup_1 = "setup,S1,1.6,,,,,,"
const setup_2 = "setup,S2,1.6,,,,,,"
const backsight = "backsight,M1,1.6,30,90,10,,,"
const check_row = "check,M1,1.6,30,90,10,,,"
const find = "find,F,1.3,120,120,4,,,"
const free = "free,P,,,,,,,"
const fix_1 = "fix,S1,1.6,0,90,5,,,"
const fix_2 = "fix,M1,1.6,180,90,5,,,"

// The first of these rows is on line 5.
fn split_rows(rows: [Str]) -> List<Setup> {
  split(survey_log.read(start + rows.join("\n"), :degrees), 10)
}

fn Setup.outline(self) -> Text {
  lines = @stretches.map(stretch => "{stretch.sighting.shot.line}{stretch.finds.map(f => f.line)}")
  match @stand {
    :known(station) => "{station.id} {lines.join(" ")}"
    :free(fixed) => "{fixed.station.id} {lines.join(" ")}"
  }
}

test "measurements go to the setup and the check before them" {
  setups = split_rows([setup_1, backsight, find, find, check_row, find, setup_2, backsight, find])
  expect setups.map(setup => setup.outline()) == ["S1 6[7, 8] 9[10]", "S2 12[13]"]
}

test "a second backsight starts a new setup on the same station" {
  setups = split_rows([setup_1, backsight, find, backsight, find])
  expect setups.map(setup => setup.outline()) == ["S1 6[7]", "S1 8[9]"]
}

test "a setup row with no measurements makes no setup" {
  expect split_rows([]).is_empty()
  expect split_rows([setup_1, setup_2, backsight]).map(setup => setup.outline()) == ["S2 7[]"]
}

test "a measurement never falls back on an earlier setup's backsight" {
  expect split_rows([setup_1, backsight, setup_2, each(find, check_row)]) fails BadLog {
    line: 8,
    ..,
  }
}

test "a reshot needs a backsight of its own setup, as a find does" {
  reshot = find.replace("find", "reshot")
  expect split_rows([setup_1, backsight, find, setup_2, reshot]) fails BadLog { line: 9, .. }
  setups = split_rows([setup_1, backsight, find, reshot, setup_2, backsight, reshot])
  expect setups.map(setup => setup.outline()) == ["S1 6[7, 8]", "S2 10[11]"]
}

test "a measurement with no setup is refused" {
  expect split_rows([each(find, check_row, backsight)]) fails BadLog { line: 5, .. }
}

test "a backsight to the station itself is refused" {
  expect split_rows([setup_1, "backsight,S1,1.6,30,90,10,,,"]) fails BadLog { line: 6, .. }
}

test "a find's coordinates follow from the station and the backsight" {
  // The backsight is due east, so a quarter turn more is due south.
  setup = split_rows([setup_1, backsight, find])[0]
  point = setup.logged_point(setup.stretches[0].finds[0])
  expect [point.spot.east, point.spot.north, point.elevation].map(x => millimetres(x))
    == [100_000, 196_536, 48_300]
}

test "a free row starts a setup, whose fixes are its first checks" {
  setups = split_rows([
    setup_1,
    backsight,
    free,
    fix_1,
    fix_2,
    find,
    check_row,
    free,
    fix_2,
    fix_1,
    setup_2,
    backsight,
  ])
  expect setups.map(setup => setup.outline())
    == ["S1 6[]", "P 8[] 9[10] 11[]", "P 13[] 14[]", "S2 16[]"]
}

fn refusal(rows: [Str]) -> Text {
  _ = split_rows(rows) catch e { return "{e.line}: {e.message}" }
  "accepted"
}

test "a free station needs two to twelve fixes, whatever follows them" {
  count = each(0, 1, 2, 12, 13)
  var rows: List<Str> = [free]
  for at in 0..count {
    rows.push(if at == 0 { fix_1 } else { fix_2 })
  }

  rows.push(each("", find, check_row, setup_1))
  expect refusal(rows)
    == if count is 2 | 12 {
      "accepted"
    } else {
      "5: a free station needs 2 to 12 fixes, not {count}"
    }
}

test "a free station whose fixes are all on one spot is refused" {
  above = "marker,above,,,,,{each("100", "100.0004")},200,52"
  expect refusal([free, fix_1, above, each(fix_1, "fix,above,1.6,9,90,5,,,")])
    == "5: fixes that are all on one spot give no direction"
}

test "a fix anywhere else is refused" {
  message = "a fix has to follow a free row, before any find or check"
  expect refusal([fix_1]) == "5: {message}"
  expect refusal([setup_1, backsight, fix_1]) == "7: {message}"
  expect refusal([free, fix_1, fix_2, each(find, check_row, setup_1), fix_1]) == "9: {message}"
  expect refusal([free, fix_1, find, fix_2]).starts_with("5: ")
}

test "a backsight after a free station never falls back on an earlier setup row" {
  expect refusal([setup_1, each("", backsight), free, fix_1, fix_2, each("", find), backsight])
    == "11: a backsight needs a setup row before it, not a free row"
  expect refusal([backsight]) == "5: a backsight needs a setup row before it"
}
