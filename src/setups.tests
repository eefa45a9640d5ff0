import ./geometry { millimetres }
import ./survey_log

const start = """
  kind,id,height,horizontal,zenith,distance,east,north,elevation
  marker,S1,,,,,100,200,50
  marker,S2,,,,,110,210,50
  marker,M1,,,,,110,200,50

  """

const setup_1 = "setup,S1,1.6,,,,,,"
const setup_2 = "setup,S2,1.6,,,,,,"
const backsight = "backsight,M1,1.6,30,90,10,,,"
const check_row = "check,M1,1.6,30,90,10,,,"
const find = "find,F,1.3,120,120,4,,,"

// The first of these rows is on line 5.
fn split_rows(rows: [Str]) -> List<Setup> {
  split(survey_log.read(start + rows.join("\n"), :degrees))
}

fn Setup.outline(self) -> Text {
  lines = @stretches.map(stretch => "{stretch.sighting.shot.line}{stretch.finds.map(f => f.line)}")
  "{@station.id} {lines.join(" ")}"
}

test "measurements go to the setup and the check before them" {
  setups = split_rows([setup_1, backsight, find, find, check_row, find, setup_2, backsight, find])
  expect setups.map(setup => setup.outline()) == ["S1 6[7, 8] 9[10]", "S2 12[13]"]
}

test "a second backsight starts a new setup on the same station" {
  setups = split_rows([setup_1, backsight, find, backsight, find])
  expect setups.map(setup => setup.outline()) == ["S1 6[7]", "S1 8[9]"]
}

test "a setup row with no measurements makes no setup" {
  expect split_rows([]).is_empty()
  expect split_rows([setup_1, setup_2, backsight]).map(setup => setup.outline()) == ["S2 7[]"]
}

test "a measurement never falls back on an earlier setup's backsight" {
  expect split_rows([setup_1, backsight, setup_2, each(find, check_row)]) fails BadLog {
    line: 8,
    ..,
  }
}

test "a measurement with no setup is refused" {
  expect split_rows([each(find, check_row, backsight)]) fails BadLog { line: 5, .. }
}

test "a backsight to the station itself is refused" {
  expect split_rows([setup_1, "backsight,S1,1.6,30,90,10,,,"]) fails BadLog { line: 6, .. }
}

test "a find's coordinates follow from the station and the backsight" {
  // The backsight is due east, so a quarter turn more is due south.
  setup = split_rows([setup_1, backsight, find])[0]
  point = setup.logged_point(setup.stretches[0].finds[0])
  expect [point.spot.east, point.spot.north, point.elevation].map(x => millimetres(x))
    == [100_000, 196_536, 48_300]
}
