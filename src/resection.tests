import ./survey_log

// The instrument stands at 0, 0 and 51.5, and each of these markers is 10 m away.
const markers = """
  kind,id,height,horizontal,zenith,distance,east,north,elevation
  marker,N,,,,,0,10,50
  marker,E,,,,,10,0,50
  marker,S,,,,,0,-10,50
  marker,W,,,,,-10,0,50
  marker,above N,,,,,0.0004,10,51

  """

const north = "N,1.5,0,90,10"
const east = "E,1.5,90,90,10"
const south = "S,1.5,180,90,10"
const west = "W,1.5,270,90,10"

fn solved(rows: [Str], tolerance: Tolerance = 10) -> Resection {
  log = markers + rows.map(row => "check,{row},,,").join("\n")
  fixes = survey_log.read(log, :degrees).map(entry => {
    :check(sighting) = entry else panic("there are only checks")
    sighting
  })

  solve(FreeStation { line: 1, id: "P", fixes }, tolerance)
}

fn Resection.position(self) -> (Int, Int, Int) {
  (millimetres(@pose.spot.east), millimetres(@pose.spot.north), millimetres(@elevation))
}

test "two fixes share a misfit, and agree while each is within the tolerance" {
  (distance, tolerance, shift, is_settled) =
    each(("10.0208", 10, 10, true), ("10.0212", 10, 11, false), ("10.0212", 11, 11, true))
  found = solved([north, "S,1.5,180,90,{distance}"], tolerance)
  expect found.position() == (0, shift, 51_500)
  expect found.is_settled() == is_settled
  expect found.left_out is none
}

test "the one fix without which the rest agree is left out, wherever it comes" {
  at = each(0..4)
  var rows: List<Str> = [north, east, west]
  rows.insert(at, "S,1.9,180,90,10.2")
  found = solved(rows)
  expect found.left_out == at
  expect found.kept.map(fix => fix.shot.id) == ["N", "E", "W"]
  expect found.position() == (0, 0, 51_500)
  expect found.is_settled()
}

test "every fix is kept if either of two could be at fault" {
  // This moves E at right angles to the line from N, so those two still agree.
  found = solved([north, "E,1.5,89.716,90,10.05", south])
  expect (found.left_out, found.kept.size, found.agrees_sideways) == (none, 3, false)
}

test "every fix is kept if two are at fault" {
  found = solved([north, east, "S,1.5,180,90,10.2", "W,1.5,270,90,10.3"])
  expect (found.left_out, found.kept.size, found.agrees_sideways) == (none, 4, false)
}

test "fixes on one spot don't agree, so they can't outvote another" {
  found = solved([north, each(north, "above N,0.5,0,90,10"), "S,1.5,180,90,10.2"])
  expect (found.left_out, found.agrees_sideways) == (none, false)
}

test "the elevation is the median, and settles the station if over half of the fixes fit it" {
  cases: List<(List<Int>, Int, Bool)> = [
    ([1500, 1520], 51_510, true),
    ([1500, 1522], 51_511, false),
    ([1200, 1504, 1500], 51_500, true),
    ([1200, 1800, 1500], 51_500, false),
    ([1504, 1800, 1500, 1500], 51_502, true),
    ([1500, 1800, 1200, 1500], 51_500, false),
  ]

  (poles, elevation, is_settled) = cases[each(0..6)]
  rows = List.filled_by(poles.size, at => {
    [north, east, south, west][at].replace("1.5", "{poles[at]}e-3")
  })

  found = solved(rows.map(row => row[..]))
  expect found.position() == (0, 0, elevation)
  expect (found.left_out, found.agrees_sideways, found.is_settled()) == (none, true, is_settled)
}

test "a fix that's left out has no say in the height" {
  found = solved([north, "E,1.2,90,90,10", "S,1.5,180,90,10.2"])
  expect found.position() == (0, 0, 51_350)
  expect (found.left_out, found.agrees_sideways, found.agrees_in_height) == (2, true, false)
}
