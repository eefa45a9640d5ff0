import ./testing/field { Crew, Marker }

fn findings(crew: Crew) -> Text {
  follow(crew.setups()[0], 10).map(footing => footing.finding.name).join(" ")
}

// The last bump's turn in hundredths of a degree, its slide, and whether two markers fixed it.
fn last_bump(crew: Crew) -> (Int?, Int, Bool) {
  bump = follow(crew.setups()[0], 10).last()?.bump else panic("there was no bump")
  turn = (bump.from.turn_to(bump.to).to_degrees() * 100.0).round().to_int()
  (turn, bump.slide(), bump.has_second_marker)
}

test "a miss of exactly the tolerance is good, and a millimetre more is not" {
  (slip, expected) = each((0.010, "steady steady"), (0.011, "steady bumped"))
  var crew = Crew()
  crew.check(:wall, slip)
  expect findings(crew) == expected
}

test "a wrong pole height is no movement" {
  var crew = Crew()
  crew.set_pole(1.8, 1.3)
  crew.check(:rock)
  expect findings(crew) == "steady steady"
}

test "one marker shows a turn, and a slide along the line of sight" {
  var crew = Crew()
  crew.check(:wall)
  crew.bump(turn: 0.25, north: 0.03)
  crew.check(:wall)
  crew.check(:wall)
  expect findings(crew) == "steady steady bumped steady"
  expect last_bump(crew) == (25, 30, false)
}

test "a second marker tells a sideways slide from a turn" {
  var crew = Crew()
  crew.bump(east: 0.04)
  crew.check(:wall)
  expect last_bump(crew) == (11, 0, false)
  crew.check(:rock)
  expect findings(crew) == "steady bumped steady"
  expect last_bump(crew) == (0, 40, true)
}

test "a second bump is measured from the first" {
  var crew = Crew()
  for turn in [0.3, -0.1] {
    crew.bump(turn)
    crew.check(:wall)
    crew.check(:rock)
  }

  expect findings(crew) == "steady bumped steady bumped steady"
  expect last_bump(crew) == (-10, 0, true)
}

test "two markers that disagree mean two bumps" {
  var crew = Crew()
  crew.bump(turn: 0.2)
  crew.check(:wall)
  crew.bump(turn: 0.5)
  crew.check(:rock)
  expect findings(crew) == "steady bumped bumped"
}

test "a miss that goes away again is stray, whatever its size" {
  var crew = Crew()
  crew.check(:rock, slip: each(0.03, 5.0))
  crew.check(each(:wall, :rock))
  expect findings(crew) == "steady stray steady"
}

test "a tripod that was carried off isn't called bumped" {
  var crew = Crew()
  crew.bump(east: 2.0, north: 1.0)
  crew.check(:wall)
  crew.check(:rock)
  expect findings(crew) == "steady unexplained unexplained"
}

test "a marker too near to show a turn neither dates it nor undoes it" {
  var crew = Crew()
  crew.check(:rock)
  crew.bump(turn: 0.15)
  crew.check(:near)
  crew.check(:wall)
  crew.check(:near)
  expect findings(crew) == "steady steady inconclusive bumped steady"
}

test "a slide of 200 mm is a bump, and a millimetre more is not" {
  (north, expected) = each((0.2, "steady bumped"), (0.201, "steady unexplained"))
  var crew = Crew()
  crew.bump(north: north)
  crew.check(:wall)
  expect findings(crew) == expected
}

test "a second marker has to be over half as far from the first as the tripod is" {
  (east, helps) = each((10.1, true), (9.9, false))
  var crew = Crew()
  crew.bump(turn: 0.3)
  crew.check(:wall)
  crew.check_peg(east, 20.0)
  expect last_bump(crew) == (30, 0, helps)
}

test "two markers give one position only if their misses add up to within the tolerance" {
  (slip, last) = each((0.016, "steady"), (0.028, "bumped"))
  var crew = Crew()
  crew.bump(turn: 0.3)
  crew.check(:wall)
  crew.check(:rock, slip)
  expect findings(crew) == "steady bumped {last}"
}

test "a later check that fits both positions undoes a bump only if it clearly favours the old" {
  (marker, expected) = each((Marker.rock, "stray"), (Marker.near, "bumped"))
  var crew = Crew()
  crew.check(:wall, slip: 0.012)
  crew.check(marker)
  expect findings(crew) == "steady {expected} steady"
}

test "a turn of over 10 degrees is a bump only once a second marker confirms it" {
  (turn, expected) = each((9.9, "bumped"), (10.1, "unexplained"), (-10.1, "unexplained"))
  var crew = Crew()
  crew.bump(turn)
  crew.check(:wall)
  expect findings(crew) == "steady {expected}"
  crew.check(:rock)
  expect findings(crew) == "steady bumped steady"
}

test "a slide is a bump even if a near marker makes it look like a large turn" {
  var crew = Crew()
  crew.bump(east: 0.19)
  crew.check_peg(0.0, 0.5)
  expect findings(crew) == "steady bumped"
}

test "a later check is tried on the last ten positions" {
  (count, expected) =
    each((10, "{"stray ".repeat(10)}steady"), (11, "{"bumped ".repeat(11)}bumped"))
  var crew = Crew()
  for at in 1..=count { crew.check(:wall, slip: 0.03 * F64(at)) }
  crew.check(:wall)
  expect findings(crew) == "steady {expected}"
}

test "a check that fits several positions goes back only to one that it clearly favours" {
  (marker, expected) = each((Marker.rock, "stray stray"), (Marker.near, "bumped bumped"))
  var crew = Crew()
  crew.check(:wall, slip: 0.025)
  crew.check(:wall, slip: 0.05)
  crew.check(marker)
  expect findings(crew) == "steady {expected} steady"
}

test "a check that undoes a later bump doesn't confirm the one that it fits" {
  var crew = Crew()
  crew.bump(turn: 0.3)
  crew.check(:wall)
  crew.check(:wall, slip: 0.05)
  crew.check(:rock)
  expect findings(crew) == "steady bumped stray steady"
  expect last_bump(crew) == (30, 0, false)
}

test "of two sights of a second marker that each agree with the first, the last counts" {
  var crew = Crew()
  crew.bump(turn: 0.3)
  crew.check(:wall)
  crew.lean(:rock, 0.05, bearing: 59.0)
  crew.check(:rock)
  expect findings(crew) == "steady bumped stray steady"
  expect last_bump(crew) == (30, 0, false)
  crew.lean(:rock, 0.05, bearing: 59.0)
  expect findings(crew) == "steady bumped steady stray steady"
}

test "a misnamed check that's the right distance from a sound one doesn't take it from its bump" {
  var crew = Crew()
  crew.bump(turn: each(0.3, 15.0), east: 0.04)
  crew.check(:wall)

  // Each of these is where a marker would be if it were mirrored in the line to the other.
  if each(false, true) {
    crew.mistake_for_wall(bearing: 216.87)
  } else {
    crew.misname(Marker.station.place(east: -15.0, north: -5.0), logged: :rock)
  }

  crew.check(:rock)
  expect findings(crew).replace("stray", "unexplained") == "steady bumped unexplained steady"
  expect last_bump(crew).1 == 40
}

test "a bump's second marker may follow ten misnamed checks that all differ" {
  var crew = Crew()
  crew.bump(turn: each(0.3, 15.0), east: 0.04)
  crew.check(:wall)
  for at in 1..=10 { crew.mistake_for_wall(bearing: 15.0 * F64(at) + 30.0) }
  crew.check(:rock)
  expect findings(crew) == "steady bumped {"unexplained ".repeat(10)}steady"
}

test "of misnamed checks in a row, only the last is told as one that a later check undoes" {
  var crew = Crew()
  for bearing in [90.0, 180.0, 90.0] { crew.mistake_for_wall(bearing) }
  crew.check(:wall)
  expect findings(crew) == "steady unexplained unexplained stray steady"
}

test "a misnamed check that's the right distance from a bump's first marker doesn't hide it" {
  var crew = Crew()
  crew.bump(turn: each(0.3, 15.0), east: 0.04)
  crew.mistake_for_wall(bearing: 216.87)
  crew.check(:rock)
  expect findings(crew) == "steady unexplained unexplained"  // The tripod may have been carried.
  crew.check(:wall)
  expect findings(crew) == "steady unexplained bumped steady"
  expect last_bump(crew).1 == 40
}

test "a second marker that another check has borne out is never undone" {
  var crew = Crew()
  crew.bump(east: 0.04)
  for marker in [Marker.wall, :rock, :post] { crew.check(marker) }
  crew.bump(turn: 0.115, east: -0.04)  // This is where the wall alone had put the tripod.
  crew.check(:rock)
  expect findings(crew) == "steady bumped steady steady bumped"
}

test "the checks from a tripod that was carried off are all told alike" {
  var crew = Crew()
  crew.bump(east: 1.0)
  for marker in [Marker.wall, :rock, :wall] { crew.check(marker) }
  expect findings(crew) == "steady unexplained unexplained unexplained"
  crew.bump(east: -1.0)
  crew.check(:wall)
  expect findings(crew) == "steady stray stray stray steady"
}

test "a bump after the tripod was carried off undoes none of the checks before it" {
  var crew = Crew()
  crew.bump(east: 1.0)
  crew.check(:rock)
  crew.check(:wall)
  crew.bump(turn: 0.1)
  crew.check(:wall)
  expect not findings(crew).contains("stray")
}

// A free station whose fix of the post was left out. Its three kept fixes are steady.
fn with_post_left_out() -> Crew {
  var crew = Crew.free()
  crew.fix(:post, slip: 0.1)
  for marker in [Marker.wall, :rock, :station] { crew.fix(marker) }
  crew
}

fn later_findings(crew: Crew) -> Text { findings(crew).trim_prefix("steady steady steady ") }

test "a check on a suspect marker never shows a bump, or confirms a large one" {
  (turn, expected) = each((0.3, "suspect bumped steady"), (15.0, "suspect unexplained suspect"))
  var crew = with_post_left_out()
  crew.bump(turn)
  for marker in [Marker.post, :wall, :post] { crew.check(marker) }
  expect later_findings(crew) == expected
}

test "a check on a suspect marker counts as a second marker only if it fits already" {
  (east, finding, helps) = each((0.0, "steady", true), (0.04, "suspect", false))
  var crew = with_post_left_out()
  crew.bump(turn: 0.3, east: east)
  crew.check(:wall)
  crew.check(:post)
  expect later_findings(crew) == "bumped {finding}"
  expect last_bump(crew).2 == helps

  // It's judged by the position that the sound markers give in the end.
  crew.check(:rock)
  expect later_findings(crew) == "bumped steady steady"
}

test "a check on a suspect marker that fits the earlier position undoes a bump" {
  var crew = with_post_left_out()
  crew.check(:wall, slip: 0.05)
  crew.check(:post)
  expect later_findings(crew) == "stray steady"
}

test "a marker stays suspect after it fits, whatever spaces are around its id" {
  var crew = with_post_left_out()
  crew.check(:post)
  crew.measure(:check, " post ", Marker.post.place(east: 0.05))
  expect later_findings(crew) == "steady suspect"
}

test "a marker isn't suspect if it has a kept fix too, nor in a later setup" {
  var crew = with_post_left_out()
  if each(false, true) { crew.fix(:post) } else { crew.set_up() }
  crew.check(:post, slip: 0.05)
  setups = crew.setups()
  expect follow(setups[setups.size - 1], 10).last()?.finding == :bumped
}
