// Trials of the mistakes that README.md lists under "What the checks can miss", grouped by its
// advice to the crew. It quotes their figures, so a change to one belongs there too.
import ./review { Status }
import ./testing/field { Crew, Event, Marker, dig, twin_of_wall }
import ./testing/logs { near_site, setup_on_s1, site_log }
import ./testing/outcomes { all_finds, lines_where, outcome, story, verdicts }
import ./testing/output { csv_rows }

// Sight two markers in a row, at the backsight and at every check.

test "checking two markers in a row shows a slide that one marker hides" {
  (turn, markers, expected) = each(
    (0.0, [Marker.wall, :wall], (Status.corrected, 27)),
    (0.0, [Marker.wall, :rock], (Status.corrected, 0)),
    (-0.115, [Marker.wall, :wall], (Status.good, 27)),
    (-0.115, [Marker.wall, :rock], (Status.doubtful, 27)),
  )

  var crew = Crew()
  crew.bump(turn, east: 0.04)
  for marker in markers { crew.check(marker) }
  crew.find()
  for marker in markers { crew.check(marker) }
  expect outcome(crew) == expected
}

test "a slide and a turn that cancel out on the only marker go unseen" {
  var crew = Crew()
  crew.bump(east: 0.04)
  if each(false, true) { crew.check(:wall) }
  crew.bump(turn: -0.115)
  crew.check(:wall)
  crew.find()
  crew.check(:wall)
  expect verdicts(crew) == ["good (misplaced)"]
}

test "two bumps that one position fits are taken for one" {
  var crew = Crew()
  crew.bump(turn: 0.4)
  crew.check(:rock)
  crew.find()
  crew.bump(north: -0.05)
  crew.check(:post)
  expect verdicts(crew) == ["corrected (misplaced)"]
}

test "one disturbed marker is taken for a bump, if the next check fits both ways" {
  var crew = Crew()
  crew.list_marker("peg", Marker.station.place(east: 20.04, north: 0.04))
  crew.measure(:check, "peg", Marker.station.place(east: 20.0))
  crew.find()
  crew.check(:wall)
  expect verdicts(crew) == ["corrected (misplaced)"]
}

test "a second marker shows that a slight turn was a misnamed marker" {
  var crew = Crew()
  crew.mistake_for_wall(bearing: 9.9)
  crew.find()
  expect outcome(crew) == (:corrected, 2078)
  crew.check(:rock)
  expect outcome(crew) == (:doubtful, 0)
}

test "a misnamed backsight goes unseen unless another marker is checked" {
  (checks_another, expected) =
    each((false, (Status.good, 17_029)), (true, (Status.doubtful, 17_029)))
  var crew = Crew()
  crew.measure(:backsight, "wall", twin_of_wall(bearing: 90.0))
  if checks_another { crew.check(:rock) }
  crew.find()
  crew.mistake_for_wall(bearing: 90.0)
  expect outcome(crew) == expected
}

// Hold the pole upright, and read the story of each bump.

test "a lean between the first two markers that show a slide is told as two more bumps" {
  var crew = Crew()
  crew.bump(east: 0.1)
  crew.check(:wall)
  crew.check(:rock, slip: 0.08)
  crew.check(:rock)
  expect story(crew).count(line => line.starts_with("The tripod was bumped")) == 3
}

test "a second marker that follows a leaning check leaves the correction's assumption" {
  rows = """
    {setup_on_s1}
    check,M1,1.5,0.3,90,20,,,
    check,M1,1.5,0.3,90,20.08,,,
    check,M2,1.5,90.3,90,15,,,
    find,a,1.5,90.3,90,8,,,
    check,M1,1.5,0.3,90,20,,,
    """
  expect csv_rows(site_log(rows, near_site)) == [
    "1,11,,a,1.5,90.3,90,8,508.000,299.958,1012.400,corrected,508.000,300.000,1012.400,"
      + "moved for the bump (assuming no sideways slide)",
  ]
}

test "real bumps that bring the tripod back are taken for checks that were off their markers" {
  crew = dig([:turn(true), :turn(true), :turn(true)] + List.filled(4, Event.turn(false)), 0.0)
  expect lines_where(crew, finding => finding == :bumped).is_empty()
  expect all_finds(crew)[..20].all(find => find.status() == :doubtful and find.proposal is none)
}

test "a misnamed backsight is told as a large bump" {
  var crew = Crew.unpacked()
  crew.set_up(sighted: twin_of_wall(bearing: 90.0))
  for marker in [Marker.wall, :rock] { crew.check(marker) }
  expect story(crew) == [
    "The tripod was bumped between line 8 and line 9.",
    "  It turned 90.000 degrees clockwise and slid 0 mm.",
  ]
}

// Type the new height whenever the pole is raised or lowered, and end each setup with a check.

test "a pole that's raised only for the last check moves the later finds by that much" {
  var crew = Crew()
  crew.set_pole(1.8, 1.5)
  crew.check(:wall)
  crew.set_pole(1.5, 1.5)
  crew.find()
  expect outcome(crew) == (:corrected, 300)
  crew.check(:wall)
  expect outcome(crew) == (:doubtful, 300)
}

test "a pole that's raised only for a find goes unseen unless its height is typed" {
  (typed, expected) = each((1.5, (Status.good, 300)), (1.8, (Status.unchecked, 0)))
  var crew = Crew()
  crew.set_pole(1.8, typed)
  crew.find()
  crew.set_pole(1.5, 1.5)
  crew.check(:wall)
  expect outcome(crew) == expected
}

// Check a marker with every pole height that you use.

test "a tripod that sinks straight down as the pole is changed is taken for a wrong pole" {
  var crew = Crew()
  crew.bump(up: -0.03)
  crew.set_pole(2.0, 2.0)
  crew.check(:wall)
  crew.set_pole(1.3, 1.3)
  crew.find()
  expect verdicts(crew) == ["unchecked no_later_check (misplaced)"]
}

test "a check with another pole height shows that a wrong pole was a sinking" {
  var crew = Crew()
  crew.bump(up: -0.03)
  crew.set_pole(2.0, 2.0)
  crew.check(:wall)
  crew.set_pole(1.3, 1.3)
  crew.find()
  expect outcome(crew) == (:unchecked, 30)
  crew.check(:wall)
  expect outcome(crew) == (:corrected, 0)
}

test "two pole heights that are equally wrong are taken for a sinking, until a third is checked" {
  var crew = Crew()
  for typed in [1.3, 2.0] {
    crew.set_pole(typed + 0.05, typed)
    crew.check(:wall)
  }

  crew.set_pole(1.5, 1.5)
  crew.find()
  expect outcome(crew) == (:corrected, 50)
  crew.check(:wall)
  expect outcome(crew) == (:doubtful, 0)
}

// Fix a free station on three markers, and find out why if one is left out.

test "two fixes can hide a disturbed marker, which a third shows" {
  (has_third, expected) = each((false, Status.good), (true, Status.doubtful))
  var crew = Crew.free()
  crew.fix(:wall, slip: 0.1)
  crew.fix(:station)
  if has_third { crew.fix(:rock) }
  crew.find()
  if has_third { crew.check(:rock) } else { crew.check(:wall, slip: 0.1) }
  expect outcome(crew) == (expected, 60)
}

test "two fixes can hide swapped names, and outvote a third but not a fourth" {
  // Each keeps its own elevation, or else the heights would give the swap away.
  var crew = Crew.unpacked(mislisted: [
    (:wall, Marker.wall.place(north: -20.0)),
    (:station, Marker.station.place(north: 20.0)),
  ])
  crew.set_up_free()
  count = each(2..=4)
  for marker in [Marker.wall, :station, :rock, :post][..count] { crew.fix(marker) }
  crew.find()
  crew.check(:wall)
  :free(fixed) = crew.setups()[0].stand else panic("the station is free")
  expect (fixed.left_out == 2) == (count == 3)
  if count == 4 {
    expect outcome(crew).0 == :doubtful
  } else {
    expect outcome(crew) == (:good, 16_125)
  }
}

test "a wrong pole on most of the fixes goes into the instrument's elevation" {
  var crew = Crew.free()
  crew.set_pole(1.8, 1.5)
  for marker in [Marker.wall, :rock, :post] { crew.fix(marker) }
  crew.set_pole(2.0, 2.0)
  crew.find()
  expect outcome(crew) == (:unchecked, 300)
  crew.check(:wall)
  expect outcome(crew) == (:doubtful, 0)
}
