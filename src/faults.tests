// The crew's backsight is on line 8.
import ./testing/field { Crew, Marker, Spells }
import ./testing/outcomes { story }

test "a bump is dated from the last check that could have shown it" {
  var crew = Crew()
  crew.check(:rock)
  crew.bump(turn: -0.18)
  crew.check(:near)
  crew.check(:wall)
  expect story(crew) == [
    "The tripod was bumped between line 9 and line 11.",
    "  It turned 0.180 degrees anticlockwise and slid 0 mm.",
    "  One marker can't tell a turn from a sideways slide, so this assumes a turn.",
  ]
  expect story(crew, :gon)[1] == "  It turned 0.200 gon anticlockwise and slid 0 mm."
}

test "a bump may slide and sink the tripod too" {
  var crew = Crew()
  crew.bump(turn: 0.5, east: 0.03, north: 0.04, up: -0.02)
  crew.check(:wall)
  crew.check(:rock)
  expect story(crew) == [
    "The tripod was bumped between line 8 and line 9.",
    "  It turned 0.500 degrees clockwise and slid 50 mm.",
    "The tripod sank 20 mm between line 8 and line 9.",
  ]
}

test "a backsight at the wrong distance isn't called a bump" {
  var crew = Crew.unpacked(mislisted: [(:wall, Marker.wall.place(north: 0.05))])
  crew.set_up()
  expect story(crew)[..2] == [
    "The tripod didn't stand as the log says, by the time of line 8.",
    "  It was turned 0.000 degrees clockwise, and 50 mm off its station.",
  ]
}

test "a mistyped pole height is told once, with the height that would fit" {
  var crew = Crew()
  crew.set_pole(1.8, 1.3)
  crew.check(:wall)
  crew.check(:rock)
  expect story(crew)
    == ["The pole height on line 9 looks mistyped.", "  It's logged as 1.300, but 1.800 would fit."]
}

test "an unclear height gives both explanations, until a check decides" {
  var crew = Crew.unpacked()
  crew.set_up(typed_height: 1.15)
  expect story(crew) == [
    "The height on line 8 is out by 400 mm, and no check says why.",
    "  Either the pole was 1.100 and not 1.500, or the instrument stood 400 mm higher than logged.",
  ]
  crew.set_pole(2.0, 2.0)
  crew.check(:rock)
  expect story(crew) == ["The instrument stood 400 mm higher than logged."]
}

test "a check that's far off its marker is itself in doubt" {
  var crew = Crew()
  crew.check(:rock, slip: 3.0)
  expect story(crew)[0] == "The check on line 9 can't be trusted."
  expect story(crew)[1].contains("too much for a bump")
  crew.check(:rock)
  expect story(crew)[1].contains("a later check fits again")
}

test "a sinking is dated from the last check that showed the instrument's height" {
  var crew = Crew()
  crew.bump(up: -0.02)
  crew.check(:wall, slip: each(0.0, 5.0))
  crew.bump(up: -0.02)
  crew.check(:wall)
  crew.set_pole(2.0, 2.0)
  crew.check(:wall)
  expect story(crew).last() == "The tripod sank 40 mm between line 8 and line 10."
}

test "a mistyped instrument height isn't counted as part of a sinking" {
  var crew = Crew.unpacked()
  crew.set_up(typed_height: 1.95)
  crew.bump(up: -0.02)
  crew.check(:wall)
  expect story(crew).last()
    == "  Either the pole was 1.920 and not 1.500, or the instrument stood 420 mm lower than logged."
  crew.set_pole(2.0, 2.0)
  crew.check(:wall)
  expect story(crew).last() == "The instrument stood 420 mm lower than logged."
}

fn Crew.elevation_at(self, line: Str) -> F64 {
  number = line.to_int() else panic("a line is named by its number")
  @elevation_by_line.get(number) else panic("that line has no measurement")
}

test "a tripod really sank as far as the story says, between the lines it names" (spells: Spells) {
  crew = Crew.on_soft_ground(spells, typed_height: each(1.55, 1.6, 1.15))
  for line in story(crew) {
    words = line.trim_suffix(".").words().list()
    ["The", "tripod", verb, amount, "mm", "between", _, from, _, _, to] = words else continue
    expect verb == "sank"
    expect amount.to_int() == millimetres(crew.elevation_at(from) - crew.elevation_at(to))
  }
}

test "each line of a story ends in one full stop or one question mark" (spells: Spells) {
  var crew = Crew.on_soft_ground(spells, typed_height: each(1.55, 1.15))
  crew.undergo(:mistyped_pole(:long))
  crew.check(:rock, slip: each(0.0, 5.0))
  for line in story(crew) {
    [.., before, last] = line.bytes else panic("a line has words")
    expect last is '.' | '?'
    expect before.is_letter() or before.is_digit()
  }
}
