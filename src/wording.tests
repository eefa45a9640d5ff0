import ./testing/field { Crew }
import ./testing/outcomes { reviews_of }

// The crew's backsight is on line 8.
fn first_note(crew: Crew) -> Text {
  reviewed = reviews_of(crew)[0]
  at = reviewed.finds.find_where(finds => not finds.is_empty()) else panic("there's no find")
  note(reviewed.finds[at][0], reviewed.setup.stretches, at)
}

test "a note gives each part of a correction, and which way it goes" {
  var crew = Crew()
  crew.bump(turn: 0.3, up: -0.03)
  crew.check(:wall)
  crew.set_pole(1.3, 1.8)
  crew.check(:rock)
  crew.find()
  crew.check(:wall)
  expect first_note(crew)
    == "moved for the bump; lowered 30 mm for the instrument's height; "
      + "raised 500 mm for this pole height"
}

test "a good find has no note" {
  var crew = Crew()
  crew.find()
  crew.check(:wall)
  expect first_note(crew) == ""
}

test "a note says that a check was too near, until it turns out inconclusive" {
  var crew = Crew()
  crew.find()
  crew.check(:near)
  expect first_note(crew) == "over twice as far away as the markers that were checked after it"
  crew.bump(turn: 0.3)
  crew.check(:wall)
  expect first_note(crew)
    == "beside a check that passed, but couldn't have shown the fault; "
      + "moved for the bump (assuming no sideways slide)"
}

test "a note dates a pole that was put right" {
  var crew = Crew()
  crew.set_pole(1.8, 1.5)
  crew.check(:wall)
  crew.find()
  crew.set_pole(1.5, 1.5)
  crew.check(:wall)
  expect first_note(crew)
    == "the pole was put right at some time between line 9 and line 11; "
      + "lowered 300 mm for this pole height"
}

test "a note says what's unknown about a pole height that no check had" {
  var crew = Crew()
  crew.set_pole(2.0, 2.0)
  crew.find()
  crew.set_pole(1.5, 1.5)
  crew.check(:wall)
  expect first_note(crew) == "no check was taken while this pole height was in use"
}

test "a note names an unclear height, until a bad check follows the find" {
  var crew = Crew()
  crew.set_pole(1.54, 1.5)
  crew.check(:wall)
  crew.set_pole(2.0, 2.0)
  crew.find()
  expect first_note(crew) == "the height fault on line 9 may or may not reach this pole height"
  crew.set_pole(1.54, 1.5)
  crew.check(:wall)
  expect first_note(crew) == "between the check on line 9 and the bad one on line 11"
}
