import ./testing/field { Crew, Spells }
import ./movement

// Gives each check's fault in millimetres, with "again" for a repeat, and "-" if it has none.
fn faults(crew: Crew) -> Text {
  setup = crew.setups()[0]
  explain(setup, movement.follow(setup, 10), 10).map(level => describe(level.fault)).join(", ")
}

fn describe(found: Fault?) -> Text {
  fault = found else return "-"
  if fault.is_new { "{fault.cause.name} {millimetres(fault.miss)}" } else { "again" }
}

test "a miss of exactly the tolerance is good, and a millimetre more is not" {
  (real, expected) = each((1.31, "-, -"), (1.311, "-, pole 11"), (1.289, "-, pole -11"))
  var crew = Crew()
  crew.set_pole(real, 1.3)
  crew.check(:wall)
  expect faults(crew) == expected
}

test "a miss that goes when the height is typed again is the pole's" {
  var crew = Crew()
  crew.set_pole(1.55, 1.5)
  crew.check(:wall)
  crew.check(:rock)
  crew.set_pole(1.55, 1.55)
  crew.check(:wall)
  expect faults(crew) == "-, pole 50, again, -"
}

test "a miss that stays with another pole height is the tripod's" {
  var crew = Crew()
  crew.bump(up: -0.03)
  crew.check(:wall)
  crew.set_pole(2.0, 2.0)
  crew.check(:wall)
  expect faults(crew) == "-, tripod 30, -"
}

test "with no later check, what else happened decides" {
  (turn, pole, cause) =
    each((0.2, 1.5, "tripod"), (0.0, 2.0, "pole"), (0.0, 1.5, "unclear"), (0.2, 2.0, "unclear"))
  var crew = Crew()
  crew.bump(turn, up: -0.03)
  crew.set_pole(pole, pole)
  crew.check(:wall)
  expect faults(crew) == "-, {cause} 30"
}

test "a miss that's too large for a bump is the pole's, even at a bump" {
  var crew = Crew()
  crew.bump(turn: each(0.0, 0.2))
  crew.set_pole(1.8, 1.5)
  crew.check(:wall)
  expect faults(crew) == "-, pole 300"
}

test "a pole's fault is measured from where the tripod has sunk to" {
  var crew = Crew()
  crew.bump(turn: 0.2, up: -0.03)
  crew.check(:wall)
  crew.set_pole(1.8, 1.3)
  crew.check(:wall)
  expect faults(crew) == "-, tripod 30, pole 500"
}

test "a bump doesn't take the blame for a pole that was already wrong" {
  var crew = Crew()
  crew.set_pole(1.35, 1.3)
  crew.check(:wall)
  crew.bump(turn: 0.2, up: -0.02)
  crew.check(:wall)
  expect faults(crew) == "-, pole 50, unclear 70"
}

test "a mistyped instrument height is unclear until another pole height is checked" {
  var crew = Crew.unpacked()
  crew.set_up(typed_height: 1.15)
  crew.check(:rock)
  expect faults(crew) == "unclear -400, again"
  crew.set_pole(2.0, 2.0)
  crew.check(:rock)
  expect faults(crew) == "tripod -400, again, -"
}

test "a stray check's height says nothing" {
  var crew = Crew()
  crew.set_pole(1.8, 1.3)
  crew.check(:wall, slip: 0.5)
  crew.set_pole(1.5, 1.5)
  crew.check(:wall)
  expect faults(crew) == "-, -, -"
}

test "a miss of 200 mm may be the tripod's, and a millimetre more is the pole's" {
  (real, expected) = each((1.7, "-, unclear 200"), (1.701, "-, pole 201"))
  var crew = Crew()
  crew.set_pole(real, 1.5)
  crew.check(:wall)
  expect faults(crew) == expected
}

test "a height that fits again only after a bump isn't blamed on the pole" {
  var crew = Crew()
  crew.bump(up: -0.03)
  crew.check(:wall)
  crew.bump(turn: 0.2, up: 0.03)
  crew.check(:wall)
  expect faults(crew) == "-, unclear 30, -"
}

test "a height that was changed for a find, and then typed back, counts as new" {
  var crew = Crew()
  crew.set_pole(2.0, 2.0)
  crew.find()
  crew.set_pole(1.55, 1.5)
  crew.check(:wall)
  expect faults(crew) == "-, pole 50"
}

test "a tripod that goes on settling isn't taken for a mistyped pole" {
  var crew = Crew()
  for _ in 0..3 {
    crew.bump(up: -0.015)
    crew.check(:wall)
  }

  expect faults(crew) == "-, unclear 15, unclear 30, unclear 45"
}

test "a mistyped instrument height is found across a bump, or a check that's off its marker" {
  var crew = Crew.unpacked()
  crew.set_up(typed_height: 1.15)
  is_bumped = each(true, false)
  if is_bumped {
    crew.bump(turn: 0.3)
  } else {
    crew.check(:rock, slip: 5.0)
    crew.check(:wall)
  }

  crew.set_pole(2.0, 2.0)
  crew.check(:wall)
  expect faults(crew) == if is_bumped { "tripod -400, -" } else { "tripod -400, again, again, -" }
}

test "a check that's off its marker doesn't hide what's known about the pole" {
  var crew = Crew()
  crew.set_pole(1.35, 1.3)
  is_checked = each(true, false)
  if is_checked { crew.check(:wall) }
  crew.check(:rock, slip: 5.0)
  crew.bump(turn: 0.3)
  crew.check(:wall)
  expect faults(crew) == if is_checked { "-, pole 50, again, again" } else { "-, -, unclear 50" }
}

test "a bump that a near marker shows only in height isn't blamed on a new pole" {
  var crew = Crew()
  crew.bump(turn: 0.3, up: -0.03)
  crew.set_pole(2.0, 2.0)
  crew.check(:near)
  crew.check(:wall)
  expect faults(crew) == "-, unclear 30, again"
}

test "a pole that's typed rightly is never blamed, whatever the tripod does" (spells: Spells) {
  crew = Crew.on_soft_ground(spells, typed_height: each(1.55, 1.6, 1.15))
  expect not faults(crew).contains("pole")
}

// Each pole is out by its own amount, since a miss that two share looks just like the tripod's.
test "a tripod that keeps its height is never blamed, whatever poles are typed" (spells: Spells) {
  var crew = Crew(), has_turned = false
  for spell in spells {
    if spell.turns and not has_turned {
      crew.bump(turn: 0.3)
      has_turned = true
    }

    match spell.new_pole {
      some(:short) => crew.set_pole(1.35, 1.3)
      some(:usual) => crew.set_pole(1.5, 1.5)
      some(:long) => crew.set_pole(2.3, 2.0)
      none => {}
    }

    crew.end_spell(spell)
  }

  expect not faults(crew).contains("tripod")
}

test "a check that's off its marker keeps a pole's fault only until another height is typed" {
  var crew = Crew()
  crew.set_pole(1.8, 1.3)
  crew.check(:wall)
  crew.check(:rock, slip: 5.0)
  crew.set_pole(2.0, 2.0)
  crew.find()
  crew.set_pole(1.3, 1.3)
  for _ in 0..2 { crew.check(:rock, slip: 5.0) }
  expect faults(crew) == "-, pole 500, again, -, -"
}
