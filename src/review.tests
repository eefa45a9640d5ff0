import ./field { Crew, Place }

fn all_finds(crew: Crew) -> List<Find> {
  review_all(crew.setups(), 10).flat_map(reviewed => reviewed.finds.flat_map(finds => copy finds))
}

// Whether the proposed position, or else the logged one, is where the find really lay.
fn Find.is_at(self, place: Place) -> Bool {
  point = @proposal?.point else @logged
  point.spot.east.is_near(place.east, 0.001)
    and point.spot.north.is_near(place.north, 0.001)
    and point.elevation.is_near(place.elevation, 0.001)
}

// Gives each find's status and caveat, and says if it ends up in the wrong place.
fn verdicts(crew: Crew) -> List<Text> {
  finds = all_finds(crew)
  List.filled_by(finds.size, at => {
    find = finds[at]
    caveat = find.caveat.map(found => " {found.name}") else ""
    "{find.status().name}{caveat}{if find.is_at(crew.finds[at]) { "" } else { " (misplaced)" }}"
  })
}

test "a bump leaves the finds before it good, around it doubtful and after it corrected" {
  var crew = Crew()
  crew.find()
  crew.check(:wall)
  crew.find()
  crew.bump(turn: 0.3, east: 0.02, north: -0.03, up: -0.02)
  crew.find()
  crew.check(:wall)
  crew.find()
  crew.check(:rock)
  crew.find()
  expect verdicts(crew) == [
    "good",
    "doubtful before_bad_check (misplaced)",
    "doubtful before_bad_check",
    "corrected",
    "corrected no_later_check",
  ]
}

test "a mistyped pole height is corrected only until the next one is typed" {
  var crew = Crew()
  crew.find()
  crew.set_pole(1.8, 1.3)
  crew.find()
  crew.check(:wall)
  crew.find()
  crew.set_pole(2.0, 2.0)
  crew.find()
  crew.set_pole(1.3, 1.3)
  crew.find()
  crew.check(:wall)
  expect verdicts(crew) == [
    "doubtful before_bad_check",
    "doubtful before_bad_check",
    "corrected",
    "unchecked pole_not_checked",
    "good",
  ]
}

test "a new setup starts afresh, and its checks say nothing of the one before" {
  var crew = Crew()
  crew.find()
  crew.set_up()
  crew.bump(turn: 0.3)
  crew.check(:wall)
  crew.find()
  crew.set_up()
  crew.find()
  crew.check(:wall)
  expect verdicts(crew) == ["unchecked no_later_check", "corrected no_later_check", "good"]
}

test "the finds on both sides of a stray check are doubtful, and stay where they were" {
  var crew = Crew()
  crew.find()
  crew.check(:rock, slip: 0.05)
  crew.find()
  crew.check(:wall)
  expect verdicts(crew) == ["doubtful before_bad_check", "doubtful after_bad_check"]
}

test "a pole that's put right with no new height typed leaves doubt about when" {
  var crew = Crew()
  crew.set_pole(1.8, 1.5)
  crew.check(:wall)
  crew.find()
  crew.set_pole(1.5, 1.5)
  crew.check(:wall)
  expect verdicts(crew) == ["doubtful pole_changed"]
}

test "an unclear height is corrected for its own pole height, and in doubt for another" {
  var crew = Crew()
  crew.bump(up: -0.04)
  crew.check(:wall)
  crew.find()
  crew.set_pole(2.0, 2.0)
  crew.find()
  expect verdicts(crew) == ["corrected no_later_check", "doubtful height_unclear (misplaced)"]
}

test "a check that's too near to show a turn doesn't clear the finds before it" {
  var crew = Crew()
  crew.bump(turn: 0.15)
  crew.find()
  crew.check(:near)
  crew.check(:wall)
  crew.check(:near)
  crew.find()
  crew.check(:wall)
  expect verdicts(crew) == ["doubtful inconclusive", "doubtful before_bad_check"]
}

test "a fit to a near marker isn't trusted for a distant find" {
  var crew = Crew()
  crew.bump(east: 0.03)
  crew.check(:near)
  crew.find()
  crew.check(:near)
  expect verdicts(crew) == ["doubtful marker_too_near (misplaced)"]
}
