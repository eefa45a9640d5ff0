import ./field { Crew, Marker, Place }

fn all_finds(crew: Crew) -> List<Find> {
  review_all(crew.setups(), 10).flat_map(reviewed => reviewed.finds.flat_map(finds => copy finds))
}

// Whether the proposed position, or else the logged one, is where the find really lay.
fn Find.is_at(self, place: Place, margin: F64 = 0.001) -> Bool {
  is_same_place(@proposal?.point else @logged, place, margin)
}

fn is_same_place(point: Point, place: Place, margin: F64) -> Bool {
  point.spot.east.is_near(place.east, margin)
    and point.spot.north.is_near(place.north, margin)
    and point.elevation.is_near(place.elevation, margin)
}

// Gives each find's status and caveat, and says if it ends up in the wrong place.
fn verdicts(crew: Crew) -> List<Text> {
  finds = all_finds(crew)
  List.filled_by(finds.size, at => {
    find = finds[at]
    caveat = find.caveat.map(found => " {found.name}") else ""
    "{find.status().name}{caveat}{if find.is_at(crew.finds[at]) { "" } else { " (misplaced)" }}"
  })
}

test "a bump leaves the finds before it good, around it doubtful and after it corrected" {
  var crew = Crew()
  crew.find()
  crew.check(:wall)
  crew.find()
  crew.bump(turn: 0.3, east: 0.02, north: -0.03, up: -0.02)
  crew.find()
  crew.check(:wall)
  crew.find()
  crew.check(:rock)
  crew.find()
  expect verdicts(crew) == [
    "good",
    "doubtful before_bad_check (misplaced)",
    "doubtful before_bad_check",
    "corrected",
    "corrected no_later_check",
  ]
}

test "a mistyped pole height is corrected only until the next one is typed" {
  var crew = Crew()
  crew.find()
  crew.set_pole(1.8, 1.3)
  crew.find()
  crew.check(:wall)
  crew.find()
  crew.set_pole(2.0, 2.0)
  crew.find()
  crew.set_pole(1.3, 1.3)
  crew.find()
  crew.check(:wall)
  expect verdicts(crew) == [
    "doubtful before_bad_check",
    "doubtful before_bad_check",
    "corrected",
    "unchecked pole_not_checked",
    "good",
  ]
}

test "a new setup starts afresh, and its checks say nothing of the one before" {
  var crew = Crew()
  crew.find()
  crew.set_up()
  crew.bump(turn: 0.3)
  crew.check(:wall)
  crew.find()
  crew.set_up()
  crew.find()
  crew.check(:wall)
  expect verdicts(crew) == ["unchecked no_later_check", "corrected no_later_check", "good"]
}

test "the finds on both sides of a stray check are doubtful, and stay where they were" {
  var crew = Crew()
  crew.find()
  crew.check(:rock, slip: 0.05)
  crew.find()
  crew.check(:wall)
  expect verdicts(crew) == ["doubtful before_bad_check", "doubtful after_bad_check"]
}

test "a pole that's put right with no new height typed leaves doubt about when" {
  var crew = Crew()
  crew.set_pole(1.8, 1.5)
  crew.check(:wall)
  crew.find()
  crew.set_pole(1.5, 1.5)
  crew.check(:wall)
  expect verdicts(crew) == ["doubtful pole_changed"]
}

test "an unclear height is corrected for its own pole height, and in doubt for another" {
  var crew = Crew()
  crew.bump(up: -0.04)
  crew.check(:wall)
  crew.find()
  crew.set_pole(2.0, 2.0)
  crew.find()
  expect verdicts(crew) == ["corrected no_later_check", "doubtful height_unclear (misplaced)"]
}

test "a check that's too near to show a turn doesn't clear the finds before it" {
  var crew = Crew()
  crew.bump(turn: 0.15)
  crew.find()
  crew.check(:near)
  crew.check(:wall)
  crew.check(:near)
  crew.find()
  crew.check(:wall)
  expect verdicts(crew) == ["doubtful inconclusive", "doubtful before_bad_check"]
}

test "a check that's off its marker doesn't stop the doubt from reaching back" {
  var crew = Crew()
  crew.bump(turn: 0.4)
  crew.find()
  crew.check(:near)
  crew.check(:rock, slip: 5.0)
  if each(false, true) { crew.check(:near) }
  crew.check(:wall)
  expect verdicts(crew) == ["doubtful inconclusive"]
}

test "a check that fits the bumped position clears no find, even if it fits the old one better" {
  var crew = Crew()
  crew.bump(turn: 0.1, east: 0.008)
  crew.find()
  crew.check(:near, slip: 0.009)  // This is within the tolerance, and all but hides the bump.
  crew.check(:wall)
  crew.check(:rock)
  expect verdicts(crew) == ["doubtful inconclusive"]
}

test "a fit to a near marker isn't trusted for a distant find" {
  var crew = Crew()
  crew.bump(east: 0.03)
  crew.check(:near)
  crew.find()
  crew.check(:near)
  expect verdicts(crew) == ["doubtful marker_too_near (misplaced)"]
}

table Pole | height: F64 {
  short    | 1.3
  usual    | 1.5
  long     | 2.0
}

// One thing that may happen between two rounds of checks.
type Event =
  | nothing
  | new_pole(Pole)
  | mistyped_pole(Pole)
  | turn(Bool)
  | slide(Bool)
  | knock
  | new_setup

fn Crew.undergo(edit self, event: Event) {
  match event {
    :nothing => {}
    :new_pole(pole) => @set_pole(pole.height, pole.height)
    :mistyped_pole(pole) => @set_pole(pole.height + 0.3, pole.height)
    :turn(is_clockwise) => @bump(turn: if is_clockwise { 0.4 } else { -0.3 })
    :slide(is_east) => if is_east { @bump(east: 0.04) } else { @bump(north: -0.05) }
    :knock => @bump(turn: 0.7, east: -0.02, north: 0.03, up: -0.025)
    :new_setup => @set_up()
  }
}

// Each round has a find on either side of its event, and then checks two markers with a find
// between.
fn dig(events: [Event], wobble: F64) -> Crew {
  var crew = Crew { ..Crew(), wobble }
  for event in events {
    crew.find()
    crew.undergo(event)
    crew.find()
    crew.check(:wall)
    crew.find()
    crew.check(:rock)
  }

  crew
}

test "a find that's called good or corrected is where it really lay" (events: List<Event>) {
  (wobble, margin) = each((0.0, 0.001), (0.001, 0.005))
  crew = dig(events, wobble)
  finds = all_finds(crew)
  expect finds.size == crew.finds.size
  for at, find in finds {
    if find.caveat is none { expect find.is_at(crew.finds[at], margin) }
  }
}

test "one fault puts only its own round in doubt" (event: Event) {
  statuses = all_finds(dig([:nothing, event, :nothing], 0.001)).map(find => find.status())
  expected: List<Status> = match event {
    :nothing | :new_pole(_) => List.filled(6, Status.good)
    :new_setup => [Status.unchecked] + List.filled(5, Status.good)
    else => List.filled(2, Status.doubtful) + List.filled(4, Status.corrected)
  }

  expect statuses == List.filled(3, Status.good) + expected
}

test "a find between two bumps lay at one of the two positions that it's given" {
  var crew = dig([each(Event.turn(true), :slide(true), :knock), :slide(false)], 0.0)
  finds = all_finds(crew)
  fallback = finds[3].fallback else panic("the first bump applies either way")
  expect is_same_place(fallback, crew.finds[3], 0.001)
  expect finds[4].is_at(crew.finds[4])
  expect finds[0].fallback is none
}

test "what happens in other setups changes nothing" (earlier: List<Event>, later: List<Event>) {
  alone = dig([:nothing, :knock, :mistyped_pole(:long)], 0.0)
  before = dig(earlier, 0.0)
  joined = Crew { rows: before.rows + alone.rows[1..] + dig(later, 0.0).rows[1..] }
  expected = all_finds(alone)
  for at, find in all_finds(joined)[before.finds.size..][..expected.size] {
    expect Find { ..find, shot: expected[at].shot } == expected[at]
  }
}

type Step = find | check(Marker) | slip(Marker) | undergo(Event)

test "any order of work gets a verdict for every find" (steps: List<Step>) {
  var crew = Crew()
  for step in steps {
    match step {
      :find => crew.find()
      :check(marker) => crew.check(marker)
      :slip(marker) => crew.check(marker, slip: 0.05)
      :undergo(event) => crew.undergo(event)
    }
  }

  expect all_finds(crew).map(find => find.shot.id)
    == List.filled_by(crew.finds.size, at => "F{at + 1}")
}
