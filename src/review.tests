import ./testing/field {
  Action, Crew, Event, LeanMillimetres, Marker, Spells, Target, View, brings_marker_back, dig,
  without_returns,
}
import ./testing/outcomes {
  all_finds, bumps_by_line, expect_no_say, is_at, is_same_place, lines_where, outcome, verdicts,
}

test "a bump leaves the finds before it good, around it doubtful and after it corrected" {
  var crew = Crew()
  crew.find()
  crew.check(:wall)
  crew.find()
  crew.bump(turn: 0.3, east: 0.02, north: -0.03, up: -0.02)
  crew.find()
  crew.check(:wall)
  crew.find()
  crew.check(:rock)
  crew.find()
  expect verdicts(crew) == [
    "good",
    "doubtful before_bad_check (misplaced)",
    "doubtful before_bad_check",
    "corrected",
    "corrected no_later_check",
  ]
}

test "a mistyped pole height is corrected only until the next one is typed" {
  var crew = Crew()
  crew.find()
  crew.set_pole(1.8, 1.3)
  crew.find()
  crew.check(:wall)
  crew.find()
  crew.set_pole(2.0, 2.0)
  crew.find()
  crew.set_pole(1.3, 1.3)
  crew.find()
  crew.check(:wall)
  expect verdicts(crew) == [
    "doubtful before_bad_check",
    "doubtful before_bad_check",
    "corrected",
    "unchecked pole_not_checked",
    "good",
  ]
}

test "a new setup starts afresh, and its checks say nothing of the one before" {
  var crew = Crew()
  crew.find()
  crew.set_up()
  crew.bump(turn: 0.3)
  crew.check(:wall)
  crew.find()
  crew.set_up()
  crew.find()
  crew.check(:wall)
  expect verdicts(crew) == ["unchecked no_later_check", "corrected no_later_check", "good"]
}

test "the finds on both sides of a stray check are doubtful, and stay where they were" {
  var crew = Crew()
  crew.find()
  crew.check(:rock, slip: 0.05)
  crew.find()
  crew.check(:wall)
  expect verdicts(crew) == ["doubtful before_bad_check", "doubtful after_bad_check"]
}

test "a pole that's put right with no new height typed leaves doubt about when" {
  var crew = Crew()
  crew.set_pole(1.8, 1.5)
  crew.check(:wall)
  crew.find()
  crew.set_pole(1.5, 1.5)
  crew.check(:wall)
  expect verdicts(crew) == ["doubtful pole_changed"]
}

test "an unclear height is corrected for its own pole height, and in doubt for another" {
  var crew = Crew()
  crew.bump(up: -0.04)
  crew.check(:wall)
  crew.find()
  crew.set_pole(2.0, 2.0)
  crew.find()
  expect verdicts(crew) == ["corrected no_later_check", "doubtful height_unclear (misplaced)"]
}

test "a check that's too near to show a turn doesn't clear the finds before it" {
  var crew = Crew()
  crew.bump(turn: 0.15)
  crew.find()
  crew.check(:near)
  crew.check(:wall)
  crew.check(:near)
  crew.find()
  crew.check(:wall)
  expect verdicts(crew) == ["doubtful inconclusive", "doubtful before_bad_check"]
}

test "a check that's off its marker doesn't stop the doubt from reaching back" {
  var crew = Crew()
  crew.bump(turn: 0.4)
  crew.find()
  crew.check(:near)
  crew.check(:rock, slip: 5.0)
  if each(false, true) { crew.check(:near) }
  crew.check(:wall)
  expect verdicts(crew) == ["doubtful inconclusive"]
}

test "a check that fits the bumped position clears no find, even if it fits the old one better" {
  var crew = Crew()
  crew.bump(turn: 0.1, east: 0.008)
  crew.find()
  crew.check(:near, slip: 0.009)  // This is within the tolerance, and all but hides the bump.
  crew.check(:wall)
  crew.check(:rock)
  expect verdicts(crew) == ["doubtful inconclusive"]
}

test "a fit to a near marker isn't trusted for a distant find" {
  var crew = Crew()
  crew.bump(east: 0.03)
  crew.check(:near)
  crew.find()
  crew.check(:near)
  expect verdicts(crew) == ["doubtful marker_too_near (misplaced)"]
}

test "a fit is trusted to twice its marker's distance, and no further" {
  (north, expected) = each((6.05, "corrected no_later_check"), (6.0, "doubtful marker_too_near"))
  var crew = Crew()
  crew.bump(turn: 0.4)
  crew.check_peg(0.0, north)
  crew.find()  // It's 12.04 m away.
  expect verdicts(crew) == [expected]
}

test "a find that two bumps may have come before is proposed for the first" {
  var crew = Crew()
  crew.bump(turn: 0.15)
  crew.find()
  crew.check(:near)
  crew.check(:wall)
  crew.bump(turn: 0.15)
  crew.check(:wall)
  expect verdicts(crew) == ["doubtful inconclusive"]
}

test "a second bump whose doubt reaches back past the first leaves its proposals alone" {
  var crew = Crew()
  crew.bump(turn: 0.3)
  crew.find()
  crew.check(:rock, slip: 5.0)
  crew.check(:wall)
  crew.check(:rock, slip: 5.0)
  crew.bump(turn: -0.115, east: 0.04)  // On the wall, this turn and slide cancel out.
  crew.check_peg(9.9, 20.0)            // This is too near the wall to fit one position with it.
  crew.check(:post)
  expect verdicts(crew) == ["doubtful before_bad_check"]
}

test "a find that's called good or corrected is where it really lay" (events: List<Event>) {
  (wobble, margin) = each((0.0, 0.001), (0.001, 0.005))
  crew = dig(without_returns(Crew(), events), wobble)
  finds = all_finds(crew)
  expect finds.size == crew.finds.size
  for at, find in finds {
    if find.caveat is none { expect is_at(find, crew.finds[at], margin) }
  }
}

test "one fault puts only its own round in doubt" (event: Event) {
  statuses = all_finds(dig([:nothing, event, :nothing], 0.001)).map(find => find.status())
  expected: List<Status> = match event {
    :nothing | :new_pole(_) => List.filled(6, Status.good)
    :new_setup => [Status.unchecked] + List.filled(5, Status.good)
    else => List.filled(2, Status.doubtful) + List.filled(4, Status.corrected)
  }

  expect statuses == List.filled(3, Status.good) + expected
}

test "a find between two bumps lay at one of the two positions that it's given" {
  var crew = dig([each(Event.turn(true), :slide(true), :knock), :slide(false)], 0.0)
  finds = all_finds(crew)
  fallback = finds[3].fallback else panic("the first bump applies either way")
  expect is_same_place(fallback, crew.finds[3], 0.001)
  expect is_at(finds[4], crew.finds[4])
  expect finds[0].fallback is none
}

test "what happens in other setups changes nothing" (earlier: List<Event>, later: List<Event>) {
  alone = dig([:nothing, :knock, :mistyped_pole(:long)], 0.0)
  before = dig(earlier, 0.0)
  joined = before.followed_by(alone).followed_by(dig(later, 0.0))
  expected = all_finds(alone)
  for at, find in all_finds(joined)[before.finds.size..][..expected.size] {
    expect Find { ..find, shot: expected[at].shot } == expected[at]
  }
}

// A blunder is a check that's taken metres from the marker that it names.
type Look = at(Target) | blunder

// An event, and the one or more checks that a crew with no routine takes after it.
data Round { event: Event, first: Target, second: Look?, third: Look? }

type Rounds = List<Round> where it.size <= 12

fn Crew.take_checks(edit self, round: Round) {
  looks: List<Look?> = [Look.at(round.first), round.second, round.third]
  for look in looks.filter_map(drawn => drawn) {
    @find()
    match look {
      :at(marker) => @check(marker)
      :blunder => @check(:rock, slip: 5.0)
    }
  }
}

// Every find that has no caveat should be where it really lay. If its note says that a sideways
// slide was taken for a turn, it may be out by as much as that explains. That's three times as far
// as the tripod has slid, since the find is at most twice as far away as the marker.
fn expect_true_positions(crew: Crew, margin: F64) {
  finds = all_finds(crew)
  expect finds.size == crew.finds.size
  for at, find in finds {
    if find.caveat is not none { continue }
    assumes_a_turn = find.proposal?.bump is some(bump) and not bump.has_second_marker
    leeway = if assumes_a_turn { 3.0 * crew.slid_by_find[at] } else { 0.0 }
    expect is_at(find, crew.finds[at], margin + leeway)
    expect (find.proposal?.point else find.logged).elevation.is_near(
      crew.finds[at].elevation,
      margin,
    )
  }
}

test "one bump misplaces no trusted find, whichever markers are sighted" (rounds: Rounds) {
  (wobble, margin) = each((0.0, 0.001), (0.001, 0.005))
  var crew = Crew { ..Crew(), wobble }, was_bumped = false
  for round in rounds {
    crew.find()
    if round.event != :new_setup and not (was_bumped and round.event.is_bump()) {
      crew.undergo(round.event)
      if round.event.is_bump() { was_bumped = true }
    }

    crew.take_checks(round)
  }

  expect_true_positions(crew, margin)
}

// Any event may be a turn that the near marker doesn't show. A find is distant if it's over twice
// as far from the tripod as that marker, as all are until the tripod has slid some metres.
test "checks on a near marker vouch for no distant find, even after a bump" (events: List<Event>) {
  var crew = dig([each(Event.nothing, :knock)], 0.0), distant = List<Int>()
  for event in events {
    crew.undergo(event)
    at = crew.finds.size
    crew.find()
    crew.check(:near)
    to_find = crew.range(crew.finds[at].east, crew.finds[at].north)
    to_marker = crew.range(Marker.near.east, Marker.near.north)

    // The program rounds both to the millimetre.
    if to_find > 2.0 * to_marker + 0.002 { distant.push(at) }
  }

  finds = all_finds(crew)
  expect distant.size >= min(events.size, 50)
  expect distant.all(at => finds[at].caveat is not none)
}

// This leaves out two kinds of bump, which give a log that something simpler explains as well. One
// is a bump that the checks on either side of it agree across. The other brings a marker back to
// where it was before an earlier bump, so that the checks between them look like slips of the pole.
test "many bumps misplace no trusted find, whichever markers are sighted" (rounds: Rounds) {
  (wobble, margin) = each((0.0, 0.001), (0.001, 0.005))
  var crew = Crew { ..Crew(), wobble }, before_bumps: List<Crew> = [Crew()]
  for round in rounds {
    crew.find()
    var changed = copy crew
    changed.undergo(round.event)
    view = changed.view(round.first)
    is_hidden = (crew.last_view is some(last) and view.agrees_with(last))
      or view.agrees_with(before_bumps[before_bumps.size - 1].view(round.first))
      or brings_marker_back(crew, changed, before_bumps)
    if not round.event.is_bump() {
      crew = changed
    } else if not is_hidden {
      before_bumps.push(replace(edit crew, changed))
    }

    crew.take_checks(round)
  }

  expect_true_positions(crew, margin)
}

test "a crew that sights one marker at a time has only the fault's own round in doubt" {
  event = each(Event.turn(true), :slide(true), :slide(false), :knock, :mistyped_pole(:long))
  var crew = Crew()
  for happening in [Event.nothing, event, :nothing, :nothing] {
    crew.undergo(happening)
    crew.find()
    crew.check(each(Marker.wall, :rock, :post))
  }

  expect all_finds(crew).map(find => find.status()) == [:good, :doubtful, :corrected, :corrected]
  expect_true_positions(crew, 0.001)
}

test "a find isn't good if only a marker that's too near to show a turn follows it" {
  var crew = Crew()
  crew.bump(turn: 0.4)
  crew.find()
  crew.check(:near)
  expect verdicts(crew) == ["unchecked checks_too_near (misplaced)"]
}

test "a check clears a find at twice its marker's distance, and no further" {
  (north, expected) = each((6.05, "good"), (6.0, "unchecked checks_too_near"))
  var crew = Crew()
  crew.find()  // It's 12.04 m away.
  crew.check_peg(0.0, north)
  expect verdicts(crew) == [expected]
}

test "a later check on a far marker clears a find, unless a bump comes first" {
  (east, expected) = each((0.0, "good"), (0.04, "unchecked checks_too_near"))
  var crew = Crew()
  crew.find()
  crew.check(:near)
  crew.bump(east: east)
  crew.check(:wall)
  crew.check(:rock)
  expect verdicts(crew) == [expected]
}

test "any order of work gets a verdict for every find" (actions: List<Action>) {
  var crew = Crew()
  for action in actions { crew.perform(action) }
  expect all_finds(crew).map(find => find.shot.id)
    == List.filled_by(crew.finds.size, at => "F{at + 1}")
}

test "a miss that was unclear, and then proves the instrument's, is corrected only once" {
  var crew = Crew()
  crew.bump(up: -0.03)
  crew.check(:wall)
  crew.bump(up: -0.03)
  crew.find()
  for pole in [2.0, 1.3] {
    crew.set_pole(pole, pole)
    crew.check(:wall)
  }

  expect verdicts(crew) == ["doubtful before_bad_check"]
}

test "with true poles, a find is only ever lowered by what the instrument was out" (
  spells: Spells,
) {
  typed_height = each(1.55, 1.6, 1.15)
  crew = Crew.on_soft_ground(spells, typed_height)
  errors = crew.elevation_by_line.map((_, real) => Marker.station.elevation + typed_height - real)
  for find in all_finds(crew) {
    positions: List<Point?> = [find.proposal?.point, find.fallback]
    for point in positions.filter_map(given => given) {
      lowered = find.logged.elevation - point.elevation
      expect errors.any(error => error.is_near(lowered, 0.001))
    }
  }
}

test "a wrong pole is still corrected after a check that's off its marker" {
  var crew = Crew()
  crew.set_pole(1.8, 1.5)
  crew.check(:wall)
  crew.check(:rock, slip: 5.0)
  crew.find()
  expect verdicts(crew) == ["doubtful after_bad_check"]
}

test "a misnamed marker at the right distance isn't taken for a turn" {
  var crew = Crew()
  crew.mistake_for_wall(bearing: 90.0)
  crew.find()
  expect verdicts(crew) == ["doubtful after_bad_check"]
}

type WorkOrTwin = Action where it.is_sound_work() or it is :mistake_for_wall(_)

test "misnamed checks move no find, if the tripod stood still" (actions: List<WorkOrTwin>) {
  has_one_twin = each(true, false)
  first_mistake = actions.first_where(action => not action.is_sound_work())
  var crew = Crew()
  for action in actions {
    repeats_first = has_one_twin and not action.is_sound_work()
    crew.perform(if repeats_first and first_mistake is some(first) { first } else { action })
  }

  for at, find in all_finds(crew) { expect is_at(find, crew.finds[at]) }
}

type FarMarker = Target where it != :near

data Lean { marker: FarMarker, millimetres: LeanMillimetres, bearing: u16 }

fn Lean.spot(self) -> Spot {
  metres = F64(@millimetres) / 1000.0
  angle = F64(@bearing).to_radians()
  Spot { east: @marker.east + metres * angle.sin(), north: @marker.north + metres * angle.cos() }
}

// Whether one position of the tripod could put both on their markers.
fn Lean.agrees_with(self, other: Lean) -> Bool {
  real = (@marker.east - other.marker.east).hypot(@marker.north - other.marker.north)
  @spot().distance_to(other.spot()).is_near(real, 0.025)
}

// README.md gives ten positions as the limit.
type Leans = List<Lean> where it.size <= 10

// What really happens to the tripod, and the sound checks that first show it.
type Mishap = nothing | turn_on_one_marker | knock_on_two_markers

data Bout { mishap: Mishap, leans: Leans }

type Bouts = List<Bout> where it.size <= 6

// The real turns are so large that no lean looks like a return to an earlier position. After a
// turn on one marker, two leans that agree would look just like the markers that fix a slide.
test "however the pole leans, sound checks afterwards leave just the real bumps" (bouts: Bouts) {
  (wobble, margin) = each((0.0, 0.001), (0.001, 0.005))
  var crew = Crew { ..Crew(), wobble }, bumped = List<Int>(), leaning = List<Int>()
  for bout in bouts {
    if bout.mishap != :nothing {
      is_knock = bout.mishap == :knock_on_two_markers
      crew.bump(turn: 2.0, east: if is_knock { 0.04 } else { 0.0 })
      crew.check(:wall)
      bumped.push(crew.last_line())
      if is_knock { crew.check(:rock) }
    }

    for at, lean in bout.leans {
      if bout.mishap == :turn_on_one_marker and at > 0 and lean.agrees_with(bout.leans[0]) {
        continue
      }

      crew.lean(lean.marker, F64(lean.millimetres) / 1000.0, F64(lean.bearing))
      leaning.push(crew.last_line())
    }

    for marker in [Marker.wall, :rock, :post] { crew.check(marker) }
    crew.find()
    crew.check(:wall)
  }

  expect lines_where(crew, finding => finding == :bumped) == bumped
  expect lines_where(crew, finding => finding.is_off_marker()) == leaning
  for at, find in all_finds(crew) {
    expect find.caveat is none and is_at(find, crew.finds[at], margin)
  }
}

type WorkOrMisnaming = Action
  where it.is_sound_work() or it is :undergo(_) | :large_knock | :misname(_)

// README.md gives ten misnamed checks in a row as the limit.
type MisnamedWork = List<WorkOrMisnaming>
  where it.size <= 40 and it.count(action => action is :misname(_)) <= 10

// A misnamed check that happens to be the right distance from another can look just like a tripod
// that was carried off, so movement.tests has those.
test "misnamed checks anywhere leave the bumps that the log gives without them" (
  actions: MisnamedWork,
) {
  var crew = Crew { ..Crew(), wobble: each(0.0, 0.001) }, misnamed = List<Int>()
  var views = List<View>(), false_views = List<View>()
  for action in actions {
    crew.perform(action)
    if action is :check(marker) { views.push(crew.view(marker)) }
    if action is :misname(mistake) {
      misnamed.push(crew.last_line())
      false_views.push(View { ..crew.view(mistake.sighted), marker: mistake.logged })
    }
  }

  for view in false_views {
    if views.any(other => other.marker != view.marker and other.agrees_with(view)) { return }
  }

  expect_no_say(crew, misnamed)
}

// The pole leans only after a sound check on its marker, and the crew then tries that marker again.
test "a leaning check that's tried again never splits a bump" (lean: Lean, event: Event) {
  var crew = Crew()
  crew.undergo(event)
  crew.bump(turn: 2.0)
  crew.check(lean.marker)
  crew.lean(lean.marker, F64(lean.millimetres) / 1000.0, F64(lean.bearing))
  for marker in [lean.marker, :wall, :rock, :post] { crew.check(marker) }
  crew.find()
  expect bumps_by_line(crew).size == 1
  expect outcome(crew) == (:corrected, 0)
}

test "a real bump that happens to undo a second marker leaves the correction's assumption stated" {
  var crew = Crew()
  crew.undergo(:slide(true))
  crew.check(:post)
  crew.find()
  crew.check(:post)
  crew.check(:wall)
  crew.undergo(:knock)
  crew.check(:near)
  expect all_finds(crew)[0].proposal?.bump?.has_second_marker == false
}
