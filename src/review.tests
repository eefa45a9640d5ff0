import ./testing/field {
  Action, Crew, Event, Marker, Spells, Target, brings_marker_back, dig, without_returns,
}
import ./testing/logs { near_site, setup_on_s1, site_log }
import ./testing/outcomes { all_finds, is_at, is_same_place, verdicts }
import ./testing/output { csv_rows }

// Bumps.

test "a bump leaves the finds before it good, around it doubtful and after it corrected" {
  var crew = Crew()
  crew.find()
  crew.check(:wall)
  crew.find()
  crew.bump(turn: 0.3, east: 0.02, north: -0.03, up: -0.02)
  crew.find()
  crew.check(:wall)
  crew.find()
  crew.check(:rock)
  crew.find()
  expect verdicts(crew) == [
    "good",
    "doubtful before_bad_check (misplaced)",
    "doubtful before_bad_check",
    "corrected",
    "corrected no_later_check",
  ]
}

test "a find between two bumps lay at one of the two positions that it's given" {
  var crew = dig([each(Event.turn(true), :slide(true), :knock), :slide(false)], 0.0)
  finds = all_finds(crew)
  fallback = finds[3].fallback else panic("the first bump applies either way")
  expect is_same_place(fallback, crew.finds[3], 0.001)
  expect is_at(finds[4], crew.finds[4])
  expect finds[0].fallback is none
}

test "a find between two bumps is proposed for the second, and its note has the first" {
  rows = """
    {setup_on_s1}
    check,M1,1.5,0.3,90,20,,,
    check,M2,1.5,90.3,90,15,,,
    find,a,1.5,90.3,90,8,,,
    check,M1,1.5,0.8,90,20,,,
    check,M2,1.5,90.8,90,15,,,
    """
  expect csv_rows(site_log(rows, near_site)) == [
    "1,10,,a,1.5,90.3,90,8,508.000,299.958,1012.400,doubtful,508.000,300.070,1012.400,"
      + "\"between the check on line 9 and the bad one on line 11 "
      + "(if it came before this fault, it lay at 508.000 300.000 1012.400); "
      + "moved for the bump\"",
  ]
}

test "a find that two bumps may have come before is proposed for the first" {
  var crew = Crew()
  crew.bump(turn: 0.15)
  crew.find()
  crew.check(:near)
  crew.check(:wall)
  crew.bump(turn: 0.15)
  crew.check(:wall)
  expect verdicts(crew) == ["doubtful inconclusive"]
}

test "a second bump whose doubt reaches back past the first leaves its proposals alone" {
  var crew = Crew()
  crew.bump(turn: 0.3)
  crew.find()
  crew.check(:rock, slip: 5.0)
  crew.check(:wall)
  crew.check(:rock, slip: 5.0)
  crew.bump(turn: -0.115, east: 0.04)  // On the wall, this turn and slide cancel out.
  crew.check_peg(9.9, 20.0)            // This is too near the wall to fit one position with it.
  crew.check(:post)
  expect verdicts(crew) == ["doubtful before_bad_check"]
}

// Markers that are too near to show a turn.

test "a find isn't good if only a marker that's too near to show a turn follows it" {
  var crew = Crew()
  crew.bump(turn: 0.4)
  crew.find()
  crew.check(:near)
  expect verdicts(crew) == ["unchecked checks_too_near (misplaced)"]
}

test "a check clears a find at twice its marker's distance, and no further" {
  (north, expected) = each((6.05, "good"), (6.0, "unchecked checks_too_near"))
  var crew = Crew()
  crew.find()  // It's 12.04 m away.
  crew.check_peg(0.0, north)
  expect verdicts(crew) == [expected]
}

test "a find at exactly twice a marker's distance is good, and a millimetre more is not" {
  rows = """
    {setup_on_s1}
    find,a,1.5,90,90,2,,,
    find,b,1.5,90,90,2.001,,,
    check,M3,1.5,180,90,1,,,
    """
  expect csv_rows(site_log(rows, near_site)) == [
    "1,8,,a,1.5,90,90,2,502.000,300.000,1012.400,good,,,,",
    "1,9,,b,1.5,90,90,2.001,502.001,300.000,1012.400,unchecked,,,,"
      + "over twice as far away as the markers that were checked after it",
  ]
}

test "a later check on a far marker clears a find, unless a bump comes first" {
  (east, expected) = each((0.0, "good"), (0.04, "unchecked checks_too_near"))
  var crew = Crew()
  crew.find()
  crew.check(:near)
  crew.bump(east: east)
  crew.check(:wall)
  crew.check(:rock)
  expect verdicts(crew) == [expected]
}

test "a check that's too near to show a turn doesn't clear the finds before it" {
  var crew = Crew()
  crew.bump(turn: 0.15)
  crew.find()
  crew.check(:near)
  crew.check(:wall)
  crew.check(:near)
  crew.find()
  crew.check(:wall)
  expect verdicts(crew) == ["doubtful inconclusive", "doubtful before_bad_check"]
}

test "a find beside a check that couldn't have shown the turn is doubtful, and says so" {
  rows = """
    {setup_on_s1}
    find,a,1.5,90.3,90,8,,,
    check,M3,1.5,180.3,90,1,,,
    check,M1,1.5,0.3,90,20,,,
    """
  expect csv_rows(site_log(rows, near_site)) == [
    "1,8,,a,1.5,90.3,90,8,508.000,299.958,1012.400,doubtful,508.000,300.000,1012.400,"
      + "\"beside a check that passed, but couldn't have shown the fault; "
      + "moved for the bump (assuming no sideways slide)\"",
  ]
}

test "a check that fits the bumped position clears no find, even if it fits the old one better" {
  var crew = Crew()
  crew.bump(turn: 0.1, east: 0.008)
  crew.find()
  crew.check(:near, slip: 0.009)  // This is within the tolerance, and all but hides the bump.
  crew.check(:wall)
  crew.check(:rock)
  expect verdicts(crew) == ["doubtful inconclusive"]
}

test "a fit to a near marker isn't trusted for a distant find" {
  var crew = Crew()
  crew.bump(east: 0.03)
  crew.check(:near)
  crew.find()
  crew.check(:near)
  expect verdicts(crew) == ["doubtful marker_too_near (misplaced)"]
}

test "a fit is trusted to twice its marker's distance, and no further" {
  (north, expected) = each((6.05, "corrected no_later_check"), (6.0, "doubtful marker_too_near"))
  var crew = Crew()
  crew.bump(turn: 0.4)
  crew.check_peg(0.0, north)
  crew.find()  // It's 12.04 m away.
  expect verdicts(crew) == [expected]
}

// Any event may be a turn that the near marker doesn't show. A find is distant if it's over twice
// as far from the tripod as that marker, as all are until the tripod has slid some metres.
test "checks on a near marker vouch for no distant find, even after a bump" (events: List<Event>) {
  var crew = dig([each(Event.nothing, :knock)], 0.0), distant = List<Int>()
  for event in events {
    crew.undergo(event)
    at = crew.finds.size
    crew.find()
    crew.check(:near)
    to_find = crew.range(crew.finds[at].east, crew.finds[at].north)
    to_marker = crew.range(Marker.near.east, Marker.near.north)

    // The program rounds both to the millimetre.
    if to_find > 2.0 * to_marker + 0.002 { distant.push(at) }
  }

  finds = all_finds(crew)
  expect distant.size >= min(events.size, 50)
  expect distant.all(at => finds[at].caveat is not none)
}

// Heights.

test "a mistyped pole height is corrected only until the next one is typed" {
  var crew = Crew()
  crew.find()
  crew.set_pole(1.8, 1.3)
  crew.find()
  crew.check(:wall)
  crew.find()
  crew.set_pole(2.0, 2.0)
  crew.find()
  crew.set_pole(1.3, 1.3)
  crew.find()
  crew.check(:wall)
  expect verdicts(crew) == [
    "doubtful before_bad_check",
    "doubtful before_bad_check",
    "corrected",
    "unchecked pole_not_checked",
    "good",
  ]
}

test "a mistyped instrument height is corrected once two pole heights show it" {
  rows = """
    setup,S1,1.55,,,,,,
    backsight,M1,1.5,0,90,20,,,
    check,M2,1.8,90,88.8542,15.003,,,
    find,a,1.8,90,90,8,,,
    check,M2,1.8,90,88.8542,15.003,,,
    """
  expect csv_rows(site_log(rows, near_site)) == [
    "1,9,,a,1.8,90,90,8,508.000,300.000,1012.150,corrected,508.000,300.000,1012.100,"
      + "lowered 50 mm for the instrument's height",
  ]
}

test "a pole that's put right with no new height typed leaves doubt about when" {
  var crew = Crew()
  crew.set_pole(1.8, 1.5)
  crew.check(:wall)
  crew.find()
  crew.set_pole(1.5, 1.5)
  crew.check(:wall)
  expect verdicts(crew) == ["doubtful pole_changed"]
}

test "an unclear height is corrected for its own pole height, and in doubt for another" {
  var crew = Crew()
  crew.bump(up: -0.04)
  crew.check(:wall)
  crew.find()
  crew.set_pole(2.0, 2.0)
  crew.find()
  expect verdicts(crew) == ["corrected no_later_check", "doubtful height_unclear (misplaced)"]
}

test "a miss that was unclear, and then proves the instrument's, is corrected only once" {
  var crew = Crew()
  crew.bump(up: -0.03)
  crew.check(:wall)
  crew.bump(up: -0.03)
  crew.find()
  for pole in [2.0, 1.3] {
    crew.set_pole(pole, pole)
    crew.check(:wall)
  }

  expect verdicts(crew) == ["doubtful before_bad_check"]
}

test "with true poles, a find is only ever lowered by what the instrument was out" (
  spells: Spells,
) {
  typed_height = each(1.55, 1.6, 1.15)
  crew = Crew.on_soft_ground(spells, typed_height)
  errors = crew.elevation_by_line.map((_, real) => Marker.station.elevation + typed_height - real)
  for find in all_finds(crew) {
    positions: List<Point?> = [find.proposal?.point, find.fallback]
    for point in positions.filter_map(given => given) {
      lowered = find.logged.elevation - point.elevation
      expect errors.any(error => error.is_near(lowered, 0.001))
    }
  }
}

// Each setup by itself.

test "a new setup starts afresh, and its checks say nothing of the one before" {
  var crew = Crew()
  crew.find()
  crew.set_up()
  crew.bump(turn: 0.3)
  crew.check(:wall)
  crew.find()
  crew.set_up()
  crew.find()
  crew.check(:wall)
  expect verdicts(crew) == ["unchecked no_later_check", "corrected no_later_check", "good"]
}

test "what happens in other setups changes nothing" (earlier: List<Event>, later: List<Event>) {
  alone = dig([:nothing, :knock, :mistyped_pole(:long)], 0.0)
  before = dig(earlier, 0.0)
  joined = before.followed_by(alone).followed_by(dig(later, 0.0))
  expected = all_finds(alone)
  for at, find in all_finds(joined)[before.finds.size..][..expected.size] {
    expect Find { ..find, shot: expected[at].shot } == expected[at]
  }
}

// Whole days of work, against the truth.

test "any order of work gets a verdict for every find" (actions: List<Action>) {
  var crew = Crew()
  for action in actions { crew.perform(action) }
  expect all_finds(crew).map(find => find.shot.id)
    == List.filled_by(crew.finds.size, at => "F{at + 1}")
}

test "one fault puts only its own round in doubt" (event: Event) {
  statuses = all_finds(dig([:nothing, event, :nothing], 0.001)).map(find => find.status())
  expected: List<Status> = match event {
    :nothing | :new_pole(_) => List.filled(6, Status.good)
    :new_setup => [Status.unchecked] + List.filled(5, Status.good)
    else => List.filled(2, Status.doubtful) + List.filled(4, Status.corrected)
  }

  expect statuses == List.filled(3, Status.good) + expected
}

test "a find that's called good or corrected is where it really lay" (events: List<Event>) {
  (wobble, margin) = each((0.0, 0.001), (0.001, 0.005))
  crew = dig(without_returns(Crew(), events), wobble)
  finds = all_finds(crew)
  expect finds.size == crew.finds.size
  for at, find in finds {
    if find.caveat is none { expect is_at(find, crew.finds[at], margin) }
  }
}

// A blunder is a check that's taken metres from the marker that it names.
type Look = at(Target) | blunder

// An event, and the one or more checks that a crew with no routine takes after it.
data Round { event: Event, first: Target, second: Look?, third: Look? }

type Rounds = List<Round> where it.size <= 12

fn Crew.take_checks(edit self, round: Round) {
  looks: List<Look?> = [Look.at(round.first), round.second, round.third]
  for look in looks.filter_map(drawn => drawn) {
    @find()
    match look {
      :at(marker) => @check(marker)
      :blunder => @check(:rock, slip: 5.0)
    }
  }
}

// Every find that has no caveat should be where it really lay. If its note says that a sideways
// slide was taken for a turn, it may be out by as much as that explains. That's three times as far
// as the tripod has slid, since the find is at most twice as far away as the marker.
fn expect_true_positions(crew: Crew, margin: F64) {
  finds = all_finds(crew)
  expect finds.size == crew.finds.size
  for at, find in finds {
    if find.caveat is not none { continue }
    assumes_a_turn = find.proposal?.bump is some(bump) and not bump.has_second_marker
    leeway = if assumes_a_turn { 3.0 * crew.slid_by_find[at] } else { 0.0 }
    expect is_at(find, crew.finds[at], margin + leeway)
    expect (find.proposal?.point else find.logged).elevation.is_near(
      crew.finds[at].elevation,
      margin,
    )
  }
}

test "a crew that sights one marker at a time has only the fault's own round in doubt" {
  event = each(Event.turn(true), :slide(true), :slide(false), :knock, :mistyped_pole(:long))
  var crew = Crew()
  for happening in [Event.nothing, event, :nothing, :nothing] {
    crew.undergo(happening)
    crew.find()
    crew.check(each(Marker.wall, :rock, :post))
  }

  expect all_finds(crew).map(find => find.status()) == [:good, :doubtful, :corrected, :corrected]
  expect_true_positions(crew, 0.001)
}

test "one bump misplaces no trusted find, whichever markers are sighted" (rounds: Rounds) {
  (wobble, margin) = each((0.0, 0.001), (0.001, 0.005))
  var crew = Crew { ..Crew(), wobble }, was_bumped = false
  for round in rounds {
    crew.find()
    if round.event != :new_setup and not (was_bumped and round.event.is_bump()) {
      crew.undergo(round.event)
      if round.event.is_bump() { was_bumped = true }
    }

    crew.take_checks(round)
  }

  expect_true_positions(crew, margin)
}

// This leaves out two kinds of bump, which give a log that something simpler explains as well. One
// is a bump that the checks on either side of it agree across. The other brings a marker back to
// where it was before an earlier bump, so that the checks between them look like slips of the pole.
test "many bumps misplace no trusted find, whichever markers are sighted" (rounds: Rounds) {
  (wobble, margin) = each((0.0, 0.001), (0.001, 0.005))
  var crew = Crew { ..Crew(), wobble }, before_bumps: List<Crew> = [Crew()]
  for round in rounds {
    crew.find()
    var changed = copy crew
    changed.undergo(round.event)
    view = changed.view(round.first)
    is_hidden = (crew.last_view is some(last) and view.agrees_with(last))
      or view.agrees_with(before_bumps[before_bumps.size - 1].view(round.first))
      or brings_marker_back(crew, changed, before_bumps)
    if not round.event.is_bump() {
      crew = changed
    } else if not is_hidden {
      before_bumps.push(replace(edit crew, changed))
    }

    crew.take_checks(round)
  }

  expect_true_positions(crew, margin)
}
