// Free stations, from the log to the verdicts. resection.tests has the fit itself, and setups.tests
// the rows that are refused.
import server/scenarios { CommandResult, run_command }
import ./main { output_of, with_tool }
import ./testing/field {
  Action, Crew, Event, Events, LeanMillimetres, Marker, Pole, dig_on, without_returns,
}
import ./testing/logs { near_site, setup_on_s1, site_log }
import ./testing/outcomes { all_finds, expect_no_say, is_at, verdicts }
import ./testing/output { csv_rows, footnote, last_find, report_lines }

// A settled station.

test "the report heads a free station with the instrument's own position" with scenarios {
  log = site_log("""
    free,P1,,,,,,,
    fix,M1,1.5,30,90,20,,,
    fix,M2,1.5,120,90,15,,,
    find,bead-1,1.5,120,120,8,,,
    check,M1,1.5,30,90,20,,,
    """)
  stdout = """
    1 setup and 1 find: 1 good, 0 corrected, 0 unchecked, 0 doubtful.
    A good check is within 10 mm of its marker.

    == Setup 1: free station P1, instrument at 500.000 300.000 1013.900 ==

    line  marker  height  horizontal  zenith  distance  sideways mm  up mm  check
       7  M1         1.5          30      90        20            0      0  good
       8  M2         1.5         120      90        15            0      0  good
      10  M1         1.5          30      90        20            0      0  good

    line  find    height  horizontal  zenith  distance     east    north  elevation  status  new east  new north  new elev  note
       9  bead-1     1.5         120     120         8  506.928  300.000   1008.400  good

    == Doubtful measurements ==

    None.

    """
  with_tool(() => {
    expect run_command("", input: log) == CommandResult { stdout }
  })
}

test "three fixes share their misfit, and a setup on a marker may follow" {
  log = site_log("""
    free,P1,1.62,,,,,,
    fix,M1,1.5,0,100,20.009,,,
    fix,M2,1.506,100.03,100,15,,,
    fix,M3,1.501,200,100,10,,,
    find,bead-1,1.5,50,100,24,,,
    check,M1,1.5,0,100,20.005,,,
    setup,S1,1.5,,,,,,
    backsight,M1,1.5,0,100,20,,,
    find,bead-2,1.5,100,100,8,,,
    """)
  expect csv_rows(log, :gon) == [
    "1,10,,bead-1,1.5,50,100,24,516.968,316.972,1012.401,good,,,,",
    "2,14,,bead-2,1.5,100,100,8,508.000,300.000,1012.400,unchecked,,,,"
      + "no check follows it in its setup",
  ]
}

test "a bump at a free station is corrected as at any other" {
  log = site_log("""
    free,P1,,,,,,,
    fix,M1,1.5,0,90,20,,,
    fix,M2,1.5,90,90,15,,,
    find,bead-1,1.5,90,90,6,,,
    check,M1,1.5,0,90,20,,,
    find,bead-2,1.5,90.3,90,7,,,
    check,M1,1.5,0.3,90,20,,,
    check,M2,1.5,90.3,90,15,,,
    find,bead-3,1.5,90.3,90,8,,,
    check,M1,1.5,0.3,90,20,,,
    """)
  expect csv_rows(log) == [
    "1,9,,bead-1,1.5,90,90,6,506.000,300.000,1012.400,good,,,,",
    "1,11,,bead-2,1.5,90.3,90,7,507.000,299.963,1012.400,doubtful,507.000,300.000,1012.400,"
      + "between the check on line 10 and the bad one on line 12; moved for the bump",
    "1,14,,bead-3,1.5,90.3,90,8,508.000,299.958,1012.400,corrected,508.000,300.000,1012.400,"
      + "moved for the bump",
  ]
}

test "a backsight at a free station is refused" {
  log = site_log("""
    {setup_on_s1}
    free,P1,,,,,,,
    fix,M1,1.5,0,90,15,,,
    fix,M3,1.5,180,90,15,,,
    find,bead-1,1.5,90,90,8,,,
    backsight,M1,1.5,0,90,15,,,
    """)
  expect last_find(log) == "refused for line 12"
}

test "a mistyped pole on the first fix is the pole's, as on a backsight" {
  var crew = Crew.free()
  crew.set_pole(1.5, 1.2)
  crew.fix(:wall)
  crew.set_pole(1.5, 1.5)
  crew.fix(:rock)
  crew.fix(:post)
  expect verdicts(dig_on(crew, [Event.nothing])) == ["good", "good", "good"]
}

type ExtraMarkers = List<Marker> where it.size <= 10

test "a free station anywhere puts its good and corrected finds where they really lay" (
  east: i8,
  north: i8,
  zero: u16,
  extra: ExtraMarkers,
  events: Events,
) {
  (wobble, margin) = each((0.0, 0.001), (0.001, 0.005))
  var crew = Crew { ..Crew.unpacked(), wobble }
  crew.set_up_free(F64(east) / 25.0, F64(north) / 25.0, F64(zero))
  for marker in extra + [Marker.wall, :rock] { crew.fix(marker) }
  crew = dig_on(crew, [Event.nothing] + without_returns(crew, events))
  expect all_finds(crew)[..3].all(find => find.status() == :good)
  for at, find in all_finds(crew) {
    if find.caveat is none { expect is_at(find, crew.finds[at], margin) }
  }
}

// A fix that's left out, and its suspect marker.

test "a fix that's left out is shown in its place with its misses, and listed as doubtful" {
  log = site_log("""
    free,P1,,,,,,,
    fix,M1,1.5,0,90,20,,,
    fix,M3,1.2,180,90,10.12,,,
    fix,M2,1.5,90,90,15,,,
    find,bead-1,1.5,90,90,8,,,
    check,M1,1.5,0,90,20,,,
    """)
  expect report_lines(log) == [
    "7 M1 1.5 0 90 20 0 0 good",
    "8 M3 1.2 180 90 10.12 120 300 left out",
    "9 M2 1.5 90 90 15 0 0 good",
    "11 M1 1.5 0 90 20 0 0 good",
    "10 bead-1 1.5 90 90 8 508.000 300.000 1012.400 good",
    "== Doubtful measurements ==",
    "8 1 M3 this fix is left out, as the rest agree without it: is its marker sound?",
    footnote,
  ]
}

test "checks on a marker whose fix was left out show no bump" {
  log = site_log("""
    free,P1,,,,,,,
    fix,M1,1.5,0,90,20,,,
    fix,M2,1.5,90.3,90,15.08,,,
    fix,M3,1.5,180,90,10,,,
    check,M2,1.5,90.3,90,15.08,,,
    find,a,1.5,45,90,20,,,
    check,M2,1.5,90.3,90,15.08,,,
    find,b,1.5,180,90,8,,,
    """)
  expect csv_rows(log) == [
    "1,11,,a,1.5,45,90,20,514.142,314.142,1012.400,doubtful,,,,"
      + "between the check on line 10 and the bad one on line 12",
    "1,13,,b,1.5,180,90,8,500.000,292.000,1012.400,doubtful,,,,"
      + "\"follows the bad check on line 12, which no correction explains\"",
  ]
  expect report_lines(log)
    .has("10 1 M2 this check misses a marker whose fix was left out: is that marker sound?")
}

test "the report doubts a check that misses a suspect marker, and trusts one that fits it" {
  rows = """
    free,P1,,,,,,,
    fix,M1,1.5,0,90,20,,,
    fix,M2,1.5,90,90,15.1,,,
    fix,M3,1.5,180,90,1,,,
    find,a,1.5,90,90,8,,,
    check,M2,1.5,90,90,15.1,,,
    check,M2,1.5,90,90,15,,,
    find,b,1.5,90,90,6,,,
    check,M1,1.5,0,90,20,,,
    """
  expect output_of(site_log(rows, near_site), :report) == """
    1 setup and 2 finds: 1 good, 0 corrected, 0 unchecked, 1 doubtful.
    A good check is within 10 mm of its marker.

    == Setup 1: free station P1, instrument at 500.000 300.000 1013.900 ==

    line  marker  height  horizontal  zenith  distance  sideways mm  up mm  check
       7  M1         1.5           0      90        20            0      0  good
       8  M2         1.5          90      90      15.1          100      0  left out
       9  M3         1.5         180      90         1            0      0  good
      11  M2         1.5          90      90      15.1          100      0  BAD
      12  M2         1.5          90      90        15            0      0  good
      14  M1         1.5           0      90        20            0      0  good

    The check on line 11 can't be trusted.
      It misses a marker whose fix was left out: is that marker sound?

    line  find  height  horizontal  zenith  distance     east    north  elevation  status    new east  new north  new elev  note
      10  a        1.5          90      90         8  508.000  300.000   1012.400  doubtful                                 before bad check
      13  b        1.5          90      90         6  506.000  300.000   1012.400  good

    == Doubtful measurements ==

    line  setup  id  why
       8      1  M2  this fix is left out, as the rest agree without it: is its marker sound?
      10      1  a   between the check on line 9 and the bad one on line 11
      11      1  M2  this check misses a marker whose fix was left out: is that marker sound?

    A doubtful find's new position is where it lay if the fault had already happened.

    """
}

test "a fix that's left out has no effect on any find" (extra: ExtraMarkers, events: Events) {
  markers = [Marker.wall, :rock, :post] + extra.first_items(8)
  blunder = each(0, 1, markers.size)
  var crew = Crew.free()
  for marker in markers[..blunder] { crew.fix(marker) }
  crew.set_pole(1.8, 1.3)
  crew.fix(:rock, slip: 0.5)
  left_out = crew.last_line()
  crew.set_pole(1.5, 1.5)
  for marker in markers[blunder..] { crew.fix(marker) }
  crew = dig_on(crew, events)
  expect all_finds(crew) == all_finds(crew.without([left_out]))
}

type WorkOrTurn = Action where it.is_sound_work() or it is :turn_and_check(_)
type TurnedWork = List<WorkOrTurn> where it.size <= 40

// The post is disturbed, and is checked at any time among the sound markers. The real bumps are all
// large turns, so that none of them can hide that.
test "a disturbed marker whose fix was left out has no say in any bump" (
  actions: TurnedWork,
  millimetres: LeanMillimetres,
  bearing: u16,
) {
  post = Marker.post.towards(F64(bearing), metres: 0.05 + F64(millimetres) / 2000.0)
  var crew = Crew.free(), disturbed = List<Int>()
  for marker in [Marker.wall, :rock, :station] { crew.fix(marker) }
  crew.measure(:fix, "post", post)
  for action in actions {
    if action == :check(:post) {
      crew.measure(:check, "post", post)
      disturbed.push(crew.last_line())
    } else {
      crew.perform(action)
    }
  }

  expect_no_say(crew, disturbed)
}

// An unsettled station.

test "a third fix shows up a disturbed marker, which unsettles a station of two" {
  log = site_log("""
    free,P1,,,,,,,
    fix,M1,1.5,0,90,20,,,
    fix,M2,1.5,90,90,15,,,
    fix,M3,1.5,180,90,10.12,,,
    find,bead-1,1.5,90,90,8,,,
    check,M1,1.5,0,90,20,,,
    free,P2,,,,,,,
    fix,M1,1.5,0,90,20,,,
    fix,M3,1.5,180,90,10.12,,,
    find,bead-2,1.5,90,90,8,,,
    check,M1,1.5,0,90,19.94,,,
    """)
  expect csv_rows(log) == [
    "1,10,,bead-1,1.5,90,90,8,508.000,300.000,1012.400,good,,,,",
    "2,15,,bead-2,1.5,90,90,8,508.000,300.060,1012.400,doubtful,,,,"
      + "the fixes of its station disagree",
  ]
}

test "a third fix shows up a mistyped pole, which unsettles a station of two" {
  log = site_log("""
    free,P1,,,,,,,
    fix,M1,1.5,0,90,20,,,
    fix,M2,1.5,90,90,15,,,
    fix,M3,1.2,180,90,10,,,
    find,bead-1,1.2,90,90,8,,,
    find,bead-2,1.5,90,90,6,,,
    check,M1,1.5,0,90,20,,,
    free,P2,,,,,,,
    fix,M1,1.5,0,90,20,,,
    fix,M2,1.2,90,90,15,,,
    find,bead-3,1.5,90,90,8,,,
    check,M1,1.5,0,90,20,,,
    """)
  expect csv_rows(log) == [
    "1,10,,bead-1,1.2,90,90,8,508.000,300.000,1012.700,corrected,508.000,300.000,1012.400,"
      + "lowered 300 mm for this pole height",
    "1,11,,bead-2,1.5,90,90,6,506.000,300.000,1012.400,good,,,,",
    "2,16,,bead-3,1.5,90,90,8,508.000,300.000,1012.250,doubtful,,,,"
      + "the fixes of its station disagree",
  ]
}

test "a station that's unsettled sideways blames none of its checks" {
  log = site_log("""
    free,P1,,,,,,,
    fix,M1,1.5,0,90,20,,,
    fix,M3,1.5,180,90,10.12,,,
    find,bead-1,1.5,90,90,8,,,
    check,M1,1.5,0,90,19.94,,,
    check,M1,1.2,0.3,90,19.94,,,
    check,M1,1.5,0,90,24.94,,,
    """)
  expect report_lines(log) == [
    "7 M1 1.5 0 90 20 60 0 unsettled",
    "8 M3 1.5 180 90 10.12 60 0 unsettled",
    "10 M1 1.5 0 90 19.94 0 0 unsettled",
    "11 M1 1.2 0.3 90 19.94 104 300 unsettled",
    "12 M1 1.5 0 90 24.94 5000 0 unsettled",
    "The fixes disagree sideways, and miss their markers by up to 60 mm.",
    "9 bead-1 1.5 90 90 8 508.000 300.060 1012.400 doubtful fixes disagree",
    "== Doubtful measurements ==",
    "7 1 M1 the fixes of its station disagree",
    "8 1 M3 the fixes of its station disagree",
    "9 1 bead-1 the fixes of its station disagree",
    footnote,
  ]
}

test "a station that's unsettled in height may have a fix left out too" {
  log = site_log("""
    free,P1,,,,,,,
    fix,M1,1.5,0,90,20,,,
    fix,M2,1.2,90,90,15,,,
    fix,M3,2.0,180,90,10.12,,,
    """)
  expect report_lines(log) == [
    "7 M1 1.5 0 90 20 0 -150 unsettled",
    "8 M2 1.2 90 90 15 0 150 unsettled",
    "9 M3 2.0 180 90 10.12 120 -650 left out",
    "The fixes disagree in height, and miss their markers by up to 150 mm.",
    "The highest and the lowest are 300 mm apart.",
    "== Doubtful measurements ==",
    "7 1 M1 the fixes of its station disagree",
    "8 1 M2 the fixes of its station disagree",
    "9 1 M3 this fix is left out, as the rest agree without it: is its marker sound?",
    footnote,
  ]
}

test "a story tells both ways in which the fixes disagree" {
  log = site_log("free,P1,,,,,,,\nfix,M1,1.5,0,90,20,,,\nfix,M3,1.4,180,90,10.12,,,")
  expect report_lines(log)[2..4] == [
    "The fixes disagree sideways, and miss their markers by up to 60 mm.",
    "The fixes disagree in height, and miss their markers by up to 50 mm.",
  ]
}

// The pole is really 1.5 m high, whatever's typed.
data Fix { marker: Marker, typed: Pole, slips: Bool }

type Fixes = List<Fix> where it.size <= 10

fn dig_after_fixes(fixes: [Fix], events: [Event]) -> Crew {
  var crew = Crew.free()
  crew.fix(:wall)
  for fix in fixes {
    crew.set_pole(1.5, fix.typed.height)
    crew.fix(fix.marker, slip: if fix.slips { 0.05 } else { 0.0 })
  }

  crew.set_pole(1.5, 1.5)
  crew.fix(:rock)
  dig_on(crew, events)
}

test "a fix's typed height may withhold a proposal, but moves no find sideways" (
  fixes: Fixes,
  events: Events,
) {
  truthful = all_finds(dig_after_fixes(fixes.map(fix => Fix { ..fix, typed: :usual }), events))
  for at, find in all_finds(dig_after_fixes(fixes, events)) {
    other = truthful[at]
    expect find.logged.spot == other.logged.spot
    if find.caveat == :doubt(:fixes_disagree) {
      expect find.status() == :doubtful and find.proposal is none
    } else {
      expect (find.proposal?.point else find.logged).spot
        == (other.proposal?.point else other.logged).spot
    }
  }
}

// Finds that are far from the markers.

// The markers are 2 m apart, and the nearer one is 18 m north of the tripod.
const close_markers_log = """
  kind,id,height,horizontal,zenith,distance,east,north,elevation
  marker,M1,,,,,500,320,1012.4
  marker,M4,,,,,500,318,1012.4
  free,P1,,,,,,,
  fix,M1,1.5,0,90,20,,,
  fix,M4,1.5,0,90,18,,,

  """

test "a find that's far from close markers is unchecked, unless it has another reservation" {
  rows = """
    find,bead-1,1.5,0,90,14,,,
    find,bead-2,1.5,0,90,13.999,,,
    check,M1,1.5,0,90,20,,,
    find,bead-3,1.5,0,90,5,,,
    """
  expect csv_rows(close_markers_log + rows) == [
    "1,7,,bead-1,1.5,0,90,14,500.000,314.000,1012.400,good,,,,",
    "1,8,,bead-2,1.5,0,90,13.999,500.000,313.999,1012.400,unchecked,,,,"
      + "far from the markers that fixed its station",
    "1,10,,bead-3,1.5,0,90,5,500.000,305.000,1012.400,unchecked,,,,no check follows it in its setup",
  ]
}

test "a corrected find stays corrected, and is far if its proposed position is" {
  (distance, start) =
    each(("14.000", ""), ("13.999", "far from the markers that fixed its station; "))
  bad_check = "check,M1,1.5,2,90,20,,,\n"
  log = close_markers_log + "{bad_check}find,bead,1.5,2,90,{distance},,,\n{bad_check}"
  expect last_find(log)
    .contains(",corrected,500.000,3{distance},1012.400,{start}moved for the bump")
}

test "neither a check nor a fix that's left out brings a find nearer the markers" {
  rows = """
    marker,M5,,,,,500,305,1012.4
    fix,M5,1.5,0,90,5.2,,,
    find,bead,1.5,0,90,6,,,
    check,M5,1.5,0,90,5,,,
    """
  expect last_find(close_markers_log + rows)
    == "500.000,306.000,1012.400,unchecked,,,,far from the markers that fixed its station"
}
