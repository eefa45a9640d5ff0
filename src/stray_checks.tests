// Checks that were off their markers, from the log to the verdicts. movement.tests has the finding
// that each one gets, and free_stations.tests has suspect markers.
import ./geometry { Spot }
import ./main { output_of }
import ./testing/field { Action, Crew, Event, LeanMillimetres, Marker, Target, View }
import ./testing/logs { near_site, setup_on_s1, site_log }
import ./testing/outcomes {
  all_finds, bumps_by_line, expect_no_say, is_at, lines_where, outcome, verdicts,
}
import ./testing/output { csv_rows, footnote, report_lines }

// The finds beside a stray check.

test "the finds on both sides of a stray check are doubtful, and stay where they were" {
  var crew = Crew()
  crew.find()
  crew.check(:rock, slip: 0.05)
  crew.find()
  crew.check(:wall)
  expect verdicts(crew) == ["doubtful before_bad_check", "doubtful after_bad_check"]
}

test "a check that's off its marker doesn't stop the doubt from reaching back" {
  var crew = Crew()
  crew.bump(turn: 0.4)
  crew.find()
  crew.check(:near)
  crew.check(:rock, slip: 5.0)
  if each(false, true) { crew.check(:near) }
  crew.check(:wall)
  expect verdicts(crew) == ["doubtful inconclusive"]
}

test "a wrong pole is still corrected after a check that's off its marker" {
  var crew = Crew()
  crew.set_pole(1.8, 1.5)
  crew.check(:wall)
  crew.check(:rock, slip: 5.0)
  crew.find()
  expect verdicts(crew) == ["doubtful after_bad_check"]
}

// A pole that leans.

const fits_again = "this check misses, yet a later check fits again: "
  + "was the pole on the marker, and is that sound?"

test "two checks that miss differently are doubtful, and no bump, if the next one fits" {
  log = site_log("""
    {setup_on_s1}
    check,M2,1.5,90,90,15.1,,,
    check,M2,1.5,90,90,15.08,,,
    check,M1,1.5,0,90,20,,,
    find,a,1.5,180,90,8,,,
    check,M1,1.5,0,90,20,,,
    """)
  expect csv_rows(log) == ["1,11,,a,1.5,180,90,8,500.000,292.000,1012.400,good,,,,"]
  expect report_lines(log).last_items(4)
    == ["== Doubtful measurements ==", "8 1 M2 {fits_again}", "9 1 M2 {fits_again}", footnote]
}

test "ten different leaning checks in a row are no bump, if the next one fits" {
  rows = """
    {setup_on_s1}
    check,M1,1.5,0,90,20.03,,,
    check,M1,1.5,0,90,20.06,,,
    check,M1,1.5,0,90,20.09,,,
    check,M1,1.5,0,90,20.12,,,
    check,M1,1.5,0,90,20.15,,,
    check,M1,1.5,0,90,20.18,,,
    check,M1,1.5,0,90,20.21,,,
    check,M1,1.5,0,90,20.24,,,
    check,M1,1.5,0,90,20.27,,,
    check,M1,1.5,0,90,20.30,,,
    check,M1,1.5,0,90,20,,,
    find,a,1.5,90,90,8,,,
    check,M2,1.5,90,90,15,,,
    """
  expect csv_rows(site_log(rows, near_site))
    == ["1,19,,a,1.5,90,90,8,508.000,300.000,1012.400,good,,,,"]
}

test "checks that miss after a real bump are no bumps, if a later one fits that position" {
  log = site_log("""
    {setup_on_s1}
    check,M1,1.5,0.3,90,20,,,
    check,M2,1.5,90.3,90,15,,,
    check,M2,1.5,90.3,90,15.1,,,
    find,a,1.5,90.3,90,8,,,
    check,M2,1.5,90.3,90,15.06,,,
    check,M2,1.5,90.3,90,14.95,,,
    check,M1,1.5,0.3,90,20,,,
    find,b,1.5,180.3,90,8,,,
    check,M1,1.5,0.3,90,20,,,
    """)
  expect csv_rows(log) == [
    "1,11,,a,1.5,90.3,90,8,508.000,299.958,1012.400,doubtful,508.000,300.000,1012.400,"
      + "between the check on line 10 and the bad one on line 12; moved for the bump",
    "1,15,,b,1.5,180.3,90,8,499.958,292.000,1012.400,corrected,500.000,292.000,1012.400,"
      + "moved for the bump",
  ]
}

type FarMarker = Target where it != :near

data Lean { marker: FarMarker, millimetres: LeanMillimetres, bearing: u16 }

fn Lean.spot(self) -> Spot {
  metres = F64(@millimetres) / 1000.0
  angle = F64(@bearing).to_radians()
  Spot { east: @marker.east + metres * angle.sin(), north: @marker.north + metres * angle.cos() }
}

// Whether one position of the tripod could put both on their markers.
fn Lean.agrees_with(self, other: Lean) -> Bool {
  real = (@marker.east - other.marker.east).hypot(@marker.north - other.marker.north)
  @spot().distance_to(other.spot()).is_near(real, 0.025)
}

// README.md gives ten positions as the limit.
type Leans = List<Lean> where it.size <= 10

// What really happens to the tripod, and the sound checks that first show it.
type Mishap = nothing | turn_on_one_marker | knock_on_two_markers

data Bout { mishap: Mishap, leans: Leans }

type Bouts = List<Bout> where it.size <= 6

// The real turns are so large that no lean looks like a return to an earlier position. After a
// turn on one marker, two leans that agree would look just like the markers that fix a slide.
test "however the pole leans, sound checks afterwards leave just the real bumps" (bouts: Bouts) {
  (wobble, margin) = each((0.0, 0.001), (0.001, 0.005))
  var crew = Crew { ..Crew(), wobble }, bumped = List<Int>(), leaning = List<Int>()
  for bout in bouts {
    if bout.mishap != :nothing {
      is_knock = bout.mishap == :knock_on_two_markers
      crew.bump(turn: 2.0, east: if is_knock { 0.04 } else { 0.0 })
      crew.check(:wall)
      bumped.push(crew.last_line())
      if is_knock { crew.check(:rock) }
    }

    for at, lean in bout.leans {
      if bout.mishap == :turn_on_one_marker and at > 0 and lean.agrees_with(bout.leans[0]) {
        continue
      }

      crew.lean(lean.marker, F64(lean.millimetres) / 1000.0, F64(lean.bearing))
      leaning.push(crew.last_line())
    }

    for marker in [Marker.wall, :rock, :post] { crew.check(marker) }
    crew.find()
    crew.check(:wall)
  }

  expect lines_where(crew, finding => finding == :bumped) == bumped
  expect lines_where(crew, finding => finding.is_off_marker()) == leaning
  for at, find in all_finds(crew) {
    expect find.caveat is none and is_at(find, crew.finds[at], margin)
  }
}

// The pole leans only after a sound check on its marker, and the crew then tries that marker again.
test "a leaning check that's tried again never splits a bump" (lean: Lean, event: Event) {
  var crew = Crew()
  crew.undergo(event)
  crew.bump(turn: 2.0)
  crew.check(lean.marker)
  crew.lean(lean.marker, F64(lean.millimetres) / 1000.0, F64(lean.bearing))
  for marker in [lean.marker, :wall, :rock, :post] { crew.check(marker) }
  crew.find()
  expect bumps_by_line(crew).size == 1
  expect outcome(crew) == (:corrected, 0)
}

test "a real bump that happens to undo a second marker leaves the correction's assumption stated" {
  var crew = Crew()
  crew.undergo(:slide(true))
  crew.check(:post)
  crew.find()
  crew.check(:post)
  crew.check(:wall)
  crew.undergo(:knock)
  crew.check(:near)
  expect all_finds(crew)[0].proposal?.bump?.has_second_marker == false
}

// A marker that's misnamed.

test "a misnamed check between two markers leaves a slide as one bump" {
  log = site_log("""
    {setup_on_s1}
    check,M1,1.5,359.7135,90,20,,,
    check,M1,1.5,180.5729,90,10,,,
    check,M3,1.5,180.5729,90,10,,,
    find,a,1.5,359.2838,90,8.001,,,
    check,M3,1.5,180.5729,90,10,,,
    """)
  expect csv_rows(log) == [
    "1,11,,a,1.5,359.2838,90,8.001,499.900,308.000,1012.400,corrected,500.000,308.000,1012.400,"
      + "moved for the bump",
  ]
  expect report_lines(log)[5..9] == [
    "The tripod was bumped between line 7 and line 8.",
    "It turned 0.000 degrees clockwise and slid 100 mm.",
    "The check on line 9 can't be trusted.",
    "It misses by too much for a bump: is the marker misnamed, or a setup row missing?",
  ]
}

test "a misnamed check between two markers doesn't hide a large knock" {
  log = site_log("""
    {setup_on_s1}
    check,M1,1.5,15,90,20,,,
    check,M1,1.5,195,90,10,,,
    check,M2,1.5,105,90,15,,,
    find,a,1.5,105,90,8,,,
    check,M2,1.5,105,90,15,,,
    """)
  expect csv_rows(log) == [
    "1,11,,a,1.5,105,90,8,507.727,297.929,1012.400,corrected,508.000,300.000,1012.400,"
      + "moved for the bump",
  ]
}

test "a misnamed marker at the right distance isn't taken for a turn" {
  var crew = Crew()
  crew.mistake_for_wall(bearing: 90.0)
  crew.find()
  expect verdicts(crew) == ["doubtful after_bad_check"]
}

test "the questions about a misnamed marker end with the question mark alone" {
  rows = """
    setup,S1,1.5,,,,,,
    backsight,M1,1.5,0,90,10,,,
    find,bead-1,1.5,90,90,8,,,
    check,M1,1.5,90,90,15,,,
    check,M1,1.5,0,90,10,,,
    check,M1,1.5,90,90,15,,,
    """
  log = site_log(rows, markers: ["S1,,,,,500,300,1012.4", "M1,,,,,500,310,1012.4"])
  expect output_of(log, :report) == """
    1 setup and 1 find: 0 good, 0 corrected, 0 unchecked, 1 doubtful.
    A good check is within 10 mm of its marker.

    == Setup 1: on S1, instrument height 1.500 ==

    line  marker  height  horizontal  zenith  distance  sideways mm  up mm  check
       5  M1         1.5           0      90        10            0      0  good
       7  M1         1.5          90      90        15        18028      0  BAD
       8  M1         1.5           0      90        10            0      0  good
       9  M1         1.5          90      90        15        18028      0  BAD

    The check on line 7 can't be trusted.
      It misses, yet a later check fits again: was the pole on the marker, and is that sound?
    The check on line 9 can't be trusted.
      It misses by too much for a bump: is the marker misnamed, or a setup row missing?

    line  find    height  horizontal  zenith  distance     east    north  elevation  status    new east  new north  new elev  note
       6  bead-1     1.5          90      90         8  508.000  300.000   1012.400  doubtful                                 before bad check

    == Doubtful measurements ==

    line  setup  id      why
       6      1  bead-1  between the check on line 5 and the bad one on line 7
       7      1  M1      this check misses, yet a later check fits again: was the pole on the marker, and is that sound?
       9      1  M1      this check misses by too much for a bump: is the marker misnamed, or a setup row missing?

    A doubtful find's new position is where it lay if the fault had already happened.

    """
}

type WorkOrTwin = Action where it.is_sound_work() or it is :mistake_for_wall(_)

test "misnamed checks move no find, if the tripod stood still" (actions: List<WorkOrTwin>) {
  has_one_twin = each(true, false)
  first_mistake = actions.first_where(action => not action.is_sound_work())
  var crew = Crew()
  for action in actions {
    repeats_first = has_one_twin and not action.is_sound_work()
    crew.perform(if repeats_first and first_mistake is some(first) { first } else { action })
  }

  for at, find in all_finds(crew) { expect is_at(find, crew.finds[at]) }
}

type WorkOrMisnaming = Action
  where it.is_sound_work() or it is :undergo(_) | :large_knock | :misname(_)

// README.md gives ten misnamed checks in a row as the limit.
type MisnamedWork = List<WorkOrMisnaming>
  where it.size <= 40 and it.count(action => action is :misname(_)) <= 10

// A misnamed check that happens to be the right distance from another can look just like a tripod
// that was carried off, so movement.tests has those.
test "misnamed checks anywhere leave the bumps that the log gives without them" (
  actions: MisnamedWork,
) {
  var crew = Crew { ..Crew(), wobble: each(0.0, 0.001) }, misnamed = List<Int>()
  var views = List<View>(), false_views = List<View>()
  for action in actions {
    crew.perform(action)
    if action is :check(marker) { views.push(crew.view(marker)) }
    if action is :misname(mistake) {
      misnamed.push(crew.last_line())
      false_views.push(View { ..crew.view(mistake.sighted), marker: mistake.logged })
    }
  }

  for view in false_views {
    if views.any(other => other.marker != view.marker and other.agrees_with(view)) { return }
  }

  expect_no_say(crew, misnamed)
}
