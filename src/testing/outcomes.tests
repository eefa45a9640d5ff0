// What the program makes of a crew's log, and how that compares with what really happened.
import ../bumps { Bump }
import ../faults
import ../geometry { Point, Spot, millimetres }
import ../review { Check, Find, Review, Status }
import ../survey_log { AngleUnit }
import ../trail { Finding }
import ./field { Crew, Place }

pub fn reviews_of(crew: Crew) -> List<Review> { review.review_all(crew.setups(), 10) }

pub fn all_finds(crew: Crew) -> List<Find> {
  reviews_of(crew).flat_map(reviewed => reviewed.finds.flat_map(finds => copy finds))
}

pub fn all_checks(crew: Crew) -> List<Check> {
  reviews_of(crew).flat_map(reviewed => copy checks_of(reviewed))
}

fn checks_of(reviewed: Review) -> [Check] { reviewed.checks else panic("the station is unsettled") }

pub fn lines_where(crew: Crew, is_wanted: fn(Finding) -> Bool) -> List<Int> {
  all_checks(crew)
    .filter(check => is_wanted(check.footing.finding))
    .map(check => check.sighting.shot.line)
}

// Whether the proposed position, or else the logged one, is where the find really lay.
pub fn is_at(find: Find, place: Place, margin: F64 = 0.001) -> Bool {
  is_same_place(find.proposal?.point else find.logged, place, margin)
}

pub fn is_same_place(point: Point, place: Place, margin: F64) -> Bool {
  point.spot.east.is_near(place.east, margin)
    and point.spot.north.is_near(place.north, margin)
    and point.elevation.is_near(place.elevation, margin)
}

// Gives each find's status and caveat, and says if it ends up in the wrong place.
pub fn verdicts(crew: Crew) -> List<Text> {
  finds = all_finds(crew)
  List.filled_by(finds.size, at => {
    find = finds[at]
    caveat = match find.caveat {
      some(:doubt(doubt)) => " {doubt.name}"
      some(:warning(warning)) => " {warning.name}"
      none => ""
    }

    "{find.status().name}{caveat}{if is_at(find, crew.finds[at]) { "" } else { " (misplaced)" }}"
  })
}

// Gives the last find's status, and how many millimetres it's put from where it really lay.
pub fn outcome(crew: Crew) -> (Status, Int) {
  at = crew.finds.size - 1
  find = all_finds(crew)[at]
  real = crew.finds[at]
  point = find.proposal?.point else find.logged
  sideways = point.spot.distance_to(Spot { east: real.east, north: real.north })
  (find.status(), millimetres(sideways.hypot(point.elevation - real.elevation)))
}

// What the report tells of the first setup.
pub fn story(crew: Crew, unit: AngleUnit = :degrees) -> List<Text> {
  faults.describe_setup(reviews_of(crew)[0], unit)
}

pub fn bumps_by_line(crew: Crew) -> List<(Int, Bump?)> {
  all_checks(crew)
    .filter(check => check.footing.finding == :bumped)
    .map(check => (check.sighting.shot.line, check.footing.bump))
}

// Expects the checks on these lines to be doubtful, with the finds on both sides, and the bumps to
// be just as if those checks weren't there.
pub fn expect_no_say(crew: Crew, lines: [Int]) {
  expect bumps_by_line(crew) == bumps_by_line(crew.without(lines))
  for reviewed in reviews_of(crew) {
    for at, check in checks_of(reviewed) {
      if not lines.has(check.sighting.shot.line) { continue }
      expect check.footing.finding.is_off_marker()
      expect (reviewed.finds[at - 1] + reviewed.finds[at]).all(find => find.status() == :doubtful)
    }
  }
}
