// What the program makes of a crew's log, and how that compares with what really happened.
import ../geometry { Point, Spot, millimetres }
import ../movement { Finding }
import ../review { Check, Find, Review, Status }
import ./field { Crew, Place }

pub fn reviews_of(crew: Crew) -> List<Review> { review.review_all(crew.setups(), 10) }

pub fn all_finds(crew: Crew) -> List<Find> {
  reviews_of(crew).flat_map(reviewed => reviewed.finds.flat_map(finds => copy finds))
}

pub fn all_checks(crew: Crew) -> List<Check> {
  reviews_of(crew).flat_map(reviewed => copy reviewed.checks)
}

pub fn lines_where(crew: Crew, is_wanted: fn(Finding) -> Bool) -> List<Int> {
  all_checks(crew)
    .filter(check => is_wanted(check.footing.finding))
    .map(check => check.sighting.shot.line)
}

// Whether the proposed position, or else the logged one, is where the find really lay.
pub fn is_at(find: Find, place: Place, margin: F64 = 0.001) -> Bool {
  is_same_place(find.proposal?.point else find.logged, place, margin)
}

pub fn is_same_place(point: Point, place: Place, margin: F64) -> Bool {
  point.spot.east.is_near(place.east, margin)
    and point.spot.north.is_near(place.north, margin)
    and point.elevation.is_near(place.elevation, margin)
}

// Gives each find's status and caveat, and says if it ends up in the wrong place.
pub fn verdicts(crew: Crew) -> List<Text> {
  finds = all_finds(crew)
  List.filled_by(finds.size, at => {
    find = finds[at]
    caveat = find.caveat.map(found => " {found.name}") else ""
    "{find.status().name}{caveat}{if is_at(find, crew.finds[at]) { "" } else { " (misplaced)" }}"
  })
}

// Gives the last find's status, and how many millimetres it's put from where it really lay.
pub fn outcome(crew: Crew) -> (Status, Int) {
  at = crew.finds.size - 1
  find = all_finds(crew)[at]
  real = crew.finds[at]
  point = find.proposal?.point else find.logged
  sideways = point.spot.distance_to(Spot { east: real.east, north: real.north })
  (find.status(), millimetres(sideways.hypot(point.elevation - real.elevation)))
}
