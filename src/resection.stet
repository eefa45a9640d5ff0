// Works out where a free station stood from its fixes, and whether they agree well enough to settle
// it. All that's decided about east, north and direction goes by Sights, which hold no heights.
part rules/fixes

import ./geometry { Pose, Spot, best_fit, millimetres }
import ./sights { Sight, Tolerance, miss }
import ./survey_log { FreeStation, Sighting }

// `left_out` is an index into the station's fixes, and `kept` are the others. `suspect` is the id
// of its marker, unless that has a kept fix too. `elevation` is the instrument's own. `span` is
// that of the kept fixes' markers.
pub data Resection {
  station: FreeStation,
  left_out: Int?,
  kept: List<Sighting>,
  suspect: Text?,
  pose: Pose,
  elevation: F64,
  span: Int,
  agrees_sideways: Bool,
  agrees_in_height: Bool,
}

pub fn Resection.is_settled(self) -> Bool { @agrees_sideways and @agrees_in_height }

// An error in the direction grows with the distance from the markers, and faster if they're close.
pub fn Resection.covers(self, spot: Spot) -> Bool {
  @kept.any(fix => millimetres(fix.marker.spot.distance_to(spot)) <= 2 * @span)
}

pub fn solve(station: FreeStation, tolerance: Tolerance) -> Resection {
  require station.fixes.size >= 2
  claim identical(result.station, station)

  // Every fix is kept, in order, but for any odd one out.
  claim result.left_out == odd_one_out(sights_of(station.fixes), tolerance)
  claim if result.left_out is some(at) {
    0 <= at < station.fixes.size
      and identical(result.kept, station.fixes[..at] + station.fixes[at + 1..])
  } else {
    identical(result.kept, station.fixes)
  }

  claim result.has_its_suspect()

  // The position comes from the kept fixes alone.
  claim identical(result.pose, pose_by(sights_of(result.kept)))
  claim identical(result.elevation, median_elevation(result.kept))
  claim result.span == span(sights_of(result.kept))

  // It's settled just if they agree both sideways and in height.
  claim result.is_settled()
    == (agree(sights_of(result.kept), tolerance)
      and agree_in_height(result.kept, result.elevation, tolerance))

  left_out = odd_one_out(sights_of(station.fixes), tolerance)
  kept = if left_out is some(at) { without(station.fixes, at) } else { station.fixes }
  sights = sights_of(kept)
  elevation = median_elevation(kept)
  Resection {
    station,
    left_out,
    kept,
    suspect: if left_out is some(at) { suspect_marker(station.fixes[at], kept) } else { none },
    pose: pose_by(sights),
    elevation,
    span: span(sights),
    agrees_sideways: agree(sights, tolerance),
    agrees_in_height: agree_in_height(kept, elevation, tolerance),
  }
}

fn suspect_marker(left_out: Sighting, kept: [Sighting]) -> Text? {
  id = left_out.marker_id()
  if kept.any(fix => fix.marker_id() == id) { none } else { id }
}

pub fn sights_of(fixes: [Sighting]) -> List<Sight> { fixes.map(fix => Sight.of(fix)) }

// If the sights disagree, the only one without which the rest agree.
fn odd_one_out(sights: [Sight], tolerance: Tolerance) -> Int? {
  claim if result is some(at) { 0 <= at < sights.size }
  claim every at in 0..sights.size {
    (result == at)
      == (not agree(sights, tolerance) and every other in 0..sights.size {
        agree(without(sights, other), tolerance) == (other == at)
      })
  }

  if agree(sights, tolerance) { return none }

  var found: Int? = none
  for at in 0..sights.size {
    invariant if found is some(earlier) { 0 <= earlier < at }
    invariant every done in 0..at { agree(without(sights, done), tolerance) == (found == done) }

    if not agree(without(sights, at), tolerance) { continue }
    if found is not none { return none }
    found = at
  }

  found
}

fn agree(sights: [Sight], tolerance: Tolerance) -> Bool {
  claim if are_on_two_spots(sights) {
    result == every sight in sights { miss(pose_by(sights), sight) <= tolerance }
  } else {
    not result
  }

  if are_on_one_spot(sights) { return false }
  pose = pose_by(sights)
  sights.all(sight => miss(pose, sight) <= tolerance)
}

fn agree_in_height(fixes: [Sighting], elevation: F64, tolerance: Tolerance) -> Bool {
  2 * fixes.count(fix => millimetres(fix.height_miss(elevation)).abs() <= tolerance) > fixes.size
}

pub fn are_on_one_spot(sights: [Sight]) -> Bool { span(sights) == 0 }

// How many millimetres apart the farthest two markers are, as seen from above.
fn span(sights: [Sight]) -> Int {
  claim every one in sights {
    every other in sights { millimetres(one.marker.distance_to(other.marker)) <= result }
  }

  claim result == 0
    or (result > 0 and any one in sights {
      any other in sights { millimetres(one.marker.distance_to(other.marker)) == result }
    })

  var widest = 0
  for one in sights {
    for other in sights {
      widest = max(widest, millimetres(one.marker.distance_to(other.marker)))
    }
  }

  widest
}

fn pose_by(sights: [Sight]) -> Pose { best_fit(sights.map(sight => (sight.reading, sight.marker))) }

// The instrument's elevation, going by this fix alone.
pub fn elevation_by(fix: Sighting) -> F64 {
  fix.marker.elevation - fix.shot.reading.rise(fix.shot.pole)
}

fn median_elevation(fixes: [Sighting]) -> F64 {
  sorted = fixes.map(fix => elevation_by(fix)).sorted()
  (sorted[(sorted.size - 1) / 2] + sorted[sorted.size / 2]) / 2.0
}

fn without<T: Copy>(items: [T], at: Int) -> List<T> { items[..at] + items[at + 1..] }
