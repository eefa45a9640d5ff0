// Works out where a free station stood from its fixes, and whether they agree well enough to settle
// it. All that's decided about east, north and direction goes by Sights, which hold no heights.
import ./geometry { Pose, Spot, best_fit, millimetres }
import ./movement { Sight, Tolerance, miss }
import ./survey_log { FreeStation, Sighting }

// `left_out` is an index into the station's fixes, and `kept` are the others. `elevation` is the
// instrument's own. `span` is that of the kept fixes' markers.
pub data Resection {
  station: FreeStation,
  left_out: Int?,
  kept: List<Sighting>,
  pose: Pose,
  elevation: F64,
  span: Int,
  agrees_sideways: Bool,
  agrees_in_height: Bool,
}

pub fn Resection.is_settled(self) -> Bool { @agrees_sideways and @agrees_in_height }

// An error in the direction grows with the distance from the markers, and faster if they're close.
pub fn Resection.covers(self, spot: Spot) -> Bool {
  @kept.any(fix => millimetres(fix.marker.spot.distance_to(spot)) <= 2 * @span)
}

pub fn solve(station: FreeStation, tolerance: Tolerance) -> Resection {
  require station.fixes.size >= 2

  left_out = odd_one_out(sights_of(station.fixes), tolerance)
  kept = if left_out is some(at) { without(station.fixes, at) } else { station.fixes }
  sights = sights_of(kept)
  elevation = median(kept.map(fix => elevation_by(fix)))
  level_count = kept.count(fix => height_miss(elevation, fix).abs() <= tolerance)
  Resection {
    station,
    left_out,
    kept,
    pose: pose_by(sights),
    elevation,
    span: span(sights),
    agrees_sideways: agree(sights, tolerance),
    agrees_in_height: 2 * level_count > kept.size,
  }
}

pub fn sights_of(fixes: [Sighting]) -> List<Sight> { fixes.map(fix => Sight.of(fix)) }

// If the sights disagree, the only one without which the rest agree.
fn odd_one_out(sights: [Sight], tolerance: Tolerance) -> Int? {
  if agree(sights, tolerance) { return none }

  var found: Int? = none
  for at in 0..sights.size {
    if not agree(without(sights, at), tolerance) { continue }
    if found is not none { return none }
    found = at
  }

  found
}

fn agree(sights: [Sight], tolerance: Tolerance) -> Bool {
  if are_on_one_spot(sights) { return false }
  pose = pose_by(sights)
  sights.all(sight => miss(pose, sight) <= tolerance)
}

pub fn are_on_one_spot(sights: [Sight]) -> Bool { span(sights) == 0 }

// How many millimetres apart the farthest two markers are, as seen from above.
fn span(sights: [Sight]) -> Int {
  var widest = 0
  for one in sights {
    for other in sights {
      widest = max(widest, millimetres(one.marker.distance_to(other.marker)))
    }
  }

  widest
}

fn pose_by(sights: [Sight]) -> Pose { best_fit(sights.map(sight => (sight.reading, sight.marker))) }

// The instrument's elevation, going by this fix alone.
pub fn elevation_by(fix: Sighting) -> F64 {
  fix.marker.elevation - fix.shot.reading.rise(fix.shot.pole)
}

// How many millimetres above its marker a fix lands, from an instrument at this elevation.
fn height_miss(elevation: F64, fix: Sighting) -> Int {
  millimetres(elevation + fix.shot.reading.rise(fix.shot.pole) - fix.marker.elevation)
}

fn median(values: [F64]) -> F64 {
  sorted = values.sorted()
  (sorted[(sorted.size - 1) / 2] + sorted[sorted.size / 2]) / 2.0
}

fn without<T: Copy>(items: [T], at: Int) -> List<T> { items[..at] + items[at + 1..] }
