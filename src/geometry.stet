// Turns an instrument's readings into site coordinates. Lengths are in metres. Angles are in
// radians, and run clockwise from north.
import math { pi, tau }

// A position as seen from above.
pub data Spot { east: F64, north: F64 }

pub data Point { spot: Spot, elevation: F64 }

// What the instrument measures. `zenith` is 0 straight up, and `distance` is along the line of
// sight.
pub data Reading { horizontal: F64, zenith: F64, distance: F64 }

// Where the instrument stands, and the bearing at which its horizontal circle reads zero.
pub data Pose { spot: Spot, zero: F64 }

pub fn millimetres(metres: F64) -> Int {
  (metres * 1000.0).round().to_int() else panic("the log's lengths are checked as they're read")
}

pub fn Spot.distance_to(self, other: Spot) -> F64 {
  (other.east - @east).hypot(other.north - @north)
}

pub fn Spot.bearing_to(self, other: Spot) -> F64 {
  (other.east - @east).atan2(other.north - @north)
}

fn Spot.step(self, bearing: F64, length: F64) -> Spot {
  Spot { east: @east + length * bearing.sin(), north: @north + length * bearing.cos() }
}

// This is negative if the telescope was flipped over, which cancels the half turn in `horizontal`.
fn Reading.reach(self) -> F64 { @distance * @zenith.sin() }

// How many millimetres away the target is, as seen from above.
pub fn Reading.range(self) -> Int { millimetres(@reach().abs()) }

// How far the foot of a pole of this height is above the instrument.
pub fn Reading.rise(self, pole: F64) -> F64 { @distance * @zenith.cos() - pole }

pub fn Pose.locate(self, reading: Reading) -> Spot {
  @spot.step(@zero + reading.horizontal, reading.reach())
}

// How far the instrument turned clockwise to get to `later`, by the shorter way round.
pub fn Pose.turn_to(self, later: Pose) -> F64 { (later.zero - @zero + pi).floor_mod(tau) - pi }

// The pose of an instrument at `spot` for which `reading` points at `marker`.
pub fn aim(spot: Spot, reading: Reading, marker: Spot) -> Pose {
  unturned = Pose { spot, zero: 0.0 }
  Pose { spot, zero: spot.bearing_to(marker) - spot.bearing_to(unturned.locate(reading)) }
}

// The pose at `spot` that has `reading` point at `marker`, moved along that line of sight until the
// distance fits too.
pub fn aim_and_slide(spot: Spot, reading: Reading, marker: Spot) -> Pose {
  aimed = aim(spot, reading, marker)
  aimed.slid(aimed.locate(reading), marker)
}

// The pose that best puts two readings on their markers. It shares any misfit between them.
pub fn resect(first: Reading, first_marker: Spot, second: Reading, second_marker: Spot) -> Pose {
  unturned = Pose { spot: first_marker, zero: 0.0 }
  seen = unturned.locate(first).bearing_to(unturned.locate(second))
  turned = Pose { ..unturned, zero: first_marker.bearing_to(second_marker) - seen }
  turned.slid(
    turned.locate(first).halfway_to(turned.locate(second)),
    first_marker.halfway_to(second_marker),
  )
}

// The pose that gives the least sum of squared misses, for readings that are each of a marker.
pub fn best_fit(pairs: [(Reading, Spot)]) -> Pose {
  require pairs.size > 0

  unturned = Pose { spot: Spot { east: 0.0, north: 0.0 }, zero: 0.0 }
  seen_centre = centre(pairs.map(((reading, _)) => unturned.locate(reading)))
  real_centre = centre(pairs.map(((_, marker)) => marker))

  // The best pose makes the two centres meet, so only the turn about them is left to find.
  var along = 0.0, across = 0.0
  for (reading, marker) in pairs {
    seen = unturned.locate(reading).relative_to(seen_centre)
    real = marker.relative_to(real_centre)
    along += seen.east * real.east + seen.north * real.north
    across += seen.north * real.east - seen.east * real.north
  }

  turned = Pose { ..unturned, zero: across.atan2(along) }
  turned_centre = centre(pairs.map(((reading, _)) => turned.locate(reading)))
  Pose { ..turned, spot: real_centre.relative_to(turned_centre) }
}

fn centre(spots: [Spot]) -> Spot {
  count = F64(spots.size)
  Spot { east: spots.sum(spot => spot.east) / count, north: spots.sum(spot => spot.north) / count }
}

fn Spot.relative_to(self, other: Spot) -> Spot {
  Spot { east: @east - other.east, north: @north - other.north }
}

fn Pose.slid(self, from: Spot, to: Spot) -> Pose {
  Pose { spot: @spot.step(from.bearing_to(to), from.distance_to(to)), zero: @zero }
}

fn Spot.halfway_to(self, other: Spot) -> Spot {
  Spot { east: (@east + other.east) / 2.0, north: (@north + other.north) / 2.0 }
}
