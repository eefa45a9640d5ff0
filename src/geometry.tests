const origin = Spot { east: 0.0, north: 0.0 }

fn reading(horizontal: F64, zenith: F64, distance: F64) -> Reading {
  Reading { horizontal: horizontal.to_radians(), zenith: zenith.to_radians(), distance }
}

fn Spot.in_millimetres(self) -> (Int, Int) { (millimetres(@east), millimetres(@north)) }

test "angles run clockwise from north" {
  pose = Pose { spot: origin, zero: 0.0 }
  expect pose.locate(reading(0.0, 90.0, 10.0)).in_millimetres() == (0, 10_000)
  expect pose.locate(reading(90.0, 90.0, 10.0)).in_millimetres() == (10_000, 0)
  expect pose.locate(reading(210.0, 90.0, 10.0)).in_millimetres() == (-5000, -8660)
}

test "a sloping sight gives the same point on either face of the telescope" {
  sight = each(reading(90.0, 120.0, 10.0), reading(270.0, 240.0, 10.0))
  expect Pose { spot: origin, zero: 0.0 }.locate(sight).in_millimetres() == (8660, 0)
  expect millimetres(sight.rise(1.5)) == -6500
}

test "an aimed instrument puts its backsight on the marker" {
  sight = reading(each(0.0, 17.0, 359.9), each(90.0, 270.0), 5.0)
  pose = aim(origin, sight, Spot { east: -3.0, north: 4.0 })
  expect pose.locate(sight).in_millimetres() == (-3000, 4000)
}

test "a turn past north goes the short way" {
  earlier = Pose { spot: origin, zero: (359.0).to_radians() }
  later = Pose { spot: origin, zero: (1.0).to_radians() }
  expect earlier.turn_to(later).to_degrees().is_near(2.0, 1e-9)
  expect later.turn_to(earlier).to_degrees().is_near(-2.0, 1e-9)
}

// A reading in whole degrees, and a marker that it needn't fit at all. Lengths are in decimetres.
data Pair { horizontal: u16, is_flipped: Bool, distance: u8, east: i8, north: i8 }

type Pairs = List<Pair> where 1 <= it.size <= 12

test "no slide or turn improves on the best fit, even on a national grid" (drawn: Pairs) {
  grid = each(0.0, 4_200_000.0)
  pairs = drawn.map(pair => {
    zenith = if pair.is_flipped { 260.0 } else { 100.0 }
    marker = Spot { east: grid + F64(pair.east) / 10.0, north: grid + F64(pair.north) / 10.0 }
    (reading(F64(pair.horizontal), zenith, F64(pair.distance) / 10.0), marker)
  })

  best = best_fit(pairs)
  for turn in [0.0, 0.0001, -0.0001, 1.0, pi] {
    for (east, north) in [(0.0, 0.0), (0.01, 0.0), (-0.01, 0.0), (0.0, 0.01), (0.0, -0.01)] {
      spot = Spot { east: best.spot.east + east, north: best.spot.north + north }
      other = Pose { spot, zero: best.zero + turn }
      expect squared_misses(best, pairs) <= squared_misses(other, pairs) + 1e-6
    }
  }

  for (second, marker) in pairs {
    other = resect(pairs[0].0, pairs[0].1, second, marker)
    expect squared_misses(best, pairs) <= squared_misses(other, pairs) + 1e-6
  }
}

fn squared_misses(pose: Pose, pairs: [(Reading, Spot)]) -> F64 {
  pairs.sum(((seen, marker)) => pose.locate(seen).distance_to(marker).powi(2))
}
