const origin = Spot { east: 0.0, north: 0.0 }

fn reading(horizontal: F64, zenith: F64, distance: F64) -> Reading {
  Reading { horizontal: horizontal.to_radians(), zenith: zenith.to_radians(), distance }
}

fn Spot.in_millimetres(self) -> (Int, Int) { (millimetres(@east), millimetres(@north)) }

test "angles run clockwise from north" {
  pose = Pose { spot: origin, zero: 0.0 }
  expect pose.locate(reading(0.0, 90.0, 10.0)).in_millimetres() == (0, 10_000)
  expect pose.locate(reading(90.0, 90.0, 10.0)).in_millimetres() == (10_000, 0)
  expect pose.locate(reading(210.0, 90.0, 10.0)).in_millimetres() == (-5000, -8660)
}

test "a sloping sight gives the same point on either face of the telescope" {
  sight = each(reading(90.0, 120.0, 10.0), reading(270.0, 240.0, 10.0))
  expect Pose { spot: origin, zero: 0.0 }.locate(sight).in_millimetres() == (8660, 0)
  expect millimetres(sight.rise(1.5)) == -6500
}

test "an aimed instrument puts its backsight on the marker" {
  sight = reading(each(0.0, 17.0, 359.9), each(90.0, 270.0), 5.0)
  pose = aim(origin, sight, Spot { east: -3.0, north: 4.0 })
  expect pose.locate(sight).in_millimetres() == (-3000, 4000)
}

test "a turn past north goes the short way" {
  earlier = Pose { spot: origin, zero: (359.0).to_radians() }
  later = Pose { spot: origin, zero: (1.0).to_radians() }
  expect earlier.turn_to(later).to_degrees().is_near(2.0, 1e-9)
  expect later.turn_to(earlier).to_degrees().is_near(-2.0, 1e-9)
}
