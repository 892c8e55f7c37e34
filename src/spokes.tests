import ./shapes { Hour, Oval, is_near, square }

test "the apron is a triangle behind the start" {
  start = Place { edge: 0, fraction: 0.25 }
  (winding, area) = each((Winding.anticlockwise, 1650.0), (Winding.clockwise, -1750.0))
  feet = lay_out(Floor(square(20)), start, winding, 10.0, 1.0).map(spoke => spoke.foot)
  expect feet[0] == Point(-10.0, -20.0) and feet.last() == Point(-10.0, -30.0)
  expect is_near(geometry.signed_area(feet), area)
}

test "spokes go once round any floor, with no gaps and without crossing" (
  oval: Oval,
  start: Hour,
  winding: Winding,
) {
  floor = Floor(oval.corners())
  spokes = lay_out(floor, floor.spaced_places(24)[start], winding, 15.0, 2.0)
  var degrees = 0.0
  for i in 1..spokes.size {
    (before, after) = (spokes[i - 1], spokes[i])
    turn = before.outward.angle_to(after.outward).to_degrees() * winding.sign
    expect -1e-6 <= turn <= 1.0 + 1e-6
    expect before.foot.distance_to(after.foot) <= 2.0 + 1e-6
    expect is_near(before.distance_along(after.foot), 0.0)
    expect before.outward.cross(after.foot - before.foot) * winding.sign >= -1e-6
    expect floor.corners.all(corner => after.distance_along(corner) <= 1e-6)
    degrees += turn
  }

  expect is_near(degrees, 360.0)
}
