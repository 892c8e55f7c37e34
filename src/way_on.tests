import ./drafts { Draft }
import ./model
import ./site { Site }
import ./sites { Sketch, from_first_corner }

// The road comes out at 100 m.
fn level_pit(one_in: F64 = 10) -> Pit { from_first_corner(Draft { one_in }.site()) }

fn level_land(level: F64) -> Ground {
  Ground(Point(-300.0, -300.0), 600.0, [[level, level], [level, level]])
}

fn reaches(one_in: F64, level: F64) -> Bool { has_way_on(level_pit(one_in), level_land(level)) }

// Levels are compared to the nearest millimetre. In 50 m, 1 in 3 climbs 16.6667 m, and 1 in 6
// climbs 8.3333 m.
test reaches {
  10, 105.0     => true
  10, 105.0004  => true
  10, 105.0006  => false
  12.5, 104.0   => true
  12.5, 104.001 => false
  3, 116.667    => true
  3, 116.668    => false
  6, 108.333    => true
  6, 108.334    => false
  10, -50.0     => true
}

// The land is high, but for a hole about half a metre across, at a bearing from the road's end.
fn hole_at(pit: Pit, degrees: F64, distance: F64) -> Ground {
  bearing = degrees.to_radians()
  hole = pit.road.end().centre() + Point(bearing.sin(), bearing.cos()) * distance
  Ground(hole - 0.25, 0.25, [[200.0, 200.0, 200.0], [200.0, 0.0, 200.0], [200.0, 200.0, 200.0]])
}

test "one low point is enough, at any whole degree, if it's outside the rim" {
  pit = level_pit()
  outside = List.filled_by(360, degrees => has_way_on(pit, hole_at(pit, F64(degrees), 50.0)))

  // The road ends at E -86.0, N 32.9, heading south along the west wall. Behind it the rim is 6 m
  // to its right and curves away round the corner, and ahead of it the rim is 6 m to its left.
  expect pit.road.end().centre().label() == "E -86.0, N 32.9"
  expect outside[174..].all(is_way_on => is_way_on) and outside[0]
  expect not outside[20..174].has(true)
}

test "low ground counts only at 50 m, and only at a whole degree" {
  pit = level_pit()
  (degrees, distance) = each((270.5, 50.0), (270.0, 49.7), (270.0, 50.3))
  expect not has_way_on(pit, hole_at(pit, degrees, distance))
}

test "a way on may be beyond the survey" {
  far_away = Ground(Point(900.0, 900.0), 10.0, [[100.0, 100.0], [100.0, 100.0]])
  expect has_way_on(level_pit(), far_away)
}

test "on any site, a road has a way on just when the model finds one" (sketch: Sketch) {
  site = sketch.site()
  pit = sketch.pit_on(site)
  expect has_way_on(pit, site.ground) == model.finds_way_on(pit, site.ground, sketch.one_in)
}

test "a road that comes out on level land is never a dead end" (sketch: Sketch) {
  site = Site { ..sketch.site(), ground: level_land(70.0 + F64(sketch.depths[0][0])) }
  expect has_way_on(sketch.pit_on(site), site.ground)
}
