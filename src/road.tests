fn station(inner_x: Int, outer_x: Int, level: Int) -> Station {
  Station { inner: Peg { x: inner_x, y: 0 }, outer: Peg { x: outer_x, y: 10_000 }, level }
}

fn level_reached(wanted: Station) -> Int {
  var road = Road(12.5, station(0, 0, 0))
  road.climb_toward(wanted)
  road.end().level
}

test "a straight climbs at the full gradient, unless less is wanted" {
  expect level_reached(station(25_000, 25_000, 9_000)) == 2_000
  expect level_reached(station(24_999, 24_999, 9_000)) == 1_999
  expect level_reached(station(25_000, 25_000, 700)) == 700
}

test "on a bend, the shorter edge sets the climb" {
  expect level_reached(station(1_000, 5_000, 9_000)) == 80
  expect level_reached(station(5_000, 1_000, 9_000)) == 80
  expect level_reached(station(0, 5_000, 9_000)) == 0
}

test "the length is that of the centre line" {
  var road = Road(10, station(0, 0, 0))
  road.climb_toward(station(1_000, 5_000, 0))
  expect road.length() == 3.0
}
