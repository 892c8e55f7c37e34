import ./layers { Layer }

fn layer(base: Int, one_in: Gradient) -> Layer {
  Layer { name: "clay", base, step_height: 10_000, lean: 1.0, ledge_width: 5.0, one_in }
}

fn road_through(given: [Layer], one_in: Gradient) -> Road {
  layers = Layers(layer(0, one_in), given) catch _ { panic("the bases differ") }
  Road(one_in, layers, station(0, 0, 0))
}

fn station(inner_x: Int, outer_x: Int, level: Int) -> Station {
  Station { inner: Peg { x: inner_x, y: 0 }, outer: Peg { x: outer_x, y: 10_000 }, level }
}

fn level_reached(wanted: Station) -> Int {
  var road = road_through([], 12.5)
  road.climb_toward(wanted)
  road.end().level
}

test "a straight climbs at the full gradient, unless less is wanted" {
  expect level_reached(station(25_000, 25_000, 9_000)) == 2_000
  expect level_reached(station(24_999, 24_999, 9_000)) == 1_999
  expect level_reached(station(25_000, 25_000, 700)) == 700
}

test "on a bend, the shorter edge sets the climb" {
  expect level_reached(station(1_000, 5_000, 9_000)) == 80
  expect level_reached(station(5_000, 1_000, 9_000)) == 80
  expect level_reached(station(0, 5_000, 9_000)) == 0
}

test "the road stops at each base, and goes on at the gentler of two gradients" {
  var road = road_through([layer(1_500, 20), layer(2_200, 5)], 10)
  for i in 1..=5 { road.climb_toward(station(i * 10_000, i * 10_000, 9_000)) }
  expect road.stations.map(each => each.level) == [0, 1_000, 1_500, 2_000, 2_200, 3_200]
}

test "the length is that of the centre line" {
  var road = road_through([], 10)
  road.climb_toward(station(1_000, 5_000, 0))
  expect road.length() == 3.0
}
