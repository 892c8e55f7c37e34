import ./drafts { Draft, LayerDraft }
import ./geometry { Point, Segment }
import ./model
import ./shapes { Oval, is_near, rectangle }
import ./sites { OlderPit, Sketch, first_corner, from_first_corner, large_floor }
import ./spokes { lay_out }
import ./units { metres }

fn across(station: Station) -> Segment { Segment(station.inner.point(), station.outer.point()) }

test "on a straight wall the road enters level, climbs at its gradient and lands on the ledge" {
  site = Draft { floor: rectangle((-40, -40), (160, 40)) }.site()
  road = wind(site, lay_out(site.floor, first_corner, :anticlockwise, 12.0, 1.0))
  (along, out, level) =
    each((12, 0.0, 70_000), (62, 5.0, 75_000), (112, 10.0, 80_000), (127, 15.0, 80_000))

  expect road.stations[along].level == level
  expect road.stations[along].inner.point() == Point(F64(along) - 40.0, -40.0 - out)
  expect road.end().level == 100_000
}

test "the road eases through wet clay and steepens again, with a landing to suit each ledge" {
  site = Draft {
    floor: rectangle((-40, -40), (280, 40)),
    layers: [
      LayerDraft { name: "wet clay", base: 74, ledge_width: 8, one_in: 20 },
      LayerDraft { name: "stent", base: 76, step_height: 3, ledge_width: 2, one_in: 5 },
    ],
  }.site()

  road = wind(site, lay_out(site.floor, first_corner, :anticlockwise, 12.0, 1.0))

  // The stations are a metre apart, and a landing may run on to the next one.
  rises = List.filled_by(200, i => road.stations[i + 1].level - road.stations[i].level)
  runs = rises.chunks_by(rise => rise).map(run => (run[0], run.size))
  for i, (rise, length) in [(0, 12), (100, 40), (0, 24), (50, 40), (0, 24), (100, 30), (0, 6)] {
    expect runs[i] == (rise, length) or (rise == 0 and runs[i] == (0, length + 1))
  }
}

test "on any site the road keeps its width and gradient, and ends at the ground" (sketch: Sketch) {
  expect_sound_road(sketch)
}

test "a road that's still climbing when it meets a gap ends right at the ground" {
  expect_sound_road(Sketch {
    oval: Oval { hours: [], east: 7, north: 140 },
    step_height: 3,
    slope: 30,
    ledge_width: 0,
    road_width: 18,
    one_in: 20,
    depths: [[1; 3]; 3],
    older: OlderPit { east: 0, north: 0, radius: 29, bottom: 70, slope: 20 },
    start: 0,
    winding: :anticlockwise,
  })
}

fn expect_sound_road(sketch: Sketch) {
  site = sketch.site()
  road = wind(site, lay_out(site.floor, sketch.place(), sketch.winding, site.wall.road_width, 2.0))
  expect road.start().level == 70_000
  expect road.start().inner == Peg(site.floor.point_at(sketch.place()))
  for i in 1..road.stations.size {
    (from, to) = (road.stations[i - 1], road.stations[i])
    expect metres(from.level) < site.ground.level_at(from.centre())
    expect is_near(across(to).length(), site.wall.road_width, 0.002)
    for lane in [0.0, 0.5, 1.0] {
      run = across(from).at(lane).distance_to(across(to).at(lane))
      expect metres(to.level - from.level) * F64(sketch.one_in) <= run + 1e-9
      for stratum in model.strata_between(sketch, metres(from.level), metres(to.level)) {
        one_in = stratum.one_in else continue
        expect metres(to.level - from.level) * F64(one_in) <= run + 1e-9
      }
    }
  }

  // The road only ends above the ground if that has dropped away from under it, in which case the
  // last stretch doesn't climb. Rounding also moves the last station sideways by up to 3 mm, which
  // tells on the steep wall of an older pit.
  end = road.end().centre()
  above = metres(road.end().level) - site.ground.level_at(end)
  last_rise = road.end().level - road.stations[max(road.stations.size - 2, 0)].level
  slack = if sketch.older is none { 0.0 } else { rise_within(0.003, end, site.ground) }
  expect above >= -0.001 and (above <= 0.003 + slack or last_rise == 0)
}

fn rise_within(distance: F64, point: Point, ground: Ground) -> F64 {
  var highest = ground.level_at(point)
  for turn in 0..16 {
    near = point + Point(distance, 0.0).turned(F64(turn) * 22.5.to_radians())
    highest = max(highest, ground.level_at(near))
  }

  highest - ground.level_at(point)
}

// The road sets off east from E -300, toward a gully that runs across its way.
fn road_by_gully(east: Int, bottom: F64) -> (Road, Ground) {
  site = large_floor((at, _) => if at == east { bottom } else { 100.0 })
  (from_first_corner(site).road, site.ground)
}

test "a road ends at a gully that it meets between two spokes" {
  (road, ground) = road_by_gully(-125, 82.5)
  end = road.end()
  expect -128.0 < end.centre().x < -125.0
  expect is_near(metres(end.level), ground.level_at(end.centre()), 0.002)
}

// Walks the centre line up to the last stretch, which is where it comes out of the ground.
fn expect_no_break(road: Road, ground: Ground) {
  for i in 1..road.stations.size - 1 {
    (from, to) = (road.stations[i - 1], road.stations[i])
    for pace in 1..17 {
      fraction = F64(pace) / 17.0
      point = Segment(from.centre(), to.centre()).at(fraction)
      above = metres(from.level) + metres(to.level - from.level) * fraction - ground.level_at(point)
      expect above <= 0.0 or above <= 0.005 + rise_within(0.1, point, ground)
    }
  }
}

type GridLine = Int where -11 <= it <= 0
type Decimetres = Int where -30 <= it <= 10

test "across any gully, the road is never in the air" (line: GridLine, depth: Decimetres) {
  // That's near the road's own level there.
  (road, ground) = road_by_gully(line * 25, 94.0 + F64(line * 2) + F64(depth) / 10.0)
  expect_no_break(road, ground)
}

test "on any site, the road is never in the air" (sketch: Sketch) {
  site = sketch.site()
  expect_no_break(sketch.pit_on(site).road, site.ground)
}
