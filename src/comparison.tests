import ./drafts { Draft, surveyed }
import ./floor { Floor }
import ./model
import ./shapes { Oval, Radius, ellipse, is_near, rectangle, square }
import ./sites { Hollow, Sketch, first_corner, from_first_corner, site_with_ridge, site_with_sump }

// With this gradient, the road climbs less than half way round the square. The wall alone reaches
// 80 m from the centre, and the road adds 12 m.
const short_road = Draft { one_in: 4 }

const first_start = Start { number: 1, place: first_corner }

test "the four corners of a square are as good as each other, in both directions" {
  found = compare(Draft {}.site(), 4)
  expect found.trials.size == 8 and found.is_accepted()
  for trial in found.trials {
    expect (trial.volumes.total - found.chosen().volumes.total).abs() <= 1
  }
}

test "the road is kept off the side where there's no room for it" {
  site = Draft { ..short_road, boundary: rectangle((-200, -101), (200, 200)) }.site()
  found = compare(site, 4)
  expect not found.trials[0].fit.is_clear() and found.trials[0].fit.tightest.clearance == 9_000
  expect found.is_accepted() and found.chosen().fit.tightest.clearance == 21_000
  expect found.pit.rim().all(point => point.y >= -81.0)
}

test "if no start fits, the nearest miss is chosen and rejected" {
  site = Draft { ..short_road, boundary: rectangle((-200, -99), (200, 200)) }.site()
  found = compare(site, 4)
  expect not found.is_accepted() and found.chosen().fit.tightest.clearance == 19_000
  expect millimetres(found.chosen().fit.tightest.point.y) == -80_000
}

test "a corner of the property is noticed wherever round the rim it points" {
  site = Draft {}.site()
  ribs = from_first_corner(site).ribs
  rib = ribs[each(0, 1, ribs.size / 2, ribs.size - 20, ribs.size - 2)]

  // The property is a triangle with a thin wedge cut out, whose tip is 19.9 m from this rib's rim.
  (tip, outward) = (rib.spoke.at(rib.rim + 19.9), rib.spoke.outward)
  far = [0.001, 2.0, -2.0, -0.001].map(angle => tip + outward.turned(angle) * 2000.0)
  wedged = Site { ..site, boundary: boundary.Boundary([tip] + far, 20_000) }
  fit = try_start(wedged, first_start, :anticlockwise).fit
  expect not fit.is_clear() and fit.tightest.clearance <= 19_900
  expect fit.tightest.point.distance_to(tip) <= 19.901
}

// At 45 degrees, 48 m of faces and four ledges reach N 268, and 51.5 m and five reach N 276.5.
test "a rim that a ridge carries into the margin between two spokes is rejected" {
  (crest, north) = each((118.0, 268.0), (121.5, 276.5))
  found = compare(site_with_ridge(crest), 1)
  expect found.is_accepted() == (north <= 270.0)
  expect found.chosen().fit.tightest.point.distance_to(Point(25.0, north)) < 0.1
}

test "the starts are numbered round the floor, and each is tried in both directions" {
  site = Draft {}.site()
  tried = compare(site, 2).trials.map(trial => {
    "{trial.start.number} at {site.floor.point_at(trial.start.place).label()} {trial.winding.name}"
  })

  expect tried == [
    "1 at E -40.0, N -40.0 anticlockwise",
    "1 at E -40.0, N -40.0 clockwise",
    "2 at E 40.0, N 40.0 anticlockwise",
    "2 at E 40.0, N 40.0 clockwise",
  ]
}

test "a start that's in the air over an older pit is left out, and isn't chosen for having no road" {
  found = compare(site_with_sump(), 8)
  expect found.starts.left_out.map(start => start.number) == [2]
  expect found.trials.map(trial => trial.start.number) == [1, 1, 3, 3, 4, 4, 5, 5, 6, 6, 7, 7, 8, 8]
  expect found.chosen().road_length > 0
}

test "a road that comes out partway up an older pit's wall is accepted" {
  site = surveyed(reach: 300, spacing: 10, (east, _) => if east > 40 { 40 } else { 100 }).site()
  found = compare(site, 1)
  end = found.pit.road.end()
  expect found.is_accepted() and 75_000 < end.level < 80_000

  // Its outer edge hangs over the older pit.
  expect millimetres(site.ground.level_at(end.outer.point())) < end.level - 5_000
}

// The model says which roads get out. The best of those is drawn, and accepted if it keeps the
// margin. If there are none, the best of the rest is drawn, and rejected.
fn expect_best_way_out(site: Site, one_in: Int, starts: StartCount = 2) {
  found = compare(site, starts)
  ways_out = found.trials.filter(trial => {
    model.gets_out(Pit(site, trial.start.place, trial.winding), site.ground, one_in)
  })

  expect found.trials.filter(trial => not trial.is_dead_end()) == ways_out
  expect found.is_accepted() == ways_out.any(trial => trial.fit.is_clear())
  expect model.gets_out(found.pit, site.ground, one_in) == not ways_out.is_empty()

  (chosen, choices) = (found.chosen(), if ways_out.is_empty() { found.trials } else { ways_out })
  clear = choices.filter(trial => trial.fit.is_clear())
  if clear.is_empty() {
    expect chosen.fit.tightest.clearance == choices.map(trial => trial.fit.tightest.clearance).max()
  } else {
    expect chosen.fit.is_clear()
    expect chosen.volumes.total == clear.map(trial => trial.volumes.total).min()
  }
}

test "on any site, a design is accepted only if its road gets out" (sketch: Sketch) {
  expect_best_way_out(sketch.site(), sketch.one_in)
}

// The square pit's rim is from 108 m to 120 m inside the line, so these margins tell trials apart.
type Margin = Int where 100 <= it <= 125

test "by any hollow, the best road that gets out is chosen" (hollow: Hollow, margin: Margin) {
  property = boundary.Boundary(square(200), margin * 1000)
  expect_best_way_out(Site { ..hollow.site(), boundary: property }, 10)
}

// A road's centre starts 6 m downhill of the floor, so these put it up to 2.4 m in the air.
type Percent = Int where 10 <= it <= 40
type Cover = Millimetres where 1 <= it <= 800

test "on any hillside, the best road that doesn't start in the air is chosen" (
  rise_east: Percent,
  rise_north: Percent,
  over_corner: Cover,
) {
  set_time_limit(120s)
  rise = Point(F64(rise_east), F64(rise_north)) / 100.0
  rows = [300.0, -300.0].map(north => [-300.0, 300.0].map(east => {
    F64(70_000 + over_corner) / 1000.0 + rise.dot(Point(east, north) - Point(-40.0, -40.0))
  }))

  expect_best_way_out(Draft { ground_levels: rows }.site(), 10, starts: 1)
}

test "a round floor has the same road and volume to 2%, however many corners it's drawn with" {
  circle = ellipse(20, 20, each(36, 100, 101, 360, 700, 3600, 10_000))
  found = compare(Draft { floor: circle, one_in: 20, margin: 102 }.site(), 1)
  expect found.is_accepted()
  expect is_near(F64(found.chosen().road_length) / 757_000.0, 1.0, 0.02)
  expect is_near(F64(found.chosen().volumes.total) / 373_237.0, 1.0, 0.02)
}

// A recipe for a floor that can be drawn with any number of corners.
type Shape = curved(Radius, Radius) | straight_sided(Oval) | rounded_box(Radius, Radius)

fn Shape.drawn_with(self, corner_count: Size) -> List<Point> {
  match self {
    :curved(east, north) => ellipse(east, north, corner_count)
    :straight_sided(oval) => {
      sides = geometry.edges(oval.corners())
      parts = corner_count / sides.size
      sides.flat_map(side => List.filled_by(parts, i => side.part(i, parts).from))
    }
    :rounded_box(half, radius) => ellipse(radius, radius, corner_count).map(point => {
      point + Point(F64(half).copysign(point.x), F64(half).copysign(point.y))
    })
  }
}

type Hundreds = Int where 100 <= it < 1000
type Thousands = Int where 1000 <= it <= 10_000
type HaulGradient = Int where 5 <= it <= 20

test "any floor has about the same road and volume with thousands of corners as with hundreds" (
  shape: Shape,
  few: Hundreds,
  many: Thousands,
  one_in: HaulGradient,
  winding: Winding,
) {
  level = Draft { one_in: F64(one_in) }.site()
  [coarse, fine] = [few, many].map(count => {
    given = Site { ..level, floor: Floor(shape.drawn_with(count)) }
    try_start(given, first_start, winding)
  }) else panic("there are two drawings")

  // The entry, the three ramps and the two landings each run on to a station, on any outline.
  station_gap = max(Floor(shape.drawn_with(few)).perimeter() / 360.0, 0.5)
  overrun = millimetres(6.0 * station_gap)
  expect (fine.road_length - coarse.road_length).abs() <= coarse.road_length / 50 + overrun
  expect is_near(F64(fine.volumes.total) / F64(coarse.volumes.total), 1.0, 0.02)
}
