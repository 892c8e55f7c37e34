import math { pi }
import ./drafts { Draft }
import ./floor { Place }
import ./ground
import ./model
import ./shapes { is_near, rectangle, square }
import ./sites { OlderPit, Sketch, from_first_corner, square_over }
import ./spokes { Winding }

test "with a mere footpath, the levels match the formula for a square that's grown outward" {
  site = Draft { road_width: 0.5, one_in: 1 }.site()
  pit = from_first_corner(site)
  found = measure(pit, site).by_step
  expect found.size == 3
  for step, volume in found {
    (toe, crest) = (F64(step * 15), F64(step * 15 + 10))
    plain = 6400.0 * 10.0
      + 160.0 * (crest.powi(2) - toe.powi(2))
      + pi / 3.0 * (crest.powi(3) - toe.powi(3))

    // The path widens the wall along its length, and along the spoke behind its start.
    expect plain < F64(volume) < plain + (pit.road.length() + crest) * 0.5 * 10.0
  }
}

// A slow model, which sounds the pit on a square grid as the cross sections do along a line.
fn sounded(pit: Pit, site: Site, steps: Int) -> List<F64> {
  var points = List<Point>()
  for i in -70..70 {
    for j in -70..70 { points.push(Point(F64(i), F64(j)).turned(0.4) * 2.5) }
  }

  var by_step = List.filled(steps, 0.0)
  for i, bottom in pit.levels_at(points, site.ground) {
    top = site.ground.level_at(points[i])
    for step in 0..steps {
      base = 70.0 + 10.0 * F64(step)
      by_step[step] += 2.5 * 2.5 * max(min(top, base + 10.0) - max(bottom, base), 0.0)
    }
  }

  by_step
}

test "on a hillside, the levels match soundings of the pit" {
  set_time_limit(120s)
  site = Draft { one_in: 20, ground_levels: [[150, 105], [100, 75]] }.site()

  pit = Pit(site, Place { edge: 1, fraction: 0.4 }, each(Winding.all))
  found = measure(pit, site)
  for step, volume in sounded(pit, site, 8) {
    expect is_near(F64(found.by_step.get(step) else 0), volume, F64(found.total) * 0.0005)
  }
}

test "where an older pit is deepened or cut into, the levels match soundings of the pit" {
  set_time_limit(120s)
  site = square_over(
    each(
      OlderPit { east: 0, north: 0, radius: 30, bottom: 82, slope: 40 },
      OlderPit { east: 20, north: 10, radius: 85, bottom: 85, slope: 80 },
      OlderPit { east: 0, north: -40, radius: 10, bottom: 50, slope: 85 },
    )
  )

  pit = Pit(site, Place { edge: 1, fraction: 0.4 }, :anticlockwise)
  found = measure(pit, site)
  for step, volume in sounded(pit, site, 3) {
    expect is_near(F64(found.by_step[step]), volume, F64(found.total) * 0.001)
  }
}

fn dug_under(rows: [List<F64>]) -> Int {
  site = Draft { floor: square(150), ground_spacing: 5, ground_levels: rows }.site()
  measure(from_first_corner(site), site).total
}

test "a heap that shows in just one level of the survey is counted" {
  var rows = List.filled(121, List.filled(121, 100.0))
  flat = dug_under(rows)
  (row, column) = each((60, 60), (41, 77), (80, 52), (33, 35))
  rows[row][column] += 40.0
  expect is_near(F64(dug_under(rows) - flat), 5.0 * 5.0 * 40.0, 20.0)
}

test "on any site, each level matches slices through the pit" (sketch: Sketch) {
  set_time_limit(120s)
  site = sketch.site()
  pit = sketch.pit_on(site)
  found = measure(pit, site)

  // The program sounds the ground four times across a cell of the survey, so it misplaces the brink
  // of an older pit a little. That error grows with the length of the brink.
  rim_length = geometry.edges(pit.rim()).sum(stretch => stretch.length())
  roughness = if sketch.older is none { 0.0 } else { rim_length * 0.1 }

  // Above the road's end, the wall steps back in between two spokes. Round a corner, the drawn line
  // cuts across that degree, while the program takes half of it from each side.
  top = model.levels(sketch, found.by_step.size)[found.by_step.size]
  above_end = top - metres(pit.road.end().level)
  wedge = max(above_end, 0.0) * site.wall.road_width.powi(2) * 1.0.to_radians() / 4.0
  tolerance = 10.0 + F64(found.total) * 0.0025 + roughness + wedge

  // A quick look can misjudge a sliver of ground or a level bend, so if it disagrees, look closer.
  var sliced = model.volumes(sketch, pit, site.ground, detail: 1)
  if not matches(found, sliced, tolerance) {
    sliced = model.volumes(sketch, pit, site.ground, detail: 6)
  }

  expect matches(found, sliced, tolerance)
}

fn matches(found: Volumes, sliced: [F64], tolerance: F64) -> Bool {
  for step in 0..max(found.by_step.size, sliced.size) {
    (measured, modelled) = (found.by_step.get(step) else 0, sliced.get(step) else 0.0)
    if not is_near(F64(measured), modelled, tolerance) { return false }
  }

  is_near(F64(found.total), sliced.sum(), tolerance)
}

test "on any site, a mirror image digs the same" (sketch: Sketch) {
  site = sketch.site()
  corners = site.floor.corners.map(corner => Point(-corner.x, corner.y))
  rows = site.ground.rows.map(row => row.reversed())
  mirrored = Site {
    ..site,
    floor: floor.Floor(corners),
    ground: ground.Ground(site.ground.south_west, site.ground.spacing, rows),
  }

  edge = sketch.place().edge
  left = Pit(site, Place { edge, fraction: 0.37 }, :anticlockwise)
  right = Pit(mirrored, Place { edge: corners.size - 1 - edge, fraction: 0.63 }, :clockwise)
  total = F64(measure(left, site).total)
  expect is_near(F64(measure(right, mirrored).total), total, 1.0 + total * 0.001)
}

test "a pit that's too large to count is refused" {
  site = Draft {
    floor: rectangle((0, 0), (9_000_000, 9_000_000)),
    ground_spacing: 100_000,
    ground_levels: List.filled(92, List.filled(92, 200.0)),
  }.site()

  pit = from_first_corner(site)
  expect measure(pit, site) fails InvalidSite { message: "the pit is too large to measure" }
}
