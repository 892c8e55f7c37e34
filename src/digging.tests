import math { pi }
import ./floor { Place }
import ./ground
import ./shapes { is_near }
import ./sites { Sketch, square_site }
import ./spokes { Winding }

test "with a mere footpath, the levels match the formula for a square that's grown outward" {
  site = square_site([(`"width": 12, "one_in": 10`, `"width": 0.5, "one_in": 1`)])
  pit = Pit(site, Place { edge: 0, fraction: 0.0 }, :anticlockwise)
  found = measure(pit, site).by_step
  expect found.size == 3
  for step, volume in found {
    (toe, crest) = (F64(step * 15), F64(step * 15 + 10))
    plain = 6400.0 * 10.0
      + 160.0 * (crest.powi(2) - toe.powi(2))
      + pi / 3.0 * (crest.powi(3) - toe.powi(3))

    // The path widens the wall along its length, and along the spoke behind its start.
    expect plain < F64(volume) < plain + (pit.road.length() + crest) * 0.5 * 10.0
  }
}

// A slow model, which sounds the pit on a square grid as the cross sections do along a line.
fn sounded(pit: Pit, site: Site, steps: Int) -> List<F64> {
  var points = List<Point>()
  for i in -70..70 {
    for j in -70..70 { points.push(Point(F64(i), F64(j)).turned(0.4) * 2.5) }
  }

  var by_step = List.filled(steps, 0.0)
  for i, bottom in pit.levels_at(points, site.ground) {
    top = site.ground.level_at(points[i])
    for step in 0..steps {
      base = 70.0 + 10.0 * F64(step)
      by_step[step] += 2.5 * 2.5 * max(min(top, base + 10.0) - max(bottom, base), 0.0)
    }
  }

  by_step
}

test "on a hillside, the levels match soundings of the pit" {
  set_time_limit(120s)
  site = square_site([
    ("[[100, 100], [100, 100]]", "[[150, 105], [100, 75]]"),
    (`"one_in": 10`, `"one_in": 20`),
  ])

  pit = Pit(site, Place { edge: 1, fraction: 0.4 }, each(Winding.all))
  found = measure(pit, site)
  for step, volume in sounded(pit, site, 8) {
    expect is_near(F64(found.by_step.get(step) else 0), volume, F64(found.total) * 0.0005)
  }
}

test "on any site, a mirror image digs the same" (sketch: Sketch) {
  site = sketch.site()
  corners = site.floor.corners.map(corner => Point(-corner.x, corner.y))
  rows = site.ground.rows.map(row => row.reversed())
  mirrored = Site {
    ..site,
    floor: floor.Floor(corners),
    ground: ground.Ground(site.ground.south_west, site.ground.spacing, rows),
  }

  edge = sketch.place().edge
  left = Pit(site, Place { edge, fraction: 0.37 }, :anticlockwise)
  right = Pit(mirrored, Place { edge: corners.size - 1 - edge, fraction: 0.63 }, :clockwise)
  total = F64(measure(left, site).total)
  expect is_near(F64(measure(right, mirrored).total), total, 1.0 + total * 0.001)
}

test "a pit that's too large to count is refused" {
  continent = "[[0, 0], [9e6, 0], [9e6, 9e6], [0, 9e6]]"
  site = square_site([
    ("[[-40, -40], [40, -40], [40, 40], [-40, 40]]", continent),
    (`"spacing": 600`, `"spacing": 100000`),
    ("[[100, 100], [100, 100]]", "{List.filled(92, List.filled(92, 200))}"),
  ])

  pit = Pit(site, Place { edge: 0, fraction: 0.0 }, :anticlockwise)
  expect measure(pit, site) fails InvalidSite { message: "the pit is too large to measure" }
}
