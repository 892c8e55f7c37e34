import ./shapes { is_near }

const area = Bounds { low: Point(0.0, 0.0), high: Point(100.0, 100.0) }

test "an even slope has straight contours, right across it" {
  found = within(Ground(area.low, 100.0, [[101.0, 151.0], [101.0, 151.0]]), area)
  expect found.size == 10 and found[0].level == 105.0
  for contour in found {
    expect is_near(contour.pieces.sum(piece => piece.length()), 100.0)
    expect contour.pieces.all(piece => is_near(piece.from.x, (contour.level - 101.0) * 2.0))
  }
}

test "flat ground has no contours, and nor has ground that wasn't surveyed" {
  flat = Ground(each(area.low, Point(900.0, 900.0)), 100.0, [[5.0, 5.0], [5.0, 5.0]])
  expect within(flat, area).all(contour => contour.pieces.is_empty())
}

test "a saddle's high contours keep away from its middle, which is at 105 m" {
  ground = Ground(area.low, 100.0, [[120.0, 90.0], [90.0, 120.0]])
  high = within(ground, area).filter(contour => contour.level == 118.0)[0]
  expect high.pieces.size > 0
  expect high.pieces.all(piece => piece.distance_to(Point(50.0, 50.0)) > 60.0)
}

type Level = Int where 0 <= it <= 200

test "on any ground, a contour is right to a fiftieth of their interval" (levels: [[Level; 3]; 3]) {
  ground = Ground(area.low, 50.0, levels.map(row => row.map(level => F64(level))))
  found = within(ground, area)
  interval = if found is [first, second, ..] { second.level - first.level } else { 1.0 }
  for contour in found {
    for piece in contour.pieces {
      for fraction in [0.0, 0.5, 1.0] {
        expect is_near(ground.level_at(piece.at(fraction)), contour.level, interval / 50.0 + 1e-9)
      }
    }

    // None is missing, so a walk from below a contour to above it has to cross it.
    walk = Segment(Point(1.3, 7.9), Point(97.1, 88.3))
    (from, to) = (ground.level_at(walk.from), ground.level_at(walk.to))
    if min(from, to) + interval / 50.0 < contour.level < max(from, to) - interval / 50.0 {
      expect contour.pieces.any(piece => piece.crossing(walk) is not none)
    }
  }
}
