import ./shapes { polygon, square }

fn fit_square(outline: [Point], margin: Millimetres) -> Fit {
  Boundary(outline, margin).fit(geometry.edges(square(10)))
}

// A property with a thin wedge of someone else's land, which reaches south as far as `tip`.
fn with_wedge(tip: Int) -> List<Point> {
  polygon([(-50, -50), (50, -50), (50, 50), (1, 50), (0, tip), (-1, 50), (-50, 50)])
}

test "a rim may reach the margin, but not pass it by a millimetre" {
  expect fit_square(square(15), 5_000).is_clear()
  expect fit_square(square(15), 5_001).breaches.size == 4
}

test "a corner of the property is noticed between two corners of the rim" {
  fit = fit_square(with_wedge(12), 5_000)
  expect fit.tightest == Approach { point: Point(0.0, 10.0), clearance: 2_000 }
  expect fit.breaches == [Segment(Point(10.0, 10.0), Point(-10.0, 10.0))]
}

test "with no margin, a wedge that runs into or right through the pit is still a breach" {
  expect not fit_square(with_wedge(each(10, 0, -30)), 0).is_clear()
}

test "a rim that's far outside the line isn't clear" {
  expect fit_square(square(2), 1_000).tightest.clearance == -11_314  // from corner to corner
  expect fit_square(polygon([(100, 0), (200, 0), (100, 100)]), 1_000).breaches.size == 4
}

test "a corner of the rim that pokes over the line is the worst place, and not where it crosses" {
  fit = Boundary(square(15), 1_000).fit(geometry.edges(polygon([(0, 0), (18, 4), (0, 10)])))
  expect fit.tightest == Approach { point: Point(18.0, 4.0), clearance: -3_000 }
}

test "a line that crosses itself or holds no land is refused" {
  expect Boundary(polygon([(0, 0), (4, 4), (4, 0), (0, 4)]), 0) fails :crosses_itself(_)
  expect Boundary(polygon([(0, 0), (4, 4)]), 0) fails :no_area
  expect Boundary([], 0) fails :no_area
}

test "a line that crosses itself at a corner, or goes round twice, is refused" {
  bow = polygon([(0, 0), (2, 2), (6, 6), (6, -2), (0, 4)])
  expect Boundary(bow, 0) fails :crosses_itself(at) and at == Point(2.0, 2.0)
  expect Boundary(square(200) + square(200), 0) fails :crosses_itself(_)
}

test "a line may touch itself, or run back along itself to go round a neighbour's plot" {
  _ = Boundary(polygon([(0, 0), (4, 0), (2, 2), (4, 4), (0, 4), (2, 2)]), 0)
  _ = Boundary(square(9) + polygon([(-9, -9), (-2, -2), (-2, 2), (2, 2), (2, -2), (-2, -2)]), 0)
}

// On so small a grid, most corners are on another corner or edge.
type GridLine = Int where 0 <= it <= 2

test "a line is accepted just if it goes once round all its land, the same way" (
  corners: [(GridLine, GridLine); 6],
) {
  outline = corners.map(((x, y)) => Point(F64(x), F64(y)))
  edges = geometry.edges(outline)
  var turns_seen = List<Int>()
  for (east, north) in List.filled_by(400, i => (i / 20, i % 20)) {
    point = Point(F64(east) + 0.31, F64(north) + 0.57) / 10.0
    angle = edges.sum(edge => (edge.from - point).angle_to(edge.to - point))
    turns = (angle.to_degrees() / 360.0).round().to_int() else panic("an angle is finite")
    if turns != 0 { turns_seen.push_unique(turns) }
  }

  edges_cross = edges.any(edge => edges.any(other => edge.crossing(other) is not none))
  if turns_seen is [1] | [-1] and not edges_cross {
    _ = Boundary(outline, 0)
  } else {
    expect Boundary(outline, 0) fails _
  }
}

type Origin = Millimetres where -9_000_000_000 <= it <= 9_000_000_000
type Pace = Millimetres where 1_000 <= it <= 300_000

// Moves, turns and enlarges a grid, so that all its points are still written exactly in decimals.
data Survey { east: Origin, north: Origin, along: Pace, aside: Pace }

fn Survey.place(self, x: Int, y: Int) -> Point {
  Point(metres(@east + x * @along - y * @aside), metres(@north + x * @aside + y * @along))
}

fn verdict_on(outline: [Point]) -> Str {
  _ = Boundary(outline, 0) catch e {
    return if e is :no_area { "no area" } else { "crosses" }
  }

  "accepted"
}

test "a line gets the same verdict in any decimals as it does in whole numbers" (
  corners: [(GridLine, GridLine); 6],
  survey: Survey,
) {
  expect verdict_on(corners.map(((x, y)) => survey.place(x, y)))
    == verdict_on(corners.map(((x, y)) => Point(F64(x), F64(y))))
}

type Tip = Int where 1 <= it <= 9

test "anywhere on the map, a corner may be on a side, but not over a millimetre across it" (
  tip: Tip,
  survey: Survey,
) {
  notched = [(0, 0), (10, 0), (10, 3), (Int(tip), 10), (10, 6), (10, 10), (0, 10)]
  var outline = notched.map(((x, y)) => survey.place(x, y))
  expect verdict_on(outline) == "accepted" and verdict_on(outline.reversed()) == "accepted"

  outward = survey.place(0, 1) - survey.place(0, 0)
  outline[3] += outward / outward.length() * 0.00101
  expect verdict_on(outline) == "crosses" and verdict_on(outline.reversed()) == "crosses"
}

test "a clearance is never written as more than it is" {
  expect Approach { point: Point(0.0, 0.0), clearance: 29_999 }.clearance_text() == "29.9"
  expect Approach { point: Point(0.0, 0.0), clearance: -1 }.clearance_text() == "-0.1"
}

type Coordinate = Int where -60 <= it <= 60

test "walking along a stretch finds the same clearance" (
  from: (Coordinate, Coordinate),
  to: (Coordinate, Coordinate),
) {
  boundary = Boundary(with_wedge(5), 0)
  stretch = Segment(Point(F64(from.0), F64(from.1)), Point(F64(to.0), F64(to.1)))
  var least = F64.infinity()
  for pace in 0..=1000 {
    point = stretch.at(F64(pace) / 1000.0)
    if not geometry.encloses(boundary.edges, point) { least = 0.0 }
    for edge in boundary.edges { least = min(least, edge.distance_to(point)) }
  }

  found = units.metres(max(boundary.approach(stretch).clearance, 0))
  expect least - stretch.length() / 2000.0 - 0.001 <= found <= least + 0.001
}
