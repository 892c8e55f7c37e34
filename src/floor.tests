import ./shapes { Oval, Radius, ellipse, is_near, polygon, square }

test "an outline may run either way, and have corners in a straight line" {
  expect Floor(polygon([(-5, -5), (-5, 5), (5, 5), (5, -5)])).corners == square(5)
  expect Floor(polygon([(0, 0), (2, 0), (4, 0), (0, 3)])).perimeter() == 12.0
}

test "an outline that isn't convex is refused" {
  expect Floor([]) fails :no_area
  expect Floor(polygon([(0, 0), (1, 1), (2, 2)])) fails :no_area
  expect Floor(polygon([(0, 0), (4, 0), (1, 1), (0, 4)])) fails :not_convex(_)
  expect Floor(polygon([(0, 0), (8, 0), (4, 0), (0, 4)])) fails :not_convex(_)
  expect Floor(polygon([(0, 10), (-6, -8), (10, 3), (-10, 3), (6, -8)])) fails :crosses_itself
}

test "extra corners on one side don't move the centre" {
  floor = Floor(polygon([(0, 0), (1, 0), (2, 0), (6, 0), (6, 6), (0, 6)]))
  expect floor.centre() == Point(3.0, 3.0)
}

test "places are evenly spaced round the outline" {
  floor = Floor(polygon([(0, 0), (30, 0), (30, 10), (0, 10)]))
  expect floor.spaced_places(4).map(place => floor.point_at(place))
    == polygon([(0, 0), (20, 0), (30, 10), (10, 10)])
}

type PlaceCount = Int where 1 <= it <= 50

test "on any floor, places start at the first corner and are evenly spaced" (
  oval: Oval,
  count: PlaceCount,
) {
  floor = Floor(oval.corners())
  places = floor.spaced_places(count)
  expect floor.point_at(places[0]) == oval.corners()[0]
  for i, place in places {
    to_corner = floor.edges()[..place.edge].sum(edge => edge.length())
    walked = to_corner + floor.corners[place.edge].distance_to(floor.point_at(place))
    expect is_near(walked, floor.perimeter() * F64(i) / F64(count), 0.001)
  }
}

type CornerCount = Int where 3 <= it <= 2000

test "any floor is built on its own corners, within a centimetre of its outline" (
  east: Radius,
  north: Radius,
  count: CornerCount,
) {
  outline = ellipse(east, north, count)
  floor = Floor(outline)
  edges = floor.edges()
  expect floor.corners[0] == outline[0] and (count > 100 or floor.corners == outline)
  expect floor.corners == outline.filter(corner => floor.corners.has(corner))
  expect outline.all(corner => edges.any(edge => edge.distance_to(corner) <= 0.01))
}

test "a finely drawn floor that's under a centimetre wide keeps its area" {
  sliver = ellipse(50, 4, 1000).map(point => Point(point.x, point.y / 1000.0))
  kept = geometry.signed_area(Floor(sliver).corners)
  expect is_near(kept / geometry.signed_area(sliver), 1.0, 0.01)
}
