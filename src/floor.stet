// The convex outline of the pit's floor, and the places on it where a road can start.
import math { pi, tau }
import ./geometry { Point, Segment, same_place }

// The corners run anticlockwise, from the first one that was given.
pub type Floor {
  pub readonly given_corners: List<Point>,
  pub readonly corners: List<Point>,  // those of them that the pit is built on
}

pub type FloorError = no_area | not_convex(Point) | crosses_itself

// A place on the outline: a fraction of the way along one of its edges.
pub data Place { edge: Int, fraction: F64 }

// Corners in a straight line may seem to turn by this many radians, through rounding alone.
const straight = 1e-6

// An outline with more corners than this is thinned, which moves it by no more than the tolerance.
const most_corners_unthinned = 100
const thinning_tolerance = 0.01

pub fn Floor.new(outline: [Point]) -> Floor {
  var corners = geometry.distinct_corners(outline)
  if corners.size < 3 { fail FloorError.no_area }
  area = geometry.signed_area(corners)
  if area == 0.0 { fail FloorError.no_area }
  if area < 0.0 { corners[1..].reverse() }

  edges = geometry.edges(corners)
  var total_turn = 0.0
  for i, edge in edges {
    turn = edge.direction().angle_to(edges[(i + 1) % edges.size].direction())
    if not (-straight <= turn < pi - straight) { fail FloorError.not_convex(edge.to) }
    total_turn += turn
  }

  // A star turns the same way at every corner, but goes round more than once.
  if total_turn > tau + pi { fail FloorError.crosses_itself }
  Floor { corners: thinned(corners), given_corners: corners }
}

// The road has stations at every corner, and loses up to a millimetre of its climb at each. So a
// finely drawn outline keeps only the corners that it needs.
fn thinned(corners: [Point]) -> List<Point> {
  if corners.size <= most_corners_unthinned { return corners }

  // A sliver could be thinned to a line, so no floor may lose more than a hundredth of its area.
  perimeter = geometry.edges(corners).sum(edge => edge.length())
  tolerance = min(thinning_tolerance, geometry.signed_area(corners) / 100.0 / perimeter)
  [corners[0]] + geometry.bends(corners + [corners[0]], tolerance)
}

pub fn Floor.edges(self) -> List<Segment> { geometry.edges(@corners) }

pub fn Floor.perimeter(self) -> F64 { @edges().sum(edge => edge.length()) }

pub fn Floor.point_at(self, place: Place) -> Point { @edges()[place.edge].at(place.fraction) }

// Returns the centre of the floor's area.
pub fn Floor.centre(self) -> Point {
  first = @corners[0]
  var moment = Point(0.0, 0.0)
  for edge in @edges() {
    moment += (edge.at(0.5) - first) * (edge.side_of(first) / 3.0)
  }

  first + moment / geometry.signed_area(@corners)
}

// Returns places at equal distances round the outline, anticlockwise from its first corner.
pub fn Floor.spaced_places(self, count: Size) -> List<Place> {
  claim result.size == count

  edges = @edges()
  gap = @perimeter() / F64(count)
  List.filled_by(count, i => place_along(edges, gap * F64(i)))
}

// A place that only rounding keeps from a corner is put right on it, since a road sets off
// differently from there.
fn place_along(edges: [Segment], distance: F64) -> Place {
  var left = distance
  for i, edge in edges {
    if left < same_place { return Place { edge: i, fraction: 0.0 } }
    if left <= edge.length() - same_place {
      return Place { edge: i, fraction: left / edge.length() }
    }

    left -= edge.length()
  }

  Place { edge: 0, fraction: 0.0 }
}
