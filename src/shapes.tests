// Outlines that the tests share.
import ./geometry { Point }

pub fn polygon(corners: [(Int, Int)]) -> List<Point> {
  corners.map(((x, y)) => Point(F64(x), F64(y)))
}

// The corners run anticlockwise from the south-west one.
pub fn rectangle(south_west: (Int, Int), north_east: (Int, Int)) -> List<Point> {
  ((west, south), (east, north)) = (south_west, north_east)
  polygon([(west, south), (east, south), (east, north), (west, north)])
}

// A square around the origin.
pub fn square(half: Int) -> List<Point> { rectangle((-half, -half), (half, half)) }

// An ellipse around the origin, to nine decimals, as a drawing program might export it.
pub fn ellipse(east: Int, north: Int, corner_count: Size) -> List<Point> {
  List.filled_by(corner_count, i => {
    angle = (360.0 * F64(i) / F64(corner_count)).to_radians()
    Point((F64(east) * angle.cos()).round_to(9), (F64(north) * angle.sin()).round_to(9))
  })
}

pub fn is_near(a: F64, b: F64, tolerance: F64 = 1e-6) -> Bool { (a - b).abs() <= tolerance }

pub type Hour = Int where 0 <= it < 24
pub type Radius = Int where 2 <= it <= 150

// A recipe for a convex outline, from a sliver of a triangle to a full oval.
pub data Oval { hours: List<Hour>, east: Radius, north: Radius }

pub fn Oval.corners(self) -> List<Point> {
  var corners = List<Point>()
  for hour in 0..24 {
    if hour is not (0 | 1 | 11) and not @hours.has(hour) { continue }
    angle = F64(hour * 15).to_radians()
    corners.push(Point(F64(@east) * angle.cos(), F64(@north) * angle.sin()))
  }

  corners
}
