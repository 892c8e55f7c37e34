// Outlines that the tests share.
import ./geometry { Point }

pub fn polygon(corners: [(Int, Int)]) -> List<Point> {
  corners.map(((x, y)) => Point(F64(x), F64(y)))
}

// A square around the origin, anticlockwise from its south-west corner.
pub fn square(half: Int) -> List<Point> {
  polygon([(-half, -half), (half, -half), (half, half), (-half, half)])
}

pub fn is_near(a: F64, b: F64, tolerance: F64 = 1e-6) -> Bool { (a - b).abs() <= tolerance }
