// Points, segments and polygons on the map. Lengths are in metres, x runs east and y runs north.
import ./units { fixed_text }

// Points that are nearer than this are the same place. Sites are surveyed and roads are pegged to
// a millimetre, so any smaller gap comes from rounding.
pub const same_place = 0.001

pub data Point { x: F64, y: F64 }
pub Point is vector

pub fn Point.new(x: F64, y: F64) -> Point { Point { x, y } }

pub fn Point.dot(self, other: Point) -> F64 { @x * other.x + @y * other.y }

// This is positive if `other` points to the left of self.
pub fn Point.cross(self, other: Point) -> F64 { @x * other.y - @y * other.x }

pub fn Point.length(self) -> F64 { @dot(self).sqrt() }

pub fn Point.distance_to(self, other: Point) -> F64 { (other - self).length() }

// Angles are in radians, and anticlockwise.
pub fn Point.angle_to(self, other: Point) -> F64 { @cross(other).atan2(@dot(other)) }

pub fn Point.turned(self, angle: F64) -> Point {
  Point(@x * angle.cos() - @y * angle.sin(), @x * angle.sin() + @y * angle.cos())
}

pub fn Point.label(self) -> Text { "E {fixed_text(@x, 1)}, N {fixed_text(@y, 1)}" }

pub data Segment { from: Point, to: Point }

pub fn Segment.new(from: Point, to: Point) -> Segment { Segment { from, to } }

pub fn Segment.direction(self) -> Point { @to - @from }

pub fn Segment.length(self) -> F64 { @direction().length() }

pub fn Segment.at(self, fraction: F64) -> Point { @from + @direction() * fraction }

// Returns one of `count` equal parts.
pub fn Segment.part(self, index: Int, count: Int) -> Segment {
  Segment(@at(F64(index) / F64(count)), @at(F64(index + 1) / F64(count)))
}

pub fn Segment.nearest_to(self, point: Point) -> Point {
  along = @direction()
  if along.dot(along) == 0.0 { return @from }
  @at(((point - @from).dot(along) / along.dot(along)).clamp(0.0, 1.0))
}

pub fn Segment.distance_to(self, point: Point) -> F64 { @nearest_to(point).distance_to(point) }

// This is positive to the left of the segment's line, and negative to the right.
pub fn Segment.side_of(self, point: Point) -> F64 { @direction().cross(point - @from) }

// Returns where two segments pass through each other. Segments that only touch don't cross.
pub fn Segment.crossing(self, other: Segment) -> Point? {
  (start, end) = (other.side_of(@from), other.side_of(@to))
  if start * end >= 0.0 or @side_of(other.from) * @side_of(other.to) >= 0.0 { return none }
  @at(start / (start - end))
}

pub fn edges(polygon: [Point]) -> List<Segment> {
  // Each corner is joined to the next, and the last to the first.
  claim result.size == polygon.size
  claim every i, edge in result {
    identical(edge.from, polygon[i])
      and identical(edge.to, polygon[if i + 1 < polygon.size { i + 1 } else { 0 }])
  }

  List.filled_by(polygon.size, i => Segment(polygon[i], polygon[(i + 1) % polygon.size]))
}

// This is positive if the corners run anticlockwise.
pub fn signed_area(polygon: [Point]) -> F64 {
  edges(polygon).sum(edge => edge.side_of(polygon[0])) / 2.0
}

// Returns how many times an outline goes round a point. Clockwise turns are negative.
pub fn turns_round(outline: [Segment], point: Point) -> Int {
  outline.sum(edge => {
    is_rising = edge.to.y > point.y
    passes_to_east =
      (edge.from.y > point.y) != is_rising and (edge.side_of(point) > 0.0) == is_rising
    if not passes_to_east { 0 } else if is_rising { 1 } else { -1 }
  })
}

pub fn encloses(outline: [Segment], point: Point) -> Bool { turns_round(outline, point) % 2 != 0 }

// Drops each corner that's in the same place as the last, as when a survey closes an outline by
// repeating its first point.
pub fn distinct_corners(polygon: [Point]) -> List<Point> {
  var corners = List<Point>()
  for point in polygon {
    if corners.last() is some(last) and last.distance_to(point) < same_place { continue }
    corners.push(point)
  }

  while corners.size > 1 and corners[corners.size - 1].distance_to(corners[0]) < same_place {
    _ = corners.pop()
  }

  corners
}

// Returns the points that a line needs between its two ends, to keep its shape within a tolerance.
pub fn bends(line: [Point], tolerance: F64) -> List<Point> {
  straight = Segment(line[0], line[line.size - 1])
  at = line.find_max_by(point => straight.distance_to(point)) else panic("a line has points")
  if straight.distance_to(line[at]) <= tolerance { return [] }
  bends(line[..at + 1], tolerance) + [line[at]] + bends(line[at..], tolerance)
}

// Returns how many equal pieces a length must be cut into, for none to be longer than `longest`.
pub fn piece_count(length: F64, longest: F64) -> Int {
  (length / longest).ceil().to_int() else panic("a length is finite, and a piece isn't empty")
}

// Between two spokes, the ground is probed this often.
pub const probe_gap = 0.1

// Returns how many pieces to probe a length in. Spokes are only over 25 m apart in a pit that's
// kilometres across, and there the probes spread out too.
pub fn probe_count(length: F64) -> Int { piece_count(min(length, 25.0), probe_gap) }
