// The property line, and the margin inside it that the rim has to keep out of.
import ./geometry { Point, Segment, same_place }
import ./units { Millimetres, fixed_text, metres, millimetres }

// The line needn't be convex.
pub type Boundary { pub readonly edges: List<Segment>, pub readonly margin: Millimetres }

pub type BoundaryError = no_area | crosses_itself(Point)

// A point, and how far inside the property line it is. The clearance is negative outside.
pub data Approach { point: Point, clearance: Millimetres }

// Writes the clearance in metres. It's rounded down, so that a narrow miss can't look like a fit.
pub fn Approach.clearance_text(self) -> Text {
  fixed_text(metres(@clearance.floor_div(100) * 100), 1)
}

// How a rim fits the property. The breaches are the stretches of the rim that cross the margin.
pub data Fit { tightest: Approach, breaches: List<Segment> }

pub fn Fit.is_clear(self) -> Bool { @breaches.is_empty() }

pub fn Boundary.new(outline: [Point], margin: Millimetres) -> Boundary {
  corners = geometry.distinct_corners(outline)
  edges = geometry.edges(corners)
  if crossing_between_corners(edges) is some(point) { fail BoundaryError.crosses_itself(point) }
  if crossing_corner(edges) is some(corner) { fail BoundaryError.crosses_itself(corner) }
  if has_no_area(corners) { fail BoundaryError.no_area }
  Boundary { edges, margin }
}

// A corner that's this near a side is on it. Reading its decimals as floats moves it by far less,
// even at the largest coordinates.
const touching = 1e-6

fn has_end_on(edge: Segment, line: Segment) -> Bool {
  [edge.from, edge.to].any(end => line.side_of(end).abs() <= touching * line.length())
}

// Sides that meet at a corner may only touch, so they're left to `crossing_corner`.
fn crossing_between_corners(edges: [Segment]) -> Point? {
  for i, edge in edges {
    for earlier in edges[..i] {
      point = edge.crossing(earlier) else continue
      is_at_corner = has_end_on(edge, earlier) or has_end_on(earlier, edge)
      if not is_at_corner { return point }
    }
  }

  none
}

// The land by a corner is sampled this far along each of its sides. No side is shorter than
// `same_place`, and this is under half of that, so a sample stays nearest to its own end.
const sample_distance = 0.0004

// Each sample is turned off its side by this many radians, to the left and to the right. That's
// little enough to stay inside a sharp corner, yet puts it four times `touching` from the side.
const sample_angle = 0.01

// At a corner, a line may just touch itself or pass right through. If it passes through, it goes
// round some land twice or the wrong way, and that land reaches to beside a corner.
fn crossing_corner(edges: [Segment]) -> Point? {
  var fewest = 0, most = 0
  for edge in edges {
    step = edge.direction() / edge.length() * sample_distance
    for (corner, along) in [(edge.from, step), (edge.to, -step)] {
      for aside in [-sample_angle, sample_angle] {
        turns = geometry.turns_round(edges, corner + along.turned(aside))
        (fewest, most) = (min(fewest, turns), max(most, turns))
        if most - fewest > 1 { return corner }
      }
    }
  }

  none
}

// A line that only doubles back on itself may seem to have a sliver of land, once its decimals are
// read as floats. So its area has to be more than that of a strip this wide, all along its length.
const sliver_width = 1e-6

fn has_no_area(corners: [Point]) -> Bool {
  length = geometry.edges(corners).sum(edge => edge.length())
  geometry.signed_area(corners).abs() <= sliver_width * length
}

pub fn Boundary.corners(self) -> List<Point> { @edges.map(edge => edge.from) }

// Returns each place where a line meets the boundary, at a corner or between two.
pub fn Boundary.places_on(self, line: Segment) -> List<Point> {
  @edges.filter_map(edge => line.crossing(edge)) + @corners()
    .filter(corner => line.side_of(corner) == 0.0 and line.distance_to(corner) < same_place)
}

// Even with no margin, the rim may not touch the line.
fn Boundary.allows(self, clearance: Millimetres) -> Bool { clearance >= max(@margin, 1) }

// Finds the worst place on a stretch of the rim. That's where it comes closest to the line, unless
// one of its ends is further out.
fn Boundary.approach(self, stretch: Segment) -> Approach {
  var worst = @nearest_approach(stretch)
  if worst.clearance > 0 { return worst }
  for end in [stretch.from, stretch.to] {
    at_end = @nearest_approach(Segment(end, end))
    if at_end.clearance < worst.clearance { worst = at_end }
  }

  worst
}

// A stretch's ends aren't enough, since a corner of the property may point at its middle.
fn Boundary.nearest_approach(self, stretch: Segment) -> Approach {
  var point = stretch.from, distance = F64.infinity()
  for edge in @edges {
    crossing = stretch.crossing(edge) else stretch.from
    for candidate in [stretch.from, stretch.to, stretch.nearest_to(edge.from), crossing] {
      gap = edge.distance_to(candidate)
      if gap < distance { (point, distance) = (candidate, gap) }
    }
  }

  is_inside = geometry.encloses(@edges, point)
  Approach { point, clearance: millimetres(if is_inside { distance } else { -distance }) }
}

pub spec fn Boundary.has_room_for(self, stretch: Segment) -> Bool {
  @approach(stretch).clearance >= @margin and @approach(stretch).clearance > 0
}

pub fn Boundary.fit(self, rim: [Segment]) -> Fit {
  require rim.size > 0

  // A rim is clear just when all of it is inside the line by at least the margin.
  claim result.is_clear() == every stretch in rim { @has_room_for(stretch) }

  // Every stretch that's in the margin or on the line is listed, and no other.
  claim every stretch in rim {
    if not @has_room_for(stretch) {
      any breach in result.breaches { identical(breach, stretch) }
    }
  }

  claim every breach in result.breaches {
    not @has_room_for(breach) and any stretch in rim { identical(breach, stretch) }
  }

  // The place to mark is the worst one.
  claim every stretch in rim { result.tightest.clearance <= @approach(stretch).clearance }
  claim any stretch in rim { identical(result.tightest, @approach(stretch)) }

  var tightest = @approach(rim[0]), breaches = List<Segment>()
  for stretch in rim {
    approach = @approach(stretch)
    if approach.clearance < tightest.clearance { tightest = approach }
    if not @allows(approach.clearance) { breaches.push(stretch) }
  }

  Fit { tightest, breaches }
}
