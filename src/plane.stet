// The upright plane that a section is drawn on, and where that cuts through the road.
import ./geometry { Point, Segment, same_place }
import ./road { Peg, Road }
import ./units { Millimetres, metres, millimetres }

// The plane stands on a line on the map. `direction` runs along that, and is a metre long.
pub data Plane { line: Segment, direction: Point }

// On the plane, x is the easting or the northing, and y is the level.
pub fn Plane.project(self, place: Point, level: F64) -> Point {
  Point(place.dot(@direction), level)
}

// The road's surface where it passes through the plane once, from left to right.
pub data RoadCut { points: List<Point> }

pub fn RoadCut.middle(self) -> Point {
  x = (@points[0].x + @points[@points.size - 1].x) / 2.0
  next = @points.partition_point(point => point.x < x)
  piece = Segment(@points[next - 1], @points[next])
  piece.at((x - piece.from.x) / piece.direction().x)
}

// Returns a cut for each time that it passes the line, all from left to right. A pass
// goes on until a station is clear of the line, so laps that lie side by side are kept apart.
pub fn Plane.road_cuts(self, road: Road) -> List<RoadCut> {
  inner = road.stations.map(station => @sight(station.inner, station.level))
  outer = road.stations.map(station => @sight(station.outer, station.level))
  var passes = List<List<Point>>(), pass = meetings(inner[0], outer[0])
  for i in 1..road.stations.size {
    across = meetings(inner[i], outer[i])
    pass += meetings(inner[i - 1], inner[i]) + meetings(outer[i - 1], outer[i]) + across
    if across.is_empty() { passes.push(replace(edit pass, [])) }
  }

  passes.push(pass)
  for edit points in passes {
    points.sort_by(point => point.x)
    points.dedup()
  }

  // Where the line only touches a corner of the road, there's nothing to mark.
  passes.retain(points => points.any(point => point.x - points[0].x >= same_place))
  passes.sorted_by(points => points[0].x).map(points => RoadCut { points })
}

// A peg as it's projected on the plane, and how far it is to the left of the plane's line.
data Sighting { point: Point, aside: Millimetres }

fn Plane.sight(self, peg: Peg, level: Millimetres) -> Sighting {
  Sighting {
    point: @project(peg.point(), metres(level)),
    aside: millimetres(@direction.cross(peg.point() - @line.from)),
  }
}

// Returns where the plane meets the straight line between two pegs.
fn meetings(one: Sighting, other: Sighting) -> List<Point> {
  if one.aside.sign() * other.aside.sign() < 0 {
    [Segment(one.point, other.point).at(F64(one.aside) / F64(one.aside - other.aside))]
  } else {
    [one, other].filter(end => end.aside == 0).map(end => end.point)
  }
}
