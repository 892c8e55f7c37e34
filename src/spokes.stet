// The frame that a pit is built on: lines that run outward, square to the foot of the wall, and fan
// out round its corners. The wall's staircase stands on each one.
//
// A road that has wound once round the pit is a road's width further out than where it began. So
// the foot of the wall is one turn of a spiral. It follows the floor from the road's start, and
// then leaves it on a tangent, to end a road's width outside that start:
//
//     end ..__
//      :      ``--..__         The triangle between the tangent and the floor is the apron, which
//      :  apron       ``--..   is dug to the floor's level.
//   <- start ---------------+
//             floor         |
//
// The spiral only ever turns one way, so no two spokes cross, and a width or a slope that's
// measured along a spoke is the true one. The last spoke lies along the first.
import math { pi }
import ./floor { Floor, Place }
import ./geometry { Point, Segment, piece_count }

// Which way the road climbs, seen from above.
pub table Winding | sign: F64 {
  anticlockwise   | 1.0
  clockwise       | -1.0
}

pub data Spoke { foot: Point, outward: Point }

pub fn Spoke.at(self, distance: F64) -> Point { @foot + @outward * distance }

pub fn Spoke.distance_along(self, point: Point) -> F64 { (point - @foot).dot(@outward) }

// Returns how far a point is to the left of the spoke's line.
pub fn Spoke.side_of(self, point: Point) -> F64 { @outward.cross(point - @foot) }

pub fn Spoke.distance_to(self, point: Point) -> F64 {
  @at(max(@distance_along(point), 0.0)).distance_to(point)
}

// Returns the spoke that's a fraction of the way to the next one.
pub fn Spoke.toward(self, next: Spoke, fraction: F64) -> Spoke {
  outward = Segment(@outward, next.outward).at(fraction)
  Spoke { foot: Segment(@foot, next.foot).at(fraction), outward: outward / outward.length() }
}

// Round a corner, spokes are at most a degree apart.
const fan_angle = pi / 180.0

// A straight part of the foot of the wall.
data Side { line: Segment, outward: Point }

fn Side.new(line: Segment, winding: Winding) -> Side {
  along = line.direction() / line.length()
  Side { line, outward: Point(along.y, -along.x) * winding.sign }
}

fn Side.faces(self, point: Point) -> Bool { (point - @line.from).dot(@outward) > 0.0 }

// Returns the floor's sides in the order that the road passes them.
fn sides_from(floor: Floor, first: Int, winding: Winding) -> List<Side> {
  edges = floor.edges()
  List.filled_by(edges.size, i => match winding {
    :anticlockwise => Side(edges[(first + i) % edges.size], winding)
    :clockwise => {
      edge = edges[(first - i).floor_mod(edges.size)]
      Side(Segment(edge.to, edge.from), winding)
    }
  })
}

fn spiral(floor: Floor, start: Place, winding: Winding, road_width: F64) -> List<Side> {
  // From a corner, a clockwise road sets off along the edge that ends there.
  first = if start.fraction == 0.0 and winding is :clockwise { start.edge - 1 } else { start.edge }
  var sides = sides_from(floor, first, winding)
  sides[0].line.from = floor.point_at(start)
  end = sides[0].line.from + sides[0].outward * road_width
  last = sides.find_last_where(side => not side.faces(end))
    else panic("some side of a convex floor faces away from any point")

  sides.truncate(last + 1)
  sides.push(Side(Segment(sides[last].line.to, end), winding))
  sides
}

// Returns the spokes in the order that the road passes them, with feet at most `gap` apart.
pub fn lay_out(
  floor: Floor,
  start: Place,
  winding: Winding,
  road_width: F64,
  gap: F64,
) -> List<Spoke> {
  sides = spiral(floor, start, winding, road_width)
  var spokes = List<Spoke>()
  for i, side in sides {
    along = piece_count(side.line.length(), gap)
    for piece in 0..along {
      spokes.push(Spoke { foot: side.line.at(F64(piece) / F64(along)), outward: side.outward })
    }

    turn = side.outward.angle_to(sides[(i + 1) % sides.size].outward)
    around = piece_count(turn.abs(), fan_angle)
    for piece in 0..around {
      outward = side.outward.turned(turn * F64(piece) / F64(around))
      spokes.push(Spoke { foot: side.line.to, outward })
    }
  }

  spokes.push(Spoke { foot: spokes[0].at(road_width), outward: spokes[0].outward })
  spokes
}
