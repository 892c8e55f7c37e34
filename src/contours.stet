// Traces the ground's contours, by cutting each cell of its grid into triangles that are near flat.
import ./geometry { Point, Segment, piece_count }
import ./ground { Ground }
import ./svg { Bounds }
import ./units { metres, millimetres }

pub data Contour { level: F64, pieces: List<Segment> }

const most_contours = 16

// A cell is cut up until its triangles are right to this share of the contours' interval, or are
// down to this share of the map's width.
const greatest_error = 0.01
const finest_detail = 0.005

data Spot { place: Point, level: F64 }

// The level is rounded, so that flat ground at a contour's level is all on one side of it.
fn Spot.new(ground: Ground, place: Point) -> Spot {
  Spot { place, level: metres(millimetres(ground.level_at(place))) }
}

// The sag is how far the cell's middle is from a straight line between two opposite corners.
data Cell { north_west: Point, lowest: F64, highest: F64, sag: F64 }

// Returns contours at a round interval, for the cells that reach into an area.
pub fn within(ground: Ground, area: Bounds) -> List<Contour> {
  var lowest = ground.highest, highest = -F64.infinity()
  each_cell(ground, area, cell => {
    (lowest, highest) = (min(lowest, cell.lowest), max(highest, cell.highest))
  })

  interval = svg.round_interval(highest - lowest, most_contours)
  most_parts = piece_count(ground.spacing, area.span().x * finest_detail)
  svg.multiples_between(lowest, highest, interval).map(level => {
    var pieces = List<Segment>()
    each_cell(ground, area, cell => {
      if not (cell.lowest < level <= cell.highest) { return }

      // A part that's half as wide has a quarter of the sag.
      parts = piece_count(cell.sag.sqrt(), (interval * greatest_error).sqrt()).clamp(1, most_parts)
      each_triangle(ground, cell, parts, corners => {
        if cut_at(corners, level) is some(piece) { pieces.push(piece) }
      })
    })

    Contour { level, pieces }
  })
}

fn each_cell(ground: Ground, area: Bounds, visit: fn(Cell)) {
  reach = area.grown(Point(ground.spacing, ground.spacing))
  for row in 1..ground.rows.size {
    (north, south) = (ground.rows[row - 1], ground.rows[row])
    for east in 1..south.size {
      if not reach.holds(ground.position(row, east)) { continue }
      west = east - 1
      visit(Cell {
        north_west: ground.position(row - 1, west),
        lowest: min(min(north[west], north[east]), min(south[west], south[east])),
        highest: max(max(north[west], north[east]), max(south[west], south[east])),
        sag: (north[west] + south[east] - north[east] - south[west]).abs() / 4.0,
      })
    }
  }
}

fn each_triangle(ground: Ground, cell: Cell, parts: Int, visit: fn([Spot; 3])) {
  side = ground.spacing / F64(parts)
  for row in 0..parts {
    for column in 0..parts {
      corner = cell.north_west + Point(F64(column), -F64(row)) * side
      (north_west, south_east) = (Spot(ground, corner), Spot(ground, corner + Point(side, -side)))
      visit([north_west, south_east, Spot(ground, corner + Point(side, 0.0))])
      visit([north_west, south_east, Spot(ground, corner + Point(0.0, -side))])
    }
  }
}

fn cut_at(corners: [Spot; 3], level: F64) -> Segment? {
  var entry: Point? = none
  for i, from in corners {
    to = corners[(i + 1) % 3]
    if (from.level < level) == (to.level < level) { continue }
    point = Segment(from.place, to.place).at((level - from.level) / (to.level - from.level))
    if entry is some(first) { return Segment(first, point) }
    entry = point
  }

  none
}
