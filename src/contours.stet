// Traces the ground's contours, by cutting each cell of its grid into two flat triangles.
import ./geometry { Point, Segment }
import ./ground { Ground }
import ./svg { Bounds }

pub data Contour { level: F64, pieces: List<Segment> }

const most_contours = 16

data Spot { place: Point, level: F64 }

fn Spot.new(ground: Ground, row: Int, column: Int) -> Spot {
  Spot { place: ground.position(row, column), level: ground.rows[row][column] }
}

// Returns contours at a round interval, for the cells that reach into an area.
pub fn within(ground: Ground, area: Bounds) -> List<Contour> {
  var lowest = ground.highest, highest = -F64.infinity()
  each_triangle(ground, area, corners => {
    for spot in corners {
      (lowest, highest) = (min(lowest, spot.level), max(highest, spot.level))
    }
  })

  interval = svg.round_interval(highest - lowest, most_contours)
  svg.multiples_between(lowest, highest, interval).map(level => {
    var pieces = List<Segment>()
    each_triangle(ground, area, corners => {
      if cut_at(corners, level) is some(piece) { pieces.push(piece) }
    })

    Contour { level, pieces }
  })
}

fn each_triangle(ground: Ground, area: Bounds, visit: fn([Spot; 3])) {
  reach = area.grown(Point(ground.spacing, ground.spacing))
  for row in 1..ground.rows.size {
    for column in 1..ground.rows[row].size {
      (north_west, south_east) = (Spot(ground, row - 1, column - 1), Spot(ground, row, column))
      if not reach.holds(south_east.place) { continue }
      visit([north_west, south_east, Spot(ground, row - 1, column)])
      visit([north_west, south_east, Spot(ground, row, column - 1)])
    }
  }
}

fn cut_at(corners: [Spot; 3], level: F64) -> Segment? {
  var entry: Point? = none
  for i, from in corners {
    to = corners[(i + 1) % 3]
    if (from.level < level) == (to.level < level) { continue }
    point = Segment(from.place, to.place).at((level - from.level) / (to.level - from.level))
    if entry is some(first) { return Segment(first, point) }
    entry = point
  }

  none
}
