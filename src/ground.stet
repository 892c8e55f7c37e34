// The ground as it is today: a square grid of levels, in metres.
import ./geometry { Point }

// The rows run from north to south and each runs from west to east, as they would on a map.
pub type Ground {
  pub readonly south_west: Point,
  pub readonly spacing: F64,
  pub readonly rows: List<List<F64>>,
  pub readonly highest: F64,
}
  // No level is 9,000 m or more from zero, so nothing can be designed on a missing reading.
  claim every row in @rows {
    every level in row { -9000.0 < level < 9000.0 }
  }

// Rows and columns are counted from 1.
pub type GroundError = too_few_levels | uneven_row(Int) | missing_reading(row: Int, column: Int)

// Surveys write a level such as -9999, or NaN, for "no reading".
fn is_reading(level: F64) -> Bool { level.abs() < 9000.0 }

pub fn Ground.new(south_west: Point, spacing: F64, take rows: List<List<F64>>) -> Ground {
  require spacing > 0.0

  if rows.size < 2 or rows[0].size < 2 { fail GroundError.too_few_levels }
  var highest = rows[0][0]
  for i, row in rows {
    if row.size != rows[0].size { fail GroundError.uneven_row(i + 1) }
    for j, level in row {
      if not is_reading(level) { fail GroundError.missing_reading(i + 1, j + 1) }
      highest = max(highest, level)
    }
  }

  Ground { south_west, spacing, rows, highest }
}

pub fn Ground.position(self, row: Int, column: Int) -> Point {
  @south_west + Point(F64(column), F64(@rows.size - 1 - row)) * @spacing
}

// Samples that are this far apart show all the detail that the grid has.
pub fn Ground.sample_gap(self) -> F64 { @spacing / 4.0 }

// A point on the grid's edge counts, to the nearest millimetre.
pub fn Ground.covers(self, point: Point) -> Bool {
  north_east = @position(0, @rows[0].size - 1)
  (low, high) = (@south_west - 0.0005, north_east + 0.0005)
  low.x <= point.x <= high.x and low.y <= point.y <= high.y
}

// Interpolates between the four nearest levels. Beyond the grid, its edge is carried outward, so
// that a pit that's rejected for leaving the property can still be drawn.
pub fn Ground.level_at(self, point: Point) -> F64 {
  cells = (point - @south_west) / @spacing
  (row, south) = locate(F64(@rows.size - 1) - cells.y, @rows.size)
  (column, east) = locate(cells.x, @rows[0].size)
  northern = blend(@rows[row][column], @rows[row][column + 1], east)
  southern = blend(@rows[row + 1][column], @rows[row + 1][column + 1], east)
  blend(northern, southern, south)
}

// A ledge that's level with the ground isn't buried, however the ground's level was rounded.
pub fn Ground.buries(self, point: Point, level: F64) -> Bool { @level_at(point) > level + 1e-6 }

// Returns the cell that's nearest to a position along one axis, and the fraction across that cell.
fn locate(position: F64, line_count: Int) -> (Int, F64) {
  cell = position.floor().to_int_clamped(0, line_count - 2)
  (cell, (position - F64(cell)).clamp(0.0, 1.0))
}

fn blend(from: F64, to: F64, fraction: F64) -> F64 { from + (to - from) * fraction }
