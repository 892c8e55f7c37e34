// Rounds whole cubic metres for the report. Nothing is decided on a rounded figure.

// The N of "to the nearest N cubic metres".
pub type RoundingUnit = Int where 1 <= it <= 10_000

pub spec fn is_near(shown: Int, volume: Int, unit: RoundingUnit) -> Bool {
  shown.floor_mod(unit) == 0 and (shown - volume).abs() < unit
}

// A half goes up.
pub spec fn is_nearest(shown: Int, volume: Int, unit: RoundingUnit) -> Bool {
  shown.floor_mod(unit) == 0 and -unit < 2 * (shown - volume) <= unit
}

pub fn nearest(volume: Int, unit: RoundingUnit) -> Int {
  claim is_nearest(result, volume, unit)

  (volume + unit / 2).floor_div(unit) * unit
}

data Row { volume: Int, shown: Int }

// Rounds a table's rows so that they still add up to its rounded total. Their nearest multiples may
// not, and then those that are closest to a half are rounded the other way, the earliest first.
pub fn round_rows(volumes: [Int], unit: RoundingUnit) -> List<Int> {
  claim is_nearest(result.sum(), volumes.sum(), unit)
  claim result.size == volumes.size
  claim every i, shown in result { is_near(shown, volumes[i], unit) }

  // No row is moved from its nearest multiple if those add up.
  claim if is_nearest(volumes.map(volume => nearest(volume, unit)).sum(), volumes.sum(), unit) {
    every i, shown in result { is_nearest(shown, volumes[i], unit) }
  }

  // Making up the total never shows a negative volume, or digging where there's none.
  claim every i, shown in result {
    if volumes[i] >= 0 { shown >= 0 }
  }

  claim every i, shown in result {
    if volumes[i] == 0 { shown == 0 }
  }

  var rows = volumes.map(volume => Row { volume, shown: nearest(volume, unit) })
  total = nearest(volumes.sum(), unit)
  spec nearest_rows = rows
  prove rows.sum(row => row.shown) == volumes.map(volume => nearest(volume, unit)).sum()
  prove if is_nearest(rows.sum(row => row.shown), volumes.sum(), unit) {
    rows.sum(row => row.shown) == total
  }

  while rows.sum(row => row.shown) != total {
    invariant rows.size == volumes.size and rows.sum(row => row.volume) == volumes.sum()
    invariant every i, row in rows {
      row.volume == volumes[i] and is_near(row.shown, row.volume, unit)
    }

    invariant if nearest_rows.sum(row => row.shown) == total { rows == nearest_rows }
    invariant rows.sum(row => row.shown).floor_mod(unit) == 0

    // A sum that's a whole unit from the rounded total is on the same side of the unrounded one.
    if rows.sum(row => row.shown) < total {
      rows[most_understated(rows)].shown += unit
    } else {
      rows[most_overstated(rows)].shown -= unit
    }
  }

  rows.map(row => row.shown)
}

fn most_understated(rows: [Row]) -> Int {
  proved require rows.sum(row => row.shown) < rows.sum(row => row.volume)

  claim 0 <= result < rows.size and rows[result].shown < rows[result].volume

  rows.find_min_by(row => row.shown - row.volume) else panic("there's a row")
}

fn most_overstated(rows: [Row]) -> Int {
  proved require rows.sum(row => row.shown) > rows.sum(row => row.volume)

  claim 0 <= result < rows.size and rows[result].shown > rows[result].volume

  rows.find_min_by(row => row.volume - row.shown) else panic("there's a row")
}
