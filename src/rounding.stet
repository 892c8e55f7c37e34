// Rounds whole cubic metres for the report. Nothing is decided on a rounded figure.
import ./volumes { DugLayer }

// The N of "to the nearest N cubic metres".
pub type RoundingUnit = Int where 1 <= it <= 10_000

pub spec fn is_near(shown: Int, volume: Int, unit: RoundingUnit) -> Bool {
  shown.floor_mod(unit) == 0 and (shown - volume).abs() < unit
}

// A half goes up.
pub spec fn is_nearest(shown: Int, volume: Int, unit: RoundingUnit) -> Bool {
  shown.floor_mod(unit) == 0 and -unit < 2 * (shown - volume) <= unit
}

pub fn nearest(volume: Int, unit: RoundingUnit) -> Int {
  claim is_nearest(result, volume, unit)

  (volume + unit / 2).floor_div(unit) * unit
}

pub spec fn layer_volumes(layers: [DugLayer]) -> [Int] { layers.map(dug => dug.by_step.sum()) }

pub spec fn step_volumes(layers: [DugLayer]) -> [Int] { layers.flat_map(dug => dug.by_step) }

proof fn layers_make_their_steps(layers: [DugLayer]) {
  claim layer_volumes(layers).sum() == step_volumes(layers).sum()

  if not layers.is_empty() { layers_make_their_steps(layers[..layers.size - 1]) }
}

// Returns the same layers in round figures. They're rounded to make the total, and then each
// layer's steps are rounded to make its figure.
pub fn round_layers(layers: [DugLayer], unit: RoundingUnit) -> List<DugLayer> {
  // By layers or by steps, the figures make the multiple that's nearest the total.
  claim is_nearest(layer_volumes(result).sum(), step_volumes(layers).sum(), unit)
  claim is_nearest(step_volumes(result).sum(), step_volumes(layers).sum(), unit)

  claim is_rounded_from(layer_volumes(result), layer_volumes(layers), unit)
  claim result.size == layers.size and every i, shown in result {
    is_rounded_from(shown.by_step, layers[i].by_step, unit)
      and shown == DugLayer { ..layers[i], by_step: shown.by_step }
  }

  unrounded = layers.map(dug => dug.by_step.sum())
  figures = round_rows(unrounded, nearest(unrounded.sum(), unit), unit)
  rounded = List.filled_by(layers.size, i => {
    DugLayer { ..layers[i], by_step: round_rows(layers[i].by_step, figures[i], unit) }
  })

  prove layer_volumes(rounded) == figures and layer_volumes(layers) == unrounded
  prove layer_volumes(rounded).sum() == figures.sum()
    and layer_volumes(layers).sum() == unrounded.sum()
  proof layers_make_their_steps(layers)
  proof layers_make_their_steps(rounded)
  rounded
}

spec fn sum_of_nearest(volumes: [Int], unit: RoundingUnit) -> Int {
  volumes.sum(volume => (volume + unit / 2).floor_div(unit) * unit)
}

// Each row is near its volume, and none is moved from its nearest multiple if those add up.
spec fn is_rounded_from(shown: [Int], volumes: [Int], unit: RoundingUnit) -> Bool {
  shown.size == volumes.size
    and (every i, figure in shown { is_near(figure, volumes[i], unit) })
    and if sum_of_nearest(volumes, unit) == shown.sum() {
      every i, figure in shown { is_nearest(figure, volumes[i], unit) }
    }
}

data Row { volume: Int, shown: Int }

// Rounds rows so that they add up to their rounded total. Their nearest multiples may not, and then
// those that are closest to a half are rounded the other way, the earliest first.
fn round_rows(volumes: [Int], total: Int, unit: RoundingUnit) -> List<Int> {
  require total.floor_mod(unit) == 0 and (total - volumes.sum()).abs() < unit

  claim result.sum() == total and is_rounded_from(result, volumes, unit)

  // Making up the total never shows a negative volume, or digging where there's none.
  claim every i, shown in result {
    if volumes[i] >= 0 { shown >= 0 }
  }

  claim every i, shown in result {
    if volumes[i] == 0 { shown == 0 }
  }

  var rows = volumes.map(volume => Row { volume, shown: nearest(volume, unit) })
  spec nearest_rows = rows
  prove rows.sum(row => row.shown) == sum_of_nearest(volumes, unit)

  while rows.sum(row => row.shown) != total {
    invariant rows.size == volumes.size and rows.sum(row => row.volume) == volumes.sum()
    invariant every i, row in rows {
      row.volume == volumes[i] and is_near(row.shown, row.volume, unit)
    }

    invariant if nearest_rows.sum(row => row.shown) == total { rows == nearest_rows }
    invariant rows.sum(row => row.shown).floor_mod(unit) == 0

    // A sum that's a whole unit from the rounded total is on the same side of the unrounded one.
    if rows.sum(row => row.shown) < total {
      rows[most_understated(rows)].shown += unit
    } else {
      rows[most_overstated(rows)].shown -= unit
    }
  }

  rows.map(row => row.shown)
}

fn most_understated(rows: [Row]) -> Int {
  proved require rows.sum(row => row.shown) < rows.sum(row => row.volume)

  claim 0 <= result < rows.size and rows[result].shown < rows[result].volume

  rows.find_min_by(row => row.shown - row.volume) else panic("there's a row")
}

fn most_overstated(rows: [Row]) -> Int {
  proved require rows.sum(row => row.shown) > rows.sum(row => row.volume)

  claim 0 <= result < rows.size and rows[result].shown > rows[result].volume

  rows.find_min_by(row => row.volume - row.shown) else panic("there's a row")
}
