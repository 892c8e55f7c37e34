test nearest {
  134_055, 10       => 134_060
  134_054, 10       => 134_050
  4_780_761, 1      => 4_780_761
  4_780_761, 10_000 => 4_780_000
  4_999, 10_000     => 0
  7, 5              => 5
  8, 5              => 10
}

test round_rows {
  [], 0, 10                   => []
  [14, 0, 27], 41, 1          => [14, 0, 27]
  [14, 0, 27], 40, 10         => [10, 0, 30]
  [14, 14, 16, 16], 60, 10    => [10, 10, 20, 20]
  [13, 24, 32], 70, 10        => [10, 30, 30]
  [17, 26, 38], 80, 10        => [20, 20, 40]
  [0, 4, 4, 4, 4], 20, 10     => [0, 10, 10, 0, 0]
  [0, 20, 5, 5, 5, 5], 40, 10 => [0, 20, 0, 0, 10, 10]
}

// Takes and returns the volumes of each layer's steps.
fn rounded_steps(by_layer: [List<Int>], unit: RoundingUnit) -> List<List<Int>> {
  layers = by_layer.map(by_step => DugLayer { layer: 0, base: 0, top: 0, by_step })
  round_layers(layers, unit).map(dug => dug.by_step)
}

test rounded_steps {
  [], 10                   => []
  [[13, 24, 32]], 10       => [[10, 30, 30]]
  [[14, 14], [16, 16]], 10 => [[20, 10], [10, 20]]
  [[11, 13], [23]], 10     => [[10, 20], [20]]
}

type FewVolumes = List<u16> where it.size <= 6

// Lists every way to round each volume up or down.
fn roundings(volumes: [Int], unit: Int) -> List<List<Int>> {
  var ways: List<List<Int>> = [[]]
  for volume in volumes {
    ways = ways.flat_map(way => [way + [volume - volume % unit], way + [volume.round_up(unit)]])
  }

  ways
}

// Returns how many figures aren't their volume's nearest multiple, and how far off they all are.
fn departure(shown: [Int], volumes: [Int], unit: Int) -> (Int, Int) {
  errors = List.filled_by(volumes.size, i => shown[i] - volumes[i])
  (errors.count(error => not (-unit < 2 * error <= unit)), errors.sum(error => error.abs()))
}

test "no rounding that makes the total moves fewer rows, or is closer" (
  drawn: FewVolumes,
  unit: RoundingUnit,
  is_total_rounded_up: Bool,
) {
  volumes = drawn.map(volume => Int(volume))
  total = if is_total_rounded_up {
    volumes.sum().round_up(unit)
  } else {
    volumes.sum() / unit * unit
  }

  ways = roundings(volumes, unit).filter(way => way.sum() == total)
  shown = round_rows(volumes, total, unit)
  expect ways.has(shown)
  (moved, distance) = departure(shown, volumes, unit)
  for way in ways {
    (other_moved, other_distance) = departure(way, volumes, unit)
    expect moved <= other_moved and distance <= other_distance
  }
}
