// The volumes that are reported, in whole cubic metres.
import ./units { Millimetres }
import ./wall { Step }

pub type Litres = Int where it >= 0

// The steps are listed from the floor up.
pub type Volumes { pub readonly by_step: List<Int>, pub readonly total: Int }
  claim @by_step.sum() == @total
  claim every volume in @by_step { volume >= 0 }

// Rounds the running total and not each step, so that the errors don't build up in the total.
pub fn Volumes.new(measured: [Litres]) -> Volumes {
  claim (result.total * 1000 - measured.sum()).abs() <= 500
  claim result.by_step.size == measured.size
  claim every i in 0..measured.size { (result.by_step[i] * 1000 - measured[i]).abs() < 1000 }

  var by_step = List<Int>(), total = 0, litres_so_far = 0
  for litres in measured {
    litres_so_far += litres
    rounded = (litres_so_far + 500) / 1000
    by_step.push(rounded - total)
    total = rounded
  }

  Volumes { by_step, total }
}

// The levels that one layer's steps span, and their volumes. `layer` is as in a Step.
pub data DugLayer { layer: Int, base: Millimetres, top: Millimetres, by_step: List<Int> }

// Lists each layer that has a step in the volumes, from the floor up.
pub fn Volumes.by_layer(self, steps: [Step]) -> List<DugLayer> {
  require @by_step.size <= steps.size

  // Each step is in just one layer, and they stay in order.
  claim result.flat_map(dug => dug.by_step) == @by_step

  var layers = List<DugLayer>()
  for i, volume in @by_step {
    invariant layers.flat_map(dug => dug.by_step) == @by_step[..i]

    Step { layer, base, top, .. } = steps[i]
    if edit layers.last() is some(dug) and dug.layer == layer {
      dug.top = top
      dug.by_step.push(volume)
    } else {
      layers.push(DugLayer { layer, base, top, by_step: [volume] })
    }
  }

  layers
}

expect Volumes([1_400, 1_400, 1_400]) == Volumes { by_step: [1, 2, 1], total: 4 }
expect Volumes([500, 0, 500]) == Volumes { by_step: [1, 0, 0], total: 1 }
expect Volumes([]).total == 0
