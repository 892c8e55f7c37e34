// The level layers of ground that a pit is dug through, and what each allows.
import ./units { Gradient, Millimetres, metres }

pub type StepHeight = Millimetres where it > 0

pub data Layer {
  name: Text,
  base: Millimetres,
  step_height: StepHeight,
  lean: F64,  // how far a face goes outward for each metre that it rises
  ledge_width: F64,
  one_in: Gradient,
}

// Returns the angle of a whole step with its ledge.
pub fn Layer.overall_degrees(self) -> F64 {
  height = metres(@step_height)
  height.atan2(height * @lean + @ledge_width).to_degrees()
}

// These run from the floor up, each as far as the next. The first is cut off at the floor, so its
// base is the floor's level, and the last has no top.
pub type Layers { pub readonly all: List<Layer> }
  claim @all.size > 0
  claim every upper in 0..@all.size {
    every lower in 0..upper { @all[lower].base < @all[upper].base }
  }

pub data SharedBase { level: Millimetres }

// The floor is in the highest layer whose base isn't above it, or else in the bedrock.
spec fn is_on_floor(lowest: Layer, bedrock: Layer, given: [Layer]) -> Bool {
  if every layer in given { layer.base > bedrock.base } { return identical(lowest, bedrock) }
  any layer in given {
    layer.base <= bedrock.base
      and identical(lowest, Layer { ..layer, base: bedrock.base })
      and every other in given { other.base <= layer.base or other.base > bedrock.base }
  }
}

// The bedrock's base is the floor's level. The given layers may be in any order.
pub fn Layers.new(bedrock: Layer, given: [Layer]) -> Layers {
  // Above the floor, there are just the layers that were given.
  claim if succeeds {
    every layer in given {
      layer.base <= bedrock.base or any kept in result.all { identical(kept, layer) }
    }
  }

  claim if succeeds {
    every kept in result.all[1..] {
      any layer in given { identical(kept, layer) }
    }
  }

  claim if succeeds { is_on_floor(result.all[0], bedrock, given) }

  sorted = given.sorted_by(layer => layer.base)
  var all: List<Layer> = [bedrock]
  for i, layer in sorted {
    invariant is_on_floor(all[0], bedrock, sorted[..i])

    if i > 0 and sorted[i - 1].base == layer.base { fail SharedBase { level: layer.base } }
    if layer.base > bedrock.base {
      all.push(layer)
    } else {
      all[0] = Layer { ..layer, base: bedrock.base }
    }
  }

  Layers { all }
}

pub fn Layers.floor_level(self) -> Millimetres { @all[0].base }

// A layer has its own base, but not the next one's.
pub spec fn Layers.holds(self, index: Int, level: Int) -> Bool {
  0 <= index < @all.size
    and @all[index].base <= level
    and (index + 1 == @all.size or level < @all[index + 1].base)
}

// Some of the layer lies between two levels.
pub spec fn Layers.is_crossed(self, index: Int, low: Int, high: Int) -> Bool {
  any level in low..high { @holds(index, level) }
}

pub fn Layers.index_at(self, level: Millimetres) -> Int {
  claim @holds(result, level)

  @all.find_last_where(layer => layer.base <= level) else panic("nothing is below the floor")
}

// Returns the level, or the layer's top if that's lower.
pub fn Layers.cut_short(self, index: Int, level: Millimetres) -> Millimetres {
  if @all.get(index + 1) is some(above) { min(level, above.base) } else { level }
}
