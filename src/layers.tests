fn named(name: Str, base: Int) -> Layer {
  Layer { name, base, step_height: 10, lean: 1.0, ledge_width: 5.0, one_in: 10 }
}

// The floor is at 70.
fn stacked(given: [(Str, Int)]) -> Text {
  layers = Layers(named("bedrock", 70), given.map(((name, base)) => named(name, base)))
  layers.all.map(layer => "{layer.name} {layer.base}").join(", ")
}

test stacked {
  []                            => "bedrock 70"
  [("peat", 90), ("clay", 71)]  => "bedrock 70, clay 71, peat 90"
  [("peat", 90), ("clay", 70)]  => "clay 70, peat 90"
  [("clay", 65), ("stent", 40)] => "clay 70"
}

test "the lowest base that's shared is refused, even below the floor" {
  expect stacked([("a", 90), ("b", 60), ("c", 90), ("d", 80), ("e", 60)]) fails SharedBase {
    level: 60,
  }
}

test "a base belongs to the layer above it" {
  layers = Layers(named("bedrock", 70), [named("clay", 84)])
  expect layers.index_at(each(70, 83)) == 0 and layers.index_at(each(84, 9_000_000)) == 1
}
