import ./layers { Layer }
import ./shapes { is_near, polygon }

const rock = Layer {
  name: "rock",
  base: -5_000,
  step_height: 10_000,
  lean: 0.5,
  ledge_width: 4.0,
  one_in: 10,
}

fn rock_under(given: [Layer]) -> Wall {
  Wall { layers: Layers(rock, given) catch _ { panic("the bases differ") }, road_width: 12.0 }
}

const sample = rock_under([])

// The middle layer has the widest ledges, and both bases cut a step short.
const layered = rock_under([
  Layer { ..rock, base: 9_000, step_height: 6_000, lean: 1.0, ledge_width: 7.0 },
  Layer { ..rock, base: 17_000, step_height: 3_000, lean: 2.0, ledge_width: 1.0 },
])

test "each step stands on the ledge of the one below" {
  expect sample.profile([], 9_000).map(piece => piece.to)
    == polygon([(5, 5), (9, 5), (14, 15), (18, 15)])
  expect sample.face_distance(5_000) == 5.0 and sample.face_distance(7_000) == 10.0
}

test "the road pushes out the wall above it, and not below" {
  expect sample.profile([7_000], 9_000).map(piece => piece.to)
    == polygon([(5, 5), (9, 5), (10, 7), (22, 7), (26, 15), (30, 15)])
}

test "ledges are a whole number of steps above the floor" {
  expect sample.step_at(each(-5_000, 4_999)).top == 5_000
  expect sample.step_at(5_000).top == 15_000
  expect sample.ledge_width_at(5_000) == 4.0 and sample.ledge_width_at(each(-5_000, 5_001)) is none
  expect sample.steps_to(each(5_001, 15_000)).map(step => step.top) == [5_000, 15_000]
  expect sample.steps_to(each(-5_000, -6_000)).is_empty()
}

test "each layer has its own steps, and a base has the wider of two ledges" {
  expect layered.profile([], 17_000).map(piece => piece.to)
    == polygon([(5, 5), (9, 5), (11, 9), (18, 9)])
      + polygon([(24, 15), (31, 15), (33, 17), (40, 17)])
      + polygon([(46, 20), (47, 20)])
}

test "a road on a base is beside that ledge, and each face keeps its own slope" {
  expect layered.profile([9_000, 10_000], 9_000)[2..].map(piece => piece.to)
    == polygon([(11, 9), (23, 9), (23, 9), (30, 9), (31, 10), (43, 10), (48, 15), (55, 15)])
}

type RoadLevel = Int where -5_000 <= it <= 35_000

test "wherever the road passes, no face is steepened and no ledge narrowed" (
  road_levels: List<RoadLevel>,
) {
  levels: List<Int> = road_levels.sorted().map(level => Int(level))
  profile = sample.profile(levels, 35_000)
  for piece in profile {
    along = piece.direction()
    expect along.y == 0.0 or (along.y > 0.0 and is_near(along.x, along.y / 2.0))
  }

  for ledge in [5_000, 15_000, 25_000, 35_000] {
    flats = profile.filter(piece => piece.from.y == metres(ledge) and piece.to.y == metres(ledge))
    roads = levels.count(level => level == ledge)
    expect is_near(flats.sum(piece => piece.length()), 4.0 + 12.0 * F64(roads))
  }
}

test "at any level, the road is pegged where the wall makes room for it" (drawn: RoadLevel) {
  for level in [Int(drawn), 8_999, 9_000, 9_001, 15_000, 17_000, 17_001] {
    face = layered.profile([level], 35_000).first_where(piece => piece.to.y == metres(level))
      else panic("no face reaches the road")
    expect is_near(layered.face_distance(level), face.to.x)
  }
}
