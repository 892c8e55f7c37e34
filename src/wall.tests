import ./shapes { is_near, polygon }

const sample = Wall {
  floor_level: -5_000,
  step_height: 10_000,
  lean: 0.5,
  ledge_width: 4.0,
  road_width: 12.0,
}

test "each step stands on the ledge of the one below" {
  expect sample.profile([], 9_000).map(piece => piece.to)
    == polygon([(5, 5), (9, 5), (14, 15), (18, 15)])
  expect sample.face_distance(5_000) == 5.0 and sample.face_distance(7_000) == 10.0
}

test "the road pushes out the wall above it, and not below" {
  expect sample.profile([7_000], 9_000).map(piece => piece.to)
    == polygon([(5, 5), (9, 5), (10, 7), (22, 7), (26, 15), (30, 15)])
}

test "ledges are a whole number of steps above the floor" {
  expect sample.step_at(each(-5_000, 4_999)).top == 5_000
  expect sample.step_at(5_000).top == 15_000
  expect sample.ledge_width_at(5_000) == 4.0 and sample.ledge_width_at(each(-5_000, 5_001)) is none
  expect sample.steps_to(each(5_001, 15_000)).map(step => step.top) == [5_000, 15_000]
  expect sample.steps_to(each(-5_000, -6_000)).is_empty()
}

type RoadLevel = Int where -5_000 <= it <= 35_000

test "wherever the road passes, no face is steepened and no ledge narrowed" (
  road_levels: List<RoadLevel>,
) {
  levels: List<Int> = road_levels.sorted().map(level => Int(level))
  profile = sample.profile(levels, 35_000)
  for piece in profile {
    along = piece.direction()
    expect along.y == 0.0 or (along.y > 0.0 and is_near(along.x, along.y / 2.0))
  }

  for ledge in [5_000, 15_000, 25_000, 35_000] {
    flats = profile.filter(piece => piece.from.y == metres(ledge) and piece.to.y == metres(ledge))
    roads = levels.count(level => level == ledge)
    expect is_near(flats.sum(piece => piece.length()), 4.0 + 12.0 * F64(roads))
  }
}
