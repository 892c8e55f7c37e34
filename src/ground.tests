fn sample() -> Ground {
  Ground(Point(100.0, 200.0), 10.0, [[5.0, 9.0, 7.0], [1.0, 3.0, 2.0]])
}

test "the first row is the northern one, and levels between the lines are blended" {
  ground = sample()
  expect ground.level_at(Point(100.0, 200.0)) == 1.0
  expect ground.level_at(Point(120.0, 210.0)) == 7.0
  expect ground.level_at(Point(105.0, 205.0)) == 4.5
  expect ground.highest == 9.0
}

test "the edge is carried outward beyond the grid" {
  ground = sample()
  expect ground.covers(Point(120.0, 200.0))
  expect not ground.covers(each(Point(120.1, 200.0), Point(110.0, 199.9)))
  expect ground.level_at(Point(-500.0, 205.0)) == 3.0
  expect ground.level_at(Point(900.0, 900.0)) == 7.0
}

test "a grid must be a rectangle of at least two levels by two" {
  origin = Point(0.0, 0.0)
  expect Ground(origin, 1.0, []) fails :too_few_levels
  expect Ground(origin, 1.0, [[1.0], [2.0]]) fails :too_few_levels
  expect Ground(origin, 1.0, [[1.0, 2.0], [3.0]]) fails :uneven_row(2)
}
