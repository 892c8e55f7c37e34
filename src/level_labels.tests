// On so small a sheet, most labels clash.
type Pixel = Int where 0 <= it <= 80
data Wish { is_ledge: Bool, metres: i8, x: Pixel, y: Pixel }

fn Wish.label(self) -> LevelLabel {
  feature: Feature = if @is_ledge { :ledge } else { :contour }
  LevelLabel { feature, level: Int(@metres) * 1000, centre: Point(F64(@x), F64(@y)) }
}

test "a level is left out just for a start, the floor's level, or another that's no higher" (
  wishes: List<Wish>,
  starts: List<(Pixel, Pixel)>,
) {
  floor = LevelLabel { feature: :floor, level: 70_000, centre: Point(40.0, 40.0) }
  reserved = starts.map(((x, y)) => Bounds.centred(Point(F64(x), F64(y)), Point(18.0, 18.0)))
  wanted = wishes.map(wish => wish.label())
  kept = arrange(floor, wanted, reserved)
  expect kept[0].words() == "floor 70 m" and (kept[0] == floor) == floor.is_clear_of(reserved)
  for i, label in kept {
    expect label.is_clear_of(reserved + kept[..i].map(earlier => earlier.room()))
  }

  for label in wanted.filter(each => not kept.has(each)) {
    expect not label.is_clear_of(reserved + [kept[0].room()])
      or kept.any(other => other.level <= label.level and label.clashes_with(other))
  }
}
