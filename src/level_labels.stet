// Writes the levels on the plan, clear of each other and of the starts. Points here are pixels.
import markup
import ./geometry { Point }
import ./labels { Label, Lettering }
import ./svg { Bounds }
import ./units { Millimetres, metres_text }

pub table Feature | lettering: Lettering {
  floor           | :floor_level
  ledge           | :ledge_level
  contour         | :contour_level
}

pub data LevelLabel { feature: Feature, level: Millimetres, centre: Point }

const pixels_between_ledges = 22.0

fn LevelLabel.words(self) -> Text {
  if @feature is :floor { "floor {metres_text(@level)} m" } else { metres_text(@level) }
}

fn LevelLabel.written(self) -> Label { Label.centred(@feature.lettering, @words(), @centre) }

pub fn LevelLabel.room(self) -> Bounds { @written().room }

fn LevelLabel.is_clear_of(self, reserved: [Bounds]) -> Bool {
  room = @room()
  not reserved.any(other => other.overlaps(room))
}

fn LevelLabel.clashes_with(self, other: LevelLabel) -> Bool {
  are_ledges = @feature is :ledge and other.feature is :ledge
  @room().overlaps(other.room())
    or (are_ledges and @centre.distance_to(other.centre) < pixels_between_ledges)
}

// Moves the label up, down, left or right, whichever gets it clear soonest.
fn LevelLabel.moved_clear_of(self, reserved: [Bounds]) -> LevelLabel {
  var distance = 0.0
  loop {
    for way in [Point(0.0, -1.0), Point(0.0, 1.0), Point(-1.0, 0.0), Point(1.0, 0.0)] {
      moved = LevelLabel { ..self, centre: @centre + way * distance }
      if moved.is_clear_of(reserved) { return moved }
    }

    distance += 1.0
  }
}

// The floor's label is always kept. The others get what room is left, from the lowest up.
fn arrange(floor: LevelLabel, others: [LevelLabel], reserved: [Bounds]) -> List<LevelLabel> {
  var kept: List<LevelLabel> = [floor.moved_clear_of(reserved)]
  for label in others.sorted_by(each => each.level) {
    if label.is_clear_of(reserved) and not kept.any(other => label.clashes_with(other)) {
      kept.push(label)
    }
  }

  kept
}

pub fn draw(floor: LevelLabel, others: [LevelLabel], reserved: [Bounds]) -> Html {
  Html.join(arrange(floor, others, reserved).map(label => label.written().draw()))
}
