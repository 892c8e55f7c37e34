// The wall seen from the side: a staircase that's built outward from the floor, a step at a time.
// Here a Point's x is its distance out from the foot of the wall, and its y is its level.
import ./geometry { Point, Segment }
import ./layers { Layers }
import ./units { Millimetres, metres }

pub data Wall { layers: Layers, road_width: F64 }

pub fn Wall.floor_level(self) -> Millimetres { @layers.floor_level() }

// A face, and the ledge on top of it. `layer` is an index into the wall's layers.
pub data Step { layer: Int, base: Millimetres, top: Millimetres, lean: F64, ledge_width: F64 }

// The step is all in one layer, and has its slope. It has that layer's height and ledge too, unless
// it ends at the next base.
spec fn Wall.has_step(self, step: Step) -> Bool {
  if not (@layers.holds(step.layer, step.base) and @layers.holds(step.layer, step.top - 1)) {
    return false
  }

  layer = @layers.all[step.layer]
  identical(step.lean, layer.lean)
    and if @layers.holds(step.layer, step.top) {
      step.top - step.base == layer.step_height and identical(step.ledge_width, layer.ledge_width)
    } else {
      0 < step.top - step.base <= layer.step_height
        and identical(
          step.ledge_width,
          max(layer.ledge_width, @layers.all[step.layer + 1].ledge_width),
        )
    }
}

// The face isn't too high or too steep for any layer that it passes through, and the ledge isn't
// too narrow for any that it touches.
spec fn Wall.would_stand(self, step: Step) -> Bool {
  every i, layer in @layers.all {
    (if @layers.is_crossed(i, step.base, step.top) {
      step.top - step.base <= layer.step_height and not (step.lean < layer.lean)
    })
      and (if @layers.is_crossed(i, step.top - 1, step.top + 1) {
        not (step.ledge_width < layer.ledge_width)
      })
  }
}

// The level is a whole number of steps above its layer's base.
spec fn Wall.starts_step(self, level: Int) -> Bool {
  every i, layer in @layers.all {
    if @layers.holds(i, level) { (level - layer.base) % layer.step_height == 0 }
  }
}

// Returns the step that a level is in. At a ledge's level, that's the one that stands on the ledge.
pub fn Wall.step_at(self, level: Millimetres) -> Step {
  claim @has_step(result) and @would_stand(result) and result.base <= level < result.top
  claim @starts_step(result.top) and if @starts_step(level) { result.base == level }

  index = @layers.index_at(level)
  layer = @layers.all[index]
  base = level - (level - layer.base) % layer.step_height
  top = @layers.cut_short(index, base + layer.step_height)

  // A ledge on a base has to suit the layers on both sides of it.
  above = @layers.all[@layers.index_at(top)]
  ledge_width = max(layer.ledge_width, above.ledge_width)
  Step { layer: index, base, top, lean: layer.lean, ledge_width }
}

// Returns the steps that it takes to reach a level, from the floor up.
pub fn Wall.steps_to(self, level: Millimetres) -> List<Step> {
  claim every step in result { @has_step(step) and @would_stand(step) }

  // Each stands on the one before, and there are just enough of them.
  claim every i, step in result {
    step.base == (if i == 0 { @floor_level() } else { result[i - 1].top }) and step.base < level
  }

  claim (result.last()?.top else @floor_level()) >= level

  var steps = List<Step>(), reached = @floor_level()
  while reached < level {
    invariant @starts_step(reached) and reached == (steps.last()?.top else @floor_level())

    step = @step_at(reached)
    steps.push(step)
    reached = step.top
  }

  steps
}

// Returns none if there's no ledge at that level.
pub fn Wall.ledge_width_at(self, level: Millimetres) -> F64? {
  if level <= @floor_level() { return none }
  below = @step_at(level - 1)
  if below.top == level { below.ledge_width } else { none }
}

// Returns how far out the face would be at a level, if there were no road. At a ledge's level,
// that's the ledge's inner edge.
pub fn Wall.face_distance(self, level: Millimetres) -> F64 {
  var distance = 0.0
  for i, layer in @layers.all {
    if layer.base >= level { break }
    if @ledge_width_at(layer.base) is some(width) { distance += width }
    height = @layers.cut_short(i, level) - layer.base
    ledges_within = height.ceil_div(layer.step_height) - 1
    distance += metres(height) * layer.lean + F64(ledges_within) * layer.ledge_width
  }

  distance
}

spec fn Step.spans(self, point: Point) -> Bool {
  any level in @base..=@top { identical(point.y, metres(level)) }
}

// The piece is within the step's levels, and at its slope.
spec fn Step.has_face(self, piece: Segment) -> Bool {
  @spans(piece.from)
    and @spans(piece.to)
    and identical(piece.to.x, piece.from.x + (piece.to.y - piece.from.y) * @lean)
}

spec fn Step.has_ledge(self, piece: Segment) -> Bool {
  is_shelf(piece, @ledge_width) and identical(piece.from.y, metres(@top))
}

spec fn is_shelf(piece: Segment, width: F64) -> Bool {
  identical(piece.to.x, piece.from.x + width) and identical(piece.to.y, piece.from.y)
}

spec fn Wall.start_of(self, profile: [Segment], piece: Int) -> Point {
  if piece == 0 { Point(0.0, metres(@floor_level())) } else { profile[piece - 1].to }
}

// The pieces join end to end from the floor's edge, and each is a face at its own step's slope or a
// shelf at its full width.
spec fn Wall.is_staircase(self, profile: [Segment], steps: [Step]) -> Bool {
  every i, piece in profile {
    identical(piece.from, @start_of(profile, i)) and @allows(piece, steps)
  }
}

spec fn Wall.allows(self, piece: Segment, steps: [Step]) -> Bool {
  is_shelf(piece, @road_width)
    or any step in steps { step.has_face(piece) or step.has_ledge(piece) }
}

spec fn has_whole_ledge(profile: [Segment], step: Step) -> Bool {
  any piece in profile { step.has_ledge(piece) }
}

// No face is steepened, and none of the steps' ledges is narrowed or left out.
pub spec fn Wall.is_kept_by(self, profile: [Segment], steps: [Step]) -> Bool {
  @is_staircase(profile, steps) and every step in steps { has_whole_ledge(profile, step) }
}

// Builds the staircase until it's above `top`. The road passes at each of `road_levels`, which are
// in rising order, and pushes all that's above it outward by its width.
pub fn Wall.profile(self, road_levels: [Millimetres], top: Millimetres) -> List<Segment> {
  require road_levels.is_sorted() and road_levels.all(level => level >= @floor_level())

  claim @is_kept_by(result, @steps_to(top + 1))

  var profile = List<Segment>(), end = Point(0.0, metres(@floor_level())), passes = 0
  steps = @steps_to(top + 1)
  for i, step in steps {
    invariant every below in steps[..i] { has_whole_ledge(profile, below) }
    invariant @is_staircase(profile, steps) and identical(end, @start_of(profile, profile.size))
    invariant if i < steps.size { identical(end.y, metres(steps[i].base)) }

    while road_levels.get(passes) is some(road) and road <= step.top {
      invariant @is_staircase(profile, steps)
      invariant identical(end, @start_of(profile, profile.size)) and step.spans(end)
      invariant if passes < road_levels.size { road_levels[passes] >= step.base }

      end = step.add_shelf(edit profile, end, road, @road_width)
      passes += 1
    }

    end = step.add_shelf(edit profile, end, step.top, step.ledge_width)
  }

  profile
}

// Adds a face that rises from `toe` to `level`, and the shelf on top of it. Returns the next toe.
fn Step.add_shelf(
  self,
  edit profile: List<Segment>,
  toe: Point,
  level: Millimetres,
  width: F64,
) -> Point {
  crest = Point(toe.x + (metres(level) - toe.y) * @lean, metres(level))
  next_toe = Point(crest.x + width, crest.y)
  profile.push(Segment(toe, crest))
  profile.push(Segment(crest, next_toe))
  next_toe
}
