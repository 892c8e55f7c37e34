// The wall seen from the side: a staircase that's built outward from the floor, a step at a time.
// Here a Point's x is its distance out from the foot of the wall, and its y is its level.
import ./geometry { Point, Segment }
import ./units { Millimetres, metres }

pub type StepHeight = Millimetres where it > 0

pub data Wall {
  floor_level: Millimetres,
  step_height: StepHeight,
  lean: F64,  // how far a face goes outward for each metre that it rises
  ledge_width: F64,
  road_width: F64,
}

// Steps are numbered from 0, which stands on the floor.
pub fn Wall.base_of(self, step: Int) -> Millimetres { @floor_level + step * @step_height }

// Returns how many steps it takes to reach a level.
pub fn Wall.steps_to(self, level: Millimetres) -> Int {
  max(level - @floor_level, 0).ceil_div(@step_height)
}

pub fn Wall.ledge_above(self, level: Millimetres) -> Millimetres { @base_of(@steps_to(level + 1)) }

pub fn Wall.has_ledge_at(self, level: Millimetres) -> Bool {
  level > @floor_level and @base_of(@steps_to(level)) == level
}

// Returns how far out the face would be at a level, if there were no road. At a ledge's level,
// that's the ledge's inner edge.
pub fn Wall.face_distance(self, level: Millimetres) -> F64 {
  ledges_below = max(@steps_to(level) - 1, 0)
  metres(level - @floor_level) * @lean + F64(ledges_below) * @ledge_width
}

spec fn Wall.is_face(self, piece: Segment) -> Bool {
  identical(piece.to.x, piece.from.x + (piece.to.y - piece.from.y) * @lean)
}

spec fn is_shelf(piece: Segment, width: F64) -> Bool {
  identical(piece.to.x, piece.from.x + width) and identical(piece.to.y, piece.from.y)
}

spec fn Wall.start_of(self, profile: [Segment], piece: Int) -> Point {
  if piece == 0 { Point(0.0, metres(@floor_level)) } else { profile[piece - 1].to }
}

// The pieces join end to end from the floor's edge, and each is a face at the wall's slope or a
// shelf at its full width.
spec fn Wall.is_staircase(self, profile: [Segment]) -> Bool {
  every i, piece in profile {
    identical(piece.from, @start_of(profile, i))
      and (@is_face(piece) or is_shelf(piece, @ledge_width) or is_shelf(piece, @road_width))
  }
}

spec fn Wall.has_whole_ledge(self, profile: [Segment], step: Int) -> Bool {
  any piece in profile {
    is_shelf(piece, @ledge_width) and identical(piece.from.y, metres(@base_of(step + 1)))
  }
}

// No face is steepened, and no ledge up to `top` is narrowed or left out.
pub spec fn Wall.is_kept_by(self, profile: [Segment], top: Millimetres) -> Bool {
  @is_staircase(profile) and every step in 0..@steps_to(top + 1) { @has_whole_ledge(profile, step) }
}

// Builds the staircase until it's above `top`. The road passes at each of `road_levels`, which are
// in rising order, and pushes all that's above it outward by its width.
pub fn Wall.profile(self, road_levels: [Millimetres], top: Millimetres) -> List<Segment> {
  claim @is_kept_by(result, top)

  var profile = List<Segment>(), end = Point(0.0, metres(@floor_level)), passes = 0
  for step in 0..@steps_to(top + 1) {
    invariant every below in 0..step { @has_whole_ledge(profile, below) }

    ledge = @base_of(step + 1)
    while road_levels.get(passes) is some(road) and road <= ledge {
      invariant @is_staircase(profile)
      invariant identical(end, @start_of(profile, profile.size))

      end = @add_shelf(edit profile, end, road, @road_width)
      passes += 1
    }

    end = @add_shelf(edit profile, end, ledge, @ledge_width)
  }

  profile
}

// Adds a face that rises from `toe` to `level`, and the shelf on top of it. Returns the next toe.
fn Wall.add_shelf(
  self,
  edit profile: List<Segment>,
  toe: Point,
  level: Millimetres,
  width: F64,
) -> Point {
  crest = Point(toe.x + (metres(level) - toe.y) * @lean, metres(level))
  next_toe = Point(crest.x + width, crest.y)
  profile.push(Segment(toe, crest))
  profile.push(Segment(crest, next_toe))
  next_toe
}
