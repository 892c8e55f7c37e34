// One slice of a pit: the wall's profile standing on a spoke, and where it comes out of the ground.
import ./geometry { Point, Segment, piece_count }
import ./ground { Ground }
import ./spokes { Spoke }

pub data Rib {
  spoke: Spoke,
  profile: List<Segment>,
  rim: F64,                          // how far out along the spoke the pit ends
  corners_before: List<Point> = [],  // where the rim bends, on its way from the rib before
}

// A range of distances along a spoke, over which the profile is under the ground.
data Cut { from: F64, to: F64 }

// Returns the profile's level at a distance. Past its end, which is above all the ground, it's
// flat.
pub fn Rib.level_at(self, distance: F64) -> F64 {
  piece = @profile.get(@profile.partition_point(each => each.to.x < distance))
    else return @profile[@profile.size - 1].to.y
  if distance <= piece.from.x { return piece.from.y }
  piece.at((distance - piece.from.x) / piece.direction().x).y
}

pub fn Rib.end(self) -> Point { @spoke.at(@rim) }

pub fn Rib.rim_level(self) -> F64 { @level_at(@rim) }

// These return the distances to the inner and outer edges of the shelf at a ledge's level, or to
// the rim if the pit ends sooner.
pub fn Rib.crest_at(self, level: F64) -> F64 {
  @start_of(@profile.partition_point(piece => piece.from.y < level))
}

pub fn Rib.toe_at(self, level: F64) -> F64 {
  @start_of(@profile.partition_point(piece => piece.to.y <= level))
}

fn Rib.start_of(self, piece: Int) -> F64 {
  if piece == 0 { 0.0 } else { min(@profile[piece - 1].to.x, @rim) }
}

fn Rib.is_buried(self, on_profile: Point, ground: Ground) -> Bool {
  ground.buries(@spoke.at(on_profile.x), on_profile.y)
}

fn Rib.cuts(self, ground: Ground) -> List<Cut> {
  var cuts = List<Cut>()
  var buried_from: F64? = if @is_buried(@profile[0].from, ground) { 0.0 } else { none }
  for piece in @profile {
    count = max(piece_count(piece.direction().x, ground.sample_gap()), 1)
    for i in 0..count {
      part = piece.part(i, count)
      if @is_buried(part.to, ground) == (buried_from is not none) { continue }
      crossing = @ground_crossing(part, ground)
      match buried_from.take() {
        some(from) => cuts.push(Cut { from, to: crossing })
        none => buried_from = crossing
      }
    }
  }

  cuts
}

// Returns the distance at which a part of the profile that has just one end buried meets the
// ground.
fn Rib.ground_crossing(self, part: Segment, ground: Ground) -> F64 {
  ends_buried = @is_buried(part.to, ground)
  var around = part
  for _ in 0..30 {
    middle = around.at(0.5)
    if @is_buried(middle, ground) == ends_buried {
      around.to = middle
    } else {
      around.from = middle
    }
  }

  around.from.x
}

// Moves each rim outward until no cut is left open-sided.
//
// A profile can come out of the ground and go back in, as under the steep wall of an older pit.
// That further cut is dug only if it joins the rest, on its own rib or by way of the ones beside
// it.
pub fn grow_rims(edit ribs: [Rib], ground: Ground) {
  cuts = ribs.map(rib => rib.cuts(ground))
  var unsettled = List.filled_by(ribs.size, i => i)
  while unsettled.pop() is some(at) {
    edge = ribs[at].end()
    for near in [at, (at + 1) % ribs.size, (at - 1).floor_mod(ribs.size)] {
      edit rib = ribs[near]
      dug_to = max(rib.spoke.distance_along(edge), rib.rim)
      if cuts[near].last_where(cut => cut.from <= dug_to) is some(joined) and joined.to > rib.rim {
        rib.rim = joined.to
        unsettled.push(near)
      }
    }
  }
}
