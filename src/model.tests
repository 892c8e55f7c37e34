// A slow model of a pit's shape, which the volumes and the drawings are both compared with. It
// takes the spokes, the road and the rim from the pit, and works out the wall from the planner's
// numbers.
import ./geometry { Point }
import ./ground { Ground }
import ./pit { Pit }
import ./sites { Sketch, Stratum }

pub const floor_level = 70.0

// Returns which of the sketch's strata a level is in, or none for the bedrock.
pub fn stratum_index(sketch: Sketch, level: F64) -> Int? {
  var found: Int? = none, highest = -F64.infinity()
  for i, stratum in sketch.strata {
    if highest < stratum.base() <= level { (found, highest) = (i, stratum.base()) }
  }

  found
}

pub fn stratum_at(sketch: Sketch, level: F64) -> Stratum {
  if stratum_index(sketch, level) is some(i) { return sketch.strata[i] }
  Sketch { step_height, slope, ledge_width, .. } = sketch
  Stratum { height: 0, step_height, slope, ledge_width, one_in: none }
}

// Returns each stratum that's passed through on the way up from one level to another.
pub fn strata_between(sketch: Sketch, low: F64, high: F64) -> List<Stratum> {
  var passed: List<Stratum> = [stratum_at(sketch, low)]
  for stratum in sketch.strata {
    if low < stratum.base() < high { passed.push(stratum_at(sketch, stratum.base())) }
  }

  passed
}

// Returns the level of the next ledge up, from the floor or a ledge.
pub fn next_ledge(sketch: Sketch, toe: F64) -> F64 {
  var ledge = toe + F64(stratum_at(sketch, toe).step_height)
  for stratum in sketch.strata {
    if stratum.base() > toe { ledge = min(ledge, stratum.base()) }
  }

  ledge
}

// Returns the floor's level, and then those of the first `count` ledges.
pub fn levels(sketch: Sketch, count: Int) -> List<F64> {
  var found: List<F64> = [floor_level]
  for i in 0..count { found.push(next_ledge(sketch, found[i])) }
  found
}

pub fn width_of(sketch: Sketch, ledge: F64) -> F64 {
  F64(max(stratum_at(sketch, ledge - 0.1).ledge_width, stratum_at(sketch, ledge).ledge_width))
}

// Returns how far out the wall is at a level. Just above a shelf, that's the shelf's outer edge.
pub fn reach(sketch: Sketch, pit: Pit, rib: Int, level: F64) -> F64 {
  var distance = 0.0, toe = floor_level
  while toe < level {
    ledge = next_ledge(sketch, toe)
    distance += (min(ledge, level) - toe) / F64(stratum_at(sketch, toe).slope).to_radians().tan()
    if ledge < level { distance += width_of(sketch, ledge) }
    toe = ledge
  }

  var station = rib
  while station < pit.road.stations.size
      and F64(pit.road.stations[station].level) / 1000.0 < level {
    distance += F64(sketch.road_width)
    station += pit.ribs.size - 1
  }

  distance
}

// Returns the line round the pit at a level, which follows the rim where the pit ends lower down.
pub fn outline_at(sketch: Sketch, pit: Pit, level: F64) -> List<Point> {
  List.filled_by(pit.ribs.size, i => {
    rib = pit.ribs[i]
    rib.spoke.foot + rib.spoke.outward * min(reach(sketch, pit, i, level), rib.rim)
  })
}

// Returns what's dug in each step, by cutting it into level slices, where the program uses upright
// columns. The slices are thinnest near the floor, to suit a shallow pit as well as a deep one.
pub fn volumes(sketch: Sketch, pit: Pit, ground: Ground, detail: Int) -> List<F64> {
  var by_step = List<F64>(), bottom = floor_level
  while bottom < ground.highest {
    ledge = next_ledge(sketch, bottom)
    var volume = 0.0
    while bottom < ledge {
      top = min(bottom + ((bottom - floor_level) / 20.0).clamp(0.05, 1.0) / F64(detail), ledge)
      outline = outline_at(sketch, pit, (bottom + top) / 2.0)
      slice = slice_volume(outline, bottom, top, ground, detail)
      if slice == 0.0 and outline == pit.ribs.map(rib => rib.end()) { return by_step + [volume] }
      volume += slice
      bottom = top
    }

    by_step.push(volume)
  }

  by_step
}

// The rows are at a slant, so that none runs along a side of the pit or a line of the survey.
const slant = 0.4

fn slice_volume(outline: [Point], bottom: F64, top: F64, ground: Ground, detail: Int) -> F64 {
  (rows, soundings) = (60 * detail, 40 * detail)
  corners = outline.map(point => point.turned(-slant))
  northings = corners.map(point => point.y).sorted_by(y => y)
  gap = (northings[northings.size - 1] - northings[0]) / F64(rows)
  var volume = 0.0
  for row in 0..rows {
    y = northings[0] + (F64(row) + 0.5) * gap
    for ends in crossings(corners, y).chunks(2) {
      pace = (ends[1] - ends[0]) / F64(soundings)
      for i in 0..soundings {
        level = ground.level_at(Point(ends[0] + (F64(i) + 0.5) * pace, y).turned(slant))
        volume += pace * gap * (level.clamp(bottom, top) - bottom)
      }
    }
  }

  volume
}

// Returns where an outline crosses a row, from west to east.
fn crossings(corners: [Point], y: F64) -> List<F64> {
  var eastings = List<F64>(), from = corners[corners.size - 1]
  for to in corners {
    if (from.y < y) != (to.y < y) {
      eastings.push(from.x + (to.x - from.x) * (y - from.y) / (to.y - from.y))
    }

    from = to
  }

  eastings.sorted_by(x => x)
}

fn is_outside(outline: [Point], point: Point) -> Bool {
  crossings(outline, point.y).count(x => x < point.x) % 2 == 0
}

// Finds the two spokes that a point is in front of and between, and returns the nearer.
fn rib_facing(pit: Pit, point: Point) -> Int {
  var found = 0, least = F64.infinity(), before = 0.0
  for i, rib in pit.ribs {
    aside = rib.spoke.outward.cross(point - rib.spoke.foot)
    if i > 0 and aside * before <= 1e-12 and rib.spoke.distance_along(point) >= -1e-9 {
      if before.abs() < least { (found, least) = (i - 1, before.abs()) }
      if aside.abs() < least { (found, least) = (i, aside.abs()) }
    }

    before = aside
  }

  found
}

// Returns the level of the land at a point, once the pit is dug.
pub fn land_level(sketch: Sketch, pit: Pit, point: Point, ground: Ground) -> F64 {
  undug = ground.level_at(point)
  if geometry.encloses(geometry.edges(outline_at(sketch, pit, floor_level)), point) {
    return min(floor_level, undug)
  }

  rib = rib_facing(pit, point)
  distance = pit.ribs[rib].spoke.distance_along(point)
  if distance > pit.ribs[rib].rim and is_outside(pit.rim(), point) { return undug }
  var low = floor_level, high = ground.highest
  for _ in 0..30 {
    middle = (low + high) / 2.0
    if reach(sketch, pit, rib, middle) < distance { low = middle } else { high = middle }
  }

  min(high, undug)
}

// Says whether the ground at a point is above the wall. Where the road ends between two spokes, the
// wall is the one without it.
pub fn is_above_wall(sketch: Sketch, pit: Pit, point: Point, ground: Ground) -> Bool {
  nearest = rib_facing(pit, point)
  level = ground.level_at(point) - 0.001
  [nearest, nearest % (pit.ribs.size - 1) + 1].all(rib => {
    reach(sketch, pit, rib, level) > pit.ribs[rib].spoke.distance_along(point)
  })
}

// Says whether some point 50 m from the road's end is outside the rim, and low enough to climb to.
pub fn finds_way_on(pit: Pit, ground: Ground, one_in: Int) -> Bool {
  end = pit.road.stations[pit.road.stations.size - 1]
  centre = Point(F64(end.inner.x + end.outer.x), F64(end.inner.y + end.outer.y)) / 2000.0
  highest = (F64(end.level) + 50_000.0 / F64(one_in)).round()
  rim = pit.rim()
  bearings = List.filled_by(360, degrees => F64(degrees).to_radians())
  bearings.any(bearing => {
    point = centre + Point(bearing.sin(), bearing.cos()) * 50.0
    (ground.level_at(point) * 1000.0).round() <= highest and is_outside(rim, point)
  })
}

// Says whether a road starts no more than a metre above the ground, and has a way on.
pub fn gets_out(pit: Pit, ground: Ground, one_in: Int) -> Bool {
  start = pit.road.stations[0]
  centre = Point(F64(start.inner.x + start.outer.x), F64(start.inner.y + start.outer.y)) / 2000.0
  (ground.level_at(centre) * 1000.0).round() >= (floor_level - 1.0) * 1000.0
    and finds_way_on(pit, ground, one_in)
}
