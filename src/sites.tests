// Sites that the tests share: first the named ones, and then recipes for generated ones.
import ./drafts { Draft, LayerDraft, surveyed }
import ./floor { Floor, Place }
import ./geometry { Point }
import ./ground { Ground }
import ./pit { Pit }
import ./shapes { Hour, Oval, rectangle, square }
import ./site { Site }
import ./spokes { Winding }

pub const first_corner = Place { edge: 0, fraction: 0.0 }

pub fn from_first_corner(site: Site) -> Pit { Pit(site, first_corner, :anticlockwise) }

pub const overburden = LayerDraft {
  name: "overburden",
  base: 97.5,
  step_height: 4,
  slope_degrees: 30,
  ledge_width: 3,
}

pub const clay = LayerDraft { base: 84, step_height: 8, slope_degrees: 40, ledge_width: 8 }

// The land falls to the north and rises to the east. The steps and the gradient have decimals.
pub const tilted = Draft { step_height: 12.5, one_in: 7.5, ground_levels: [[80, 90], [110, 120]] }

// This survey reaches just as far as the property.
pub const close_survey = Draft { ground_south_west: Point(-200, -200), ground_spacing: 400 }

// The road makes three laps of a small floor.
pub const sheer_wall = Draft {
  ..close_survey,
  floor_level: 50,
  floor: square(15),
  step_height: 25,
  slope_degrees: 90,
  road_width: 8,
}

pub const deep_short_steps = Draft {
  ..close_survey,
  floor_level: 40,
  step_height: 5,
  slope_degrees: 70,
  ledge_width: 3,
}

// Level land, with one hole 50 m across by the floor's south side.
pub const sump = surveyed(reach: 200, spacing: 25, (east, north) => {
  if (east, north) == (0, -50) { 70 } else { 100 }
})

// Level land, with an older pit that's 30 m deep, well to the north-west of the floor.
pub const far_pit = surveyed(reach: 200, spacing: 10, (east, north) => {
  if -150 <= east <= -110 and 100 <= north <= 140 { 70 } else { 100 }
})

// Level land, with deep, narrow holes at the middles of the floor's south and west sides.
pub const shafts = surveyed(reach: 200, spacing: 10, (east, north) => {
  if (east, north) == (0, -40) or (east, north) == (-40, 0) { 40 } else { 100 }
})

// Level land, with no reading 35 m south of the floor.
pub fn missing_reading(mark: F64) -> Draft {
  surveyed(reach: 200, spacing: 25, (east, north) => {
    if (east, north) == (0, -75) { mark } else { 100 }
  })
}

// The land is at 140 m, and an older pit's square floor is 40 m below that.
fn old_floor(east: Int, north: Int, reach: Int) -> F64 {
  if max(east.abs(), north.abs()) <= reach { 100.0 } else { 140.0 }
}

// The new wall digs away all of the older pit's.
pub const deepening = surveyed(reach: 210, spacing: 30, (east, north) => old_floor(east, north, 90))

// The older pit's floor is so wide that the new pit doesn't reach its wall.
pub const wide_floor =
  surveyed(reach: 200, spacing: 50, (east, north) => old_floor(east, north, 150))

// Level land, with a dip north of the floor in which the anticlockwise road comes out at 90 m.
pub fn dip(land: F64) -> Draft {
  surveyed(reach: 200, spacing: 25, (east, north) => {
    if (east, north) == (0, 75) { 85 } else { land }
  })
}

// Level land, with an older pit whose brink is along the west half of the floor's south side.
pub const brink = surveyed(reach: 200, spacing: 20, (east, north) => {
  if east >= 0 or north > -40 { 100 } else if north == -40 { 75 } else { 40 }
})

// The land falls so steeply to the south-west that both roads from that corner start in the air.
pub const spur = Draft { boundary: square(300), ground_levels: [[98.1, 254.1], [-69.9, 86.1]] }

// A floor that's 600 m by 400 m, so its spokes are 5.6 m apart. None is nearer to E 25 than 2.7 m.
pub fn large_floor(level_at: fn(Int, Int) -> F64) -> Site {
  Draft {
    ..surveyed(reach: 500, spacing: 25, level_at),
    floor: rectangle((-300, -200), (300, 200)),
    boundary: rectangle((-450, -450), (450, 290)),
  }.site()
}

// Level land, with a ridge that runs north along E 25.
pub fn site_with_ridge(crest: F64) -> Site {
  large_floor((east, _) => if east == 25 { crest } else { 100.0 })
}

pub fn square_over(older: OlderPit) -> Site {
  plain = Draft {}.site()
  Site { ..plain, ground: older.dug_in(plain.ground, plain.floor) }
}

// The square pit, where an older pit is already 20 m deeper than the middle of its southern edge.
pub fn site_with_sump() -> Site {
  square_over(OlderPit { east: 0, north: -40, radius: 10, bottom: 50, slope: 85 })
}

pub type Dimension = Int where 3 <= it <= 25
pub type Ledge = Int where 0 <= it <= 10
pub type Degrees = Int where 30 <= it <= 90
pub type Depth = Int where 1 <= it <= 70

pub type Offset = Int where -120 <= it <= 120
pub type OlderRadius = Int where 10 <= it <= 150
pub type OlderLevel = Int where 50 <= it <= 100
pub type OlderSlope = Int where 20 <= it <= 85

// A round pit with a flat bottom, which may be lower than the new floor.
pub data OlderPit {
  east: Offset,
  north: Offset,
  radius: OlderRadius,
  bottom: OlderLevel,
  slope: OlderSlope,
}

fn OlderPit.level_at(self, point: Point) -> F64 {
  past_toe = point.distance_to(Point(F64(@east), F64(@north))) - F64(@radius)
  F64(@bottom) + max(past_toe, 0.0) * F64(@slope).to_radians().tan()
}

// Surveys the hills every 10 m, with the older pit dug in them. A site is refused unless the
// floor's corners are below the ground, so some ground is left standing round each one.
fn OlderPit.dug_in(self, hills: Ground, floor: Floor) -> Ground {
  rows = List.filled_by(61, row => List.filled_by(61, column => {
    point = Point(F64(column * 10 - 300), F64(300 - row * 10))
    level = min(hills.level_at(point), @level_at(point))
    is_by_corner = level < 71.0 and floor.corners.any(corner => corner.distance_to(point) < 15.0)
    if is_by_corner { 71.0 } else { level }
  }))

  Ground(hills.south_west, 10.0, rows)
}

pub type SumpOffset = Int where -20 <= it <= 20
pub type SumpRadius = Int where 15 <= it <= 45
pub type OldFloorRadius = Int where 60 <= it <= 130
pub type HollowLevel = Int where 71 <= it <= 97

// A recipe for an older pit that's likely to trap a road: a sump beside the square floor's south
// edge, or an old floor all round it. Few of the other generated sites have one.
pub type Hollow = sump(SumpOffset, SumpRadius, HollowLevel) | old_floor(OldFloorRadius, HollowLevel)

pub fn Hollow.site(self) -> Site {
  square_over(match self {
    :sump(east, radius, bottom) => OlderPit { east, north: -60, radius, bottom, slope: 70 }
    :old_floor(radius, bottom) => OlderPit { east: 0, north: 0, radius, bottom, slope: 70 }
  })
}

// That's in half metres above the floor, from a little below it to above all the ground.
pub type BaseHeight = Int where -6 <= it <= 150

// A recipe for a layer.
pub data Stratum {
  height: BaseHeight,
  step_height: Dimension,
  slope: Degrees,
  ledge_width: Ledge,
  one_in: Dimension?,
}

pub fn Stratum.base(self) -> F64 { 70.0 + F64(@height) / 2.0 }

pub type Strata = List<Stratum> where it.size <= 20

// A recipe for a site on uneven ground, perhaps with layers and an older pit in it, and for a start
// of its road.
pub data Sketch {
  oval: Oval,
  step_height: Dimension,
  slope: Degrees,
  ledge_width: Ledge,
  strata: Strata = [],  // of any that share a base, only the first counts
  road_width: Dimension,
  one_in: Dimension,
  depths: [[Depth; 3]; 3],
  older: OlderPit?,
  start: Hour,
  winding: Winding,
}

fn Sketch.layers(self) -> List<LayerDraft> {
  var layers = List<LayerDraft>()
  for i, stratum in @strata {
    if @strata[..i].any(earlier => earlier.height == stratum.height) { continue }
    layers.push(LayerDraft {
      name: "clay{i}",
      base: stratum.base(),
      step_height: F64(stratum.step_height),
      slope_degrees: F64(stratum.slope),
      ledge_width: F64(stratum.ledge_width),
      one_in: stratum.one_in.map(number => F64(number)),
    })
  }

  layers
}

pub fn Sketch.site(self) -> Site {
  hills = Draft {
    step_height: F64(@step_height),
    slope_degrees: F64(@slope),
    ledge_width: F64(@ledge_width),
    layers: @layers(),
    road_width: F64(@road_width),
    one_in: F64(@one_in),
    ground_spacing: 300,
    ground_levels: @depths.map(row => row.map(depth => F64(70 + depth))),
  }.site()

  floor = Floor(@oval.corners())
  ground = if @older is some(older) { older.dug_in(hills.ground, floor) } else { hills.ground }
  Site { ..hills, floor, ground }
}

pub fn Sketch.place(self) -> Place { Floor(@oval.corners()).spaced_places(24)[@start] }

// Takes the sketch's own site, or one that's made from it.
pub fn Sketch.pit_on(self, site: Site) -> Pit { Pit(site, @place(), @winding) }
