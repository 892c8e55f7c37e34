// What the planner gives, read from a JSON file and checked.
import json { Json }
import ./boundary { Boundary }
import ./floor { Floor }
import ./geometry { Point }
import ./ground { Ground }
import ./layers { Layer, Layers }
import ./units { Gradient, metres_text, millimetres }
import ./wall { Step, Wall }

pub data Site {
  name: Text,
  floor: Floor,
  wall: Wall,
  is_layered: Bool,  // the file lists a layer, whether or not the pit reaches it
  one_in: Gradient,
  boundary: Boundary,
  ground: Ground,
}

pub data InvalidSite { message: Text }

pub InvalidSite is Shown {
  fn text(self) -> Text { @message }
}

// These ranges take in any quarry on Earth, and catch a slip such as millimetres for metres.
type Coordinate = F64 where it.abs() <= 1e7, "must be within 10,000,000 m of zero"
type Level = F64 where it.abs() <= 10_000.0, "must be within 10,000 m of zero"
type Dimension = F64 where 0.5 <= it <= 200.0, "must be from 0.5 to 200 m"
type LedgeWidth = F64 where 0.0 <= it <= 200.0, "must be from 0 to 200 m"
type Slope = F64 where 5.0 <= it <= 90.0, "must be from 5 to 90 degrees"
type Margin = F64 where 0.0 <= it <= 10_000.0, "must be from 0 to 10,000 m"
type Spacing = F64 where 0.5 <= it <= 100_000.0, "must be from 0.5 to 100,000 m"
type Name = Text where not it.chars.any(c => c.is_unsafe_to_print()), "must be one line of text"
type LayerName = Name where not it.is_empty(), "must not be empty"
type LayerEntries = List<LayerEntry> where it.size <= 20, "must have no more than 20 layers"

type Position = (Coordinate, Coordinate)

data FloorEntry { level: Level, outline: List<Position> }
data WallEntry { step_height: Dimension, slope_degrees: Slope, ledge_width: LedgeWidth }
data RoadEntry { width: Dimension, one_in: Gradient }
data BoundaryEntry { margin: Margin, outline: List<Position> }
data GroundEntry { south_west: Position, spacing: Spacing, levels: List<List<F64>> }

data LayerEntry {
  name: LayerName,
  base: Level,
  step_height: Dimension,
  slope_degrees: Slope,
  ledge_width: LedgeWidth,
  one_in: Gradient? = none,
}

data SiteFile {
  name: Name = "Open pit",
  floor: FloorEntry,
  wall: WallEntry,
  layers: LayerEntries = [],
  road: RoadEntry,
  boundary: BoundaryEntry,
  ground: GroundEntry,
}

SiteFile is Json

pub fn parse(source: [u8]) -> Site {
  file = json.decode_strict<SiteFile>(source) catch e { fail InvalidSite { message: "{e}" } }
  site = Site {
    name: file.name,
    floor: file.floor.to_floor(),
    wall: Wall { layers: file.to_layers(), road_width: file.road.width },
    is_layered: not file.layers.is_empty(),
    one_in: file.road.one_in,
    boundary: file.boundary.to_boundary(),
    ground: file.ground.to_ground(),
  }

  site.check_ground()
  site
}

// Returns the steps from the floor to above all the ground.
pub fn Site.steps(self) -> List<Step> { @wall.steps_to(millimetres(@ground.highest) + 1) }

pub fn Site.is_floor_buried_at(self, point: Point) -> Bool {
  millimetres(@ground.level_at(point)) > @wall.floor_level()
}

// A rim that's inside the property is then on surveyed ground, and never on a guess.
fn Site.check_ground(self) {
  for corner in @floor.given_corners + @boundary.corners() {
    if not @ground.covers(corner) {
      fail InvalidSite { message: "the ground levels don't reach the corner at {corner.label()}" }
    }
  }

  for corner in @floor.given_corners {
    if not @is_floor_buried_at(corner) {
      fail InvalidSite { message: "the floor isn't below the ground at {corner.label()}" }
    }
  }
}

fn to_point(position: Position) -> Point { Point(position.0, position.1) }

fn FloorEntry.to_floor(self) -> Floor {
  Floor(@outline.map(to_point)) catch e {
    message: Text = match e {
      :no_area => "the floor outline encloses no area"
      :not_convex(corner) => "the floor outline isn't convex at {corner.label()}"
      :crosses_itself => "the floor outline crosses itself"
    }

    fail InvalidSite { message }
  }
}

fn LayerEntry.to_layer(self, road: RoadEntry) -> Layer {
  Layer {
    name: @name,
    base: millimetres(@base),
    step_height: millimetres(@step_height),
    lean: (90.0 - @slope_degrees).to_radians().tan(),
    ledge_width: @ledge_width,
    one_in: @one_in else road.one_in,
  }
}

fn SiteFile.to_layers(self) -> Layers {
  WallEntry { step_height, slope_degrees, ledge_width } = @wall
  bedrock = LayerEntry {
    name: "bedrock",
    base: @floor.level,
    step_height,
    slope_degrees,
    ledge_width,
  }

  Layers(bedrock.to_layer(@road), @layers.map(entry => entry.to_layer(@road))) catch e {
    fail InvalidSite { message: "two layers have their base at {metres_text(e.level)} m" }
  }
}

fn BoundaryEntry.to_boundary(self) -> Boundary {
  Boundary(@outline.map(to_point), millimetres(@margin)) catch e {
    message: Text = match e {
      :no_area => "the boundary encloses no area"
      :crosses_itself(point) => "the boundary crosses itself at {point.label()}"
    }

    fail InvalidSite { message }
  }
}

fn GroundEntry.to_ground(self) -> Ground {
  Ground(to_point(@south_west), @spacing, @levels) catch e {
    message: Text = match e {
      :too_few_levels => "the ground needs at least two rows of two levels"
      :uneven_row(row) => "row {row} of the ground levels isn't the same length as row 1"
      :missing_reading(row, column) =>
        "the ground level in row {row}, column {column} looks like a missing reading"
    }

    fail InvalidSite { message }
  }
}
