// Site files for the tests. A draft names just the numbers that it changes, as in
// `Draft { one_in: 4 }`.
import json { Json }
import ./geometry { Point }
import ./shapes { square }
import ./site { Site }

// With no changes, this is a floor 80 m square, which is 30 m below level ground. A field that's
// none is left out of the file.
pub data Draft {
  name: Text? = "Square pit",
  floor_level: F64 = 70,
  floor: List<Point> = square(40),
  step_height: F64 = 10,
  slope_degrees: F64 = 45,
  ledge_width: F64 = 5,
  layers: List<LayerDraft>? = none,
  road_width: F64 = 12,
  one_in: F64 = 10,
  margin: F64 = 20,
  boundary: List<Point> = square(200),
  ground_south_west: Point = Point(-300, -300),
  ground_spacing: F64 = 600,
  ground_levels: List<List<F64>> = [[100, 100], [100, 100]],
}

// With no changes, a layer has the same steps as the square pit's wall.
pub data LayerDraft {
  name: Text = "clay",
  base: F64,
  step_height: F64 = 10,
  slope_degrees: F64 = 45,
  ledge_width: F64 = 5,
  one_in: F64? = none,
}

LayerDraft is Json

// Returns the site file.
pub fn Draft.text(self) -> Text {
  name: Text = if @name is some(given) { "\"name\": {json.encode(given)}," } else { "" }
  layers: Text = if @layers is some(given) { "\"layers\": {json.encode(given)}," } else { "" }
  """
    \{
      {name}
      "floor": \{"level": {@floor_level}, "outline": {outline_text(@floor)}},
      "wall": \{
        "step_height": {@step_height},
        "slope_degrees": {@slope_degrees},
        "ledge_width": {@ledge_width}
      },
      {layers}
      "road": \{"width": {@road_width}, "one_in": {@one_in}},
      "boundary": \{"margin": {@margin}, "outline": {outline_text(@boundary)}},
      "ground": \{
        "south_west": [{@ground_south_west.x}, {@ground_south_west.y}],
        "spacing": {@ground_spacing},
        "levels": {json.encode(@ground_levels)}
      }
    }
    """
}

fn outline_text(corners: [Point]) -> Text {
  json.encode(corners.map(corner => (corner.x, corner.y)))
}

// Reads the site file as the program does, so this fails if the file is refused.
pub fn Draft.site(self) -> Site { site.parse(@text()) }

// Returns the square pit, on ground that's surveyed out to `reach` from its centre. `level_at`
// takes an easting and a northing.
pub fn surveyed(reach: Int, spacing: Int, level_at: fn(Int, Int) -> F64) -> Draft {
  size = 2 * reach / spacing + 1
  Draft {
    ground_south_west: Point(F64(-reach), F64(-reach)),
    ground_spacing: F64(spacing),
    ground_levels: List.filled_by(size, row => {
      List.filled_by(size, column => level_at(column * spacing - reach, reach - row * spacing))
    }),
  }
}
