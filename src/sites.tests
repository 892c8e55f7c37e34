// Sites that the tests share.
import ./floor { Floor, Place }
import ./shapes { Hour, Oval }
import ./site { Site }
import ./spokes { Winding }

// A floor 80 m square, which is 30 m below flat ground.
pub const square_pit = `
  {
    "name": "Square",
    "floor": {"level": 70, "outline": [[-40, -40], [40, -40], [40, 40], [-40, 40]]},
    "wall": {"step_height": 10, "slope_degrees": 45, "ledge_width": 5},
    "road": {"width": 12, "one_in": 10},
    "boundary": {"margin": 20, "outline": [[-200, -200], [200, -200], [200, 200], [-200, 200]]},
    "ground": {"south_west": [-300, -300], "spacing": 600, "levels": [[100, 100], [100, 100]]}
  }
  `

// Returns the square pit's file, with some of its text replaced.
pub fn square_text(changes: [(Str, Str)]) -> Text {
  var text: Text = square_pit
  for (from, to) in changes {
    if not text.contains(from) { panic("the text to replace is missing") }
    text = text.replace(from, to)
  }

  text
}

pub fn square_site(changes: [(Str, Str)]) -> Site { site.parse(square_text(changes)) }

pub type Dimension = Int where 3 <= it <= 25
pub type Ledge = Int where 0 <= it <= 10
pub type Degrees = Int where 30 <= it <= 90
pub type Depth = Int where 1 <= it <= 70

// A recipe for a site on uneven ground, and for a start of its road.
pub data Sketch {
  oval: Oval,
  step_height: Dimension,
  slope: Degrees,
  ledge_width: Ledge,
  road_width: Dimension,
  one_in: Dimension,
  depths: [[Depth; 3]; 3],
  start: Hour,
  winding: Winding,
}

pub fn Sketch.site(self) -> Site {
  levels = @depths.map(row => row.map(depth => 70 + depth))
  square = square_site([
    (`"step_height": 10`, "\"step_height\": {@step_height}"),
    (`"slope_degrees": 45`, "\"slope_degrees\": {@slope}"),
    (`"ledge_width": 5`, "\"ledge_width\": {@ledge_width}"),
    (`"width": 12`, "\"width\": {@road_width}"),
    (`"one_in": 10`, "\"one_in\": {@one_in}"),
    (`"spacing": 600`, `"spacing": 300`),
    ("[[100, 100], [100, 100]]", "{levels}"),
  ])

  Site { ..square, floor: Floor(@oval.corners()) }
}

pub fn Sketch.place(self) -> Place { Floor(@oval.corners()).spaced_places(24)[@start] }
