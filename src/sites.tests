// Sites that the tests share.
import ./site { Site }

// A floor 80 m square, which is 30 m below flat ground.
pub const square_pit = `
  {
    "name": "Square",
    "floor": {"level": 70, "outline": [[-40, -40], [40, -40], [40, 40], [-40, 40]]},
    "wall": {"step_height": 10, "slope_degrees": 45, "ledge_width": 5},
    "road": {"width": 12, "one_in": 10},
    "boundary": {"margin": 20, "outline": [[-200, -200], [200, -200], [200, 200], [-200, 200]]},
    "ground": {"south_west": [-300, -300], "spacing": 600, "levels": [[100, 100], [100, 100]]}
  }
  `

// Returns the square pit's file, with some of its text replaced.
pub fn square_text(changes: [(Str, Str)]) -> Text {
  var text: Text = square_pit
  for (from, to) in changes {
    if not text.contains(from) { panic("the text to replace is missing") }
    text = text.replace(from, to)
  }

  text
}

pub fn square_site(changes: [(Str, Str)]) -> Site { site.parse(square_text(changes)) }
