// Words that others have to keep clear of. A label's place and its room are worked out together, so
// one can't move without the other. Points here are pixels.
import markup
import unicode
import ./geometry { Point }
import ./svg { Bounds }

// `font_size` has to be that of the classes in style.html and layer_style.html. `drop` is how far
// the words' baseline is below the middle of their room.
pub table Lettering | class: Str                         | font_size: F64 | drop: F64 {
  floor_level       | "centred halo"                     | 12.0           | 4.0
  ledge_level       | "small centred halo"               | 10.0           | 3.5
  contour_level     | "small centred halo contour-level" | 10.0           | 3.5
  start_number      | "small centred"                    | 10.0           | 3.5
  road_name         | "centred halo"                     | 12.0           | 4.5
  road_level        | "centred"                          | 12.0           | 4.5
  layer_name        | "layer-name halo"                  | 12.0           | 4.0
}

// A digit or a fixed-width letter is this share of the font's size across.
const letter_width = 0.6

// This is the stroke of the class "halo", half of which shows on each side of the words.
const halo_width = 3.0

pub fn Lettering.height(self) -> F64 { @font_size + halo_width }

fn Lettering.span(self, words: Str) -> Point {
  Point(F64(unicode.display_width(words)) * letter_width * @font_size + halo_width, @height())
}

pub type Label { lettering: Lettering, words: Text, anchor: Point, pub readonly room: Bounds }

// This is for a lettering whose class centres its words.
pub fn Label.centred(lettering: Lettering, words: Str, centre: Point) -> Label {
  room = Bounds.centred(centre, lettering.span(words))
  Label { lettering, words, anchor: centre + Point(0.0, lettering.drop), room }
}

// This is for one whose class doesn't.
pub fn Label.from_top_left(lettering: Lettering, words: Str, corner: Point) -> Label {
  room = Bounds { low: corner, high: corner + lettering.span(words) }
  below_baseline = lettering.height() / 2.0 - lettering.drop
  Label { lettering, words, anchor: Point(room.low.x, room.high.y - below_baseline), room }
}

pub fn Label.draw(self) -> Html { svg.label(@lettering.class, @anchor, @words) }
