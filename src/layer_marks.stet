// Shows the layers on a section: their names, and the bases between them.
import markup
import ./geometry { Point }
import ./labels { Label, Lettering }
import ./layers { Layers }
import ./svg { Bounds, View }
import ./units { metres }
import ./volumes { DugLayer }

// This is apart from the sheets' style, since a site with no layers has no trace of them.
const style: Html = embed "layer_style.html"

const pixels_beside_name = 8.0
const name_height = Lettering.layer_name.height()

// The names keep clear of each other, and of the room that's `reserved` for other words.
pub fn draw(view: View, layers: Layers, shown: [DugLayer], reserved: [Bounds]) -> Html {
  if shown.is_empty() { return "" }
  var marks = style, taken = copy reserved
  for dug in shown[1..] {
    marks.add(view.lines("layer-base", [view.level_line(metres(dug.base))]))
  }

  for dug in shown {
    // A name stands on its base, since the layer's top may be far above the ground. If the layer is
    // too thin for that, it's centred on it.
    base = view.place(Point(0.0, metres(dug.base))).y
    thickness = metres(dug.top - dug.base) * view.scale
    middle = base - min(thickness, name_height) / 2.0
    name = placed_name(layers.all[dug.layer].name, middle, taken)
    marks.add(name.draw())
    taken.push(name.room)
  }

  marks
}

// Finds the leftmost room whose middle is at a height on the sheet. If there's none, it tries a
// line higher.
fn placed_name(words: Str, middle: F64, taken: [Bounds]) -> Label {
  left = svg.left_edge + pixels_beside_name
  name_at = Label.from_top_left(:layer_name, words, _)
  var name = name_at(Point(left, middle - name_height / 2.0))
  while taken.first_where(other => other.overlaps(name.room)) is some(in_the_way) {
    top = name.room.low.y
    name = name_at(Point(in_the_way.high.x + pixels_beside_name, top))
    if name.room.high.x > svg.right_edge { name = name_at(Point(left, top - name_height)) }
  }

  name
}
