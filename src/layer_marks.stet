// Shows the layers on a section: their names, and the bases between them.
import markup
import ./geometry { Point }
import ./layers { Layers }
import ./svg { Bounds, View, label }
import ./units { metres }
import ./volumes { DugLayer }

// This is apart from the sheets' style, since a site with no layers has no trace of them.
const style: Html = embed "layer_style.html"

const pixels_beside_name = 8.0

// The names keep clear of each other, and of the room that's `reserved` for other words.
pub fn draw(view: View, layers: Layers, shown: [DugLayer], reserved: [Bounds]) -> Html {
  if shown.is_empty() { return "" }
  var marks = style, taken = copy reserved
  for dug in shown[1..] {
    marks.add(view.lines("layer-base", [view.level_line(metres(dug.base))]))
  }

  for dug in shown {
    name = layers.all[dug.layer].name
    span = svg.text_span(name, 12.0)

    // A name stands on its base, since the layer's top may be far above the ground. If the layer is
    // too thin for that, it's centred on it.
    base = view.place(Point(0.0, metres(dug.base))).y
    thickness = metres(dug.top - dug.base) * view.scale
    room = free_room(base - min(thickness, span.y) / 2.0, span, taken)
    marks.add(label("layer-name halo", Point(room.low.x, room.high.y - 3.5), name))
    taken.push(room)
  }

  marks
}

// Finds the leftmost room at a height on the sheet. If there's none, it tries a line higher.
fn free_room(height: F64, span: Point, taken: [Bounds]) -> Bounds {
  left = svg.left_edge + pixels_beside_name
  var low = Point(left, height - span.y / 2.0)
  loop {
    room = Bounds { low, high: low + span }
    in_the_way = taken.first_where(other => other.overlaps(room)) else return room
    low.x = in_the_way.high.x + pixels_beside_name
    if low.x + span.x > svg.right_edge { low = Point(left, low.y - span.y) }
  }
}
