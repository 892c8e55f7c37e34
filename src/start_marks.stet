// Rings the starts on the plan, and numbers them as the report does.
import markup
import ./comparison { Comparison }
import ./floor { Floor }
import ./geometry { Point }
import ./labels { Label }
import ./svg { Bounds, View }

const radius = 8.0

// This is the stroke of the class "chosen", which is the thicker of the two rings.
const ring_stroke = 2.0

pub type StartMark { number: Int, centre: Point, is_chosen: Bool }

// The chosen one comes last, to be on top in a crowd.
pub fn all(view: View, floor: Floor, found: Comparison) -> List<StartMark> {
  marks = found.starts.tried.map(start => StartMark {
    number: start.number,
    centre: view.place(floor.point_at(start.place)),
    is_chosen: start.number == found.chosen().start.number,
  })

  marks.sorted_by(mark => mark.is_chosen)
}

fn StartMark.label(self) -> Label { Label.centred(:start_number, "{@number}", @centre) }

// A long number doesn't fit inside its ring.
pub fn StartMark.room(self) -> Bounds {
  across = 2.0 * radius + ring_stroke
  Bounds.centred(@centre, Point(across, across)).joined(@label().room)
}

pub fn StartMark.draw(self) -> Html {
  ring = svg.circle(if @is_chosen { "chosen" } else { "start" }, @centre, radius)
  Html.join([ring, @label().draw()])
}
