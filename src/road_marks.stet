// Marks the road where a section cuts it, with the word "road" above and its level below.
import markup
import ./geometry { Point }
import ./labels { Label, Lettering }
import ./plane { RoadCut }
import ./svg { Bounds, View }
import ./units { fixed_text }

// This is how far each label's middle is from the road's.
const label_offset = Point(0.0, 12.5)

// Every mark gets the same width, which suits a level as long as "1234.5".
const room_width = 46.0

pub fn draw(view: View, cut: RoadCut) -> Html {
  middle = cut.middle()
  Html.join([
    view.polyline("road-cut", cut.points),
    Label.centred(:road_name, "road", view.place(middle) - label_offset).draw(),
    Label.centred(:road_level, fixed_text(middle.y, 1), view.place(middle) + label_offset).draw(),
  ])
}

// Returns the room that takes in both of a mark's labels.
pub fn room(view: View, cut: RoadCut) -> Bounds {
  label_height = max(Lettering.road_name.height(), Lettering.road_level.height())
  Bounds.centred(view.place(cut.middle()), Point(room_width, label_height) + label_offset * 2.0)
}
