// Places and levels that would round to minus zero.
import server/scenarios { run_command }
import /src/drafts { Draft }
import /src/geometry { Point }
import /src/main { expect_design, saved_drawings, with_site }
import /src/sheets { Sheet }
import /src/sites { close_survey }
import /src/units { Millimetres, metres }

test "places and levels that are just under zero are shown with no minus sign" with scenarios {
  draft = Draft {
    ..close_survey,
    name: "Near zero",
    floor_level: -30,
    floor: [Point(-0.02, -0.04), Point(80, -0.04), Point(80, 70), Point(-0.02, 70)],
    ground_levels: [[-0.03, -0.03], [-0.03, -0.03]],
  }

  expect_design(draft, starts: 1, exit_code: 0, """
    Near zero

    Start  At            Direction      Road m   Dug m3  Clearance m
        1  E 0.0, N 0.0  anticlockwise     378  487,756         68.0  fits, chosen
        1  E 0.0, N 0.0  clockwise         378  488,608         68.0  fits

    From start 1, the road climbs anticlockwise from -30 m to 0.0 m in 378 m, never steeper than 1 in 10.
    ACCEPTED: the rim keeps the 20 m margin. It's closest at E 132.0, N 0.0, 68.03 m inside the boundary.

    Level m      Dug m3
    -10 to 0    249,841
    -20 to -10  157,285
    -30 to -20   80,630
    Total       487,756

    """)
}

fn minus_zeros(text: Str) -> List<Str> {
  text.words().filter(
    word => word.starts_with("-") and word.trim_chars(",").trim_chars(".").to_float() == 0.0
  )
}

type NearZero = Millimetres where -60 <= it <= 60

// The floor's first corner is near the origin, and a section cuts the road on a ledge near level 0.
test "on any site near zero, no report, message or label shows minus zero" (
  east: NearZero,
  north: NearZero,
  level: NearZero,
  is_buried: Bool,
) with scenarios {
  land = if is_buried { 1.0 } else { -5.0 }
  draft = Draft {
    floor_level: metres(level) - 2.0,
    floor: [Point(metres(east), metres(north)), Point(80, 0), Point(80, 80), Point(0, 80)],
    step_height: 2,
    ground_levels: [[land, land], [land, land]],
  }

  with_site(draft, () => {
    ran = run_command("site.json out --starts 1")
    expect ran.exit_code == if is_buried { 0 } else { 2 }
    var shown: List<Text> = [ran.stdout, ran.stderr]
    if is_buried {
      for drawing in saved_drawings("out") { shown += Sheet(drawing).marks.map(mark => mark.words) }
    }

    expect minus_zeros(shown.join(" ")) == []
  })
}
