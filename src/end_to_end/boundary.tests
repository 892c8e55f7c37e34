// The property line, and the margin inside it.
import server/scenarios { read_file, run_command }
import /src/drafts { Draft }
import /src/geometry { Point }
import /src/main { expect_design, expect_refusal, with_site }
import /src/shapes { polygon, rectangle }
import /src/sites { close_survey }

test "a design that crosses the margin is rejected, with the place" with scenarios {
  with_site(Draft { margin: 115 }, () => {
    ran = run_command("site.json out --starts 1")
    expect ran.exit_code == 1 and ran.stdout.count("rejected") == 2
    expect ran.stdout.contains("REJECTED: the rim crosses the 115 m margin.")
    expect ran.stdout.contains("It's worst at E -40.0, N -92.0, 108 m inside the boundary.")
    expect read_file("out/plan.svg") is some(drawing) and drawing.contains("<circle class='breach'")
  })
}

test "a rim that just meets the margin is accepted" with scenarios {
  draft = Draft { ..close_survey, name: "Margin just met", margin: 108 }
  expect_design(draft, starts: 1, exit_code: 0, """
    Margin just met

    Start  At                Direction      Road m   Dug m3  Clearance m
        1  E -40.0, N -40.0  anticlockwise     379  524,005        108.0  fits, chosen
        1  E -40.0, N -40.0  clockwise         379  524,005        108.0  fits

    From start 1, the road climbs anticlockwise from 70 m to 100.0 m in 379 m, never steeper than 1 in 10.
    ACCEPTED: the rim keeps the 108 m margin. It's closest at E -40.0, N -92.0, 108 m inside the boundary.

    Level m     Dug m3
    90 to 100  265,332
    80 to 90   169,063
    70 to 80    89,610
    Total      524,005

    """)
}

test "a rim that's over the line has a negative clearance" with scenarios {
  boundary = rectangle((-200, -75), (200, 200))
  draft = Draft { ..close_survey, name: "Over the line", boundary }
  expect_design(draft, starts: 1, exit_code: 1, """
    Over the line

    Start  At                Direction      Road m   Dug m3  Clearance m
        1  E -40.0, N -40.0  anticlockwise     379  524,005        -17.0  rejected, drawn
        1  E -40.0, N -40.0  clockwise         379  524,005        -17.0  rejected

    From start 1, the road climbs anticlockwise from 70 m to 100.0 m in 379 m, never steeper than 1 in 10.
    REJECTED: the rim crosses the 20 m margin. It's worst at E -40.0, N -92.0, 17 m outside the boundary.

    Level m     Dug m3
    90 to 100  265,332
    80 to 90   169,063
    70 to 80    89,610
    Total      524,005

    """)
}

// The property has a notch from the east, whose tip is by the middle of its northern side.
fn notched_square(tip: F64) -> Draft {
  Draft {
    ..close_survey,
    boundary: polygon([(-200, -200), (200, -200), (200, 150)])
      + [Point(0, tip), Point(200, 160), Point(200, 199.6), Point(-200, 200)],
  }
}

test "a corner of the boundary may be on another side" with scenarios {
  expect_design(notched_square(199.8), starts: 1, exit_code: 0, """
    Square pit

    Start  At                Direction      Road m   Dug m3  Clearance m
        1  E -40.0, N -40.0  anticlockwise     379  524,005         93.4  fits, chosen
        1  E -40.0, N -40.0  clockwise         379  524,005         93.4  fits

    From start 1, the road climbs anticlockwise from 70 m to 100.0 m in 379 m, never steeper than 1 in 10.
    ACCEPTED: the rim keeps the 20 m margin. It's closest at E 52.6, N 90.5, 93.4 m inside the boundary.

    Level m     Dug m3
    90 to 100  265,332
    80 to 90   169,063
    70 to 80    89,610
    Total      524,005

    """)
}

test "a corner of the boundary that's 2 mm across another side is refused" with scenarios {
  expect_refusal(notched_square(199.802), "the boundary crosses itself at E 0.0, N 199.8")
}
