// Roads that stop in a hollow or start in the air.
import server/scenarios
import /src/drafts { Draft }
import /src/main { expect_design }
import /src/shapes { rectangle }
import /src/sites { brink, close_survey, deepening, dip, spur, sump, wide_floor }

test "a road that stops in a sump is passed over for the best that gets out" with scenarios {
  draft = Draft { ..sump, name: "Sump" }
  expect_design(draft, starts: 2, exit_code: 0, """
    Sump

    Start  At                Direction      Road m   Dug m3  Clearance m
        1  E -40.0, N -40.0  anticlockwise      40  439,405        108.0  dead end
        1  E -40.0, N -40.0  clockwise         379  505,750        108.0  fits
        2  E 40.0, N 40.0    anticlockwise     379  505,752        108.0  fits
        2  E 40.0, N 40.0    clockwise         379  505,642        108.0  fits, chosen

    From start 2, the road climbs clockwise from 70 m to 100.0 m in 379 m, never steeper than 1 in 10.
    ACCEPTED: the rim keeps the 20 m margin. It's closest at E 92.0, N 40.0, 108 m inside the boundary.

    Level m     Dug m3
    90 to 100  251,153
    80 to 90   165,002
    70 to 80    89,487
    Total      505,642

    """)
}

test "a deepening whose roads all stop under the new wall is rejected" with scenarios {
  draft = Draft { ..deepening, name: "Old floor" }
  expect_design(draft, starts: 1, exit_code: 1, """
    Old floor

    Start  At                Direction      Road m   Dug m3  Clearance m
        1  E -40.0, N -40.0  anticlockwise     379  988,582         48.0  dead end, drawn
        1  E -40.0, N -40.0  clockwise         379  988,582         48.0  dead end

    From start 1, the road climbs anticlockwise from 70 m to 100.0 m in 379 m, never steeper than 1 in 10.
    REJECTED: the road is a dead end at E -86.0, N 32.9.

    Level m      Dug m3
    130 to 140  214,002
    120 to 130  140,769
    110 to 120   77,416
    100 to 110   32,390
    90 to 100   265,332
    80 to 90    169,063
    70 to 80     89,610
    Total       988,582

    """)
}

test "a near miss with a way on is drawn before a dead end that keeps the margin" with scenarios {
  near_line = Draft {
    ..sump,
    name: "Sump near the line",
    boundary: rectangle((-200, -200), (105, 200)),
  }

  expect_design(near_line, starts: 1, exit_code: 1, """
    Sump near the line

    Start  At                Direction      Road m   Dug m3  Clearance m
        1  E -40.0, N -40.0  anticlockwise      40  439,405         25.0  dead end
        1  E -40.0, N -40.0  clockwise         379  505,750         13.0  rejected, drawn

    From start 1, the road climbs clockwise from 70 m to 100.0 m in 379 m, never steeper than 1 in 10.
    REJECTED: the rim crosses the 20 m margin. It's worst at E 92.0, N 40.0, 13 m inside the boundary.

    Level m     Dug m3
    90 to 100  251,157
    80 to 90   165,106
    70 to 80    89,487
    Total      505,750

    """)
}

test "a dead end that also crosses the margin has the margin's verdict" with scenarios {
  too_wide = Draft { ..deepening, name: "Old floor, wide margin", margin: 60 }
  expect_design(too_wide, starts: 1, exit_code: 1, """
    Old floor, wide margin

    Start  At                Direction      Road m   Dug m3  Clearance m
        1  E -40.0, N -40.0  anticlockwise     379  988,582         48.0  dead end, drawn
        1  E -40.0, N -40.0  clockwise         379  988,582         48.0  dead end

    From start 1, the road climbs anticlockwise from 70 m to 100.0 m in 379 m, never steeper than 1 in 10.
    REJECTED: the rim crosses the 60 m margin. It's worst at E -40.0, N -152.0, 48 m inside the boundary.

    Level m      Dug m3
    130 to 140  214,002
    120 to 130  140,769
    110 to 120   77,416
    100 to 110   32,390
    90 to 100   265,332
    80 to 90    169,063
    70 to 80     89,610
    Total       988,582

    """)
}

test "a road may end in a dip that's just as deep as it can climb in 50 m" with scenarios {
  draft = Draft { ..dip(land: 95.0), name: "Shallow hollow" }
  expect_design(draft, starts: 1, exit_code: 0, """
    Shallow hollow

    Start  At                Direction      Road m   Dug m3  Clearance m
        1  E -40.0, N -40.0  anticlockwise     255  377,026        113.0  fits, chosen
        1  E -40.0, N -40.0  clockwise         321  377,343        113.0  fits

    From start 1, the road climbs anticlockwise from 70 m to 90.0 m in 255 m, never steeper than 1 in 10.
    ACCEPTED: the rim keeps the 20 m margin. It's closest at E -40.0, N -87.0, 113 m inside the boundary.

    Level m     Dug m3
    90 to 100  118,355
    80 to 90   169,061
    70 to 80    89,610
    Total      377,026

    """)
}

test "a dip that's a millimetre deeper is a dead end" with scenarios {
  draft = Draft { ..dip(land: 95.001), name: "Deeper hollow" }
  expect_design(draft, starts: 1, exit_code: 0, """
    Deeper hollow

    Start  At                Direction      Road m   Dug m3  Clearance m
        1  E -40.0, N -40.0  anticlockwise     255  377,051        112.9  dead end
        1  E -40.0, N -40.0  clockwise         321  377,368        112.9  fits, chosen

    From start 1, the road climbs clockwise from 70 m to 95.0 m in 321 m, never steeper than 1 in 10.
    ACCEPTED: the rim keeps the 20 m margin. It's closest at E -87.0, N -40.0, 112.999 m inside the boundary.

    Level m     Dug m3
    90 to 100  119,023
    80 to 90   168,735
    70 to 80    89,610
    Total      377,368

    """)
}

test "a road may end on the floor of a wide older pit" with scenarios {
  draft = Draft { ..wide_floor, name: "Wide old floor" }
  expect_design(draft, starts: 1, exit_code: 0, """
    Wide old floor

    Start  At                Direction      Road m   Dug m3  Clearance m
        1  E -40.0, N -40.0  anticlockwise     379  524,005        108.0  fits, chosen
        1  E -40.0, N -40.0  clockwise         379  524,005        108.0  fits

    From start 1, the road climbs anticlockwise from 70 m to 100.0 m in 379 m, never steeper than 1 in 10.
    ACCEPTED: the rim keeps the 20 m margin. It's closest at E -40.0, N -92.0, 108 m inside the boundary.

    Level m     Dug m3
    90 to 100  265,332
    80 to 90   169,063
    70 to 80    89,610
    Total      524,005

    """)
}

test "a road that starts in the air is passed over for one that reaches the land" with scenarios {
  draft = Draft { ..brink, name: "Brink" }
  expect_design(draft, starts: 1, exit_code: 0, """
    Brink

    Start  At                Direction      Road m   Dug m3  Clearance m
        1  E -40.0, N -40.0  anticlockwise       0  387,619        120.0  dead end
        1  E -40.0, N -40.0  clockwise         379  464,826        108.0  fits, chosen

    From start 1, the road climbs clockwise from 70 m to 100.0 m in 379 m, never steeper than 1 in 10.
    ACCEPTED: the rim keeps the 20 m margin. It's closest at E -92.0, N -20.0, 108 m inside the boundary.

    Level m     Dug m3
    90 to 100  225,306
    80 to 90   152,270
    70 to 80    87,250
    Total      464,826

    """)
}

// The land falls evenly from the north side of the property to the south side.
fn hillside(north: F64, south: F64) -> Draft {
  Draft { ..close_survey, ground_levels: [[north, north], [south, south]] }
}

test "a floor may open onto a hillside that's just 1 m below the road's start" with scenarios {
  draft = Draft { ..hillside(north: 130.5, south: 30.5), name: "Hillside" }
  expect_design(draft, starts: 1, exit_code: 0, """
    Hillside

    Start  At                Direction      Road m   Dug m3  Clearance m
        1  E -40.0, N -40.0  anticlockwise       0  129,640        112.6  fits, chosen
        1  E -40.0, N -40.0  clockwise         234  181,265         96.6  fits

    From start 1, the road climbs anticlockwise from 70 m to 70.0 m in 0 m, never steeper than 1 in 10.
    ACCEPTED: the rim keeps the 20 m margin. It's closest at E 40.0, N 87.3, 112.667 m inside the boundary.

    Level m      Dug m3
    100 to 110      867
    90 to 100    21,005
    80 to 90     48,145
    70 to 80     59,623
    Total       129,640

    """)
}

test "a hillside that's a millimetre lower makes a dead end" with scenarios {
  lower = Draft { ..hillside(north: 130.499, south: 30.499), name: "Lower hillside" }
  expect_design(lower, starts: 1, exit_code: 0, """
    Lower hillside

    Start  At                Direction      Road m   Dug m3  Clearance m
        1  E -40.0, N -40.0  anticlockwise       0  129,625        112.6  dead end
        1  E -40.0, N -40.0  clockwise         234  181,246         96.6  fits, chosen

    From start 1, the road climbs clockwise from 70 m to 88.2 m in 234 m, never steeper than 1 in 10.
    ACCEPTED: the rim keeps the 20 m margin. It's closest at E -40.0, N 103.3, 96.668 m inside the boundary.

    Level m      Dug m3
    100 to 110    7,734
    90 to 100    41,362
    80 to 90     66,741
    70 to 80     65,409
    Total       181,246

    """)
}

test "a design whose roads all start in the air is rejected" with scenarios {
  draft = Draft { ..spur, name: "Spur" }
  expect_design(draft, starts: 1, exit_code: 1, """
    Spur

    Start  At                Direction      Road m   Dug m3  Clearance m
        1  E -40.0, N -40.0  anticlockwise       0  563,296        130.7  dead end, drawn
        1  E -40.0, N -40.0  clockwise           0  563,296        130.7  dead end

    From start 1, the road climbs anticlockwise from 70 m to 70.0 m in 0 m, never steeper than 1 in 10.
    REJECTED: the road is a dead end at E -40.0, N -46.0.

    Level m      Dug m3
    160 to 170    3,844
    150 to 160   14,666
    140 to 150   28,420
    130 to 140   42,547
    120 to 130   56,259
    110 to 120   69,498
    100 to 110   82,208
    90 to 100    93,201
    80 to 90     96,450
    70 to 80     76,203
    Total       563,296

    """)
}
