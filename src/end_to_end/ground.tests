// What the survey may hold: missing readings, high land and older pits.
import server/scenarios
import /src/drafts { Draft, surveyed }
import /src/main { expect_design, expect_refusal }
import /src/sites { close_survey, far_pit, missing_reading, shafts }

test "a missing reading is refused, and isn't taken for a sump" with scenarios {
  expect_refusal(
    missing_reading(each(-9999.0, -32768.0)),
    "the ground level in row 12, column 9 looks like a missing reading",
  )
}

test "of two missing readings, the first in the file is named" with scenarios {
  draft = Draft {
    ..close_survey,
    ground_spacing: 200,
    ground_levels: [[100, 100, 9000], [9999, 100, 100], [100, 100, 100]],
  }

  expect_refusal(draft, "the ground level in row 1, column 3 looks like a missing reading")
}

test "land that's just under 9,000 m is real" with scenarios {
  draft = Draft {
    ..close_survey,
    name: "High land",
    floor_level: 8969.9,
    ground_levels: [[8999.9, 8999.9], [8999.9, 8999.9]],
  }

  expect_design(draft, starts: 1, exit_code: 0, """
    High land

    Start  At                Direction      Road m   Dug m3  Clearance m
        1  E -40.0, N -40.0  anticlockwise     379  524,005        108.0  fits, chosen
        1  E -40.0, N -40.0  clockwise         379  524,005        108.0  fits

    From start 1, the road climbs anticlockwise from 8969.9 m to 8999.9 m in 379 m, never steeper than 1 in 10.
    ACCEPTED: the rim keeps the 20 m margin. It's closest at E -40.0, N -92.0, 108 m inside the boundary.

    Level m            Dug m3
    8989.9 to 8999.9  265,332
    8979.9 to 8989.9  169,063
    8969.9 to 8979.9   89,610
    Total             524,005

    """)
}

test "a road's edge may hang over an older pit" with scenarios {
  expect_design(shafts, starts: 1, exit_code: 0, """
    Square pit

    Start  At                Direction      Road m   Dug m3  Clearance m
        1  E -40.0, N -40.0  anticlockwise     379  513,290        108.0  fits, chosen
        1  E -40.0, N -40.0  clockwise         379  513,290        108.0  fits

    From start 1, the road climbs anticlockwise from 70 m to 100.0 m in 379 m, never steeper than 1 in 10.
    ACCEPTED: the rim keeps the 20 m margin. It's closest at E -40.0, N -92.0, 108 m inside the boundary.

    Level m     Dug m3
    90 to 100  259,537
    80 to 90   165,804
    70 to 80    87,949
    Total      513,290

    """)
}

test "an older pit that's beyond the rim changes no figure" with scenarios {
  expect_design(far_pit, starts: 8, exit_code: 0, """
    Square pit

    Start  At                Direction      Road m   Dug m3  Clearance m
        1  E -40.0, N -40.0  anticlockwise     379  524,005        108.0  fits, chosen
        1  E -40.0, N -40.0  clockwise         379  524,005        108.0  fits
        2  E 0.0, N -40.0    anticlockwise     378  531,091        108.0  fits
        2  E 0.0, N -40.0    clockwise         378  531,091        108.0  fits
        3  E 40.0, N -40.0   anticlockwise     379  524,005        108.0  fits
        3  E 40.0, N -40.0   clockwise         379  524,005        108.0  fits
        4  E 40.0, N 0.0     anticlockwise     378  531,091        108.0  fits
        4  E 40.0, N 0.0     clockwise         378  531,091        108.0  fits
        5  E 40.0, N 40.0    anticlockwise     379  524,005        108.0  fits
        5  E 40.0, N 40.0    clockwise         379  524,005        108.0  fits
        6  E 0.0, N 40.0     anticlockwise     378  531,091        108.0  fits
        6  E 0.0, N 40.0     clockwise         378  531,091        108.0  fits
        7  E -40.0, N 40.0   anticlockwise     379  524,005        108.0  fits
        7  E -40.0, N 40.0   clockwise         379  524,005        108.0  fits
        8  E -40.0, N 0.0    anticlockwise     378  531,091        108.0  fits
        8  E -40.0, N 0.0    clockwise         378  531,091        108.0  fits

    From start 1, the road climbs anticlockwise from 70 m to 100.0 m in 379 m, never steeper than 1 in 10.
    ACCEPTED: the rim keeps the 20 m margin. It's closest at E -40.0, N -92.0, 108 m inside the boundary.

    Level m     Dug m3
    90 to 100  265,332
    80 to 90   169,063
    70 to 80    89,610
    Total      524,005

    """)
}

test "a start that's over a shaft is left out, and named" with scenarios {
  shaft = surveyed(reach: 200, spacing: 20, (east, north) => {
    if (east, north) == (40, 0) { 50 } else { 100 }
  })

  draft = Draft { ..shaft, name: "Start over a shaft" }
  expect_design(draft, starts: 8, exit_code: 0, """
    Start over a shaft

    Start  At                Direction      Road m   Dug m3  Clearance m
        1  E -40.0, N -40.0  anticlockwise     379  505,345        108.0  fits
        1  E -40.0, N -40.0  clockwise         379  505,341        108.0  fits, chosen
        2  E 0.0, N -40.0    anticlockwise     378  512,385        108.0  fits
        2  E 0.0, N -40.0    clockwise         378  512,433        108.0  fits
        3  E 40.0, N -40.0   anticlockwise      40  439,148        108.0  dead end
        3  E 40.0, N -40.0   clockwise         379  505,341        108.0  fits
        5  E 40.0, N 40.0    anticlockwise     379  505,341        108.0  fits
        5  E 40.0, N 40.0    clockwise          40  439,148        108.0  dead end
        6  E 0.0, N 40.0     anticlockwise     378  512,433        108.0  fits
        6  E 0.0, N 40.0     clockwise         378  512,385        108.0  fits
        7  E -40.0, N 40.0   anticlockwise     379  505,341        108.0  fits
        7  E -40.0, N 40.0   clockwise         379  505,345        108.0  fits
        8  E -40.0, N 0.0    anticlockwise     378  512,430        108.0  fits
        8  E -40.0, N 0.0    clockwise         378  512,430        108.0  fits
    Starts left out, where the floor's edge isn't below the ground: 4

    From start 1, the road climbs clockwise from 70 m to 100.0 m in 379 m, never steeper than 1 in 10.
    ACCEPTED: the rim keeps the 20 m margin. It's closest at E -92.0, N -40.0, 108 m inside the boundary.

    Level m     Dug m3
    90 to 100  254,292
    80 to 90   163,551
    70 to 80    87,498
    Total      505,341

    """)
}
