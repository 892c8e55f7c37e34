// Floors and walls of different shapes.
import server/scenarios { run_command }
import /src/drafts { Draft }
import /src/geometry { Point }
import /src/main { expect_design, expect_refusal, with_site }
import /src/shapes { polygon, square }
import /src/sites { close_survey, deep_short_steps, sheer_wall }

test "a square floor is the same with 40 corners on each side" with scenarios {
  sides = geometry.edges(square(40))
  floor =
    sides.flat_map(side => List.filled_by(40, i => side.from + side.direction() / 40.0 * F64(i)))
  draft = Draft { ..close_survey, name: "Finely drawn square", floor }
  expect_design(draft, starts: 1, exit_code: 0, """
    Finely drawn square

    Start  At                Direction      Road m   Dug m3  Clearance m
        1  E -40.0, N -40.0  anticlockwise     379  524,005        108.0  fits, chosen
        1  E -40.0, N -40.0  clockwise         379  524,005        108.0  fits

    From start 1, the road climbs anticlockwise from 70 m to 100.0 m in 379 m, never steeper than 1 in 10.
    ACCEPTED: the rim keeps the 20 m margin. It's closest at E -40.0, N -92.0, 108 m inside the boundary.

    Level m     Dug m3
    90 to 100  265,332
    80 to 90   169,063
    70 to 80    89,610
    Total      524,005

    """)
}

// The outline runs clockwise, and ends by repeating its first corner.
test "a floor may be a triangle on the national grid, and a site needn't have a name"
    with scenarios {
  draft = Draft {
    name: none,
    floor_level: 62.5,
    floor: polygon([(198_000, 56_000), (197_980, 56_070), (198_090, 56_030), (198_000, 56_000)]),
    step_height: 12.5,
    slope_degrees: 55,
    ledge_width: 6.5,
    road_width: 15,
    one_in: 12.5,
    margin: 25,
    boundary: polygon([(197_820, 55_830), (197_810, 56_230), (198_260, 56_220), (198_250, 55_840)]),
    ground_south_west: Point(197_700, 55_700),
    ground_levels: [[112, 104], [98, 93]],
  }

  expect_design(draft, starts: 3, exit_code: 0, """
    Open pit

    Start  At                     Direction      Road m   Dug m3  Clearance m
        1  E 198000.0, N 56000.0  anticlockwise     614  687,179         89.3  fits, chosen
        1  E 198000.0, N 56000.0  clockwise         671  704,337         76.8  fits
        2  E 198090.0, N 56030.0  anticlockwise     672  694,275         76.8  fits
        2  E 198090.0, N 56030.0  clockwise         628  748,239         88.8  fits
        3  E 198000.8, N 56062.4  anticlockwise     636  748,047         76.8  fits
        3  E 198000.8, N 56062.4  clockwise         617  697,146         85.0  fits

    From start 1, the road climbs anticlockwise from 62.5 m to 100.4 m in 614 m, never steeper than 1 in 12.5.
    ACCEPTED: the rim keeps the 25 m margin. It's closest at E 198165.4, N 56019.7, 89.326 m inside the boundary.

    Level m        Dug m3
    100 to 112.5   73,083
    87.5 to 100   337,589
    75 to 87.5    196,357
    62.5 to 75     80,150
    Total         687,179

    """)
}

test "a dented floor is refused, with its corner" with scenarios {
  floor: List<Point> = [Point(0, 0), Point(10, 6.667), Point(30, 20), Point(0, 40)]
  expect_refusal(Draft { ..close_survey, floor }, "the floor outline isn't convex at E 10.0, N 6.7")
}

test "a road may make several laps of a sheer wall" with scenarios {
  expect_design(sheer_wall, starts: 1, exit_code: 0, """
    Square pit

    Start  At                Direction      Road m   Dug m3  Clearance m
        1  E -15.0, N -15.0  anticlockwise     598  196,819        156.0  fits, chosen
        1  E -15.0, N -15.0  clockwise         598  196,819        156.0  fits

    From start 1, the road climbs anticlockwise from 50 m to 100.0 m in 598 m, never steeper than 1 in 10.
    ACCEPTED: the rim keeps the 20 m margin. It's closest at E -15.0, N -44.0, 156 m inside the boundary.

    Level m     Dug m3
    75 to 100  143,219
    50 to 75    53,600
    Total      196,819

    """)
}

test "a deep pit of short steps has a row for each" with scenarios {
  expect_design(deep_short_steps, starts: 8, exit_code: 0, """
    Square pit

    Start  At                Direction      Road m     Dug m3  Clearance m
        1  E -40.0, N -40.0  anticlockwise     785  1,477,575         81.1  fits, chosen
        1  E -40.0, N -40.0  clockwise         785  1,477,575         81.1  fits
        2  E 0.0, N -40.0    anticlockwise     792  1,495,903         81.1  fits
        2  E 0.0, N -40.0    clockwise         792  1,495,903         81.1  fits
        3  E 40.0, N -40.0   anticlockwise     785  1,477,575         81.1  fits
        3  E 40.0, N -40.0   clockwise         785  1,477,575         81.1  fits
        4  E 40.0, N 0.0     anticlockwise     792  1,495,903         81.1  fits
        4  E 40.0, N 0.0     clockwise         792  1,495,903         81.1  fits
        5  E 40.0, N 40.0    anticlockwise     785  1,477,575         81.1  fits
        5  E 40.0, N 40.0    clockwise         785  1,477,575         81.1  fits
        6  E 0.0, N 40.0     anticlockwise     792  1,495,903         81.1  fits
        6  E 0.0, N 40.0     clockwise         792  1,495,903         81.1  fits
        7  E -40.0, N 40.0   anticlockwise     785  1,477,575         81.1  fits
        7  E -40.0, N 40.0   clockwise         785  1,477,575         81.1  fits
        8  E -40.0, N 0.0    anticlockwise     792  1,495,903         81.1  fits
        8  E -40.0, N 0.0    clockwise         792  1,495,903         81.1  fits

    From start 1, the road climbs anticlockwise from 40 m to 100.0 m in 785 m, never steeper than 1 in 10.
    ACCEPTED: the rim keeps the 20 m margin. It's closest at E -40.0, N -118.8, 81.162 m inside the boundary.

    Level m       Dug m3
    95 to 100    227,409
    90 to 95     205,595
    85 to 90     184,503
    80 to 85     164,149
    75 to 80     145,032
    70 to 75     126,409
    65 to 70     109,094
    60 to 65      92,366
    55 to 60      76,852
    50 to 55      61,945
    45 to 50      48,431
    40 to 45      35,790
    Total      1,477,575

    """)
}

test "the printed levels add up to the printed total" with scenarios {
  draft = Draft {
    step_height: each(10.0, 3.333),
    ground_levels: each([[100.0, 100.0], [100.0, 100.0]], [[131.7, 99.3], [104.1, 88.8]]),
  }

  with_site(draft, () => {
    (_, some(listed)) = run_command("site.json out --starts 1").stdout.cut_text("Level m")
      else panic("there's no table of levels")

    numbers = listed.lines()[1..].map(line => {
      line.words().last()?.replace(",", "").to_int() else panic("a volume isn't a whole number")
    })

    expect numbers.size >= 4 and numbers[..numbers.size - 1].sum() == numbers.last()
  })
}
