// Floors and walls of different shapes.
import server/scenarios { run_command }
import /src/drafts { Draft }
import /src/main { expect_design, with_site }
import /src/sites { deep_short_steps, sheer_wall }

test "a road may make several laps of a sheer wall" with scenarios {
  expect_design(sheer_wall, starts: 1, exit_code: 0, """
    Square pit

    Start  At                Direction      Road m   Dug m3  Clearance m
        1  E -15.0, N -15.0  anticlockwise     598  196,819        156.0  fits, chosen
        1  E -15.0, N -15.0  clockwise         598  196,819        156.0  fits

    From start 1, the road climbs anticlockwise from 50 m to 100.0 m in 598 m, never steeper than 1 in 10.
    ACCEPTED: the rim keeps the 20 m margin. It's closest at E -15.0, N -44.0, 156 m inside the boundary.

    Level m     Dug m3
    75 to 100  143,219
    50 to 75    53,600
    Total      196,819

    """)
}

test "a deep pit of short steps has a row for each" with scenarios {
  expect_design(deep_short_steps, starts: 8, exit_code: 0, """
    Square pit

    Start  At                Direction      Road m     Dug m3  Clearance m
        1  E -40.0, N -40.0  anticlockwise     785  1,477,575         81.1  fits, chosen
        1  E -40.0, N -40.0  clockwise         785  1,477,575         81.1  fits
        2  E 0.0, N -40.0    anticlockwise     792  1,495,903         81.1  fits
        2  E 0.0, N -40.0    clockwise         792  1,495,903         81.1  fits
        3  E 40.0, N -40.0   anticlockwise     785  1,477,575         81.1  fits
        3  E 40.0, N -40.0   clockwise         785  1,477,575         81.1  fits
        4  E 40.0, N 0.0     anticlockwise     792  1,495,903         81.1  fits
        4  E 40.0, N 0.0     clockwise         792  1,495,903         81.1  fits
        5  E 40.0, N 40.0    anticlockwise     785  1,477,575         81.1  fits
        5  E 40.0, N 40.0    clockwise         785  1,477,575         81.1  fits
        6  E 0.0, N 40.0     anticlockwise     792  1,495,903         81.1  fits
        6  E 0.0, N 40.0     clockwise         792  1,495,903         81.1  fits
        7  E -40.0, N 40.0   anticlockwise     785  1,477,575         81.1  fits
        7  E -40.0, N 40.0   clockwise         785  1,477,575         81.1  fits
        8  E -40.0, N 0.0    anticlockwise     792  1,495,903         81.1  fits
        8  E -40.0, N 0.0    clockwise         792  1,495,903         81.1  fits

    From start 1, the road climbs anticlockwise from 40 m to 100.0 m in 785 m, never steeper than 1 in 10.
    ACCEPTED: the rim keeps the 20 m margin. It's closest at E -40.0, N -118.8, 81.162 m inside the boundary.

    Level m       Dug m3
    95 to 100    227,409
    90 to 95     205,595
    85 to 90     184,503
    80 to 85     164,149
    75 to 80     145,032
    70 to 75     126,409
    65 to 70     109,094
    60 to 65      92,366
    55 to 60      76,852
    50 to 55      61,945
    45 to 50      48,431
    40 to 45      35,790
    Total      1,477,575

    """)
}

test "the printed levels add up to the printed total" with scenarios {
  draft = Draft {
    step_height: each(10.0, 3.333),
    ground_levels: each([[100.0, 100.0], [100.0, 100.0]], [[131.7, 99.3], [104.1, 88.8]]),
  }

  with_site(draft, () => {
    (_, some(listed)) = run_command("site.json out --starts 1").stdout.cut_text("Level m")
      else panic("there's no table of levels")

    numbers = listed.lines()[1..].map(line => {
      line.words().last()?.replace(",", "").to_int() else panic("a volume isn't a whole number")
    })

    expect numbers.size >= 4 and numbers[..numbers.size - 1].sum() == numbers.last()
  })
}
