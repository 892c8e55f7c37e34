// Sites whose ground is in layers.
import server/scenarios
import /src/drafts { Draft, LayerDraft }
import /src/geometry { Point }
import /src/main { expect_design, expect_refusal }
import /src/shapes { polygon }
import /src/sites { clay, overburden }

// An uneven floor, with 60 degree faces in the bedrock.
const granite = Draft {
  floor: polygon([(-40, -40), (50, -40), (45, 35), (-40, 40)]),
  slope_degrees: 60,
  boundary: polygon([(-200, -190), (210, -230), (240, 220), (-230, 200)]),
  ground_south_west: Point(-400, -400),
  ground_spacing: 800,
}

const weak_top = LayerDraft { ..overburden, base: 90, step_height: 5, ledge_width: 4 }

test "weak ground at the top has its own steps, and its own row" with scenarios {
  draft = Draft { ..granite, name: "Weak top", layers: [weak_top] }
  expect_design(draft, starts: 1, exit_code: 0, """
    Weak top

    Start  At                Direction      Road m   Dug m3  Clearance m
        1  E -40.0, N -40.0  anticlockwise     392  491,999        110.0  fits, chosen
        1  E -40.0, N -40.0  clockwise         393  492,786        113.0  fits

    From start 1, the road climbs anticlockwise from 70 m to 100.0 m in 392 m, never steeper than 1 in 10.
    ACCEPTED: the rim keeps the 20 m margin. It's closest at E -44.5, N -94.6, 110.018 m inside the boundary.

    Level m     Dug m3
    95 to 100  151,122
    90 to 95   109,399
    80 to 90   145,644
    70 to 80    85,834
    Total      491,999

    Layer       Level m    Overall deg   Dug m3
    overburden  90 to 100         21.6  260,521
    bedrock     70 to 90          42.9  231,478

    """)
}

test "a pit is judged on its layered rim" with scenarios {
  draft = Draft {
    ..granite,
    name: "Weak top, tight line",
    layers: [weak_top],
    boundary: polygon([(-112, -104), (118, -112), (124, 108), (-104, 114)]),
  }

  expect_design(draft, starts: 2, exit_code: 1, """
    Weak top, tight line

    Start  At                Direction      Road m   Dug m3  Clearance m
        1  E -40.0, N -40.0  anticlockwise     392  491,999         11.6  rejected
        1  E -40.0, N -40.0  clockwise         393  492,786         11.8  rejected, drawn
        2  E 45.0, N 35.0    anticlockwise     402  512,056         11.5  rejected
        2  E 45.0, N 35.0    clockwise         394  495,311         11.5  rejected

    From start 1, the road climbs clockwise from 70 m to 100.0 m in 393 m, never steeper than 1 in 10.
    REJECTED: the rim crosses the 20 m margin. It's worst at E -94.8, N 41.9, 11.803 m inside the boundary.

    Level m     Dug m3
    95 to 100  151,498
    90 to 95   109,548
    80 to 90   145,750
    70 to 80    85,990
    Total      492,786

    Layer       Level m    Overall deg   Dug m3
    overburden  90 to 100         21.6  261,046
    bedrock     70 to 90          42.9  231,740

    """)
}

test "each base cuts the step below it short" with scenarios {
  draft = Draft {
    ..granite,
    name: "Three layers on a slope",
    layers: [overburden, clay],
    ground_levels: [[135, 115], [90, 72]],
  }

  expect_design(draft, starts: 2, exit_code: 0, """
    Three layers on a slope

    Start  At                Direction      Road m   Dug m3  Clearance m
        1  E -40.0, N -40.0  anticlockwise     478  757,199         69.0  fits, chosen
        1  E -40.0, N -40.0  clockwise         386  760,094         69.0  fits
        2  E 45.0, N 35.0    anticlockwise     463  779,363         69.0  fits
        2  E 45.0, N 35.0    clockwise         524  761,594         69.0  fits

    From start 1, the road climbs anticlockwise from 70 m to 102.6 m in 478 m, never steeper than 1 in 10.
    ACCEPTED: the rim keeps the 20 m margin. It's closest at E -47.9, N 138.6, 69.096 m inside the boundary.

    Level m          Dug m3
    109.5 to 113.5    4,736
    105.5 to 109.5   39,837
    101.5 to 105.5   91,809
    97.5 to 101.5   135,104
    92 to 97.5      175,719
    84 to 92        170,698
    80 to 84         53,462
    70 to 80         85,834
    Total           757,199

    Layer       Level m        Overall deg   Dug m3
    overburden  97.5 to 113.5         21.9  271,486
    clay        84 to 97.5            24.5  346,417
    bedrock     70 to 84              42.9  139,296

    """)
}

test "the road eases in wet clay, and is never steeper than its own limit" with scenarios {
  draft = Draft {
    ..granite,
    name: "Wet clay",
    layers: [
      LayerDraft { name: "wet clay", base: 80, slope_degrees: 60, one_in: 15 },
      LayerDraft { name: "stent", base: 90, slope_degrees: 60, one_in: 6 },
    ],
  }

  expect_design(draft, starts: 1, exit_code: 0, """
    Wet clay

    Start  At                Direction      Road m   Dug m3  Clearance m
        1  E -40.0, N -40.0  anticlockwise     427  456,791        125.5  fits, chosen
        1  E -40.0, N -40.0  clockwise         429  457,853        124.3  fits

    From start 1, the road climbs anticlockwise from 70 m to 100.0 m in 427 m, never steeper than 1 in 10.
    ACCEPTED: the rim keeps the 20 m margin. It's closest at E -42.9, N -79.2, 125.564 m inside the boundary.

    Level m     Dug m3
    90 to 100  222,016
    80 to 90   148,941
    70 to 80    85,834
    Total      456,791

    Layer     Level m    Overall deg   Dug m3
    stent     90 to 100         42.9  222,016
    wet clay  80 to 90          42.9  148,941
    bedrock   70 to 80          42.9   85,834

    """)
}

test "layers below the floor or above the ground change nothing" with scenarios {
  draft = Draft {
    ..granite,
    name: "Floor in the clay",
    layers: [
      LayerDraft {
        name: "stent",
        base: 40,
        step_height: 15,
        slope_degrees: 70,
        ledge_width: 9,
        one_in: 20,
      },
      LayerDraft { ..clay, base: 65, ledge_width: 6 },
      LayerDraft { ..overburden, base: 120, ledge_width: 12, one_in: 20 },
    ],
  }

  expect_design(draft, starts: 1, exit_code: 0, """
    Floor in the clay

    Start  At                Direction      Road m   Dug m3  Clearance m
        1  E -40.0, N -40.0  anticlockwise     402  650,580         99.1  fits, chosen
        1  E -40.0, N -40.0  clockwise         405  652,404        102.1  fits

    From start 1, the road climbs anticlockwise from 70 m to 100.0 m in 402 m, never steeper than 1 in 10.
    ACCEPTED: the rim keeps the 20 m margin. It's closest at E -45.6, N -105.5, 99.133 m inside the boundary.

    Level m     Dug m3
    94 to 102  224,430
    86 to 94   215,670
    78 to 86   137,357
    70 to 78    73,123
    Total      650,580

    Layer  Level m    Overall deg   Dug m3
    clay   70 to 102         27.2  650,580

    """)
}

test "an empty list of layers has no table" with scenarios {
  draft = Draft { ..granite, name: "No layers", layers: [] }
  expect_design(draft, starts: 1, exit_code: 0, """
    No layers

    Start  At                Direction      Road m   Dug m3  Clearance m
        1  E -40.0, N -40.0  anticlockwise     378  446,055        125.5  fits, chosen
        1  E -40.0, N -40.0  clockwise         379  446,624        128.6  fits

    From start 1, the road climbs anticlockwise from 70 m to 100.0 m in 378 m, never steeper than 1 in 10.
    ACCEPTED: the rim keeps the 20 m margin. It's closest at E -42.9, N -79.2, 125.564 m inside the boundary.

    Level m     Dug m3
    90 to 100  214,577
    80 to 90   145,644
    70 to 80    85,834
    Total      446,055

    """)
}

test "two bases in the same millimetre are refused" with scenarios {
  draft = Draft {
    ..granite,
    name: "Same base",
    layers: [
      LayerDraft { ..clay, base: 84.5 },
      LayerDraft { ..overburden, base: 95 },
      LayerDraft { name: "stent", base: 84.5004, slope_degrees: 50 },
    ],
  }

  expect_refusal(draft, "two layers have their base at 84.5 m")
}

test "a layer's slope has the wall's range" with scenarios {
  peat = LayerDraft { name: "peat", base: 95, step_height: 2, slope_degrees: 4, ledge_width: 3 }
  draft = Draft { ..granite, layers: [peat] }
  expect_refusal(draft, `"layers[0].slope_degrees": must be from 5 to 90 degrees`)
}
