// The report with --round.
import server/scenarios { run_command }
import /src/drafts { Draft, LayerDraft }
import /src/main { expect_nothing_saved, expect_report, saved_drawings, with_site }
import /src/shapes { square }
import /src/sites { clay, close_survey, overburden }

const sloping = Draft { ..close_survey, ground_levels: [[115, 105], [100, 95]] }

const wet_clay = LayerDraft { ..clay, one_in: 15 }

// The exit code and the drawings have to be those of a run without the option.
fn expect_rounded(draft: Draft, starts: Int, unit: Int, exit_code: u8, report: Str) {
  with_site(draft, () => {
    expect_report("--starts {starts} --round {unit}", exit_code, report)
    expect run_command("site.json plain --starts {starts}").exit_code == exit_code
    expect saved_drawings("out") == saved_drawings("plain")
  })
}

test "volumes are shown in round figures, and the report says so" with scenarios {
  expect_rounded(close_survey, starts: 2, unit: 1000, exit_code: 0, """
    Square pit

    Start  At                Direction      Road m   Dug m3  Clearance m
        1  E -40.0, N -40.0  anticlockwise     379  524,000        108.0  fits, chosen
        1  E -40.0, N -40.0  clockwise         379  524,000        108.0  fits
        2  E 40.0, N 40.0    anticlockwise     379  524,000        108.0  fits
        2  E 40.0, N 40.0    clockwise         379  524,000        108.0  fits

    From start 1, the road climbs anticlockwise from 70 m to 100.0 m in 379 m, never steeper than 1 in 10.
    ACCEPTED: the rim keeps the 20 m margin. It's closest at E -40.0, N -92.0, 108 m inside the boundary.

    Level m     Dug m3
    90 to 100  265,000
    80 to 90   169,000
    70 to 80    90,000
    Total      524,000

    Volumes are rounded to multiples of 1,000 m3.

    """)
}

test "a volume that's halfway between two figures goes up" with scenarios {
  expect_rounded(sloping, starts: 2, unit: 10, exit_code: 0, """
    Square pit

    Start  At                Direction      Road m   Dug m3  Clearance m
        1  E -40.0, N -40.0  anticlockwise     442  659,030         95.0  fits
        1  E -40.0, N -40.0  clockwise         403  660,760         95.0  fits
        2  E 40.0, N 40.0    anticlockwise     417  659,230         95.0  fits
        2  E 40.0, N 40.0    clockwise         455  658,060         95.0  fits, chosen

    From start 2, the road climbs clockwise from 70 m to 105.9 m in 455 m, never steeper than 1 in 10.
    ACCEPTED: the rim keeps the 20 m margin. It's closest at E -41.1, N 104.9, 95.075 m inside the boundary.

    Level m      Dug m3
    100 to 110  134,060
    90 to 100   265,330
    80 to 90    169,060
    70 to 80     89,610
    Total       658,060

    Volumes are rounded to multiples of 10 m3.

    """)
}

test "starts that show the same figure are still compared unrounded" with scenarios {
  expect_rounded(sloping, starts: 2, unit: 10000, exit_code: 0, """
    Square pit

    Start  At                Direction      Road m   Dug m3  Clearance m
        1  E -40.0, N -40.0  anticlockwise     442  660,000         95.0  fits
        1  E -40.0, N -40.0  clockwise         403  660,000         95.0  fits
        2  E 40.0, N 40.0    anticlockwise     417  660,000         95.0  fits
        2  E 40.0, N 40.0    clockwise         455  660,000         95.0  fits, chosen

    From start 2, the road climbs clockwise from 70 m to 105.9 m in 455 m, never steeper than 1 in 10.
    ACCEPTED: the rim keeps the 20 m margin. It's closest at E -41.1, N 104.9, 95.075 m inside the boundary.

    Level m      Dug m3
    100 to 110  130,000
    90 to 100   270,000
    80 to 90    170,000
    70 to 80     90,000
    Total       660,000

    Volumes are rounded to multiples of 10,000 m3.

    """)
}

test "a rejected design is rounded, and a level that comes to nothing keeps its row"
    with scenarios {
  draft = Draft { ..sloping, layers: [overburden, wet_clay], margin: 80 }
  expect_rounded(draft, starts: 2, unit: 250, exit_code: 1, """
    Square pit

    Start  At                Direction      Road m   Dug m3  Clearance m
        1  E -40.0, N -40.0  anticlockwise     540  865,250         61.5  rejected
        1  E -40.0, N -40.0  clockwise         562  865,250         61.5  rejected, drawn
        2  E 40.0, N 40.0    anticlockwise     616  867,750         52.8  rejected
        2  E 40.0, N 40.0    clockwise         560  866,500         61.5  rejected

    From start 1, the road climbs clockwise from 70 m to 103.7 m in 562 m, never steeper than 1 in 10.
    REJECTED: the rim crosses the 80 m margin. It's worst at E -61.8, N 138.5, 61.51 m inside the boundary.

    Level m          Dug m3
    109.5 to 113.5        0
    105.5 to 109.5   27,750
    101.5 to 105.5  116,750
    97.5 to 101.5   182,000
    92 to 97.5      196,750
    84 to 92        192,250
    80 to 84         60,250
    70 to 80         89,500
    Total           865,250

    Layer       Level m        Overall deg   Dug m3
    overburden  97.5 to 113.5         21.9  326,500
    clay        84 to 97.5            24.5  389,000
    bedrock     70 to 84              33.7  149,750

    Volumes are rounded to multiples of 250 m3.

    """)
}

test "the layers' volumes are rounded too" with scenarios {
  draft = Draft { ..close_survey, layers: [wet_clay] }
  expect_rounded(draft, starts: 2, unit: 50, exit_code: 0, """
    Square pit

    Start  At                Direction      Road m   Dug m3  Clearance m
        1  E -40.0, N -40.0  anticlockwise     496  638,350         93.9  fits, chosen
        1  E -40.0, N -40.0  clockwise         496  638,350         93.9  fits
        2  E 40.0, N 40.0    anticlockwise     496  638,350         93.9  fits
        2  E 40.0, N 40.0    clockwise         496  638,350         93.9  fits

    From start 1, the road climbs anticlockwise from 70 m to 100.0 m in 496 m, never steeper than 1 in 10.
    ACCEPTED: the rim keeps the 20 m margin. It's closest at E -40.0, N -106.1, 93.932 m inside the boundary.

    Level m     Dug m3
    92 to 100  296,300
    84 to 92   192,250
    80 to 84    60,200
    70 to 80    89,600
    Total      638,350

    Layer    Level m    Overall deg   Dug m3
    clay     84 to 100         24.5  488,550
    bedrock  70 to 84          33.7  149,800

    Volumes are rounded to multiples of 50 m3.

    """)
}

test "a layer of one level has that level's round figure" with scenarios {
  layers = [LayerDraft { name: "overburden", base: 80 }, LayerDraft { name: "clay", base: 70 }]
  draft = Draft { ..sloping, floor_level: 60, layers }
  expect_rounded(draft, starts: 1, unit: 1000, exit_code: 0, """
    Square pit

    Start  At                Direction      Road m     Dug m3  Clearance m
        1  E -40.0, N -40.0  anticlockwise     533  1,084,000         79.5  fits, chosen
        1  E -40.0, N -40.0  clockwise         571  1,085,000         71.1  fits

    From start 1, the road climbs anticlockwise from 60 m to 101.4 m in 533 m, never steeper than 1 in 10.
    ACCEPTED: the rim keeps the 20 m margin. It's closest at E -41.4, N 120.4, 79.567 m inside the boundary.

    Level m        Dug m3
    100 to 110    183,000
    90 to 100     378,000
    80 to 90      265,000
    70 to 80      169,000
    60 to 70       89,000
    Total       1,084,000

    Layer       Level m    Overall deg   Dug m3
    overburden  80 to 110         33.7  826,000
    clay        70 to 80          33.7  169,000
    bedrock     60 to 70          33.7   89,000

    Volumes are rounded to multiples of 1,000 m3.

    """)
}

test "each layer's levels are rounded to make its own figure" with scenarios {
  draft = Draft { ..sloping, layers: [overburden, wet_clay], boundary: square(150) }
  expect_rounded(draft, starts: 1, unit: 1000, exit_code: 1, """
    Square pit

    Start  At                Direction      Road m   Dug m3  Clearance m
        1  E -40.0, N -40.0  anticlockwise     540  865,000         11.5  rejected
        1  E -40.0, N -40.0  clockwise         562  865,000         11.5  rejected, drawn

    From start 1, the road climbs clockwise from 70 m to 103.7 m in 562 m, never steeper than 1 in 10.
    REJECTED: the rim crosses the 20 m margin. It's worst at E -61.8, N 138.5, 11.51 m inside the boundary.

    Level m          Dug m3
    109.5 to 113.5        0
    105.5 to 109.5   28,000
    101.5 to 105.5  116,000
    97.5 to 101.5   182,000
    92 to 97.5      197,000
    84 to 92        192,000
    80 to 84         60,000
    70 to 80         90,000
    Total           865,000

    Layer       Level m        Overall deg   Dug m3
    overburden  97.5 to 113.5         21.9  326,000
    clay        84 to 97.5            24.5  389,000
    bedrock     70 to 84              33.7  150,000

    Volumes are rounded to multiples of 1,000 m3.

    """)
}

test "rounding to 1 m3 changes nothing" with scenarios {
  draft = Draft { ..close_survey, layers: [wet_clay] }
  expect_rounded(draft, starts: 2, unit: 1, exit_code: 0, """
    Square pit

    Start  At                Direction      Road m   Dug m3  Clearance m
        1  E -40.0, N -40.0  anticlockwise     496  638,358         93.9  fits, chosen
        1  E -40.0, N -40.0  clockwise         496  638,358         93.9  fits
        2  E 40.0, N 40.0    anticlockwise     496  638,358         93.9  fits
        2  E 40.0, N 40.0    clockwise         496  638,358         93.9  fits

    From start 1, the road climbs anticlockwise from 70 m to 100.0 m in 496 m, never steeper than 1 in 10.
    ACCEPTED: the rim keeps the 20 m margin. It's closest at E -40.0, N -106.1, 93.932 m inside the boundary.

    Level m     Dug m3
    92 to 100  296,307
    84 to 92   192,237
    80 to 84    60,204
    70 to 80    89,610
    Total      638,358

    Layer    Level m    Overall deg   Dug m3
    clay     84 to 100         24.5  488,544
    bedrock  70 to 84          33.7  149,814

    """)
}

test "any other rounding is refused by name, and writes nothing" with scenarios {
  unit = each("0", "10001", "2.5", "-10", "1,000", "1e3", "ten", "99999999999999999999", "")
  with_site(Draft {}, () => {
    ran = run_command("site.json out --starts 2 --round {unit}")
    expect ran.exit_code == 2 and ran.stdout == "" and ran.stderr.contains("--round")
    expect_nothing_saved()
  })
}
