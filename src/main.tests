// Runs the real main on a simulated machine, to test its files and exit codes. The tests in
// end_to_end/ use the helpers here to check whole reports.
import server/scenarios { CommandResult, read_file, run_command, write_file }
import ./drafts { Draft }
import ./geometry { Point }
import ./shapes { polygon }
import ./sheets { Sheet }
import ./sites {
  close_survey, deep_short_steps, far_pit, missing_reading, shafts, sheer_wall, tilted,
}
import ./units { Millimetres, metres }

const drawing_names: [Str] = ["plan.svg", "section-a.svg", "section-b.svg"]

// Runs a scene on a machine that has the draft as site.json.
pub fn with_site(draft: Draft, scene: fn()) {
  scenarios.run(main, autostart: false, files: [("site.json", draft.text())], scene)
}

// Returns the plan and the two sections that were saved in a folder.
pub fn saved_drawings(folder: Str) -> List<Text> {
  drawing_names.map(name => read_file("{folder}/{name}") else panic("a drawing wasn't saved"))
}

pub fn expect_nothing_saved() {
  expect read_file("out/report.txt") is none
  for name in drawing_names { expect read_file("out/{name}") is none }
}

// The report has to be printed and saved, and its verdict has to be on each drawing.
pub fn expect_report(options: Str, exit_code: u8, report: Str) {
  expect run_command("site.json out {options}") == CommandResult { exit_code, stdout: report }
  expect read_file("out/report.txt") == report
  for drawing in saved_drawings("out") {
    [verdict, ..] = Sheet(drawing)
        .find("text", if exit_code == 0 { "accepted" } else { "rejected" })
      else panic("the sheet has no verdict")
    expect report.lines().has(verdict.words)
  }
}

pub fn expect_design(draft: Draft, starts: Int, exit_code: u8, report: Str) {
  with_site(draft, () => expect_report("--starts {starts}", exit_code, report))
}

pub fn expect_refusal(draft: Draft, message: Str) {
  with_site(draft, () => {
    expect run_command("site.json out --starts 1")
      == CommandResult { exit_code: 2, stderr: "benchplan: {message}\n" }
    expect_nothing_saved()
  })
}

test "a design that fits is printed and saved" with scenarios {
  with_site(Draft {}, () => {
    ran = run_command("site.json out --starts 1")
    expect ran.exit_code == 0 and ran.stderr == ""
    expect ran.stdout.count("fits") == 2 and ran.stdout.count("chosen") == 1
    expect ran.stdout.contains("ACCEPTED: the rim keeps the 20 m margin.")
    expect read_file("out/report.txt") == ran.stdout
    expect saved_drawings("out").all(drawing => drawing.contains("ACCEPTED"))
  })
}

test "the saved drawings are those of the design that's printed" with scenarios {
  given = tilted.site()
  found = compare(given, 3)
  expect report.verdict(given, found.chosen()) != report.verdict(given, found.trials[0])
  with_site(tilted, () => {
    expect run_command("site.json out --starts 3").stdout == report.write(given, found, 1)
    plan_sheet = Sheet(read_file("out/plan.svg") else "")
    expect plan_sheet.shows("polygon", "rim", found.pit.rim())

    // The ground rises to the east, and falls to the north.
    (name, rises) = each(("a", true), ("b", false))
    section_sheet = Sheet(read_file("out/section-{name}.svg") else "")
    ground = section_sheet.shapes("polyline", "old-ground")[0]
    expect (ground[0].y < ground[ground.size - 1].y) == rises
    expect plan_sheet.find("text", "subtitle")[0].words
      == report.road_summary(given, found.chosen())
    for sheet in [plan_sheet, section_sheet] {
      expect sheet.find("text", "accepted")[0].words == report.verdict(given, found.chosen())
    }
  })
}

test "a design that crosses the margin is rejected, with the place" with scenarios {
  with_site(Draft { margin: 115 }, () => {
    ran = run_command("site.json out --starts 1")
    expect ran.exit_code == 1 and ran.stdout.count("rejected") == 2
    expect ran.stdout.contains("REJECTED: the rim crosses the 115 m margin.")
    expect ran.stdout.contains("It's worst at E -40.0, N -92.0, 108 m inside the boundary.")
    expect read_file("out/plan.svg") is some(drawing) and drawing.contains("<circle class='breach'")
  })
}

test "the printed levels add up to the printed total" with scenarios {
  draft = Draft {
    step_height: each(10.0, 3.333),
    ground_levels: each([[100.0, 100.0], [100.0, 100.0]], [[131.7, 99.3], [104.1, 88.8]]),
  }

  with_site(draft, () => {
    (_, some(listed)) = run_command("site.json out --starts 1").stdout.cut_text("Level m")
      else panic("there's no table of levels")

    numbers = listed.lines()[1..].map(line => {
      line.words().last()?.replace(",", "").to_int() else panic("a volume isn't a whole number")
    })

    expect numbers.size >= 4 and numbers[..numbers.size - 1].sum() == numbers.last()
  })
}

test "bad input exits with 2, and writes nothing" with scenarios {
  with_site(Draft { floor: polygon([(-40, -40), (40, -40), (-9, -9), (-40, 40)]) }, () => {
    expect run_command("site.json out") == CommandResult {
      exit_code: 2,
      stderr: "benchplan: the floor outline isn't convex at E -9.0, N -9.0\n",
    }

    expect run_command("x out")
      == CommandResult { exit_code: 2, stderr: "benchplan: \"x\": no such file or folder\n" }
    expect run_command("site.json out --starts 0").exit_code == 2
    expect_nothing_saved()
  })
}

test "the site file is never written over" with scenarios {
  with_site(Draft {}, () => {
    write_file("report.txt", Draft {}.text())
    expect run_command("report.txt . --starts 1").exit_code == 2
    expect read_file("report.txt") == Draft {}.text()
  })
}

test "results that can't be saved exit with 3" with scenarios {
  with_site(Draft {}, () => {
    write_file("out", "a file, and not a folder")
    ran = run_command("site.json out --starts 1")
    expect ran.exit_code == 3 and ran.stderr.contains("the results are incomplete")
  })
}

test "a missing reading is refused, and isn't taken for a sump" with scenarios {
  expect_refusal(
    missing_reading(each(-9999.0, -32768.0)),
    "the ground level in row 12, column 9 looks like a missing reading",
  )
}

test "of two missing readings, the first in the file is named" with scenarios {
  draft = Draft {
    ..close_survey,
    ground_spacing: 200,
    ground_levels: [[100, 100, 9000], [9999, 100, 100], [100, 100, 100]],
  }

  expect_refusal(draft, "the ground level in row 1, column 3 looks like a missing reading")
}

test "land that's just under 9,000 m is real" with scenarios {
  draft = Draft {
    ..close_survey,
    name: "High land",
    floor_level: 8969.9,
    ground_levels: [[8999.9, 8999.9], [8999.9, 8999.9]],
  }

  expect_design(draft, starts: 1, exit_code: 0, """
    High land

    Start  At                Direction      Road m   Dug m3  Clearance m
        1  E -40.0, N -40.0  anticlockwise     379  524,005        108.0  fits, chosen
        1  E -40.0, N -40.0  clockwise         379  524,005        108.0  fits

    From start 1, the road climbs anticlockwise from 8969.9 m to 8999.9 m in 379 m, never steeper than 1 in 10.
    ACCEPTED: the rim keeps the 20 m margin. It's closest at E -40.0, N -92.0, 108 m inside the boundary.

    Level m            Dug m3
    8989.9 to 8999.9  265,332
    8979.9 to 8989.9  169,063
    8969.9 to 8979.9   89,610
    Total             524,005

    """)
}

test "places and levels that are just under zero are shown with no minus sign" with scenarios {
  draft = Draft {
    ..close_survey,
    name: "Near zero",
    floor_level: -30,
    floor: [Point(-0.02, -0.04), Point(80, -0.04), Point(80, 70), Point(-0.02, 70)],
    ground_levels: [[-0.03, -0.03], [-0.03, -0.03]],
  }

  expect_design(draft, starts: 1, exit_code: 0, """
    Near zero

    Start  At            Direction      Road m   Dug m3  Clearance m
        1  E 0.0, N 0.0  anticlockwise     378  487,756         68.0  fits, chosen
        1  E 0.0, N 0.0  clockwise         378  488,608         68.0  fits

    From start 1, the road climbs anticlockwise from -30 m to 0.0 m in 378 m, never steeper than 1 in 10.
    ACCEPTED: the rim keeps the 20 m margin. It's closest at E 132.0, N 0.0, 68.03 m inside the boundary.

    Level m      Dug m3
    -10 to 0    249,841
    -20 to -10  157,285
    -30 to -20   80,630
    Total       487,756

    """)
}

fn minus_zeros(text: Str) -> List<Str> {
  text.words().filter(
    word => word.starts_with("-") and word.trim_chars(",").trim_chars(".").to_float() == 0.0
  )
}

type NearZero = Millimetres where -60 <= it <= 60

// The floor's first corner is near the origin, and a section cuts the road on a ledge near level 0.
test "on any site near zero, no report, message or label shows minus zero" (
  east: NearZero,
  north: NearZero,
  level: NearZero,
  is_buried: Bool,
) with scenarios {
  land = if is_buried { 1.0 } else { -5.0 }
  draft = Draft {
    floor_level: metres(level) - 2.0,
    floor: [Point(metres(east), metres(north)), Point(80, 0), Point(80, 80), Point(0, 80)],
    step_height: 2,
    ground_levels: [[land, land], [land, land]],
  }

  with_site(draft, () => {
    ran = run_command("site.json out --starts 1")
    expect ran.exit_code == if is_buried { 0 } else { 2 }
    var shown: List<Text> = [ran.stdout, ran.stderr]
    if is_buried {
      for drawing in saved_drawings("out") { shown += Sheet(drawing).marks.map(mark => mark.words) }
    }

    expect minus_zeros(shown.join(" ")) == []
  })
}

// The property has a notch from the east, whose tip is by the middle of its northern side.
fn notched_square(tip: F64) -> Draft {
  Draft {
    ..close_survey,
    boundary: polygon([(-200, -200), (200, -200), (200, 150)])
      + [Point(0, tip), Point(200, 160), Point(200, 199.6), Point(-200, 200)],
  }
}

test "a corner of the boundary may be on another side" with scenarios {
  expect_design(notched_square(199.8), starts: 1, exit_code: 0, """
    Square pit

    Start  At                Direction      Road m   Dug m3  Clearance m
        1  E -40.0, N -40.0  anticlockwise     379  524,005         93.4  fits, chosen
        1  E -40.0, N -40.0  clockwise         379  524,005         93.4  fits

    From start 1, the road climbs anticlockwise from 70 m to 100.0 m in 379 m, never steeper than 1 in 10.
    ACCEPTED: the rim keeps the 20 m margin. It's closest at E 52.6, N 90.5, 93.4 m inside the boundary.

    Level m     Dug m3
    90 to 100  265,332
    80 to 90   169,063
    70 to 80    89,610
    Total      524,005

    """)
}

test "a corner of the boundary that's 2 mm across another side is refused" with scenarios {
  expect_refusal(notched_square(199.802), "the boundary crosses itself at E 0.0, N 199.8")
}

test "a road may make several laps of a sheer wall" with scenarios {
  expect_design(sheer_wall, starts: 1, exit_code: 0, """
    Square pit

    Start  At                Direction      Road m   Dug m3  Clearance m
        1  E -15.0, N -15.0  anticlockwise     598  196,819        156.0  fits, chosen
        1  E -15.0, N -15.0  clockwise         598  196,819        156.0  fits

    From start 1, the road climbs anticlockwise from 50 m to 100.0 m in 598 m, never steeper than 1 in 10.
    ACCEPTED: the rim keeps the 20 m margin. It's closest at E -15.0, N -44.0, 156 m inside the boundary.

    Level m     Dug m3
    75 to 100  143,219
    50 to 75    53,600
    Total      196,819

    """)
}

test "a road's edge may hang over an older pit" with scenarios {
  expect_design(shafts, starts: 1, exit_code: 0, """
    Square pit

    Start  At                Direction      Road m   Dug m3  Clearance m
        1  E -40.0, N -40.0  anticlockwise     379  513,290        108.0  fits, chosen
        1  E -40.0, N -40.0  clockwise         379  513,290        108.0  fits

    From start 1, the road climbs anticlockwise from 70 m to 100.0 m in 379 m, never steeper than 1 in 10.
    ACCEPTED: the rim keeps the 20 m margin. It's closest at E -40.0, N -92.0, 108 m inside the boundary.

    Level m     Dug m3
    90 to 100  259,537
    80 to 90   165,804
    70 to 80    87,949
    Total      513,290

    """)
}

test "an older pit that's beyond the rim changes no figure" with scenarios {
  expect_design(far_pit, starts: 8, exit_code: 0, """
    Square pit

    Start  At                Direction      Road m   Dug m3  Clearance m
        1  E -40.0, N -40.0  anticlockwise     379  524,005        108.0  fits, chosen
        1  E -40.0, N -40.0  clockwise         379  524,005        108.0  fits
        2  E 0.0, N -40.0    anticlockwise     378  531,091        108.0  fits
        2  E 0.0, N -40.0    clockwise         378  531,091        108.0  fits
        3  E 40.0, N -40.0   anticlockwise     379  524,005        108.0  fits
        3  E 40.0, N -40.0   clockwise         379  524,005        108.0  fits
        4  E 40.0, N 0.0     anticlockwise     378  531,091        108.0  fits
        4  E 40.0, N 0.0     clockwise         378  531,091        108.0  fits
        5  E 40.0, N 40.0    anticlockwise     379  524,005        108.0  fits
        5  E 40.0, N 40.0    clockwise         379  524,005        108.0  fits
        6  E 0.0, N 40.0     anticlockwise     378  531,091        108.0  fits
        6  E 0.0, N 40.0     clockwise         378  531,091        108.0  fits
        7  E -40.0, N 40.0   anticlockwise     379  524,005        108.0  fits
        7  E -40.0, N 40.0   clockwise         379  524,005        108.0  fits
        8  E -40.0, N 0.0    anticlockwise     378  531,091        108.0  fits
        8  E -40.0, N 0.0    clockwise         378  531,091        108.0  fits

    From start 1, the road climbs anticlockwise from 70 m to 100.0 m in 379 m, never steeper than 1 in 10.
    ACCEPTED: the rim keeps the 20 m margin. It's closest at E -40.0, N -92.0, 108 m inside the boundary.

    Level m     Dug m3
    90 to 100  265,332
    80 to 90   169,063
    70 to 80    89,610
    Total      524,005

    """)
}

test "a deep pit of short steps has a row for each" with scenarios {
  expect_design(deep_short_steps, starts: 8, exit_code: 0, """
    Square pit

    Start  At                Direction      Road m     Dug m3  Clearance m
        1  E -40.0, N -40.0  anticlockwise     785  1,477,575         81.1  fits, chosen
        1  E -40.0, N -40.0  clockwise         785  1,477,575         81.1  fits
        2  E 0.0, N -40.0    anticlockwise     792  1,495,903         81.1  fits
        2  E 0.0, N -40.0    clockwise         792  1,495,903         81.1  fits
        3  E 40.0, N -40.0   anticlockwise     785  1,477,575         81.1  fits
        3  E 40.0, N -40.0   clockwise         785  1,477,575         81.1  fits
        4  E 40.0, N 0.0     anticlockwise     792  1,495,903         81.1  fits
        4  E 40.0, N 0.0     clockwise         792  1,495,903         81.1  fits
        5  E 40.0, N 40.0    anticlockwise     785  1,477,575         81.1  fits
        5  E 40.0, N 40.0    clockwise         785  1,477,575         81.1  fits
        6  E 0.0, N 40.0     anticlockwise     792  1,495,903         81.1  fits
        6  E 0.0, N 40.0     clockwise         792  1,495,903         81.1  fits
        7  E -40.0, N 40.0   anticlockwise     785  1,477,575         81.1  fits
        7  E -40.0, N 40.0   clockwise         785  1,477,575         81.1  fits
        8  E -40.0, N 0.0    anticlockwise     792  1,495,903         81.1  fits
        8  E -40.0, N 0.0    clockwise         792  1,495,903         81.1  fits

    From start 1, the road climbs anticlockwise from 40 m to 100.0 m in 785 m, never steeper than 1 in 10.
    ACCEPTED: the rim keeps the 20 m margin. It's closest at E -40.0, N -118.8, 81.162 m inside the boundary.

    Level m       Dug m3
    95 to 100    227,409
    90 to 95     205,595
    85 to 90     184,503
    80 to 85     164,149
    75 to 80     145,032
    70 to 75     126,409
    65 to 70     109,094
    60 to 65      92,366
    55 to 60      76,852
    50 to 55      61,945
    45 to 50      48,431
    40 to 45      35,790
    Total      1,477,575

    """)
}
