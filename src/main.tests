// Runs the real main on a simulated machine, to test its files and exit codes. The tests in
// end_to_end/ use the helpers here to check whole reports.
import server/scenarios { CommandResult, read_file, run_command, write_file }
import ./drafts { Draft }
import ./shapes { polygon }
import ./sheets { Sheet }
import ./sites { tilted }

const drawing_names: [Str] = ["plan.svg", "section-a.svg", "section-b.svg"]

// Runs a scene on a machine that has the draft as site.json.
pub fn with_site(draft: Draft, scene: fn()) {
  scenarios.run(main, autostart: false, files: [("site.json", draft.text())], scene)
}

// Returns the plan and the two sections that were saved in a folder.
pub fn saved_drawings(folder: Str) -> List<Text> {
  drawing_names.map(name => read_file("{folder}/{name}") else panic("a drawing wasn't saved"))
}

pub fn expect_nothing_saved() {
  expect read_file("out/report.txt") is none
  for name in drawing_names { expect read_file("out/{name}") is none }
}

// The report has to be printed and saved, and its verdict has to be on each drawing.
pub fn expect_report(options: Str, exit_code: u8, report: Str) {
  expect run_command("site.json out {options}") == CommandResult { exit_code, stdout: report }
  expect read_file("out/report.txt") == report
  class = if exit_code == 0 { "accepted" } else { "rejected" }
  for drawing in saved_drawings("out") {
    [verdict, ..] = Sheet(drawing).find("text", class) else panic("the sheet has no verdict")
    expect report.lines().has(verdict.words)
  }
}

pub fn expect_design(draft: Draft, starts: Int, exit_code: u8, report: Str) {
  with_site(draft, () => expect_report("--starts {starts}", exit_code, report))
}

pub fn expect_refusal(draft: Draft, message: Str) {
  with_site(draft, () => {
    expect run_command("site.json out --starts 1")
      == CommandResult { exit_code: 2, stderr: "benchplan: {message}\n" }
    expect_nothing_saved()
  })
}

test "a design that fits is printed and saved" with scenarios {
  with_site(Draft {}, () => {
    ran = run_command("site.json out --starts 1")
    expect ran.exit_code == 0 and ran.stderr == ""
    expect ran.stdout.count("fits") == 2 and ran.stdout.count("chosen") == 1
    expect ran.stdout.contains("ACCEPTED: the rim keeps the 20 m margin.")
    expect read_file("out/report.txt") == ran.stdout
    expect saved_drawings("out").all(drawing => drawing.contains("ACCEPTED"))
  })
}

test "the saved drawings are those of the design that's printed" with scenarios {
  given = tilted.site()
  found = compare(given, 3)
  expect report.verdict(given, found.chosen()) != report.verdict(given, found.trials[0])
  with_site(tilted, () => {
    expect run_command("site.json out --starts 3").stdout == report.write(given, found, 1)
    plan_sheet = Sheet(read_file("out/plan.svg") else "")
    expect plan_sheet.shows("polygon", "rim", found.pit.rim())

    // The ground rises to the east, and falls to the north.
    (name, rises) = each(("a", true), ("b", false))
    section_sheet = Sheet(read_file("out/section-{name}.svg") else "")
    ground = section_sheet.shapes("polyline", "old-ground")[0]
    expect (ground[0].y < ground[ground.size - 1].y) == rises
    expect plan_sheet.find("text", "subtitle")[0].words
      == report.road_summary(given, found.chosen())
    for sheet in [plan_sheet, section_sheet] {
      expect sheet.find("text", "accepted")[0].words == report.verdict(given, found.chosen())
    }
  })
}

test "bad input exits with 2, and writes nothing" with scenarios {
  with_site(Draft { floor: polygon([(-40, -40), (40, -40), (-9, -9), (-40, 40)]) }, () => {
    expect run_command("site.json out") == CommandResult {
      exit_code: 2,
      stderr: "benchplan: the floor outline isn't convex at E -9.0, N -9.0\n",
    }

    expect run_command("x out")
      == CommandResult { exit_code: 2, stderr: "benchplan: \"x\": no such file or folder\n" }
    expect run_command("site.json out --starts 0").exit_code == 2
    expect_nothing_saved()
  })
}

test "the site file is never written over" with scenarios {
  with_site(Draft {}, () => {
    write_file("report.txt", Draft {}.text())
    expect run_command("report.txt . --starts 1") == CommandResult {
      exit_code: 2,
      stderr: "benchplan: writing report.txt would replace the site file\n",
    }

    expect read_file("report.txt") == Draft {}.text()
  })
}

test "results that can't be saved exit with 3" with scenarios {
  with_site(Draft {}, () => {
    write_file("out", "a file, and not a folder")
    ran = run_command("site.json out --starts 1")
    expect ran.exit_code == 3 and ran.stdout == ""
    expect ran.stderr.contains("the results are incomplete")
  })
}
