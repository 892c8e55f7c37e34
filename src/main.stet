// benchplan SITE OUT [--starts N] [--round N]
import cli
import io
import system
import ./comparison { Comparison, StartCount, compare }
import ./plan
import ./report
import ./rounding { RoundingUnit }
import ./section { Section }
import ./site { Site }
import ./svg { Heading }

// Designs a stepped pit and its haul road. Exits with 1 if the rim crosses the boundary margin, or
// the road is a dead end.
data Options {
  site_file: cli.File,      // the site, as JSON
  folder: cli.File,         // the folder to write the results in
  starts: StartCount = 8,   // compare N starting points for the road, each in both directions
  round: RoundingUnit = 1,  // show the report's volumes in multiples of N cubic metres
}

Options is cli.Cli { site_file as "SITE", folder as "OUT" }

type Failure = bad_input(Text) | write_failed(Text)

data Output { name: Text, contents: Text }

fn drawings(given: Site, found: Comparison) -> List<Output> {
  // Every sheet shows the chosen pit, and is headed with its verdict.
  claim before report.verdict(_, trial) { identical(trial, found.chosen()) }
  claim before report.road_summary(_, trial) { identical(trial, found.chosen()) }
  claim before plan.draw(_, drawn, heading) {
    identical(drawn, found) and heading.is_accepted == found.is_accepted()
  }

  claim before Section.draw(_, _, drawn, volumes, heading) {
    identical(drawn, found.pit)
      and volumes == found.chosen().volumes
      and heading.is_accepted == found.is_accepted()
  }

  var heading = Heading {
    title: "{given.name}: plan",
    subtitle: report.road_summary(given, found.chosen()),
    verdict: report.verdict(given, found.chosen()),
    is_accepted: found.is_accepted(),
  }

  var outputs: List<Output> = [
    Output { name: "plan.svg", contents: plan.draw(given, found, heading) },
  ]
  for cut in Section.all {
    heading.title = "{given.name}: section {cut.letter}–{cut.letter}′"
    heading.subtitle = "From {cut.course} through the centre of the floor. Heights are to scale, "
      + "and today's ground is dashed."
    outputs.push(Output {
      name: "section-{cut.name}.svg",
      contents: cut.draw(given, found.pit, found.chosen().volumes, heading),
    })
  }

  outputs
}

fn save_all(outputs: [Output], options: Options) {
  folder = options.folder.path()
  io.make_folders(folder)
  for output in outputs {
    if io.is_same_file("{folder}/{output.name}", options.site_file.path()) {
      fail Failure.bad_input("writing {output.name} would replace the site file")
    }
  }

  for output in outputs { io.save("{folder}/{output.name}", output.contents) }
}

// A rejected design is written too, to show where it fails.
fn publish(given: Site, found: Comparison, options: Options) {
  claim if succeeds { io.save never failed and io.write_stdout returned _ }

  text = report.write(given, found, options.round)
  save_all(drawings(given, found) + [Output { name: "report.txt", contents: text }], options)
  io.write_stdout(text)
}

// Returns whether the design was accepted.
fn run(options: Options) -> Bool {
  given = site.parse(io.read(options.site_file.path())) catch e { fail Failure.bad_input("{e}") }
  found = compare(given, options.starts) catch e { fail Failure.bad_input("{e}") }
  publish(given, found, options) catch io.Error(e) { fail Failure.write_failed("{e}") }
  found.is_accepted()
}

fn report_error(exit_code: u8, message: Str) -> u8 {
  io.report(exit_code, "benchplan: {system.unquoted_line(message)}")
}

fn main() -> u8 {
  // One comparison is made, of the site that was read and with the starts that were asked for.
  claim compare.calls.size <= 1
  claim before compare(given, starts) {
    last site.parse returned parsed
      and identical(given, parsed)
      and last cli.read<Options> returned options
      and starts == options.starts
  }

  // The report and the drawings are both made from it.
  claim before report.write(_, shown, _) { last compare returned found and identical(shown, found) }
  claim before drawings(_, shown) { last compare returned found and identical(shown, found) }

  // The report is rounded as was asked. The other claims here hold whatever that is.
  claim before report.write(_, _, unit) {
    last cli.read<Options> returned options and unit == options.round
  }

  // Once the command line is read, 0 and 1 are its verdict, and mean that no write failed.
  claim if result <= 1 {
    after cli.read<Options>(_, _, _, _, _) returned _ {
      publish returned _ and last compare returned found and found.is_accepted() == (result == 0)
    }
  }

  options = cli.read<Options>("benchplan") catch e { return cli.report(e) }
  is_accepted = run(options) catch failure {
    return match failure {
      :bad_input(message) => report_error(2, message)
      :write_failed(message) => report_error(3, "the results are incomplete: {message}")
    }
  }

  if is_accepted { 0 } else { 1 }
}
