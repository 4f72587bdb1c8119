// The drain-levels command. Only this module reads or prints anything.
import cli
import io
import system
import ./book
import ./entries
import ./lengths
import ./plan
import ./points
import ./report
import ./survey

const exit_refused = 1
const exit_bad_input = 2
const exit_output_lost = 3

// Reduces a book of level readings, and sets out a drain from it.
type Command =
  | levels(book: cli.FileOrDash)  // check the loop, and print each point's corrected level
  // choose the pipe's levels, and print the readings to aim for
  | plan(book: cli.FileOrDash, PlanOptions)

data PlanOptions {
  backsight: (Text, Reading)?,  // aim from a new setup, which reads this on a surveyed point
}

// A figure on the command line, which is read just as one in the book is.
data Figure { millimeters: Int }

Figure is Shown {
  fn text(self) -> Text { lengths.meters(@millimeters) }
}

Figure is FromText {
  misfit = "has to be a number with at most 3 decimal places"
  fn read(text: Str) -> Figure? { Figure { millimeters: try lengths.read_meters(text) } }
}

type Reading = Figure where 0 <= it.millimeters <= lengths.max_length, "must be from 0 to 1,000 km"

Command is cli.Cli
PlanOptions is cli.Cli { backsight as "--backsight POINT METERS" }

fn read_text(file: cli.FileOrDash) -> Text {
  io.reader_or_stdin(file.path()).read_all().into_text()
    else fail entries.Mistake { line: none, message: "the book isn't UTF-8 text" }
}

fn PlanOptions.sight(self) -> survey.Sight? {
  (point, reading) = try @backsight
  survey.Sight { point, reading: reading.millimeters }
}

// Returns the whole output, so that a run that's refused prints no figures to work from.
fn run(command: Command) -> Text {
  match command {
    :levels(file) => report.levels(survey.reduce(book.read_survey(entries.parse(read_text(file)))))
    :plan(file, options) =>
      report.setting_out(plan.plan_drain(entries.parse(read_text(file)), options.sight()))
  }
}

fn stop(exit_code: u8, message: Str) -> u8 {
  io.report(exit_code, "drain-levels: {system.unquoted_line(message)}")
}

fn main() -> u8 {
  command = cli.read<Command>("drain-levels", reject_repeats: true) catch e { return cli.report(e) }
  output = run(command) catch failure {
    return match failure {
      io.Error(e) => stop(exit_bad_input, "{e}")
      entries.Mistake(mistake) => stop(exit_bad_input, mistake.describe())
      points.NoLevel(e) => stop(exit_bad_input, e.message)
      survey.ExcessiveError(refusal) => stop(exit_refused, report.excessive_error(refusal))
      plan.NoPipe(no_pipe) => stop(exit_refused, report.no_pipe(no_pipe))
    }
  }

  io.with_stdout(add => add(output)) catch e {
    return stop(exit_output_lost, "the output is incomplete: {e}")
  }

  0
}
