// A command that drives the library: it reads three JSON files, and prints a report.
import cli
import io
import json { Json }
import system
import timber {
  BadTree, Confidence, Cruise, Goal, OversizedPlots, Sale, Tables, Target, TooFewPlots,
}
import ./refusals
import ./report

// Values standing timber from sample plots.
data Options {
  tables: cli.File,         // taper and log volume tables
  sale: cli.File,           // products, mill prices and costs
  cruise: cli.File,         // the plots and their trees
  logs: Bool,               // list each measured tree's logs, in place of the appraisal
  error: Bool,              // follow the appraisal with its sampling error, and each plot's value
  confidence: Confidence?,  // for --error: 80, 90, 95 or 99 percent, by default 90
  target: Target?,          // for --error: the percent error to accept, by default 10
}
  where not (error and logs), "--error can't be used with --logs",
    error or confidence is none, "--confidence needs --error",
    error or target is none, "--target needs --error"

Options is cli.Cli { tables as "TABLES", sale as "SALE", cruise as "CRUISE" }

fn Options.goal(self) -> Goal {
  usual = Goal {}
  Goal { confidence: @confidence else usual.confidence, target: @target else usual.target }
}

data Failure { exit_code: u8, message: Text }

// An unknown field is refused, since a misspelled defect or cost would silently change the value.
fn load<T: Json + Owned>(file: cli.File) -> T {
  contents = io.read(file.path()) catch e { fail Failure { exit_code: 2, message: "{e}" } }
  json.decode_strict<T>(contents) catch e {
    fail Failure { exit_code: 1, message: "{file.path()}: {refusals.describe(e, contents)}" }
  }
}

fn report_on(tables: Tables, sale: Sale, sample: Cruise, options: Options) -> Text {
  if options.logs {
    return report.of_logs(timber.cut_sample(tables, sale, sample), sale)
  }

  if options.error {
    goal = options.goal()
    found = timber.appraise_with_error(tables, sale, sample, goal)
    return report.of_reliability(found, sale, sample, goal)
  }

  report.of_appraisal(timber.appraise(tables, sale, sample), sale, sample)
}

fn run(options: Options) {
  tables = load<Tables>(options.tables)
  sale = load<Sale>(options.sale)
  sample = load<Cruise>(options.cruise)
  output = report_on(tables, sale, sample, options) catch e {
    message = match e {
      BadTree(_) | OversizedPlots(_) | TooFewPlots(_) => "{options.cruise.path()}: {e}"
      else => "{e}"
    }

    fail Failure { exit_code: 1, message }
  }

  io.with_stdout(add => add(output)) catch e {
    fail Failure { exit_code: 3, message: "the output is incomplete: {e}" }
  }
}

fn main() -> u8 {
  options = cli.read<Options>("timber") catch e { return cli.report(e) }
  run(options) catch failure {
    return io.report(failure.exit_code, "timber: {system.unquoted_line(failure.message)}")
  }

  0
}
