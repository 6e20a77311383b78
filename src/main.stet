import cli
import io
import system
import ./deferred
import ./intake
import ./offer_list
import ./season { OldModuleError, Season }

// Gives out university places by deferred acceptance, so that nobody is wrongly passed over.
data Options { command: Command }

type Command =
  | offers(file: cli.FileOrDash)  // list each applicant's place, as CSV

Options is cli.Cli { command as "COMMAND" }

fn load(file: cli.FileOrDash) -> Season {
  Season.of(intake.parse(io.reader_or_stdin(file.path()).read_all()))
}

// Returns what the command prints.
fn run(command: Command) -> Text {
  match command {
    :offers(file) => {
      season = load(file)
      offer_list.text(season, deferred.admit(season.market))
    }
  }
}

fn report_error(exit_code: u8, message: Str) -> u8 {
  io.report(exit_code, "admissions: {system.unquoted_line(message)}")
}

fn main() -> u8 {
  options = cli.read<Options>("admissions") catch e { return cli.report(e) }
  output = run(options.command) catch e {
    return match e {
      io.Error(error) => report_error(2, "{error}")
      intake.Invalid(error) => report_error(2, error.message)
      OldModuleError(error) => report_error(1, "the old module {error.message}")
    }
  }

  io.with_stdout(add => add(output)) catch e {
    return report_error(3, "the output is incomplete: {e}")
  }

  0
}
