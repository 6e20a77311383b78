import cli
import io
import system
import ./audit { Audit }
import ./comparison
import ./decisions
import ./deferred
import ./intake
import ./invented { invent }
import ./letters
import ./offer_list
import ./season { OldModuleError, Season }

// Gives out university places by deferred acceptance, so that nobody is wrongly passed over.
data Options { command: Command }

type Command =
  | offers(file: cli.FileOrDash)  // list each applicant's place, as CSV
  | explain(file: cli.FileOrDash, Explain)  // give each applicant the cutoffs that they missed
  | compare(file: cli.FileOrDash)  // check the old and new outcomes, and list the differences
  | invent(Invent)  // make up an intake, as JSON

data Explain {
  applicant: Int?,  // only the one with this application number
}

data Invent {
  applicants: Size = 1000,  // how many applicants
  programs: Size = 12,      // how many programs
  seed: Int = 1,            // the same seed gives the same intake
}

Options is cli.Cli { command as "COMMAND" }
Explain is cli.Cli { applicant as "--applicant NUMBER" }
Invent is cli.Cli

data NoSuchApplicant { number: Int }

// Places are given out for the intake as it was read, and `compare` judges the old module's own
// outcome.
claim before Season.of(given) {
  last intake.parse returned parsed and identical(parsed, given)
}

claim before comparison.text(season, old_audit, _) { season.is_old_outcome(old_audit.outcome) }

fn load(file: cli.FileOrDash) -> Season {
  Season.of(intake.parse(io.reader_or_stdin(file.path()).read_all()))
}

fn explain(season: Season, only: Int?) -> Text {
  // Nobody who asks for one applicant's letter gets another's.
  claim before letters.to_one(_, addressee, _) {
    only is none or season.intake.applicants.get(addressee)?.number == only
  }

  all = decisions.decide(season.market, deferred.admit(season.market))
  number = only else return letters.to_everyone(season, all)
  applicant = season.applicants.get(number) else fail NoSuchApplicant { number }
  letters.to_one(season, applicant, all[applicant])
}

fn compare(season: Season) -> Text {
  before = Audit.of(season.market, season.old_outcome())
  after = Audit.of(season.market, deferred.admit(season.market))
  comparison.text(season, before, after)
}

// Returns what the command prints.
fn run(command: Command) -> Text {
  match command {
    :offers(file) => {
      season = load(file)
      offer_list.text(season, deferred.admit(season.market))
    }
    :explain(file, options) => explain(load(file), options.applicant)
    :compare(file) => compare(load(file))
    :invent(options) => invent(options.applicants, options.programs, options.seed).to_json()
  }
}

fn report_error(exit_code: u8, message: Str) -> u8 {
  io.report(exit_code, "admissions: {system.unquoted_line(message)}")
}

fn main() -> u8 {
  options = cli.read<Options>("admissions") catch e { return cli.report(e) }
  output = run(options.command) catch e {
    return match e {
      io.Error(error) => report_error(2, "{error}")
      intake.Invalid(error) => report_error(2, error.message)
      NoSuchApplicant(error) => report_error(2, "there's no applicant {error.number}")
      OldModuleError(error) => report_error(1, "the old module {error.message}")
    }
  }

  io.with_stdout(add => add(output)) catch e {
    return report_error(3, "the output is incomplete: {e}")
  }

  0
}
