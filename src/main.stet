import cli
import io
import system
import ./audit { Audit }
import ./comparison
import ./decisions
import ./deferred
import ./duplicates { find_duplicates }
import ./faithful { falls_short }
import ./intake
import ./invented { invent }
import ./letters
import ./offer_list
import ./old_calls { OldModuleError }
import ./replies { Entry }
import ./round { OffersLost, Round }
import ./season { Season }
import ./sheet
import ./sheet_rows { BadSheet }
import ./wording

// Gives out university places by deferred acceptance, so that nobody is wrongly passed over.
data Options { command: Command }

type Command =
  // list each applicant's place, as CSV
  | offers(file: cli.FileOrDash, OffersOptions)
  // give each applicant the cutoffs that they missed
  | explain(file: cli.FileOrDash, ExplainOptions)
  // check the old and new outcomes, and list the differences
  | compare(file: cli.FileOrDash)
  // make up an intake, as JSON
  | invent(InventOptions)

data OffersOptions {
  after: cli.File?,  // run a later round, from the last round's CSV with its replies
}

data ExplainOptions {
  applicant: Int?,   // only the one with this application number
  after: cli.File?,  // run a later round, from the last round's CSV with its replies
}

data InventOptions {
  applicants: Size = 1000,  // how many applicants
  programs: Size = 12,      // how many programs
  seed: Int = 1,            // the same seed gives the same intake
}

Options is cli.Cli { command as "COMMAND" }
OffersOptions is cli.Cli { after as "--after SHEET" }
ExplainOptions is cli.Cli { applicant as "--applicant NUMBER", after as "--after SHEET" }
InventOptions is cli.Cli

data NoSuchApplicant { number: Int }
data RoundRefused { messages: List<Text> }

// Places are given out for the intake as it was read, and `compare` judges the old module's own
// outcome.
claim before Season.of(given) {
  last intake.parse returned parsed and identical(parsed, given)
}

claim before comparison.text(season, old_audit, _) { season.is_old_outcome(old_audit.outcome) }

fn load(file: cli.FileOrDash) -> Season {
  Season.of(intake.parse(io.reader_or_stdin(file.path()).read_all()))
}

fn run_round(season: Season, after: cli.File?) -> Round {
  claim if succeeds { identical(result.whole, season.market) }

  // With no sheet, every choice is open. With one, the replies are those that were decoded.
  claim if after is none { succeeds and identical(result.market, season.market) }
  claim if after is not none and succeeds {
    any sheet_rows.decode returned rows {
      sheet.are_entries_of(season.intake, rows, result.entries)
    }
  }

  // Nobody whose row shows a place is taken to have had no offer.
  claim if succeeds {
    every sheet_rows.decode returned rows {
      every row in rows {
        if row.place is not none {
          season.applicants.get(row.number) is some(applicant)
            and result.entries[applicant].offer is not none
        }
      }
    }
  }

  // Nobody is placed in a program whose minimum they miss.
  claim if succeeds {
    every applicant, place in result.places {
      if place is some(quota) {
        not falls_short(
          season.intake,
          season.ranked,
          applicant,
          season.market.quotas[quota].program,
        )
      }
    }
  }

  entries = if after is some(file) {
    sheet.entries(season, sheet_rows.decode(io.read_text(file.path())))
  } else {
    List.filled(season.intake.applicants.size, Entry {})
  }

  Round.of(season.market, entries) catch OffersLost(lost) {
    fail RoundRefused { messages: lost.losses.map(loss => wording.loss(season, loss)) }
  }
}

fn explain(season: Season, round: Round, only: Int?) -> Text {
  proved require identical(round.whole, season.market)

  // Nobody who asks for one applicant's letter gets another's.
  claim before letters.to_one(_, _, addressee, _) {
    only is none or season.intake.applicants.get(addressee)?.number == only
  }

  all = decisions.decide(round.market, round.outcome)
  number = only else return letters.to_everyone(season, round, all)
  applicant = season.applicants.get(number) else fail NoSuchApplicant { number }
  letters.to_one(season, round, applicant, all[applicant])
}

fn compare(season: Season) -> Text {
  before = Audit.of(season.market, season.old_outcome())
  after = Audit.of(season.market, deferred.admit(season.market))
  comparison.text(season, before, after)
}

// What a command prints if it succeeds. The warnings go to standard error.
data Output { text: Text, warnings: List<Text> = [] }

fn with_warnings(season: Season, take text: Text) -> Output {
  found = find_duplicates(season.intake.applicants)
  Output { text, warnings: found.map(each => wording.duplicate(season, each)) }
}

fn run(command: Command) -> Output {
  match command {
    :offers(file, options) => {
      season = load(file)
      text = offer_list.text(
        season,
        run_round(season, options.after),
        has_replies: options.after is not none,
      )
      with_warnings(season, text)
    }
    :explain(file, options) => {
      season = load(file)
      text = explain(season, run_round(season, options.after), options.applicant)
      with_warnings(season, text)
    }
    :compare(file) => {
      season = load(file)
      with_warnings(season, compare(season))
    }
    :invent(options) => Output {
      text: invent(options.applicants, options.programs, options.seed).to_json(),
    }
  }
}

fn report(message: Str) { Log.line("admissions: {system.unquoted_line(message)}") }

fn report_error(exit_code: u8, message: Str) -> u8 {
  report(message)
  exit_code
}

fn main() -> u8 {
  options = cli.read<Options>("admissions") catch e { return cli.report(e) }
  output = run(options.command) catch e {
    return match e {
      io.Error(error) => report_error(2, "{error}")
      intake.Invalid(error) => report_error(2, error.message)
      BadSheet(error) => report_error(2, "in the sheet, {error.message}")
      NoSuchApplicant(error) => report_error(2, "there's no applicant {error.number}")
      OldModuleError(error) => report_error(1, "the old module {error.message}")
      RoundRefused(error) => {
        for message in error.messages { report(message) }
        4
      }
    }
  }

  io.with_stdout(add => add(output.text)) catch e {
    return report_error(3, "the output is incomplete: {e}")
  }

  for warning in output.warnings { report(warning) }

  0
}
