// What `admissions explain` prints. A letter names nobody but the applicant that it's for.
import ./decisions { Decision, are_places_of, explains }
import ./faithful { falls_short }
import ./market { Market }
import ./optimal { is_optimal }
import ./replies { Entry }
import ./round { Round }
import ./rules { Admission }
import ./season { Season }
import ./wording

// The decision is this applicant's own, in the outcome of deferred acceptance.
spec fn is_final(market: Market, applicant: Int, decision: Decision) -> Bool {
  any outcome: List<Admission> {
    is_optimal(market, outcome)
      and are_places_of(outcome, applicant, decision.places)
      and explains(market, outcome, applicant, decision.rejections)
  }
}

pub fn to_everyone(season: Season, round: Round, decisions: [Decision]) -> Text {
  proved require identical(round.whole, season.market)
  proved require decisions.size == season.intake.applicants.size
  proved require every applicant, decision in decisions {
    is_final(round.market, applicant, decision)
  }

  List
    .filled_by(decisions.size, applicant => to_one(season, round, applicant, decisions[applicant]))
    .join("\n")
}

pub fn to_one(season: Season, round: Round, applicant: Size, decision: Decision) -> Text {
  proved require identical(round.whole, season.market)
  proved require is_final(round.market, applicant, decision)

  // A letter never offers a program whose minimum the applicant missed.
  claim before wording.places(_, _, quotas) {
    every quota in quotas {
      not falls_short(season.intake, season.ranked, applicant, season.market.quotas[quota].program)
    }
  }

  // The reason that's given is the minimum exactly when the applicant missed it.
  claim before wording.missed_minimum(_, program) {
    falls_short(season.intake, season.ranked, applicant, program)
  }

  claim before wording.missed_quota(_, _, missed) {
    program = season.market.quotas[missed.quota].program
    not falls_short(season.intake, season.ranked, applicant, program)
  }

  var letter =
    "{wording.person(season, applicant)}: {wording.places(season, applicant, decision.places)}\n"
  for rejection in decision.rejections {
    letter.add("  Not admitted to {wording.attempt(season, applicant, rejection.program)}:\n")
    match rejection.grounds {
      :below_minimum => letter.add("    {wording.missed_minimum(season, rejection.program)}\n")
      :missed_quotas(all) => for missed in all {
        letter.add("    {wording.missed_quota(season, applicant, missed)}\n")
      }
    }
  }

  if closing(season, applicant, round.next_entry(applicant)) is some(line) {
    letter.add("  {line}\n")
  }

  letter
}

fn closing(season: Season, applicant: Size, entry: Entry) -> Text? {
  match entry.reply {
    :withdraw => "Withdrew"
    :accept => "Accepted"
    :empty | :decline => "Declined {wording.choice(season, applicant, try entry.declined)}"
  }
}
