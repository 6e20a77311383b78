// The numbers that sum up an outcome.
import ./audit { Audit, is_overfilled, is_passed_over, lists_just }
import ./decisions { are_places_of }
import ./market { Market }
import ./rules { Admission, is_outcome, places_held }

part proofs/totals

pub table Measure | label: Str {
  placed          | "Applicants with a place"
  first_choice    | "Applicants with their first choice"
  unplaced        | "Applicants with no place"
  placed_twice    | "Applicants with several places"
  ineligible      | "Places given to the ineligible"
  overfilled      | "Capacities exceeded"
  passed_over     | "Applicants wrongly passed over"
}

// What each label means, in terms of the outcome itself.
spec fn Measure.true_count(self, market: Market, outcome: [Admission]) -> Int {
  require is_outcome(market, outcome)

  applicants = range_list(0, market.applications.size)
  quotas = range_list(0, market.quotas.size)
  match self {
    :placed => applicants.count(each => places_held(outcome, each) > 0)
    :first_choice => applicants.count(each => has_first_choice(market, outcome, each))
    :unplaced => applicants.count(each => places_held(outcome, each) == 0)
    :placed_twice => applicants.count(each => places_held(outcome, each) > 1)
    :ineligible => outcome.count(held => not market.is_eligible(held.applicant, held.quota))
    :overfilled => quotas.count(quota => is_overfilled(market, outcome, quota))
    :passed_over => applicants.count(each => is_passed_over(market, outcome, each))
  }
}

spec fn has_first_choice(market: Market, outcome: [Admission], applicant: Int) -> Bool {
  require is_outcome(market, outcome)

  any held in outcome {
    held.applicant == applicant
      and market.applications[applicant].choices.first() == market.quotas[held.quota].program
  }
}

pub fn Measure.count(self, market: Market, audit: Audit) -> Int {
  proved require audit.is_exact(market)
  claim result == @true_count(market, audit.outcome)

  proof decisions_count_the_placed(market, audit)
  proof lists_count_the_breaches(market, audit)
  match self {
    :placed => audit.decisions.count(decision => not decision.places.is_empty())
    :first_choice => count_first_choices(market, audit)
    :unplaced => audit.decisions.count(decision => decision.places.is_empty())
    :placed_twice => audit.placed_twice.size
    :ineligible => audit.ineligible.size
    :overfilled => audit.overfilled.size
    :passed_over => audit.passed_over.size
  }
}

fn count_first_choices(market: Market, audit: Audit) -> Int {
  proved require audit.is_exact(market)
  claim result == range_list(0, market.applications.size)
    .count(each => has_first_choice(market, audit.outcome, each))

  var count = 0
  for applicant, decision in audit.decisions {
    proof first_choice_is_in_the_decision(market, audit.outcome, applicant, decision.places)
    first = market.applications[applicant].choices.first() else continue
    if decision.places.any(quota => market.quotas[quota].program == first) { count += 1 }
  }

  count
}
