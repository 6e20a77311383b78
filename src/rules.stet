// SPEC.md's rules, as definitions for claims. None of them runs. An outcome is a plain list of
// admissions, which could break any rule, so that the same words can judge the old module too.
import ./market { Market }

pub data Admission { applicant: Size, quota: Size }

// Every admission names an applicant and a quota that exist.
pub spec fn is_outcome(market: Market, outcome: [Admission]) -> Bool {
  every held in outcome {
    held.applicant < market.applications.size and held.quota < market.quotas.size
  }
}

pub spec fn places_held(outcome: [Admission], applicant: Int) -> Int {
  outcome.count(held => held.applicant == applicant)
}

pub spec fn places_filled(outcome: [Admission], quota: Int) -> Int {
  outcome.count(held => held.quota == quota)
}

// The applicant chose the program, and prefers it to any place that they have.
pub spec fn would_rather_attend(
  market: Market,
  outcome: [Admission],
  applicant: Int,
  program: Size,
) -> Bool {
  require is_outcome(market, outcome)

  0 <= applicant < market.applications.size
    and market.applications[applicant].choices.has(program)
    and every held in outcome {
      if held.applicant == applicant {
        market.program_preference(applicant, program) < market.preference(applicant, held.quota)
      }
    }
}

pub spec fn is_rejected(market: Market, outcome: [Admission], applicant: Int, quota: Int) -> Bool {
  require is_outcome(market, outcome)

  market.is_eligible(applicant, quota)
    and would_rather_attend(market, outcome, applicant, market.quotas[quota].program)
}

// The applicant is rejected, though one of the places is empty or is held by someone ranked lower.
pub spec fn has_complaint(
  market: Market,
  outcome: [Admission],
  applicant: Int,
  quota: Int,
) -> Bool {
  require is_outcome(market, outcome)

  if not is_rejected(market, outcome, applicant, quota) { return false }
  places_filled(outcome, quota) < market.quotas[quota].places or any held in outcome {
    held.quota == quota and market.rank(applicant, quota) < market.rank(held.applicant, quota)
  }
}

pub spec fn keeps_the_rules(market: Market, outcome: [Admission]) -> Bool {
  if not is_outcome(market, outcome) { return false }

  one_place_each = every applicant in 0..market.applications.size {
    places_held(outcome, applicant) <= 1
  }

  only_the_eligible = every held in outcome { market.is_eligible(held.applicant, held.quota) }
  within_capacity = every quota in 0..market.quotas.size {
    places_filled(outcome, quota) <= market.quotas[quota].places
  }

  nobody_passed_over = every applicant in 0..market.applications.size {
    every quota in 0..market.quotas.size { not has_complaint(market, outcome, applicant, quota) }
  }

  one_place_each and only_the_eligible and within_capacity and nobody_passed_over
}

pub proof fn applicants_are_distinct(outcome: [Admission]) {
  require every held in outcome { places_held(outcome, held.applicant) <= 1 }
  claim outcome.all_distinct(held => held.applicant)
}
