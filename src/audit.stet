// Checks any outcome against the rules, whoever produced it.
import ./cutoffs { find_cutoffs }
import ./decisions { Decision, decide, is_justified_complaint }
import ./market { Market }
import ./rules { Admission, has_complaint, is_outcome, keeps_the_rules, places_filled, places_held }

pub data Audit {
  decisions: List<Decision>,  // by applicant
  placed_twice: List<Size>,   // applicants
  ineligible: List<Admission>,
  overfilled: List<Size>,   // quotas
  passed_over: List<Size>,  // applicants
}

pub fn Audit.is_clean(self) -> Bool {
  @placed_twice.is_empty()
    and @ineligible.is_empty()
    and @overfilled.is_empty()
    and @passed_over.is_empty()
}

pub fn Audit.of(market: Market, outcome: [Admission]) -> Audit {
  proved require is_outcome(market, outcome)
  claim result.is_clean() == keeps_the_rules(market, outcome)
  claim every applicant in 0..market.applications.size {
    result.placed_twice.has(applicant) == (places_held(outcome, applicant) > 1)
  }

  claim every held in outcome {
    result.ineligible.has(held) == not market.is_eligible(held.applicant, held.quota)
  }

  claim every quota in 0..market.quotas.size {
    result.overfilled.has(quota) == (places_filled(outcome, quota) > market.quotas[quota].places)
  }

  claim every applicant in 0..market.applications.size {
    result.passed_over.has(applicant)
      == any quota in 0..market.quotas.size { has_complaint(market, outcome, applicant, quota) }
  }

  decisions = decide(market, outcome)
  prove every applicant, decision in decisions {
    decision.places.size == places_held(outcome, applicant)
  }

  placed_twice = positions_where(decisions.size, applicant => decisions[applicant].places.size > 1)
  prove if placed_twice.size > 0 { places_held(outcome, placed_twice[0]) > 1 }

  ineligible = outcome.filter(held => not market.may_take(held.applicant, held.quota))

  cutoffs = find_cutoffs(market, outcome)
  overfilled =
    positions_where(cutoffs.size, quota => cutoffs[quota].filled > market.quotas[quota].places)
  prove if overfilled.size > 0 {
    places_filled(outcome, overfilled[0]) > market.quotas[overfilled[0]].places
  }

  passed_over = positions_where(decisions.size, applicant => decisions[applicant].was_passed_over())
  prove if passed_over.size > 0 {
    any quota in 0..market.quotas.size { has_complaint(market, outcome, passed_over[0], quota) }
  }

  Audit { decisions, placed_twice, ineligible, overfilled, passed_over }
}

fn positions_where(count: Size, test: fn(Size) -> Bool) -> List<Size> {
  claim every at in result { at < count and test(at) }
  claim every at in 0..count {
    if test(at) { result.has(at) }
  }

  var positions = List<Size>()
  for at in 0..count {
    if test(at) { positions.push(at) }
  }

  positions
}
