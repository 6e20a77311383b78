// Checks any outcome against the rules, whoever produced it.
import ./cutoffs { find_cutoffs }
import ./decisions { Decision, are_decisions, decide, every_complaint_shows }
import ./market { Market, is_ascending }
import ./rules { Admission, has_complaint, is_outcome, keeps_the_rules, places_filled, places_held }

pub data Audit {
  outcome: ProofOnly<List<Admission>>,  // what was checked
  decisions: List<Decision>,            // by applicant
  placed_twice: List<Size>,             // applicants
  ineligible: List<Admission>,
  overfilled: List<Size>,   // quotas
  passed_over: List<Size>,  // applicants
}

// The decisions are true of the outcome, and the lists have each of its breaches and nothing else.
pub spec fn Audit.is_exact(self, market: Market) -> Bool {
  applicants = market.applications.size
  is_outcome(market, @outcome)
    and are_decisions(market, @outcome, @decisions)
    and lists_just(@placed_twice, applicants, applicant => places_held(@outcome, applicant) > 1)
    and @ineligible == @outcome.filter(held => not market.is_eligible(held.applicant, held.quota))
    and lists_just(@overfilled, market.quotas.size, quota => is_overfilled(market, @outcome, quota))
    and lists_just(
      @passed_over,
      applicants,
      applicant => is_passed_over(market, @outcome, applicant),
    )
}

// The list has each position below `count` that passes the test, once and in order, and no others.
pub spec fn lists_just(positions: [Size], count: Int, test: fn(Int) -> Bool) -> Bool {
  (every at in positions { at < count and test(at) })
    and (every at in 0..count {
      if test(at) { positions.has(at) }
    })
    and is_ascending(positions)
}

pub spec fn is_overfilled(market: Market, outcome: [Admission], quota: Int) -> Bool {
  0 <= quota < market.quotas.size and places_filled(outcome, quota) > market.quotas[quota].places
}

pub spec fn is_passed_over(market: Market, outcome: [Admission], applicant: Int) -> Bool {
  is_outcome(market, outcome)
    and any quota in 0..market.quotas.size { has_complaint(market, outcome, applicant, quota) }
}

pub fn Audit.is_clean(self) -> Bool {
  @placed_twice.is_empty()
    and @ineligible.is_empty()
    and @overfilled.is_empty()
    and @passed_over.is_empty()
}

pub fn Audit.of(market: Market, outcome: [Admission]) -> Audit {
  proved require is_outcome(market, outcome)
  claim result.is_clean() == keeps_the_rules(market, outcome)
  claim result.outcome == outcome and result.is_exact(market)

  decisions = decide(market, outcome)
  audit = Audit {
    outcome: proof_only(outcome),
    placed_twice: find_placed_twice(market, outcome, decisions),
    ineligible: outcome.filter(held => not market.may_take(held.applicant, held.quota)),
    overfilled: find_overfilled(market, outcome),
    passed_over: find_passed_over(market, outcome, decisions),
    decisions,
  }

  proof exact_audit_has_the_right_verdict(market, audit)
  audit
}

proof fn exact_audit_has_the_right_verdict(market: Market, audit: Audit) {
  require audit.is_exact(market)
  claim audit.is_clean() == keeps_the_rules(market, audit.outcome)
}

fn find_placed_twice(market: Market, outcome: [Admission], decisions: [Decision]) -> List<Size> {
  proved require is_outcome(market, outcome) and are_decisions(market, outcome, decisions)
  claim lists_just(
    result,
    market.applications.size,
    applicant => places_held(outcome, applicant) > 1,
  )

  prove every applicant, decision in decisions {
    decision.places.size == places_held(outcome, applicant)
  }

  positions_where(decisions.size, applicant => decisions[applicant].places.size > 1)
}

fn find_overfilled(market: Market, outcome: [Admission]) -> List<Size> {
  proved require is_outcome(market, outcome)
  claim lists_just(result, market.quotas.size, quota => is_overfilled(market, outcome, quota))

  cutoffs = find_cutoffs(market, outcome)
  positions_where(cutoffs.size, quota => cutoffs[quota].filled > market.quotas[quota].places)
}

fn find_passed_over(market: Market, outcome: [Admission], decisions: [Decision]) -> List<Size> {
  proved require is_outcome(market, outcome) and are_decisions(market, outcome, decisions)
  claim lists_just(
    result,
    market.applications.size,
    applicant => is_passed_over(market, outcome, applicant),
  )

  prove every applicant, decision in decisions {
    every quota in 0..market.quotas.size {
      if has_complaint(market, outcome, applicant, quota) { decision.was_passed_over() }
    }
  } by {
    every_complaint_shows(market, outcome, applicant, decision, quota)
  }

  positions_where(decisions.size, applicant => decisions[applicant].was_passed_over())
}

fn positions_where(count: Size, test: fn(Size) -> Bool) -> List<Size> {
  claim every at in result { at < count and test(at) }
  claim every at in 0..count {
    if test(at) { result.has(at) }
  }

  claim is_ascending(result)

  var positions = List<Size>()
  for at in 0..count {
    if test(at) { positions.push(at) }
  }

  positions
}
