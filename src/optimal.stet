// Several outcomes can keep SPEC.md's rules. These definitions pick out the one that deferred
// acceptance gives, without saying how to find it. None of them runs.
import ./market { Market }
import ./rules { Admission, is_outcome, keeps_the_rules, places_filled }

// The applicant has a place in this quota, or in one that they try before it.
pub spec fn has_at_least(market: Market, outcome: [Admission], applicant: Int, quota: Int) -> Bool {
  require is_outcome(market, outcome), market.is_eligible(applicant, quota)

  any held in outcome {
    held.applicant == applicant and not market.tries_before(applicant, quota, held.quota)
  }
}

// Each of the quota's places is held by someone who is ranked ahead of the applicant.
pub spec fn is_shut_out(market: Market, outcome: [Admission], applicant: Int, quota: Int) -> Bool {
  require 0 <= quota < market.quotas.size

  places_filled(outcome, quota) == market.quotas[quota].places and every held in outcome {
    if held.quota == quota {
      market.rank(held.applicant, quota) < market.rank(applicant, quota)
    }
  }
}

// The outcome keeps the rules, and the order of each program's quotas too. For example, nobody has
// a reserved place who could have had that program's general one.
pub spec fn is_stable(market: Market, outcome: [Admission]) -> Bool {
  keeps_the_rules(market, outcome) and every applicant in 0..market.applications.size {
    every quota in 0..market.quotas.size {
      if market.is_eligible(applicant, quota) {
        has_at_least(market, outcome, applicant, quota)
          or is_shut_out(market, outcome, applicant, quota)
      }
    }
  }
}

// The outcome is stable, and no stable outcome gives anyone a place that they'd try before theirs.
pub spec fn is_optimal(market: Market, outcome: [Admission]) -> Bool {
  is_stable(market, outcome) and every other: List<Admission> {
    if is_stable(market, other) {
      every held in other { has_at_least(market, outcome, held.applicant, held.quota) }
    }
  }
}

// So `is_optimal` leaves no choice about anyone's place.
pub proof fn only_one_is_optimal(market: Market, one: List<Admission>, other: List<Admission>) {
  require is_optimal(market, one), is_optimal(market, other)
  claim every held in one { other.has(held) }

  rules.applicants_are_distinct(one)

  // The second outcome is at least as good as the first for everyone.
  prove every held in one { has_at_least(market, other, held.applicant, held.quota) }

  // The reverse holds too, and no two quotas tie.
  prove every held in other { has_at_least(market, one, held.applicant, held.quota) }
}
