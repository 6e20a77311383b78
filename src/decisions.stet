// What an outcome means for each applicant: what they got, and why they got nothing better.
import ./cutoffs { Cutoff, are_cutoffs, find_cutoffs, is_cutoff }
import ./market { Market }
import ./rules {
  Admission, has_complaint, is_outcome, places_filled, places_held, would_rather_have,
}

pub type Reason =
  | below_minimum
  | no_places
  | below_cutoff(cutoff: Size)
  | place_left_empty
  | passed_over(cutoff: Size)

pub table is_justified_complaint(reason: Reason) -> Bool {
  :below_minimum or :no_places or :below_cutoff(_) => false
  :place_left_empty or :passed_over(_)             => true
}

pub data Rejection { quota: Size, reason: Reason }

pub data Decision {
  places: List<Size>,           // the quotas held, of which a faulty outcome may give several
  rejections: List<Rejection>,  // from the most wanted program to the least
}

pub fn Decision.was_passed_over(self) -> Bool {
  @rejections.any(rejection => is_justified_complaint(rejection.reason))
}

pub spec fn is_true_of(
  market: Market,
  outcome: [Admission],
  applicant: Int,
  rejection: Rejection,
) -> Bool {
  require is_outcome(market, outcome)

  quota = rejection.quota
  if not would_rather_have(market, outcome, applicant, quota) { return false }
  if is_justified_complaint(rejection.reason) != has_complaint(market, outcome, applicant, quota) {
    return false
  }

  // Someone who missed the minimum is given no other reason, and nobody else is given that one.
  if not market.is_eligible(applicant, quota) { return rejection.reason == :below_minimum }

  rank = market.rank(applicant, quota)
  match rejection.reason {
    :below_minimum => false
    :no_places => market.quotas[quota].places == 0
    :below_cutoff(cutoff) => is_cutoff(market, outcome, quota, cutoff) and cutoff < rank
    :place_left_empty => places_filled(outcome, quota) < market.quotas[quota].places
    :passed_over(cutoff) => is_cutoff(market, outcome, quota, cutoff) and rank < cutoff
  }
}

// Every rejection is listed, once and in order, and every one that's listed is true.
pub spec fn explains(
  market: Market,
  outcome: [Admission],
  applicant: Int,
  rejections: [Rejection],
) -> Bool {
  require is_outcome(market, outcome)

  (every rejection in rejections { is_true_of(market, outcome, applicant, rejection) })
    and (every later in 0..rejections.size {
      every earlier in 0..later {
        market.tries_before(applicant, rejections[earlier].quota, rejections[later].quota)
      }
    })
    and every quota in 0..market.quotas.size {
      if would_rather_have(market, outcome, applicant, quota) {
        any rejection in rejections { rejection.quota == quota }
      }
    }
}

pub spec fn are_places_of(outcome: [Admission], applicant: Int, places: [Size]) -> Bool {
  places == outcome.filter(held => held.applicant == applicant).map(held => held.quota)
}

pub spec fn are_decisions(market: Market, outcome: [Admission], decisions: [Decision]) -> Bool {
  require is_outcome(market, outcome)

  decisions.size == market.applications.size and every applicant, decision in decisions {
    are_places_of(outcome, applicant, decision.places)
      and explains(market, outcome, applicant, decision.rejections)
  }
}

// Returns each applicant's decision.
pub fn decide(market: Market, outcome: [Admission]) -> List<Decision> {
  proved require is_outcome(market, outcome)
  claim are_decisions(market, outcome, result)

  cutoffs = find_cutoffs(market, outcome)
  places = places_by_applicant(market, outcome)
  List.filled_by(places.size, applicant => Decision {
    places: places[applicant],
    rejections: rejections(market, outcome, cutoffs, applicant, places[applicant]),
  })
}

fn places_by_applicant(market: Market, outcome: [Admission]) -> List<List<Size>> {
  proved require is_outcome(market, outcome)
  claim result.size == market.applications.size
  claim every applicant, places in result { are_places_of(outcome, applicant, places) }

  var all = List.filled(market.applications.size, List<Size>())
  for at, held in outcome {
    invariant every applicant, places in all { are_places_of(outcome[..at], applicant, places) }

    all[held.applicant].push(held.quota)
  }

  all
}

fn rejections(
  market: Market,
  outcome: [Admission],
  cutoffs: [Cutoff],
  applicant: Size,
  places: [Size],
) -> List<Rejection> {
  proved require is_outcome(market, outcome) and are_cutoffs(market, outcome, cutoffs)
  proved require applicant < market.applications.size and are_places_of(outcome, applicant, places)
  claim explains(market, outcome, applicant, result)

  prove every place in places {
    any held in outcome { held.applicant == applicant and held.quota == place }
  }

  preferred = market.requests(applicant)
    .filter(quota => places.all(place => market.prefers(applicant, quota, place)))
  prove every quota in preferred { would_rather_have(market, outcome, applicant, quota) }
  prove every quota in 0..market.quotas.size {
    if would_rather_have(market, outcome, applicant, quota) { preferred.has(quota) }
  }

  preferred.map(quota => reject(market, outcome, cutoffs, applicant, quota))
}

fn reject(
  market: Market,
  outcome: [Admission],
  cutoffs: [Cutoff],
  applicant: Size,
  quota: Size,
) -> Rejection {
  proved require is_outcome(market, outcome) and are_cutoffs(market, outcome, cutoffs)
  proved require would_rather_have(market, outcome, applicant, quota)
  claim result.quota == quota and is_true_of(market, outcome, applicant, result)

  if market.misses_minimum(applicant, quota) { return Rejection { quota, reason: :below_minimum } }
  Rejection {
    quota,
    reason: reason(market.quotas[quota].places, cutoffs[quota], market.rank_of(applicant, quota)),
  }
}

fn reason(places: Int, cutoff: Cutoff, rank: Size) -> Reason {
  if cutoff.filled < places { return :place_left_empty }
  last = cutoff.rank else return :no_places
  if last < rank { :below_cutoff(last) } else { :passed_over(last) }
}
