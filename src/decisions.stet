// What an outcome means for each applicant: what they got, and why they got nothing better.
import ./cutoffs { Cutoff, are_cutoffs, find_cutoffs, is_cutoff }
import ./market { Market }
import ./rules {
  Admission, has_complaint, is_outcome, is_rejected, places_filled, would_rather_attend,
}

pub data Decision {
  places: List<Size>,           // the quotas held, of which a faulty outcome may give several
  rejections: List<Rejection>,  // from the most wanted program to the least
}

// A program that the applicant would rather attend.
pub data Rejection { program: Size, grounds: Grounds }

pub type Grounds =
  | below_minimum
  | missed_quotas(List<MissedQuota>)  // each of the program's that the applicant is eligible for

pub data MissedQuota { quota: Size, reason: Reason }

pub type Reason =
  | no_places
  | below_cutoff(cutoff: Size)
  | place_left_empty
  | passed_over(cutoff: Size)

pub table is_justified_complaint(reason: Reason) -> Bool {
  :no_places or :below_cutoff(_)       => false
  :place_left_empty or :passed_over(_) => true
}

pub fn Decision.was_passed_over(self) -> Bool {
  @rejections.any(rejection => match rejection.grounds {
    :below_minimum => false
    :missed_quotas(all) => all.any(missed => is_justified_complaint(missed.reason))
  })
}

spec fn MissedQuota.is_true_of(self, market: Market, outcome: [Admission], applicant: Int) -> Bool {
  require is_outcome(market, outcome)

  if not is_rejected(market, outcome, applicant, @quota) { return false }
  if is_justified_complaint(@reason) != has_complaint(market, outcome, applicant, @quota) {
    return false
  }

  rank = market.rank(applicant, @quota)
  match @reason {
    :no_places => market.quotas[@quota].places == 0
    :below_cutoff(cutoff) => is_cutoff(market, outcome, @quota, cutoff) and cutoff < rank
    :place_left_empty => places_filled(outcome, @quota) < market.quotas[@quota].places
    :passed_over(cutoff) => is_cutoff(market, outcome, @quota, cutoff) and rank < cutoff
  }
}

// Someone who missed the minimum is given no other reason, and nobody else is given that one.
spec fn Rejection.is_true_of(self, market: Market, outcome: [Admission], applicant: Int) -> Bool {
  require is_outcome(market, outcome)

  if not would_rather_attend(market, outcome, applicant, @program) { return false }

  is_below_minimum = market.rankings[@program].below_minimum.has(applicant)
  match @grounds {
    :below_minimum => is_below_minimum
    :missed_quotas(all) => not is_below_minimum
      and market.are_options_in(applicant, @program, all.map(missed => missed.quota))
      and every missed in all { missed.is_true_of(market, outcome, applicant) }
  }
}

// Every rejection is listed, once and in order, and every one that's listed is true.
pub spec fn explains(
  market: Market,
  outcome: [Admission],
  applicant: Int,
  rejections: [Rejection],
) -> Bool {
  require is_outcome(market, outcome)

  (every rejection in rejections { rejection.is_true_of(market, outcome, applicant) })
    and (every later in 0..rejections.size {
      every earlier in 0..later {
        market.program_preference(applicant, rejections[earlier].program)
          < market.program_preference(applicant, rejections[later].program)
      }
    })
    and every program: Size {
      if would_rather_attend(market, outcome, applicant, program) {
        any rejection in rejections { rejection.program == program }
      }
    }
}

pub proof fn every_complaint_shows(
  market: Market,
  outcome: [Admission],
  applicant: Int,
  decision: Decision,
  quota: Int,
) {
  require is_outcome(market, outcome), explains(market, outcome, applicant, decision.rejections)
  require has_complaint(market, outcome, applicant, quota)
  claim decision.was_passed_over()

  prove any rejection in decision.rejections {
    rejection.grounds is :missed_quotas(all) and any missed in all { missed.quota == quota }
  }
}

pub spec fn are_places_of(outcome: [Admission], applicant: Int, places: [Size]) -> Bool {
  places == outcome.filter(held => held.applicant == applicant).map(held => held.quota)
}

pub spec fn are_decisions(market: Market, outcome: [Admission], decisions: [Decision]) -> Bool {
  require is_outcome(market, outcome)

  decisions.size == market.applications.size and every applicant, decision in decisions {
    are_places_of(outcome, applicant, decision.places)
      and explains(market, outcome, applicant, decision.rejections)
  }
}

// Returns each applicant's decision.
pub fn decide(market: Market, outcome: [Admission]) -> List<Decision> {
  proved require is_outcome(market, outcome)
  claim are_decisions(market, outcome, result)

  cutoffs = find_cutoffs(market, outcome)
  places = all_places_of_each(market, outcome)
  List.filled_by(places.size, applicant => Decision {
    places: places[applicant],
    rejections: rejections(market, outcome, cutoffs, applicant, places[applicant]),
  })
}

fn all_places_of_each(market: Market, outcome: [Admission]) -> List<List<Size>> {
  proved require is_outcome(market, outcome)
  claim result.size == market.applications.size
  claim every applicant, places in result { are_places_of(outcome, applicant, places) }

  var all = List.filled(market.applications.size, List<Size>())
  for at, held in outcome {
    invariant every applicant, places in all { are_places_of(outcome[..at], applicant, places) }

    all[held.applicant].push(held.quota)
  }

  all
}

fn rejections(
  market: Market,
  outcome: [Admission],
  cutoffs: [Cutoff],
  applicant: Size,
  places: [Size],
) -> List<Rejection> {
  proved require is_outcome(market, outcome) and are_cutoffs(market, outcome, cutoffs)
  proved require applicant < market.applications.size and are_places_of(outcome, applicant, places)
  claim explains(market, outcome, applicant, result)

  prove every place in places {
    any held in outcome { held.applicant == applicant and held.quota == place }
  }

  choices = market.applications[applicant].choices
  best = choices.find_where(program => places.any(quota => market.quotas[quota].program == program))
  preferred = choices[..best else choices.size]
  preferred.map(program => reject(market, outcome, cutoffs, applicant, program))
}

fn reject(
  market: Market,
  outcome: [Admission],
  cutoffs: [Cutoff],
  applicant: Size,
  program: Size,
) -> Rejection {
  proved require is_outcome(market, outcome) and are_cutoffs(market, outcome, cutoffs)
  proved require would_rather_attend(market, outcome, applicant, program)
  claim result.program == program and result.is_true_of(market, outcome, applicant)

  if market.misses_minimum(applicant, program) {
    return Rejection { program, grounds: :below_minimum }
  }

  missed = market.options_in(applicant, program).map(quota => MissedQuota {
    quota,
    reason: reason(market.quotas[quota].places, cutoffs[quota], market.rank_of(applicant, quota)),
  })

  Rejection { program, grounds: :missed_quotas(missed) }
}

fn reason(places: Int, cutoff: Cutoff, rank: Size) -> Reason {
  if cutoff.filled < places { return :place_left_empty }
  last = cutoff.rank else return :no_places
  if last < rank { :below_cutoff(last) } else { :passed_over(last) }
}
