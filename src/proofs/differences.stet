// Why comparing the places in two audits' decisions compares their outcomes.
part of differences

proof fn places_are_those_held(outcome: [Admission], applicant: Size, places: [Size]) {
  require are_places_of(outcome, applicant, places)
  claim every quota in places { outcome.has(Admission { applicant, quota }) }
  claim every held in outcome {
    if held.applicant == applicant { places.has(held.quota) }
  }
}

proof fn beating_is_doing_better(
  market: Market,
  applicant: Size,
  outcome: [Admission],
  places: [Size],
  other: [Admission],
  rivals: [Size],
) {
  require is_outcome(market, outcome),
    is_outcome(market, other),
    applicant < market.applications.size
  require are_places_of(outcome, applicant, places), are_places_of(other, applicant, rivals)
  claim does_better(market, applicant, outcome, other) == any place in places {
    every rival in rivals {
      market.preference(applicant, place) < market.preference(applicant, rival)
    }
  }

  // Each list has just what its outcome gives the applicant.
  places_are_those_held(outcome, applicant, places)
  places_are_those_held(other, applicant, rivals)
}

proof fn losing_every_place_is_worse(market: Market, before: Audit, after: Audit, held: Admission) {
  require before.is_exact(market), after.is_exact(market)
  require before.outcome.has(held), places_held(after.outcome, held.applicant) == 0
  claim before.decisions[held.applicant].places != after.decisions[held.applicant].places
  claim every each: Effect {
    if each.is_true_of(market, held.applicant, before.outcome, after.outcome) { each == :worse }
  }
}
