// Why counting an audit's decisions and lists gives the outcome's true counts.
part of totals

proof fn decisions_count_the_placed(market: Market, audit: Audit) {
  require audit.is_exact(market)

  spec applicants = range_list(0, market.applications.size)
  claim audit.decisions.count(decision => decision.places.is_empty())
    == applicants.count(each => places_held(audit.outcome, each) == 0)
  claim audit.decisions.count(decision => not decision.places.is_empty())
    == applicants.count(each => places_held(audit.outcome, each) > 0)
}

proof fn lists_count_the_breaches(market: Market, audit: Audit) {
  require audit.is_exact(market)
  claim audit.placed_twice.size == Measure.placed_twice.true_count(market, audit.outcome)
  claim audit.overfilled.size == Measure.overfilled.true_count(market, audit.outcome)
  claim audit.passed_over.size == Measure.passed_over.true_count(market, audit.outcome)

  applicants = market.applications.size
  quotas = market.quotas.size
  size_is_count(audit.placed_twice, applicants, each => places_held(audit.outcome, each) > 1)
  size_is_count(audit.overfilled, quotas, quota => is_overfilled(market, audit.outcome, quota))
  size_is_count(audit.passed_over, applicants, each => is_passed_over(market, audit.outcome, each))
}

proof fn size_is_count(positions: [Size], count: Int, test: fn(Int) -> Bool) {
  require lists_just(positions, count, test)
  claim positions.size == range_list(0, count).count(test)

  passing = range_list(0, count).filter(test)
  prove every at in positions { range_list(0, count)[at] == at and passing.has(Int(at)) }
  prove positions.all_distinct(at => Int(at))
  pigeonhole(positions, at => Int(at), passing)
  pigeonhole(passing, at => at, positions.map(at => Int(at)))
}

proof fn first_choice_is_in_the_decision(
  market: Market,
  outcome: [Admission],
  applicant: Size,
  places: [Size],
) {
  require is_outcome(market, outcome),
    applicant < market.applications.size,
    are_places_of(outcome, applicant, places)
  claim has_first_choice(market, outcome, applicant) == any quota in places {
    market.applications[applicant].choices.first() == market.quotas[quota].program
  }
}
