// Whose places differ between two outcomes, and whether they're better or worse off.
import ./audit { Audit }
import ./decisions { are_places_of }
import ./market { Market }
import ./rules { Admission, is_outcome, places_held }

part proofs/differences

pub table Effect | label: Str {
  better         | "better off"
  worse          | "worse off"
  sideways       | "moved within a program"
  kept_best      | "left with their best place"
}

pub data Difference { applicant: Size, effect: Effect }

// One outcome gives the applicant a place that they prefer to any that the other gives them.
spec fn does_better(
  market: Market,
  applicant: Int,
  outcome: [Admission],
  other: [Admission],
) -> Bool {
  require is_outcome(market, outcome), is_outcome(market, other)

  any held in outcome {
    held.applicant == applicant and every rival in other {
      if rival.applicant == applicant {
        market.preference(applicant, held.quota) < market.preference(applicant, rival.quota)
      }
    }
  }
}

spec fn has_new_place(applicant: Int, before: [Admission], after: [Admission]) -> Bool {
  any held in after { held.applicant == applicant and not before.has(held) }
}

spec fn Effect.is_true_of(
  self,
  market: Market,
  applicant: Int,
  before: [Admission],
  after: [Admission],
) -> Bool {
  require is_outcome(market, before), is_outcome(market, after)

  gains = does_better(market, applicant, after, before)
  loses = does_better(market, applicant, before, after)
  match self {
    :better => gains
    :worse => loses
    :sideways => not gains and not loses and has_new_place(applicant, before, after)
    :kept_best => not gains and not loses and not has_new_place(applicant, before, after)
  }
}

pub fn find_differences(market: Market, before: Audit, after: Audit) -> List<Difference> {
  proved require before.is_exact(market) and after.is_exact(market)

  // It lists just those whose places differ, once each.
  claim every applicant in 0..market.applications.size {
    result.count(each => each.applicant == applicant)
      == Int(before.decisions[applicant].places != after.decisions[applicant].places)
  }

  claim every each in result {
    each.applicant < market.applications.size
      and each.effect.is_true_of(market, each.applicant, before.outcome, after.outcome)
  }

  // The worst that a report could hide: someone who had a place has none now.
  claim every held in before.outcome {
    if places_held(after.outcome, held.applicant) == 0 {
      any each in result { each.applicant == held.applicant and each.effect == :worse }
    }
  }

  var found = List<Difference>()
  for applicant in 0..market.applications.size {
    invariant every other in 0..applicant {
      found.count(each => each.applicant == other)
        == Int(before.decisions[other].places != after.decisions[other].places)
    }

    invariant every each in found {
      each.applicant < applicant
        and each.effect.is_true_of(market, each.applicant, before.outcome, after.outcome)
    }

    if before.decisions[applicant].places != after.decisions[applicant].places {
      found.push(Difference { applicant, effect: effect(market, applicant, before, after) })
    }
  }

  prove every held in before.outcome {
    if places_held(after.outcome, held.applicant) == 0 {
      any each in found { each.applicant == held.applicant and each.effect == :worse }
    }
  } by {
    losing_every_place_is_worse(market, before, after, held)
    prove found.count(each => each.applicant == held.applicant) == 1
  }

  found
}

// How an applicant's places differ, going by the best that they have in each outcome.
fn effect(market: Market, applicant: Size, before: Audit, after: Audit) -> Effect {
  proved require before.is_exact(market)
    and after.is_exact(market)
    and applicant < market.applications.size
  claim result.is_true_of(market, applicant, before.outcome, after.outcome)

  had = before.decisions[applicant].places
  has = after.decisions[applicant].places
  proof places_are_those_held(before.outcome, applicant, had)
  proof places_are_those_held(after.outcome, applicant, has)
  proof beating_is_doing_better(market, applicant, after.outcome, has, before.outcome, had)
  proof beating_is_doing_better(market, applicant, before.outcome, had, after.outcome, has)
  if beats(market, applicant, has, had) { return :better }
  if beats(market, applicant, had, has) { return :worse }
  if has.all(place => had.has(place)) { :kept_best } else { :sideways }
}

fn beats(market: Market, applicant: Size, places: [Size], others: [Size]) -> Bool {
  places.any(place => others.all(other => market.prefers(applicant, place, other)))
}
