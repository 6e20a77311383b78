// Why deferred acceptance gives the optimal outcome: a quota only turns away someone who has none
// of its places in any stable outcome. This is Gale and Shapley's argument.
part of deferred

spec fn clears(market: Market, bars: [Size], outcome: [Admission]) -> Bool {
  require bars.size == market.quotas.size, is_outcome(market, outcome)

  every held in outcome { market.rank(held.applicant, held.quota) < bars[held.quota] }
}

// No stable outcome admits anyone from behind a bar.
spec fn are_needed(market: Market, bars: [Size]) -> Bool {
  opaque
  bars.size == market.quotas.size and every other: List<Admission> {
    if is_stable(market, other) { clears(market, bars, other) }
  }
}

// The applicant may take this quota, and is behind the bar of each that they try before it.
spec fn is_best_left(market: Market, bars: [Size], applicant: Int, quota: Int) -> Bool {
  bars.size == market.quotas.size
    and market.is_eligible(applicant, quota)
    and every earlier in 0..market.quotas.size {
      if market.is_eligible(applicant, earlier) and market.tries_before(applicant, earlier, quota) {
        market.rank(applicant, earlier) >= bars[earlier]
      }
    }
}

spec fn have_no_better(market: Market, bars: [Size], held: [Size?]) -> Bool {
  every applicant, offer in held {
    if offer is some(quota) { is_best_left(market, bars, applicant, quota) }
  }
}

proof fn earlier_options_are_barred(
  market: Market,
  options: [List<Size>],
  tried: [Size],
  offers: TentativeOffers,
  seeker: Size,
) {
  require are_all_options(market, options),
    offers.is_sound(market),
    offers.follows(market, options, tried)
  require seeker < options.size, tried[seeker] < options[seeker].size
  claim have_no_better(
    market,
    offers.bars,
    offers.held.with_item_at(seeker, options[seeker][tried[seeker]]),
  )

  prove every each in 0..options.size {
    if tried[each] < options[each].size {
      is_best_left(market, offers.bars, each, options[each][tried[each]])
    }
  }
}

// More applicants than there are places hold the quota, and none of them is behind `bar`.
proof fn tighter_bar_is_needed(
  market: Market,
  bars: [Size],
  held: [Size?],
  quota: Size,
  bar: Size,
) {
  require quota < market.quotas.size, bars.size == market.quotas.size
  require are_needed(market, bars), have_no_better(market, bars, held)
  require held.count(offer => offer == quota) > market.quotas[quota].places
  require every each, offer in held {
    if offer == quota { market.rank(each, quota) <= bar }
  }

  claim are_needed(market, bars.with_item_at(quota, bar))

  prove every other: List<Admission> {
    if is_stable(market, other) { clears(market, bars.with_item_at(quota, bar), other) }
  } by {
    stable_outcome_clears_it(market, bars, held, quota, bar, other)
  }
}

// If the outcome admitted someone from `bar` on, it would have to admit all of the holders too.
proof fn stable_outcome_clears_it(
  market: Market,
  bars: [Size],
  held: [Size?],
  quota: Size,
  bar: Size,
  outcome: [Admission],
) {
  require quota < market.quotas.size, bars.size == market.quotas.size
  require is_stable(market, outcome),
    clears(market, bars, outcome),
    have_no_better(market, bars, held)
  require held.count(offer => offer == quota) > market.quotas[quota].places
  require every each, offer in held {
    if offer == quota { market.rank(each, quota) <= bar }
  }

  claim clears(market, bars.with_item_at(quota, bar), outcome)

  if outcome.first_where(each => each.quota == quota and market.rank(each.applicant, quota) >= bar)
      is not none {
    prove every applicant, offer in held {
      if offer == quota {
        any each in outcome { each.applicant == applicant and each.quota == quota }
      }
    } by {
      // The outcome admits someone who isn't ahead of this holder, and can give them nothing
      // better.
      prove not is_shut_out(market, outcome, applicant, quota)
      prove is_best_left(market, bars, applicant, quota)
      prove has_at_least(market, outcome, applicant, quota)
    }

    holders_take_a_place_each(held, quota, outcome)
  }
}

proof fn holders_take_a_place_each(held: [Size?], quota: Size, outcome: [Admission]) {
  require every applicant, offer in held {
    if offer == quota {
      any each in outcome { each.applicant == applicant and each.quota == quota }
    }
  }

  claim held.count(offer => offer == quota) <= places_filled(outcome, quota)

  holders = range_list(0, held.size).filter(applicant => held.get(applicant) == some(some(quota)))
  admitted = outcome.filter(each => each.quota == quota).map(each => Int(each.applicant))
  pigeonhole(holders, applicant => applicant, admitted)
}

proof fn settled_offers_are_optimal(
  market: Market,
  options: [List<Size>],
  tried: [Size],
  offers: TentativeOffers,
  outcome: [Admission],
) {
  require are_all_options(market, options),
    offers.is_sound(market),
    offers.follows(market, options, tried)
  require every each in 0..options.size {
    offers.held[each] is not none or tried[each] == options[each].size
  }

  require lists(outcome, offers.held),
    keeps_the_rules(market, outcome),
    are_needed(market, offers.bars)
  claim is_optimal(market, outcome)

  prove every applicant in 0..options.size {
    every quota in 0..market.quotas.size {
      if market.is_eligible(applicant, quota) {
        if market.rank(applicant, quota) < offers.bars[quota] {
          has_at_least(market, outcome, applicant, quota)
        } else {
          is_shut_out(market, outcome, applicant, quota)
        }
      }
    }
  }

  prove is_stable(market, outcome)
}
