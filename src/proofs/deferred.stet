// Why deferred acceptance keeps the rules: whoever a quota has turned away is behind its bar,
// whoever it holds is ahead of the bar, and a bar only moves once its quota is full.
part of deferred

spec fn TentativeOffers.is_sound(self, market: Market) -> Bool {
  @held.size == market.applications.size
    and @filled.size == market.quotas.size
    and @bars.size == market.quotas.size
    and (every applicant, offer in @held {
      if offer is some(quota) {
        market.is_eligible(applicant, quota) and market.rank(applicant, quota) < @bars[quota]
      }
    })
    and (every quota in 0..market.quotas.size {
      @filled[quota] == @held.count(offer => offer == quota)
    })
    and every quota, details in market.quotas {
      everyone = market.rankings[details.program].order.size
      @filled[quota] <= details.places
        and @bars[quota] <= everyone
        and (@bars[quota] == everyone or @filled[quota] == details.places)
    }
}

spec fn are_all_options(market: Market, options: [List<Size>]) -> Bool {
  options.size == market.applications.size
    and every applicant in 0..options.size { market.are_options(applicant, options[applicant]) }
}

// Each applicant is behind the bar of every option that they've tried, and may hold only the next.
spec fn TentativeOffers.follows(
  self,
  market: Market,
  options: [List<Size>],
  tried: [Size],
) -> Bool {
  require @is_sound(market), are_all_options(market, options)

  tried.size == options.size and every applicant in 0..options.size {
    tried[applicant] <= options[applicant].size
      and (if @held[applicant] is some(quota) { options[applicant].get(tried[applicant]) == quota })
      and every at in 0..tried[applicant] {
        market.rank(applicant, options[applicant][at]) >= @bars[options[applicant][at]]
      }
  }
}

// The outcome has just the offers that are held.
spec fn lists(outcome: [Admission], held: [Size?]) -> Bool {
  (every each in outcome {
    each.applicant < held.size and held[each.applicant] == each.quota
  })
    and (every applicant in 0..held.size {
      places_held(outcome, applicant) == Int(held[applicant] is not none)
    })
    and every quota: Size {
      places_filled(outcome, quota) == held.count(offer => offer == quota)
    }
}

proof fn settled_offers_keep_the_rules(
  market: Market,
  options: [List<Size>],
  tried: [Size],
  offers: TentativeOffers,
  outcome: [Admission],
) {
  require are_all_options(market, options),
    offers.is_sound(market),
    offers.follows(market, options, tried)
  require every each in 0..options.size {
    offers.held[each] is not none or tried[each] == options[each].size
  }

  require lists(outcome, offers.held)
  claim keeps_the_rules(market, outcome)

  prove every applicant in 0..options.size {
    every quota in 0..market.quotas.size {
      if rules.is_rejected(market, outcome, applicant, quota) {
        market.rank(applicant, quota) >= offers.bars[quota]
      }
    }
  }
}

proof fn the_best_are_not_rejected(market: Market, outcome: [Admission]) {
  require keeps_the_rules(market, outcome)
  claim every applicant in 0..market.applications.size {
    every quota in 0..market.quotas.size {
      if rules.is_rejected(market, outcome, applicant, quota) {
        market.rank(applicant, quota) >= market.quotas[quota].places
      }
    }
  } by {
    holders_fill_the_ranks_ahead(market, outcome, applicant, quota)
  }
}

// A quota that rejects someone is full, and each of its holders has a different rank ahead of them.
proof fn holders_fill_the_ranks_ahead(
  market: Market,
  outcome: [Admission],
  applicant: Int,
  quota: Int,
) {
  require keeps_the_rules(market, outcome), rules.is_rejected(market, outcome, applicant, quota)
  claim market.rank(applicant, quota) >= market.quotas[quota].places

  holders = outcome.filter(held => held.quota == quota)
  order = market.rankings[market.quotas[quota].program].order
  ahead = order[..market.rank(applicant, quota)]

  // A holder who was ranked lower would give the applicant a complaint.
  prove every held in holders {
    market.rank(held.applicant, quota) < market.rank(applicant, quota)
  }

  rules.applicants_are_distinct(outcome)
  pigeonhole(holders, held => held.applicant, ahead)
}
