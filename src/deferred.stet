// Deferred acceptance. Each applicant tries their options in order, and a quota holds the best of
// those who have tried it. An offer is tentative until everyone holds one or has no options left.
import ./market { Market }
import ./optimal { has_at_least, is_optimal, is_shut_out, is_stable }
import ./rules { Admission, is_outcome, keeps_the_rules, places_filled, places_held }

part proofs/deferred, proofs/optimality

type TentativeOffers {
  held: List<Size?>,   // each applicant's quota
  filled: List<Size>,  // by quota
  // A quota only considers the ranks ahead of its bar. That starts as everyone, and only ever
  // tightens, so finding whom to displace takes one pass over the ranking in all.
  bars: List<Size>,
}

// The admissions are in the order of their applicants.
pub fn admit(market: Market) -> List<Admission> {
  claim keeps_the_rules(market, result)
  claim is_optimal(market, result)
  claim terminates
  claim never panics

  // The worst harm, in words of its own: nobody is left with nothing if a program that they chose
  // has more general places than it has applicants ahead of them, unless they miss its minimum.
  claim every applicant, application in market.applications {
    every quota in market.quotas {
      if quota.category is none
          and application.choices.has(quota.program)
          and not market.rankings[quota.program].below_minimum.has(applicant)
          and market.rankings[quota.program].position(applicant) < quota.places {
        result.any(held => held.applicant == applicant)
      }
    }
  }

  count = market.applications.size
  options = all_options(market)
  var offers = TentativeOffers.new(market), tried = List.filled(count, Size(0))
  for newcomer in 0..count {
    // Everyone so far holds an offer, or has tried all of their options.
    invariant every each in 0..newcomer {
      offers.held[each] is not none or tried[each] == options[each].size
    }

    invariant every each in newcomer..count { offers.held[each] is none }

    // Whoever is turned away tries their next option, and may displace someone else in turn.
    var seeker: Size = newcomer
    while tried[seeker] < options[seeker].size {
      invariant offers.is_sound(market) and offers.follows(market, options, tried)

      // Nobody has been turned away from a place that some stable outcome gives them.
      invariant are_needed(market, offers.bars)

      invariant seeker <= newcomer and offers.held[seeker] is none
      invariant every each in 0..=newcomer {
        each == seeker or offers.held[each] is not none or tried[each] == options[each].size
      }

      invariant every each in newcomer + 1..count { offers.held[each] is none }
      decreases options.sum(list => list.size) - tried.sum()

      proof earlier_options_are_barred(market, options, tried, offers, seeker)
      seeker = offers.consider(market, seeker, options[seeker][tried[seeker]]) else break
      tried[seeker] += 1
    }
  }

  outcome = confirm(offers.held)
  proof settled_offers_keep_the_rules(market, options, tried, offers, outcome)
  proof settled_offers_are_optimal(market, options, tried, offers, outcome)
  proof the_best_are_not_rejected(market, outcome)
  outcome
}

fn all_options(market: Market) -> List<List<Size>> {
  claim are_all_options(market, result)

  List.filled_by(market.applications.size, applicant => market.options(applicant))
}

fn TentativeOffers.new(market: Market) -> TentativeOffers {
  claim result.is_sound(market) and are_needed(market, result.bars)
  claim every offer in result.held { offer is none }

  TentativeOffers {
    held: List.filled(market.applications.size, none),
    filled: List.filled(market.quotas.size, 0),
    bars: market.quotas.map(quota => market.rankings[quota.program].order.size),
  }
}

// Lets an applicant try a quota. Returns whoever it turns away, who may be that applicant.
fn TentativeOffers.consider(edit self, market: Market, applicant: Size, quota: Size) -> Size? {
  proved require @is_sound(market)
    and market.is_eligible(applicant, quota)
    and @held[applicant] is none
  proved require are_needed(market, @bars)
    and have_no_better(market, @bars, @held.with_item_at(applicant, quota))
  claim never panics
  claim @is_sound(market) and are_needed(market, @bars)
  claim every each in 0..@bars.size { @bars[each] <= (old @bars)[each] }
  spec with_applicant = (old @held).with_item_at(applicant, quota)
  claim if result is some(loser) {
    loser < @held.size
      and with_applicant[loser] == quota
      and @held == with_applicant.with_item_at(loser, none)
      and market.rank(loser, quota) >= @bars[quota]
  } else {
    @held == with_applicant
  }

  if market.rank_of(applicant, quota) >= @bars[quota] { return applicant }

  @held[applicant] = quota
  if @filled[quota] < market.quotas[quota].places {
    @filled[quota] += 1
    return none
  }

  bar = lowest_rank_held(market, @held, quota, @bars[quota])
  proof tighter_bar_is_needed(market, @bars, @held, quota, bar)
  @bars[quota] = bar
  loser = market.rankings[market.quotas[quota].program].order[bar]
  @held[loser] = none
  loser
}

fn lowest_rank_held(market: Market, held: [Size?], quota: Size, bar: Size) -> Size {
  proved require quota < market.quotas.size and held.size == market.applications.size
  proved require bar <= market.rankings[market.quotas[quota].program].order.size
  proved require any each, offer in held { offer == quota and market.rank(each, quota) < bar }
  claim never panics

  order = market.rankings[market.quotas[quota].program].order
  order[..bar].find_last_where(each => held[each] == quota)
    else panic("the newest applicant is ahead of the bar")
}

// Makes the tentative offers final.
fn confirm(held: [Size?]) -> List<Admission> {
  claim lists(result, held)

  var outcome = List<Admission>()
  for applicant, offer in held {
    if offer is some(quota) { outcome.push(Admission { applicant, quota }) }
  }

  outcome
}
