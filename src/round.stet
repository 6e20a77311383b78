// One round of offers: all places are given out afresh, among the choices that are still open.
import ./deferred
import ./market { Application, Market }
import ./optimal { is_optimal }
import ./replies { Entry, is_above }
import ./rules { Admission, keeps_the_rules }

pub type Round {
  pub readonly whole: ProofOnly<Market>,  // has all of the choices
  pub readonly entries: List<Entry>,      // by applicant, from before the round
  pub readonly market: Market,            // has only the open choices
  pub readonly outcome: List<Admission>,
  pub readonly places: List<Size?>,  // each applicant's quota
}
  claim is_narrowing(@whole, @entries, @market)
  claim is_optimal(@market, @outcome) and are_places(@market, @outcome, @places)

  // No holder has less than the program that they were offered.
  claim every applicant, entry in @entries {
    if entry.offer is some(offer) and entry.holds(offer) {
      @places[applicant] is some(quota)
        and (@whole.quotas[quota].program == offer
          or is_above(@whole.applications[applicant].choices, @whole.quotas[quota].program, offer))
    }
  }

  // Nobody is placed outside their open choices.
  claim every applicant, place in @places {
    if place is some(quota) {
      @entries[applicant].leaves_open(
        @whole.applications[applicant].choices,
        @whole.quotas[quota].program,
      )
    }
  }

// Those whom the round would leave without a place, in the intake's order.
pub data OffersLost { losses: List<Loss> }
pub data Loss { applicant: Size, program: Size }

pub type OfferChange = new | up

pub spec fn are_entries_for(whole: Market, entries: [Entry]) -> Bool {
  entries.size == whole.applications.size
    and every applicant, entry in entries { entry.fits(whole.applications[applicant].choices) }
}

// The markets differ only in the choices that the entries have closed.
spec fn is_narrowing(whole: Market, entries: [Entry], market: Market) -> Bool {
  are_entries_for(whole, entries)
    and market.quotas == whole.quotas
    and identical(market.rankings, whole.rankings)
    and are_open_applications(whole, entries, market.applications)
}

spec fn are_open_applications(
  whole: Market,
  entries: [Entry],
  applications: [Application],
) -> Bool {
  require entries.size == whole.applications.size

  applications.size == entries.size and every applicant, open in applications {
    open.categories == whole.applications[applicant].categories
      and entries[applicant].are_open_choices(whole.applications[applicant].choices, open.choices)
  }
}

// The outcome, by applicant.
spec fn are_places(market: Market, outcome: [Admission], places: [Size?]) -> Bool {
  places.size == market.applications.size
    and (every held in outcome {
      held.applicant < places.size and places[held.applicant] == held.quota
    })
    and every applicant, place in places {
      if place is some(quota) {
        any held in outcome { held.applicant == applicant and held.quota == quota }
      }
    }
}

// The list has just the holders who have no place, once each and in order.
spec fn are_losses(entries: [Entry], places: [Size?], losses: [Loss]) -> Bool {
  places.size == entries.size
    and (every loss in losses {
      loss.applicant < entries.size
        and entries[loss.applicant].holds(loss.program)
        and places[loss.applicant] is none
    })
    and (every applicant, entry in entries {
      if entry.offer is some(offer) and entry.holds(offer) and places[applicant] is none {
        any loss in losses { loss.applicant == applicant }
      }
    })
    and every later in 0..losses.size {
      every earlier in 0..later { losses[earlier].applicant < losses[later].applicant }
    }
}

pub fn Round.of(whole: Market, take entries: List<Entry>) -> Round {
  proved require are_entries_for(whole, entries)
  claim if succeeds {
    identical(result.whole, whole) and result.entries == old entries
  }

  // Before any offers or replies, it's the whole market.
  claim if (old entries).all(entry => entry == Entry {}) {
    succeeds and identical(result.market, whole)
  }

  // A round is only refused for offers that its best outcome would really take back.
  claim if fails OffersLost(lost) {
    not lost.losses.is_empty() and any market: Market {
      any outcome: List<Admission> {
        any places: List<Size?> {
          is_narrowing(whole, old entries, market)
            and is_optimal(market, outcome)
            and are_places(market, outcome, places)
            and are_losses(old entries, places, lost.losses)
        }
      }
    }
  }

  market = whole.narrowed_to(open_applications(whole, entries))
  outcome = deferred.admit(market)
  places = only_place_of_each(market, outcome)
  losses = find_losses(entries, places)
  if not losses.is_empty() { fail OffersLost { losses } }
  Round { whole: proof_only(whole), entries, market, outcome, places }
}

fn open_applications(whole: Market, entries: [Entry]) -> List<Application> {
  proved require are_entries_for(whole, entries)
  claim are_open_applications(whole, entries, result)
  claim if entries.all(entry => entry == Entry {}) { result == whole.applications }

  List.filled_by(entries.size, applicant => Application {
    categories: whole.applications[applicant].categories,
    choices: entries[applicant].open_choices(whole.applications[applicant].choices),
  })
}

fn only_place_of_each(market: Market, outcome: [Admission]) -> List<Size?> {
  proved require keeps_the_rules(market, outcome)
  claim are_places(market, outcome, result)

  proof rules.applicants_are_distinct(outcome)
  var places: List<Size?> = List.filled(market.applications.size, none)
  for held in outcome { places[held.applicant] = held.quota }
  places
}

// Nothing below a held offer is open, so a holder who has any place has lost nothing.
fn find_losses(entries: [Entry], places: [Size?]) -> List<Loss> {
  proved require places.size == entries.size
  claim are_losses(entries, places, result)

  var losses = List<Loss>()
  for applicant, entry in entries {
    if entry.held_offer() is some(program) and places[applicant] is none {
      losses.push(Loss { applicant, program })
    }
  }

  losses
}

// What the next sheet says of the applicant.
pub fn Round.next_entry(self, applicant: Size) -> Entry {
  require applicant < @entries.size
  spec choices = @whole.applications[applicant].choices
  claim result.fits(choices)

  // Whoever is placed holds that offer in the next round, and no closed choice opens again.
  claim if @places[applicant] is some(quota) {
    result.holds(@whole.quotas[quota].program)
  } else {
    result.offer is none
  }

  claim every program in choices {
    if result.leaves_open(choices, program) { @entries[applicant].leaves_open(choices, program) }
  }

  @entries[applicant].next(@program_of(applicant))
}

pub fn Round.change(self, applicant: Size) -> OfferChange? {
  program = try @program_of(applicant)
  held = @entries[applicant].held_offer() else return :new
  if program == held { none } else { :up }
}

fn Round.program_of(self, applicant: Size) -> Size? {
  @places[applicant].map(quota => @market.quotas[quota].program)
}
