// One round of offers: all places are given out afresh, among the choices that are still open.
import ./deferred
import ./market { Application, Market }
import ./replies { Entry }
import ./rules { Admission }

pub type Round {
  pub readonly entries: List<Entry>,  // by applicant, from before the round
  pub readonly market: Market,        // has only the open choices
  pub readonly outcome: List<Admission>,
  pub readonly places: List<Size?>,  // each applicant's quota
}

// Those whom the round would leave without a place, in the intake's order.
pub data OffersLost { losses: List<Loss> }
pub data Loss { applicant: Size, program: Size }

pub type Change = new | up

pub fn Round.of(whole: Market, take entries: List<Entry>) -> Round {
  market = whole.narrowed_to(open_applications(whole, entries))
  outcome = deferred.admit(market)
  places = places_by_applicant(market, outcome)
  losses = find_losses(entries, places)
  if not losses.is_empty() { fail OffersLost { losses } }
  Round { entries, market, outcome, places }
}

fn open_applications(whole: Market, entries: [Entry]) -> List<Application> {
  List.filled_by(entries.size, applicant => Application {
    categories: whole.applications[applicant].categories,
    choices: entries[applicant].open_choices(whole.applications[applicant].choices),
  })
}

fn places_by_applicant(market: Market, outcome: [Admission]) -> List<Size?> {
  var places: List<Size?> = List.filled(market.applications.size, none)
  for held in outcome { places[held.applicant] = held.quota }
  places
}

// Nothing below a held offer is open, so a holder who has any place has lost nothing.
fn find_losses(entries: [Entry], places: [Size?]) -> List<Loss> {
  var losses = List<Loss>()
  for applicant, entry in entries {
    if entry.held_offer() is some(program) and places[applicant] is none {
      losses.push(Loss { applicant, program })
    }
  }

  losses
}

// What the next sheet says of the applicant.
pub fn Round.next_entry(self, applicant: Size) -> Entry {
  @entries[applicant].next(@program_of(applicant))
}

pub fn Round.change(self, applicant: Size) -> Change? {
  program = try @program_of(applicant)
  held = @entries[applicant].held_offer() else return :new
  if program == held { none } else { :up }
}

fn Round.program_of(self, applicant: Size) -> Size? {
  @places[applicant].map(quota => @market.quotas[quota].program)
}
