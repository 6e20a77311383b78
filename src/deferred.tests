import ./audit { Audit }
import ./invented { invent }
import ./samples { Person, Places, UpToTwo, World, small_season }
import ./season { Season }

// Each applicant's quota.
fn places(market: Market) -> List<Size?> {
  outcome = admit(market)
  List.filled_by(
    market.applications.size,
    applicant => outcome.first_where(held => held.applicant == applicant)?.quota,
  )
}

test "the small example" { expect places(small_season().market) == [0, 1, 3, 2, none] }

test "someone displaced from a general place falls back on a reserved one, and displaces another" {
  nothing = Places { general: 0, rural: 0, veteran: 0 }
  person = Person { is_rural: true, is_veteran: false, choices: [0, 1], points: [1; 3] }
  world = World {
    programs: [
      Places { general: 1, rural: 1, veteran: 1 },
      Places { ..nothing, general: 1 },
      nothing,
    ],
    people: [
      Person { ..person, points: [2; 3] },
      person,
      Person { ..person, is_rural: false, points: [3; 3] },
    ],
  }

  expect places(world.market()) == [1, 3, 0]
}

// The textbook's version: everyone asks at once for their best quota that hasn't refused them, and
// each quota refuses those beyond its places, until there are no new refusals.
fn textbook_places(market: Market) -> List<Size?> {
  var refused = Set<(Int, Int)>()
  loop {
    asked =
      List.filled_by(market.applications.size, applicant => best_left(market, applicant, refused))
    refusals = refused.size
    for at, quota in market.quotas {
      queue = market.rankings[quota.program].order.filter(applicant => asked[applicant] == at)
      for ahead, applicant in queue {
        if ahead >= quota.places { refused.add((applicant, at)) }
      }
    }

    if refused.size == refusals { return asked }
  }
}

fn best_left(market: Market, applicant: Int, refused: Set<(Int, Int)>) -> Size? {
  application = market.applications[applicant]
  for program in application.choices {
    if market.rankings[program].below_minimum.has(applicant) { continue }
    for at, quota in market.quotas {
      if quota.category is some(category) and not application.categories.has(category) { continue }
      if quota.program == program and not refused.has((applicant, at)) { return at }
    }
  }

  none
}

test "it agrees with the textbook" (world: World) {
  market = world.market()
  expect places(market) == textbook_places(market)
}

test "it agrees with the textbook when there are minimums" (world: World, minimums: [u8; 3]) {
  market = world.market(minimums)
  expect places(market) == textbook_places(market)
}

test "it agrees with the textbook when there are many programs" {
  market = Season.of(invent(120, each(1, 7, 20), each(0..4))).market
  expect places(market) == textbook_places(market)
}

test "of two fair outcomes, it gives the one that the applicants prefer" {
  // Each is ranked first by their second choice, so swapping them would keep the rules too.
  one_place = Places { general: 1, rural: 0, veteran: 0 }
  person = Person { is_rural: false, is_veteran: false, choices: [0, 1], points: [1, 2, 0] }
  world = World {
    programs: [one_place; 3],
    people: [person, Person { ..person, choices: [1, 0], points: [2, 1, 0] }],
  }

  swapped = [Admission { applicant: 0, quota: 3 }, Admission { applicant: 1, quota: 0 }]
  expect Audit.of(world.market(), swapped).is_clean()
  expect places(world.market()) == [0, 3]
}

test "nobody gains by misstating their choices or hiding a category" (
  others: World,
  honest: Person,
  choices: List<UpToTwo>,
  hides_category: Bool,
) {
  liar = Person { ..honest, choices, is_rural: honest.is_rural and not hides_category }
  expect true_preference(others, honest, honest) <= true_preference(others, liar, honest)
}

// How far down their true choices someone ends up, if they apply as `stated`.
fn true_preference(others: World, stated: Person, truth: Person) -> Int {
  market = World { ..others, people: others.people + [stated] }.market()
  quota = places(market)[others.people.size] else return truth.choices.size
  truth.choices.find_where(program => program == market.quotas[quota].program)
    else truth.choices.size
}

test "someone in two categories takes the first in the categories list, leaving the other empty" {
  nothing = Places { general: 0, rural: 0, veteran: 0 }
  both = Person { is_rural: true, is_veteran: true, choices: [0], points: [2; 3] }
  world = World {
    programs: [Places { general: 0, rural: 1, veteran: 1 }, nothing, nothing],
    people: [both, Person { ..both, is_veteran: false, points: [1; 3] }],
  }

  expect places(world.market()) == [1, none]
}

test "someone below a minimum leaves its places empty, and goes on to their next choice" {
  person = Person { is_rural: true, is_veteran: false, choices: [0, 1], points: [5; 3] }
  world = World {
    programs: [Places { general: 2, rural: 1, veteran: 0 }; 3],
    people: [person, Person { ..person, points: [4; 3] }],
  }

  market = world.market(minimums: [5, 4, 0])
  expect places(market) == [0, 3]
  expect market.rank_of(1, 0) == 1
  expect Audit.of(market, admit(market)).is_clean()
  expect Audit.of(market, admit(world.market())).ineligible
    == [Admission { applicant: 1, quota: 0 }]
}
