import ./deferred
import ./samples { Person, Places, World, small_season }

test "each better choice is explained, for each kind of place that the applicant may take" {
  market = small_season().market
  decisions = decide(market, deferred.admit(market))
  expect decisions[0] == Decision { places: [0], rejections: [] }

  // Dev missed Nursing's general place, but has its rural one, so that's no rejection.
  expect decisions[3] == Decision { places: [2], rejections: [] }
  expect decisions[4].rejections == [
    Rejection {
      program: 1,
      grounds: :missed_quotas([
        MissedQuota { quota: 1, reason: :below_cutoff(1) },
        MissedQuota { quota: 2, reason: :below_cutoff(3) },
      ]),
    },
    Rejection {
      program: 2,
      grounds: :missed_quotas([MissedQuota { quota: 3, reason: :below_cutoff(1) }]),
    },
  ]
}

test "a missed minimum is one rejection, however many kinds of place the program has" {
  world = World {
    programs: [Places { general: 1, rural: 1, veteran: 1 }; 3],
    people: [Person { is_rural: true, is_veteran: true, choices: [2, 0], points: [4; 3] }],
  }

  market = world.market(minimums: [4, 0, 5])
  expect decide(market, deferred.admit(market))
    == [Decision { places: [0], rejections: [Rejection { program: 2, grounds: :below_minimum }] }]
}

expect reason(0, Cutoff { filled: 0, rank: none }, 3) == :no_places
expect reason(2, Cutoff { filled: 1, rank: 0 }, 3) == :place_left_empty
expect reason(2, Cutoff { filled: 2, rank: 4 }, 3) == :passed_over(4)
