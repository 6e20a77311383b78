import ./deferred
import ./samples { small_season }

test "each better choice is explained, for each kind of place that the applicant may take" {
  market = small_season().market
  decisions = decide(market, deferred.admit(market))
  expect decisions[0] == Decision { places: [0], rejections: [] }

  // Dev missed Nursing's general place, but has its rural one, so that's no rejection.
  expect decisions[3] == Decision { places: [2], rejections: [] }
  expect decisions[4].rejections == [
    Rejection { quota: 1, reason: :below_cutoff(1) },
    Rejection { quota: 2, reason: :below_cutoff(3) },
    Rejection { quota: 3, reason: :below_cutoff(1) },
  ]
}

expect reason(0, Cutoff { filled: 0, rank: none }, 3) == :no_places
expect reason(2, Cutoff { filled: 1, rank: 0 }, 3) == :place_left_empty
expect reason(2, Cutoff { filled: 2, rank: 4 }, 3) == :passed_over(4)
