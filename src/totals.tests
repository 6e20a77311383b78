import ./samples { small_season }

// The small example's quotas are Medicine, Nursing, Nursing's rural place and History.
fn counts(pairs: [(Size, Size)]) -> List<Int> {
  market = small_season().market
  audit = Audit.of(market, pairs.map(((applicant, quota)) => Admission { applicant, quota }))
  Measure.all.map(measure => measure.count(market, audit))
}

test "an empty outcome passes everyone over" { expect counts([]) == [0, 0, 5, 0, 0, 0, 5] }

test "someone with several places counts once, but each ineligible place counts" {
  expect counts([(0, 0), (0, 0), (0, 3), (0, 3), (0, 2), (1, 0)]) == [2, 1, 3, 1, 4, 2, 4]
}
