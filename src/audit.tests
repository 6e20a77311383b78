import ./decisions { MissedQuota }
import ./samples { small_season }

// The small example's quotas are Medicine, Nursing, Nursing's rural place and History.
fn audit(pairs: [(Size, Size)]) -> Audit {
  Audit.of(small_season().market, pairs.map(((applicant, quota)) => Admission { applicant, quota }))
}

test "a fair outcome is clean" { expect audit([(0, 0), (1, 1), (2, 3), (3, 2)]).is_clean() }

test "two places for one applicant are found" {
  expect audit([(0, 0), (0, 1), (1, 3), (3, 2)]).placed_twice == [0]
}

test "a reserved place for an outsider is found, and so is a program that wasn't chosen" {
  expect audit([(0, 0), (1, 1), (2, 2), (3, 3)]).ineligible
    == [Admission { applicant: 2, quota: 2 }, Admission { applicant: 3, quota: 3 }]
}

test "an overfilled quota is found" {
  expect audit([(0, 0), (1, 1), (2, 3), (3, 2), (4, 2)]).overfilled == [2]
}

test "an empty place gives a complaint only to those who may take it and prefer it" {
  found = audit([(0, 0), (1, 1), (2, 3)])
  expect found.passed_over == [3, 4]
  :missed_quotas(missed) = found.decisions[3].rejections[0].grounds else panic("no minimum is set")
  expect missed[1] == MissedQuota { quota: 2, reason: :place_left_empty }
}

test "a place that's held by someone ranked lower gives a complaint" {
  found = audit([(0, 0), (1, 1), (2, 3), (4, 2)])
  expect found.passed_over == [3]
  :missed_quotas(missed) = found.decisions[3].rejections[0].grounds else panic("no minimum is set")
  expect missed[1] == MissedQuota { quota: 2, reason: :passed_over(4) }
}

test "each breach is listed once, however often it's repeated, and nothing else is" {
  found = audit([(3, 2), (0, 0), (2, 3), (0, 0), (1, 1), (0, 0)])
  expect found.placed_twice == [0] and found.overfilled == [0]
  expect found.ineligible.is_empty() and found.passed_over.is_empty()
  expect found.decisions.map(decision => decision.places) == [[0, 0, 0], [1], [3], [2], []]
}
