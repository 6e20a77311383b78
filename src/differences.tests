import ./samples { small_season }

// Eli chose Nursing, whose quotas are 1 and 2, and then History, 3. He didn't choose Medicine, 0.
fn effects_on_eli(had: List<Size>, has: List<Size>) -> List<Effect> {
  market = small_season().market
  before = Audit.of(market, had.map(quota => Admission { applicant: 4, quota }))
  after = Audit.of(market, has.map(quota => Admission { applicant: 4, quota }))
  find_differences(market, before, after).map(each => each.effect)
}

test effects_on_eli {
  [], []      => []
  [1], [1]    => []
  [], [3]     => [:better]
  [3], [2]    => [:better]
  [0], [3]    => [:better]
  [3], []     => [:worse]
  [0], []     => [:worse]
  [3, 1], [3] => [:worse]
  [1], [2]    => [:sideways]
  [3, 1], [2] => [:sideways]
  [3, 1], [1] => [:kept_best]
  [1, 1], [1] => [:kept_best]
}
