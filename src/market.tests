const quotas: List<Quota> = [
  Quota { program: 0, category: none, places: 1 },
  Quota { program: 0, category: "rural", places: 1 },
  Quota { program: 0, category: "veteran", places: 1 },
  Quota { program: 1, category: none, places: 1 },
]

const applications: List<Application> = [
  Application { categories: ["veteran", "rural"], choices: [1, 0] },
  Application { categories: [], choices: [0] },
  Application { categories: ["rural"], choices: [] },
]

fn ranked(orders: List<List<Size>>) -> Market? {
  Market.of(quotas, applications, orders.map(order => Ranking.of(order) else panic("no repeats")))
}

test "options follow the applicant's choices, and then the program's order of quotas" {
  market = ranked([[1, 0], [0]]) else panic("these rankings fit")
  expect market.options(0) == [3, 0, 1, 2]
  expect market.options(1) == [0]
  expect market.options(2).is_empty()
  expect market.rank_of(0, 2) == 1
}

test "rankings have to have exactly those who applied" {
  expect ranked([[0], [0]]) is none
  expect ranked([[1, 0], [0, 2]]) is none
  expect ranked([[1, 0], [0, 9]]) is none
  expect ranked([[1, 0]]) is none
}
