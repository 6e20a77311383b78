import big
import glue
import ./market { Application, Quota }
import ./old_module { Enrollment }
import ./samples { small_season }

test "the real Python module ranks the small example" {
  season = small_season()
  expect season.market.rankings.map(each => each.order) == [[0], [0, 1, 2, 3, 4], [1, 2, 4]]
  expect season.ranked[1].map(each => each.points.to_int()) == [185, 165, 145, 125, 125]
  expect season.market.quotas[2] == Quota { program: 1, category: "rural", places: 1 }
  expect season.market.applications[4] == Application { categories: ["rural"], choices: [1, 2] }
}

fn season_ranked_as(numbers: List<List<Int>>) -> Season {
  OldModule.rank.answer_next(:ok(numbers.map(order => order.map(number => Ranked {
    number,
    points: big.Integer.from_int(0),
  }))))

  small_season()
}

test "the old module's order is kept, whatever the points and application numbers" {
  season = season_ranked_as([[1], [5, 3, 1, 4, 2], [3, 5, 2]])
  expect season.market.rankings.map(each => each.order) == [[0], [4, 2, 0, 3, 1], [2, 4, 1]]
}

test "rankings that don't fit the intake are refused" {
  expect season_ranked_as([[1, 1], [1, 2, 3, 4, 5], [2, 3, 5]]) fails OldModuleError {
    message: "ranked someone twice",
  }

  expect season_ranked_as([[1, 6], [1, 2, 3, 4, 5], [2, 3, 5]]) fails OldModuleError {
    message: "named an unknown applicant: 6",
  }

  expect season_ranked_as([[1], [1, 2, 3, 4], [2, 3, 5]]) fails OldModuleError {
    message: "didn't rank exactly those who applied",
  }
}

test "there has to be one ranking for each program" {
  orders: List<List<Int>> = [[1], [1, 2, 3, 4, 5], [2, 3, 5], []]
  expect season_ranked_as(orders[..each(2, 4)]) fails OldModuleError {
    message: "didn't give one ranking for each program",
  }
}

test "a failure in Python is passed on" {
  OldModule.rank.answer_next(:failed(glue.LibraryError { message: "KeyError" }))
  expect small_season() fails OldModuleError { message: "failed: KeyError" }

  OldModule.rank.answer_next(:malformed)
  expect small_season() fails OldModuleError { message: "gave no answer" }
}

test "a failure in the old rounds is passed on too" {
  OldModule.fill_vacancies.answer_next(:failed(glue.LibraryError { message: "KeyError" }))
  expect small_season().old_outcome() fails OldModuleError { message: "failed: KeyError" }
}

test "the real Python module fills the small example's places" {
  pairs = small_season().old_outcome().map(held => (held.applicant, held.quota))
  expect pairs.sorted() == [(0, 0), (1, 3), (2, 1), (3, 2)]
}

test "an enrollment has to name an applicant and a kind of place that exist" {
  season = small_season()
  OldModule.fill_vacancies.answer_next(:ok([
    Enrollment { number: 6, program: "History", category: none },
  ]))
  expect season.old_outcome() fails OldModuleError { message: "named an unknown applicant: 6" }

  OldModule.fill_vacancies.answer_next(:ok([
    Enrollment { number: 5, program: "History", category: "rural" },
  ]))
  expect season.old_outcome() fails OldModuleError {
    message: "gave out an unknown kind of place in History",
  }
}
