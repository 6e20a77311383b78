// An intake together with the old module's rankings. This is where names and application numbers
// become the market's positions, and where Python's answers are checked on their way in.
import big
import ./faithful {
  are_applications_of, are_places_in, are_positions_in, are_quotas_of, are_rankings_of,
  follow_the_minimums, has_number,
}
import ./intake { Intake, Name, Program, Whole }
import ./market { Application, Market, Quota, ranks_only_applicants }
import ./old_calls { OldModuleError }
import ./old_module { Enrollment, OldModule, Ranked }
import ./ranking { Ranking }
import ./rules { Admission, is_outcome }

pub type Season {
  pub readonly intake: Intake,
  pub readonly market: Market,
  pub readonly ranked: List<List<Ranked>>,  // by program, and then by rank
  pub readonly applicants: Map<Int, Size>,  // by application number
}
  claim @intake.is_consistent() and are_positions_in(@intake, @applicants)
  claim are_quotas_of(@intake, @market.quotas)
  claim are_applications_of(@intake, @market.applications)
  claim are_rankings_of(@intake, @ranked, @market.rankings)
  claim ranks_only_applicants(@market.rankings, @market.applications)
  claim follow_the_minimums(@intake, @ranked, @market.rankings)

  // Places are only given out from a Season, so never while a program ignores every score.
  claim every program in @intake.programs {
    not every _, weight in program.weights { weight == 0 }
  }

pub fn Season.of(take intake: Intake) -> Season {
  proved require intake.is_consistent()
  claim if succeeds { identical(result.intake, old intake) }
  claim if succeeds {
    any OldModule.rank(asked) returned answer {
      identical(asked, result.intake) and answer is :ok(ranked) and ranked == result.ranked
    }
  }

  ranked = old_calls.rank(intake)
  applicants = positions_by_number(intake)
  rankings = read_rankings(intake, applicants, ranked)
  market = Market.of(quotas(intake), applications(intake), rankings)
    else fail OldModuleError { message: "didn't rank exactly those who applied" }
  Season { intake, market, ranked, applicants }
}

// The old module was given this intake, and the outcome is what it returned, enrollment by
// enrollment.
pub spec fn Season.is_old_outcome(self, outcome: [Admission]) -> Bool {
  any OldModule.fill_vacancies(asked) returned answer {
    identical(asked, @intake)
      and answer is :ok(enrollments)
      and @are_admissions_of(enrollments, outcome)
  }
}

spec fn Season.are_admissions_of(self, enrollments: [Enrollment], outcome: [Admission]) -> Bool {
  outcome.size == enrollments.size and every at, held in outcome {
    has_number(@intake, held.applicant, enrollments[at].number)
      and @is_named(held.quota, enrollments[at].program, enrollments[at].category)
  }
}

spec fn Season.is_named(self, quota: Size, program: Text, category: Text?) -> Bool {
  quota < @market.quotas.size
    and @intake.programs[@market.quotas[quota].program].name == program
    and @market.quotas[quota].category == category
}

// Runs the old module's vacancy rounds. An outcome that breaks the rules is kept as it is, for the
// audit to report.
pub fn Season.old_outcome(self) -> List<Admission> {
  claim if succeeds { is_outcome(@market, result) and @is_old_outcome(result) }

  @admissions(old_calls.fill_vacancies(@intake))
}

fn Season.admissions(self, enrollments: [Enrollment]) -> List<Admission> {
  claim if succeeds {
    is_outcome(@market, result) and @are_admissions_of(enrollments, result)
  }

  var quotas_by_name = Map<(Text, Text?), Size>()
  for at, quota in @market.quotas {
    invariant every name, each in quotas_by_name { @is_named(each, name.0, name.1) }

    quotas_by_name[(@intake.programs[quota.program].name, quota.category)] = at
  }

  var outcome = List<Admission>()
  for at, enrollment in enrollments {
    invariant @are_admissions_of(enrollments[..at], outcome)

    quota = quotas_by_name.get((enrollment.program, enrollment.category)) else fail OldModuleError {
      message: "gave out an unknown kind of place in {enrollment.program}",
    }

    outcome.push(Admission { applicant: find_applicant(@applicants, enrollment.number), quota })
  }

  outcome
}

fn quotas(intake: Intake) -> List<Quota> {
  proved require intake.is_consistent()
  claim are_quotas_of(intake, result)

  order = positions_by_name(intake.categories)
  var all = List<Quota>()
  for program, details in intake.programs {
    all += program_quotas(program, details, intake.categories, order)
  }

  all
}

fn positions_by_name(categories: [Name]) -> Map<Name, Size> {
  proved require categories.all_distinct(category => category)
  claim every at, category in categories { result.get(category) == at }

  var positions = Map<Name, Size>()
  for at, category in categories { positions[category] = at }
  positions
}

// The order matters, since applicants try a program's quotas from first to last. `order` has each
// category's position in `categories`, so that a long list isn't searched for every program.
fn program_quotas(
  program: Size,
  details: Program,
  categories: [Name],
  order: Map<Name, Size>,
) -> List<Quota> {
  proved require every at, category in categories { order.get(category) == at }
  proved require every category, _ in details.reserved { categories.has(category) }
  claim are_places_in(details, categories, result)
  claim every quota in result { quota.program == program }

  listed = details.reserved.keys().sorted_by(category => order[category])

  // No two keys share a position in the list.
  prove listed.all_distinct(category => category)

  // So the sort has no ties for the keys' order to settle.
  prove every later in 0..listed.size {
    every earlier in 0..later { order[listed[earlier]] < order[listed[later]] }
  }

  prove every category in listed {
    order[category] < categories.size and categories[order[category]] == category
  }

  var all: List<Quota> = [Quota { program, category: none, places: details.general }]
  for category in listed {
    all.push(Quota { program, category, places: details.reserved[category] })
  }

  all
}

fn applications(intake: Intake) -> List<Application> {
  claim are_applications_of(intake, result)

  var programs = Map<Text, Size>()
  for at, program in intake.programs {
    invariant every name, each in programs { each < at and intake.programs[each].name == name }

    programs[program.name] = at
  }

  intake.applicants.map(applicant => Application {
    categories: applicant.categories,
    choices: applicant.choices.map(name => programs.get(name) else panic("choices were checked")),
  })
}

fn read_rankings(
  intake: Intake,
  positions: Map<Int, Size>,
  ranked: [List<Ranked>],
) -> List<Ranking> {
  proved require are_positions_in(intake, positions)
  claim if succeeds { are_rankings_of(intake, ranked, result) }
  claim if succeeds { follow_the_minimums(intake, ranked, result) }

  if ranked.size != intake.programs.size {
    fail OldModuleError { message: "didn't give one ranking for each program" }
  }

  List.filled_by(
    ranked.size,
    at => read_ranking(positions, ranked[at], intake.programs[at].minimum),
  )
}

fn read_ranking(positions: Map<Int, Size>, entries: [Ranked], minimum: Whole?) -> Ranking {
  claim if succeeds {
    result.order.size == entries.size
      and every rank, applicant in result.order { positions.get(entries[rank].number) == applicant }
  }

  order = entries.map(entry => find_applicant(positions, entry.number))
  Ranking.of(order, find_below_minimum(order, entries, minimum))
    else fail OldModuleError { message: "ranked someone twice" }
}

// Looks at everyone's points, since nothing checks that the old module's order follows them.
fn find_below_minimum(order: [Size], entries: [Ranked], minimum: Whole?) -> Set<Size> {
  proved require order.size == entries.size
  claim every applicant: Size {
    result.has(applicant)
      == (minimum is some(least) and any rank, entry in entries {
        order[rank] == applicant and entry.points.value() < least
      })
  }

  needed = big.Integer.from_int(minimum else return Set())
  var below = Set<Size>()
  for rank, entry in entries {
    if entry.points.compare(needed) < 0 { below.add(order[rank]) }
  }

  below
}

fn positions_by_number(intake: Intake) -> Map<Int, Size> {
  proved require intake.applicants.all_distinct(applicant => applicant.number)
  claim are_positions_in(intake, result)

  var positions = Map<Int, Size>()
  for at, applicant in intake.applicants { positions[applicant.number] = at }
  positions
}

fn find_applicant(positions: Map<Int, Size>, number: Int) -> Size {
  positions.get(number) else fail OldModuleError { message: "named an unknown applicant: {number}" }
}
