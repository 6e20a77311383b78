// Turns the intake's names and application numbers into the positions that the market uses.
import ./faithful { are_applications_of, are_places_in, are_positions_in, are_quotas_of }
import ./intake { Intake, Name, Program }
import ./market { Application, Quota }

pub fn positions_by_number(intake: Intake) -> Map<Int, Size> {
  proved require intake.applicants.all_distinct(applicant => applicant.number)
  claim are_positions_in(intake, result)

  var positions = Map<Int, Size>()
  for at, applicant in intake.applicants { positions[applicant.number] = at }
  positions
}

pub fn applications_of(intake: Intake) -> List<Application> {
  claim are_applications_of(intake, result)

  var programs = Map<Text, Size>()
  for at, program in intake.programs {
    invariant every name, each in programs { each < at and intake.programs[each].name == name }

    programs[program.name] = at
  }

  intake.applicants.map(applicant => Application {
    categories: applicant.categories,
    choices: applicant.choices.map(name => programs.get(name) else panic("choices were checked")),
  })
}

pub fn quotas_of(intake: Intake) -> List<Quota> {
  proved require intake.is_consistent()
  claim are_quotas_of(intake, result)

  order = positions_by_name(intake.categories)
  var all = List<Quota>()
  for program, details in intake.programs {
    all += program_quotas(program, details, intake.categories, order)
  }

  all
}

fn positions_by_name(categories: [Name]) -> Map<Name, Size> {
  proved require categories.all_distinct(category => category)
  claim every at, category in categories { result.get(category) == at }

  var positions = Map<Name, Size>()
  for at, category in categories { positions[category] = at }
  positions
}

// The order matters, since applicants try a program's quotas from first to last. `order` has each
// category's position in `categories`, so that a long list isn't searched for every program.
fn program_quotas(
  program: Size,
  details: Program,
  categories: [Name],
  order: Map<Name, Size>,
) -> List<Quota> {
  proved require every at, category in categories { order.get(category) == at }
  proved require every category, _ in details.reserved { categories.has(category) }
  claim are_places_in(details, categories, result)
  claim every quota in result { quota.program == program }

  listed = details.reserved.keys().sorted_by(category => order[category])

  // No two keys share a position in the list.
  prove listed.all_distinct(category => category)

  // So the sort has no ties for the keys' order to settle.
  prove every later in 0..listed.size {
    every earlier in 0..later { order[listed[earlier]] < order[listed[later]] }
  }

  prove every category in listed {
    order[category] < categories.size and categories[order[category]] == category
  }

  var all: List<Quota> = [Quota { program, category: none, places: details.general }]
  for category in listed {
    all.push(Quota { program, category, places: details.reserved[category] })
  }

  all
}
