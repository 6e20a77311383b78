// Makes up an intake. The same sizes and seed always give the same one.
import random { Rng }
import ./intake { Applicant, Intake, Name, Program, Whole }

const subjects: List<Name> = ["math", "science", "essay"]
const most_choices = 6

const fields: List<Name> = [
  "Medicine", "Law", "Computing", "Engineering", "Psychology", "Nursing", "Economics",
  "Architecture", "Biology", "Education", "History", "Agronomy",
]

const given_names: List<Name> = [
  "Ana", "Ben", "Cleo", "Dev", "Eli", "Farah", "Gus", "Hana", "Ivo", "Jun", "Kofi", "Lena",
]

const family_names: List<Name> = [
  "Abara", "Brandt", "Costa", "Diaz", "Eze", "Fox", "Gupta", "Haddad", "Ito", "Jones", "Kim",
]

// The percentage of applicants who are in a category, and the most that a program reserves for it.
table Category | members: Int | most_reserved: Int {
  low_income   | 30           | 30
  rural        | 15           | 15
  disability   | 4            | 8
}

pub fn invent(applicant_count: Size, program_count: Size, seed: Int) -> Intake {
  var rng = random.new(seed)

  // There are places for about six in ten applicants.
  programs = List.filled_by(
    program_count,
    at => program(edit rng, at, (applicant_count * 6).ceil_div(program_count * 10)),
  )
  applicants = List.filled_by(applicant_count, at => applicant(edit rng, at + 1, programs))
  Intake { categories: Category.all.map(category => Name(category.name)), programs, applicants }
}

fn program(edit rng: Rng, at: Size, usual_places: Size) -> Program {
  field = fields[at % fields.size]
  name: Name = if at < fields.size { field } else { "{field}, campus {at / fields.size + 1}" }

  var weights = Map<Name, Whole>(), reserved = Map<Name, Whole>()
  for subject in subjects { weights[subject] = rng.between(1, 4) }

  places = rng.between(usual_places.ceil_div(2), usual_places * 3 / 2)
  var general = places
  for category in Category.all {
    share = rng.between(0, places * category.most_reserved / 100)
    if share > 0 { reserved[category.name] = share }
    general -= share
  }

  Program { name, weights, general, reserved }
}

fn applicant(edit rng: Rng, number: Whole, programs: [Program]) -> Applicant {
  given_name = given_names[rng.below(given_names.size)]
  family_name = family_names[rng.below(family_names.size)]

  // Scores run from 0 to 1,000, and someone who is good at one subject tends to be good at all.
  ability = rng.between(0, 300) + rng.between(0, 300)
  var scores = Map<Name, Whole>()
  for subject in subjects { scores[subject] = ability + rng.between(0, 400) }

  var categories = List<Name>()
  for category in Category.all {
    if rng.below(100) < category.members { categories.push(category.name) }
  }

  // Taking the lower of two draws makes the earlier programs more popular.
  var choices = List<Name>()
  for _ in 0..min(rng.between(1, most_choices), programs.size) {
    first_draw = rng.below(programs.size)
    choices.push_unique(programs[min(first_draw, rng.below(programs.size))].name)
  }

  Applicant { number, name: "{given_name} {family_name}", scores, categories, choices }
}
