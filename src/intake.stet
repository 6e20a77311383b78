// The input file: one year's programs and applicants.
import json { Json }

pub type Name = Text
  where not it.is_blank(), "can't be blank",
    is_printable(it), "can't have tabs, line breaks, direction marks or other control characters"

pub type Whole = Int where it >= 0

fn is_printable(text: Str) -> Bool { not text.chars.any(char => char.is_unsafe_to_print()) }

// What reports call the places that are open to everyone, so no category may have this name.
pub const general: Name = "general"

pub data Program {
  name: Name,
  weights: Map<Name, Whole>,           // by subject
  general: Whole,                      // the number of general places
  reserved: Map<Name, Whole> = Map(),  // the number of places for each category
  minimum: Whole? = none,              // the fewest points that any of its places may go to
}

pub data Applicant {
  number: Whole,
  name: Name,
  scores: Map<Name, Whole>,  // by subject
  categories: List<Name> = [],
  choices: List<Name>,  // programs, from the most wanted to the least
}

pub data Intake {
  // Categories are declared, so that a misspelled one can't silently cost someone a reserved place.
  categories: List<Name> = [],
  programs: List<Program>,
  applicants: List<Applicant>,
}

Program is Json { null_is_none = false }
Applicant is Json
Intake is Json

pub data Invalid { message: Text }

// Each name and application number stands for one thing, all that's named exists, and each program
// has something to rank its applicants by.
pub spec fn Intake.is_consistent(self) -> Bool {
  not @categories.has(general)
    and @categories.all_distinct(category => category)
    and @programs.all_distinct(program => program.name)
    and @applicants.all_distinct(applicant => applicant.number)
    and (every program in @programs {
      every category, _ in program.reserved { @categories.has(category) }
    })
    and (every program in @programs { program.weighs_something() })
    and every applicant in @applicants { applicant.fits(self) }
}

spec fn Program.weighs_something(self) -> Bool {
  any _, weight in @weights { weight > 0 }
}

pub spec fn Applicant.fits(self, intake: Intake) -> Bool {
  (every category in @categories { intake.categories.has(category) })
    and @choices.all_distinct(choice => choice)
    and every choice in @choices {
      any program in intake.programs { program.name == choice and @has_scores_for(program) }
    }
}

spec fn Applicant.has_scores_for(self, program: Program) -> Bool {
  every subject, _ in program.weights { @scores.has(subject) }
}

pub fn parse(source: [u8]) -> Intake {
  claim if succeeds { result.is_consistent() }

  // Nothing that was decoded is dropped or changed, and a consistent intake is never refused.
  claim json.decode_strict<Intake>(source) called
  claim if succeeds { json.decode_strict<Intake>(source) returned _ }
  claim every json.decode_strict<Intake> returned decoded {
    if decoded.is_consistent() { succeeds and identical(result, decoded) } else { fails }
  }

  intake = json.decode_strict<Intake>(source) catch e { fail Invalid { message: "{e}" } }
  check(intake)
  intake
}

fn check(intake: Intake) {
  claim succeeds == intake.is_consistent()

  categories = check_categories(intake.categories)
  check_applicants(intake, categories, check_programs(intake, categories))
}

fn check_categories(names: [Name]) -> Set<Name> {
  claim succeeds == (not names.has(general) and names.all_distinct(name => name))
  claim if succeeds {
    every name: Name { result.has(name) == names.has(name) }
  }

  if names.has(general) {
    fail Invalid { message: "a category can't be called {general}" }
  }

  var categories = Set<Name>()
  for name in names {
    if categories.has(name) { fail Invalid { message: "category {name} appears twice" } }
    categories.add(name)
  }

  categories
}

spec fn are_by_name(programs: [Program], by_name: Map<Text, Program>) -> Bool {
  (every program in programs {
    by_name.get(program.name) is some(found) and identical(found, program)
  })
    and every name, _ in by_name {
      any program in programs { program.name == name }
    }
}

// Returns the programs by name.
fn check_programs(intake: Intake, categories: Set<Name>) -> Map<Text, Program> {
  claim succeeds
    == (intake.programs.all_distinct(program => program.name) and every program in intake.programs {
      program.weighs_something()
        and every category, _ in program.reserved { categories.has(category) }
    })

  claim if succeeds { are_by_name(intake.programs, result) }

  var programs = Map<Text, Program>()
  for at, program in intake.programs {
    invariant are_by_name(intake.programs[..at], programs)

    if programs.has(program.name) {
      fail Invalid { message: "program {program.name} appears twice" }
    }

    if program.mistake(categories) is some(mistake) {
      fail Invalid { message: "program {program.name} {mistake}" }
    }

    programs[program.name] = program
  }

  programs
}

fn check_applicants(intake: Intake, categories: Set<Name>, programs: Map<Text, Program>) {
  proved require every name: Name { categories.has(name) == intake.categories.has(name) }
  proved require are_by_name(intake.programs, programs)
  claim succeeds
    == (intake.applicants.all_distinct(applicant => applicant.number)
      and every applicant in intake.applicants { applicant.fits(intake) })

  var numbers = Set<Int>()
  for at, applicant in intake.applicants {
    invariant every each in intake.applicants[..at] {
      numbers.has(each.number) and each.fits(intake)
    }

    invariant every number in numbers {
      any each in intake.applicants[..at] { each.number == number }
    }

    invariant intake.applicants[..at].all_distinct(each => each.number)

    if numbers.has(applicant.number) {
      fail Invalid { message: "applicant {applicant.number} appears twice" }
    }

    if applicant.mistake(categories, programs) is some(mistake) {
      fail Invalid { message: "applicant {applicant.number} {mistake}" }
    }

    numbers.add(applicant.number)
  }
}

fn Program.mistake(self, categories: Set<Name>) -> Text? {
  claim (result is none)
    == (@weighs_something() and every category, _ in @reserved { categories.has(category) })

  for category, _ in @reserved {
    if not categories.has(category) { return "reserves places for an unknown category: {category}" }
  }

  if @weights.all((_, weight) => weight == 0) { return "has no weight above 0" }

  none
}

fn Applicant.mistake(self, categories: Set<Name>, programs: Map<Text, Program>) -> Text? {
  claim (result is none)
    == ((every category in @categories { categories.has(category) })
      and @choices.all_distinct(choice => choice)
      and every choice in @choices {
        programs.get(choice) is some(program) and @has_scores_for(program)
      })

  for category in @categories {
    if not categories.has(category) { return "is in an unknown category: {category}" }
  }

  for at, choice in @choices {
    program = programs.get(choice) else return "chooses an unknown program: {choice}"
    if @choices[..at].has(choice) { return "chooses {choice} twice" }
    for subject, _ in program.weights {
      if not @scores.has(subject) { return "has no score in {subject}, which {choice} needs" }
    }
  }

  none
}

// JSON that `parse` reads, with a line for each program and each applicant.
pub fn Intake.to_json(self) -> Text {
  programs = @programs.map(program => "\n  {json.encode(program)}").join(",")
  applicants = @applicants.map(applicant => "\n  {json.encode(applicant)}").join(",")
  "\{\"categories\":{json.encode(@categories)},\n\"programs\":[{programs}\n],\n\"applicants\":[{applicants}\n]}\n"
}
