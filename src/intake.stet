// The input file: one year's programs and applicants.
import json { Json }

pub type Name = Text where is_name(it), "must be one line of text, and not blank"
pub type Whole = Int where it >= 0

fn is_name(text: Str) -> Bool {
  not text.is_blank() and not text.chars.any(char => char.is_unsafe_to_print())
}

// What reports call the places that are open to everyone, so no category may have this name.
pub const general: Name = "general"

pub data Program {
  name: Name,
  weights: Map<Name, Whole>,           // by subject
  general: Whole,                      // the number of general places
  reserved: Map<Name, Whole> = Map(),  // the number of places for each category
}

pub data Applicant {
  number: Whole,
  name: Name,
  scores: Map<Name, Whole>,  // by subject
  categories: List<Name> = [],
  choices: List<Name>,  // programs, from the most wanted to the least
}

pub data Intake {
  // Categories are declared, so that a misspelled one can't silently cost someone a reserved place.
  categories: List<Name> = [],
  programs: List<Program>,
  applicants: List<Applicant>,
}

Program is Json
Applicant is Json
Intake is Json

pub data Invalid { message: Text }

pub fn parse(source: [u8]) -> Intake {
  intake = json.decode_strict<Intake>(source) catch e { fail Invalid { message: "{e}" } }
  categories = Set.of(intake.categories)
  if categories.has(general) {
    fail Invalid { message: "a category can't be called {general}" }
  }

  var programs = Map<Text, Program>()
  for program in intake.programs {
    if programs.has(program.name) {
      fail Invalid { message: "program {program.name} appears twice" }
    }

    if program.mistake(categories) is some(mistake) {
      fail Invalid { message: "program {program.name} {mistake}" }
    }

    programs[program.name] = program
  }

  var numbers = Set<Int>()
  for applicant in intake.applicants {
    if numbers.has(applicant.number) {
      fail Invalid { message: "applicant {applicant.number} appears twice" }
    }

    if applicant.mistake(categories, programs) is some(mistake) {
      fail Invalid { message: "applicant {applicant.number} {mistake}" }
    }

    numbers.add(applicant.number)
  }

  intake
}

fn Program.mistake(self, categories: Set<Name>) -> Text? {
  for category, _ in @reserved {
    if not categories.has(category) { return "reserves places for an unknown category: {category}" }
  }

  none
}

fn Applicant.mistake(self, categories: Set<Name>, programs: Map<Text, Program>) -> Text? {
  for category in @categories {
    if not categories.has(category) { return "is in an unknown category: {category}" }
  }

  for at, choice in @choices {
    program = programs.get(choice) else return "chooses an unknown program: {choice}"
    if @choices[..at].has(choice) { return "chooses {choice} twice" }
    for subject, _ in program.weights {
      if not @scores.has(subject) { return "has no score in {subject}, which {choice} needs" }
    }
  }

  none
}

// JSON that `parse` reads, with a line for each program and each applicant.
pub fn Intake.to_json(self) -> Text {
  programs = @programs.map(program => "\n  {json.encode(program)}").join(",")
  applicants = @applicants.map(applicant => "\n  {json.encode(applicant)}").join(",")
  "\{\"categories\":{json.encode(@categories)},\n\"programs\":[{programs}\n],\n\"applicants\":[{applicants}\n]}\n"
}
