// What the tests in this folder share. They run the real main, and the real Python module, on a
// simulated machine. Each file has one subject, and begins with any samples that only it needs.
import server/scenarios { CommandResult, run_command, write_file }
import ../intake { Applicant, Intake, Name, Program, Whole }
import ../main
import ../samples { small }

// ## Running a command

// The machine's disk has the small example, as small.json.
pub fn with_tool(scene: fn()) {
  scenarios.run(main.main, autostart: false, files: [("small.json", small.utf8_lossy())], scene)
}

pub fn run_on(command: Str, input: Intake) -> CommandResult {
  run_command("{command} -", input: input.to_json())
}

pub fn run_after(command: Str, input: Intake, sheet: [u8]) -> CommandResult {
  write_file("sheet.csv", sheet)
  run_command("{command} - --after sheet.csv", input: input.to_json())
}

// ## How a command ends

pub fn printed(lines: Str) -> CommandResult { CommandResult { stdout: "{lines}\n" } }

pub fn refused(message: Str) -> CommandResult {
  CommandResult { exit_code: 2, stderr: "admissions: {message}\n" }
}

pub fn offers_lost(losses: [(Int, Str)]) -> CommandResult {
  lines = losses.map(
    ((number, program)) => "admissions: applicant {number} would lose the offer of {program}\n"
  )
  CommandResult { exit_code: 4, stderr: lines.join("") }
}

// ## Building an intake
// A test makes an Intake from these, or edits the small example's. Only a test of the JSON itself
// works on text. Pairs keep their order as an object's keys.

pub fn program(
  name: Name,
  general: Whole,
  reserved: List<(Name, Whole)> = [],
  weights: List<(Name, Whole)> = [("essay", 1)],
  minimum: Whole? = none,
) -> Program {
  Program {
    name,
    weights: Map.of_pairs(weights),
    general,
    reserved: Map.of_pairs(reserved),
    minimum,
  }
}

pub fn applicant(
  number: Whole,
  name: Name,
  scores: List<(Name, Whole)>,
  choices: List<Name>,
  categories: List<Name> = [],
) -> Applicant {
  Applicant { number, name, scores: Map.of_pairs(scores), categories, choices }
}

// The scores of someone who only wrote an essay, which is all that `program` weighs by default.
pub fn essay(score: Whole) -> List<(Name, Whole)> { [("essay", score)] }

// ## The small example

pub fn small_intake() -> Intake { intake.parse(small) }

pub fn small_with_minimums(minimums: [(Str, Int)]) -> Intake {
  var input = small_intake()
  for (name, minimum) in minimums {
    edit named = input.programs.first_where(each => each.name == name) else panic("no such program")
    named.minimum = minimum
  }

  input
}

// The small example's first offers, with no replies yet.
pub const small_sheet = """
  number,name,program,place,reply
  1,Ana,Medicine,general,
  2,Ben,Nursing,general,
  3,Cleo,History,general,
  4,Dev,Nursing,rural,
  5,Eli,,,
  """
