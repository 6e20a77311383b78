// Which intakes the commands refuse. intake.tests has the other ways for a file to be wrong.
import server/scenarios { run_command }
import ../intake { Applicant, Intake }
import ../samples { small }
import ./helpers { applicant, printed, program, refused, run_on, small_intake, with_tool }

// Ana has the lower number, and Ben the better essay.
const ana_and_ben: List<Applicant> = [
  applicant(1, "Ana", [("essay", 10), ("math", 99)], ["Law"]),
  applicant(2, "Ben", [("essay", 99), ("math", 10)], ["Law"]),
]

test "input that's missing or wrong is refused" with scenarios {
  var unknown_choice = small_intake()
  unknown_choice.applicants[3].choices = ["Law"]
  with_tool(() => {
    expect run_command("offers x") == refused(`"x": no such file or folder`)
    expect run_on("offers", unknown_choice)
      == refused("applicant 4 chooses an unknown program: Law")
    expect run_command("offers -", input: small[..100]).exit_code == 2
  })
}

test "the list of categories can't name one twice" with scenarios {
  command = each("offers", "explain", "compare")
  input = Intake {
    categories: ["rural", "veteran", "rural"],
    programs: [program("Law", 1, [("rural", 1)])],
    applicants: ana_and_ben,
  }

  with_tool(() => {
    expect run_on(command, input) == refused("category rural appears twice")
  })
}

test "a program that weighs nothing is refused" with scenarios {
  command = each("offers", "explain", "compare")
  input = Intake { programs: [program("Law", 1, weights: [])], applicants: ana_and_ben }
  with_tool(() => {
    expect run_on(command, input) == refused("program Law has no weight above 0")
  })
}

test "weights that are all 0 are refused, even with no places or applicants" with scenarios {
  command = each("offers", "explain", "compare")
  history = program("History", 0, weights: [("essay", 0), ("math", 0)])
  input = Intake { programs: [program("Law", 1), history], applicants: ana_and_ben }
  with_tool(() => {
    expect run_on(command, input) == refused("program History has no weight above 0")
  })
}

test "a weight of 0 beside a positive one is fine" with scenarios {
  law = program("Law", 1, weights: [("math", 0), ("essay", 1)])
  with_tool(() => {
    expect run_on("offers", Intake { programs: [law], applicants: ana_and_ben })
      == printed("number,name,program,place\n1,Ana,,\n2,Ben,Law,general")
  })
}
