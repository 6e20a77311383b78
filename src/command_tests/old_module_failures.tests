// How a command ends if Python gives no answer.
import sim
import server/scenarios { CommandResult, run_command }
import ../intake { Intake }
import ../old_module { OldModule }
import ./helpers { run_on, with_tool }

type Call = rank | fill_vacancies

// Answers for an empty intake, but panics in one call, as the real module does if Python dies.
type DyingModule { dies_in: Call }

DyingModule is OldModule {
  fn rank(self, _intake: Intake) -> OldModule.rank {
    if @dies_in == :rank { panic("Python died") }
    :ok([])
  }

  fn fill_vacancies(self, _intake: Intake) -> OldModule.fill_vacancies {
    if @dies_in == :fill_vacancies { panic("Python died") }
    :ok([])
  }
}

test "if the old module fails, nothing is printed" with scenarios {
  with_tool(() => {
    OldModule.fill_vacancies.answer_next(:malformed)
    expect run_command("compare small.json")
      == CommandResult { exit_code: 1, stderr: "admissions: the old module gave no answer\n" }
  })
}

test "whichever call Python dies in, the old module is blamed" with scenarios {
  command = each("offers", "explain", "compare")
  dies_in = each(Call.all)
  sim.allow_panics(1)
  with OldModule = DyingModule { dies_in } {
    with_tool(() => {
      result = run_on(command, Intake { programs: [], applicants: [] })
      if dies_in == :rank or command == "compare" {
        expect result
          == CommandResult { exit_code: 1, stderr: "admissions: the old module crashed\n" }
      } else {
        expect result.exit_code == 0
      }
    })
  }
}
