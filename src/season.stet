// An intake together with the old module's rankings, and the market that they make.
import ./faithful {
  are_admissions_of, are_applications_of, are_positions_in, are_quotas_of, are_rankings_of,
  follow_the_minimums,
}
import ./intake { Intake }
import ./market { Market, ranks_only_applicants }
import ./old_answers { read_outcome, read_rankings }
import ./old_calls { OldModuleError }
import ./old_module { OldModule, Ranked }
import ./positions { applications_of, positions_by_number, quotas_of }
import ./rules { Admission, is_outcome }

pub type Season {
  pub readonly intake: Intake,
  pub readonly market: Market,
  pub readonly ranked: List<List<Ranked>>,  // by program, and then by rank
  pub readonly applicants: Map<Int, Size>,  // by application number
}
  claim @intake.is_consistent() and are_positions_in(@intake, @applicants)
  claim are_quotas_of(@intake, @market.quotas)
  claim are_applications_of(@intake, @market.applications)
  claim are_rankings_of(@intake, @ranked, @market.rankings)
  claim ranks_only_applicants(@market.rankings, @market.applications)
  claim follow_the_minimums(@intake, @ranked, @market.rankings)

  // Places are only given out from a Season, so never while a program ignores every score.
  claim every program in @intake.programs {
    not every _, weight in program.weights { weight == 0 }
  }

pub fn Season.of(take intake: Intake) -> Season {
  proved require intake.is_consistent()
  claim if succeeds { identical(result.intake, old intake) }
  claim if succeeds {
    any OldModule.rank(asked) returned answer {
      identical(asked, result.intake) and answer is :ok(ranked) and ranked == result.ranked
    }
  }

  ranked = old_calls.rank(intake)
  applicants = positions_by_number(intake)
  rankings = read_rankings(intake, applicants, ranked)
  market = Market.of(quotas_of(intake), applications_of(intake), rankings)
    else fail OldModuleError { message: "didn't rank exactly those who applied" }
  Season { intake, market, ranked, applicants }
}

// The old module was given this intake, and the outcome is what it returned, enrollment by
// enrollment.
pub spec fn Season.is_old_outcome(self, outcome: [Admission]) -> Bool {
  any OldModule.fill_vacancies(asked) returned answer {
    identical(asked, @intake)
      and answer is :ok(enrollments)
      and are_admissions_of(@intake, @market.quotas, enrollments, outcome)
  }
}

// Runs the old module's vacancy rounds. An outcome that breaks the rules is kept as it is, for the
// audit to report.
pub fn Season.old_outcome(self) -> List<Admission> {
  claim if succeeds { is_outcome(@market, result) and @is_old_outcome(result) }

  read_outcome(@intake, @applicants, @market.quotas, old_calls.fill_vacancies(@intake))
}
