// What it means for the market's positions to say the same as the intake and the old module's
// answers, which use names and application numbers. These are definitions for claims, and none
// runs.
import ./intake { Applicant, Intake, Program }
import ./market { Application, Quota }
import ./old_module { Ranked }
import ./ranking { Ranking }

// Each application number leads to its applicant, and no other number leads anywhere.
pub spec fn are_positions_in(intake: Intake, positions: Map<Int, Size>) -> Bool {
  (every at, applicant in intake.applicants { positions.get(applicant.number) == at })
    and every number, at in positions { has_number(intake, at, number) }
}

pub spec fn has_number(intake: Intake, applicant: Size, number: Int) -> Bool {
  applicant < intake.applicants.size and intake.applicants[applicant].number == number
}

pub spec fn are_quotas_of(programs: [Program], quotas: [Quota]) -> Bool {
  (every quota in quotas { quota.program < programs.size }) and every at, program in programs {
    are_places_in(program, quotas.filter(quota => quota.program == at))
  }
}

// The general places come first, and then the reserved ones in the order that the program lists
// them.
pub spec fn are_places_in(program: Program, quotas: [Quota]) -> Bool {
  quotas.size == 1 + program.reserved.size
    and quotas[0].category is none
    and quotas[0].places == program.general
    and every at, reserved in program.reserved.entry_list() {
      quotas[at + 1].category == reserved.key and quotas[at + 1].places == reserved.value
    }
}

// Each applicant has the categories that they gave, and their choices in the order that they gave.
pub spec fn are_applications_of(intake: Intake, applications: [Application]) -> Bool {
  applications.size == intake.applicants.size and every at, application in applications {
    is_application_of(intake.programs, intake.applicants[at], application)
  }
}

spec fn is_application_of(
  programs: [Program],
  applicant: Applicant,
  application: Application,
) -> Bool {
  application.categories == applicant.categories
    and application.choices.size == applicant.choices.size
    and every at, program in application.choices {
      program < programs.size and programs[program].name == applicant.choices[at]
    }
}

// Each program has the same applicant at each rank as in the old module's answer.
pub spec fn are_rankings_of(intake: Intake, ranked: [List<Ranked>], rankings: [Ranking]) -> Bool {
  rankings.size == ranked.size
    and every program, ranking in rankings { is_order_of(intake, ranked[program], ranking.order) }
}

pub spec fn is_order_of(intake: Intake, entries: [Ranked], order: [Size]) -> Bool {
  order.size == entries.size
    and every rank, applicant in order { has_number(intake, applicant, entries[rank].number) }
}
