// What it means for the market's positions to say the same as the intake and the old module's
// answers, which use names and application numbers. These are definitions for claims, and none
// runs.
import ./intake { Applicant, Intake, Name, Program }
import ./market { Application, Quota }
import ./old_module { Enrollment, Ranked }
import ./ranking { Ranking }
import ./rules { Admission }

// Each application number leads to its applicant, and no other number leads anywhere.
pub spec fn are_positions_in(intake: Intake, positions: Map<Int, Size>) -> Bool {
  (every at, applicant in intake.applicants { positions.get(applicant.number) == at })
    and every number, at in positions { has_number(intake, at, number) }
}

pub spec fn has_number(intake: Intake, applicant: Size, number: Int) -> Bool {
  applicant < intake.applicants.size and intake.applicants[applicant].number == number
}

pub spec fn are_quotas_of(intake: Intake, quotas: [Quota]) -> Bool {
  (every quota in quotas { quota.program < intake.programs.size })
    and every at, program in intake.programs {
      are_places_in(program, intake.categories, quotas.filter(quota => quota.program == at))
    }
}

// The general places come first, and then each kind of reserved place, in the order of the list of
// categories. The order of the keys in `reserved` plays no part.
pub spec fn are_places_in(program: Program, categories: [Name], quotas: [Quota]) -> Bool {
  quotas.size == 1 + program.reserved.size
    and quotas[0].category is none
    and quotas[0].places == program.general
    and (every quota in quotas[1..] {
      quota.category is some(category) and program.reserved.get(category) == quota.places
    })
    and (every category, _ in program.reserved {
      any quota in quotas { quota.category == category }
    })
    and every later in 1..quotas.size {
      every earlier in 1..later {
        is_listed_before(categories, quotas[earlier].category, quotas[later].category)
      }
    }
}

spec fn is_listed_before(categories: [Name], one: Name?, other: Name?) -> Bool {
  any later in 0..categories.size {
    other == categories[later] and any earlier in 0..later { one == categories[earlier] }
  }
}

// So programs that differ only in the order of their keys offer the same places in the same order.
pub proof fn key_order_is_ignored(
  categories: [Name],
  one: Program,
  other: Program,
  ones: [Quota],
  others: [Quota],
) {
  require categories.all_distinct(category => category), one == other
  require are_places_in(one, categories, ones), are_places_in(other, categories, others)
  claim ones.size == others.size and every at, quota in ones {
    quota.category == others[at].category and quota.places == others[at].places
  }

  spec these = ones[1..].map(quota => quota.category)
  spec those = others[1..].map(quota => quota.category)
  lists_each_key(one, categories, ones)
  lists_each_key(other, categories, others)

  // Each category of one program is also the other's.
  prove every kind in these { those.has(kind) }

  // The reverse holds too, and the list leaves only one way to order the same categories.
  prove every kind in those { these.has(kind) }
  same_members_sorted(these, those, (a, b) => is_listed_before(categories, a, b))
}

proof fn lists_each_key(program: Program, categories: [Name], quotas: [Quota]) {
  require are_places_in(program, categories, quotas)
  claim every kind: Name? {
    quotas[1..].map(quota => quota.category).has(kind)
      == (kind is some(name) and program.reserved.has(name))
  }
}

// Each applicant has the categories that they gave, and their choices in the order that they gave.
pub spec fn are_applications_of(intake: Intake, applications: [Application]) -> Bool {
  applications.size == intake.applicants.size and every at, application in applications {
    is_application_of(intake.programs, intake.applicants[at], application)
  }
}

spec fn is_application_of(
  programs: [Program],
  applicant: Applicant,
  application: Application,
) -> Bool {
  application.categories == applicant.categories
    and application.choices.size == applicant.choices.size
    and every at, program in application.choices {
      program < programs.size and programs[program].name == applicant.choices[at]
    }
}

// Each program has the same applicant at each rank as in the old module's answer.
pub spec fn are_rankings_of(intake: Intake, ranked: [List<Ranked>], rankings: [Ranking]) -> Bool {
  rankings.size == ranked.size
    and every program, ranking in rankings { is_order_of(intake, ranked[program], ranking.order) }
}

pub spec fn is_order_of(intake: Intake, ranked: [Ranked], order: [Size]) -> Bool {
  order.size == ranked.size
    and every rank, applicant in order { has_number(intake, applicant, ranked[rank].number) }
}

// The points that the old module gave the applicant are fewer than the program's minimum.
pub spec fn falls_short(
  intake: Intake,
  ranked: [List<Ranked>],
  applicant: Size,
  program: Int,
) -> Bool {
  program < ranked.size
    and program < intake.programs.size
    and intake.programs[program].minimum is some(minimum)
    and any each in ranked[program] {
      has_number(intake, applicant, each.number) and each.points.value() < minimum
    }
}

// Each ranking marks just those who fall short as being below its minimum.
pub spec fn follow_the_minimums(
  intake: Intake,
  ranked: [List<Ranked>],
  rankings: [Ranking],
) -> Bool {
  every program, ranking in rankings {
    every applicant: Size {
      ranking.below_minimum.has(applicant) == falls_short(intake, ranked, applicant, program)
    }
  }
}

// Each admission is for the applicant and the quota that the old module's enrollment names.
pub spec fn are_admissions_of(
  intake: Intake,
  quotas: [Quota],
  enrollments: [Enrollment],
  outcome: [Admission],
) -> Bool {
  outcome.size == enrollments.size and every at, held in outcome {
    has_number(intake, held.applicant, enrollments[at].number)
      and names_quota(intake, quotas, enrollments[at].program, enrollments[at].category, held.quota)
  }
}

pub spec fn names_quota(
  intake: Intake,
  quotas: [Quota],
  program: Text,
  category: Text?,
  quota: Size,
) -> Bool {
  quota < quotas.size
    and quotas[quota].program < intake.programs.size
    and intake.programs[quotas[quota].program].name == program
    and quotas[quota].category == category
}
