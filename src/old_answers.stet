// Checks the old module's answers against the intake, and turns them into the market's positions.
import big
import ./faithful {
  are_admissions_of, are_positions_in, are_rankings_of, follow_the_minimums, names_quota,
}
import ./intake { Intake, Whole }
import ./market { Quota }
import ./old_calls { OldModuleError }
import ./old_module { Enrollment, Ranked }
import ./ranking { Ranking }
import ./rules { Admission }

pub fn read_rankings(
  intake: Intake,
  positions: Map<Int, Size>,
  ranked: [List<Ranked>],
) -> List<Ranking> {
  proved require are_positions_in(intake, positions)
  claim if succeeds { are_rankings_of(intake, ranked, result) }
  claim if succeeds { follow_the_minimums(intake, ranked, result) }

  if ranked.size != intake.programs.size {
    fail OldModuleError { message: "didn't give one ranking for each program" }
  }

  List.filled_by(
    ranked.size,
    at => read_ranking(positions, ranked[at], intake.programs[at].minimum),
  )
}

fn read_ranking(positions: Map<Int, Size>, ranked: [Ranked], minimum: Whole?) -> Ranking {
  claim if succeeds {
    result.order.size == ranked.size
      and every rank, applicant in result.order { positions.get(ranked[rank].number) == applicant }
  }

  order = ranked.map(each => find_applicant(positions, each.number))
  Ranking.of(order, find_below_minimum(order, ranked, minimum))
    else fail OldModuleError { message: "ranked someone twice" }
}

// Looks at everyone's points, since nothing checks that the old module's order follows them.
fn find_below_minimum(order: [Size], ranked: [Ranked], minimum: Whole?) -> Set<Size> {
  proved require order.size == ranked.size
  claim every applicant: Size {
    result.has(applicant)
      == (minimum is some(least)
        and any rank, each in ranked { order[rank] == applicant and each.points.value() < least })
  }

  needed = big.Integer.from_int(minimum else return Set())
  var below = Set<Size>()
  for rank, each in ranked {
    if each.points.compare(needed) < 0 { below.add(order[rank]) }
  }

  below
}

pub fn read_outcome(
  intake: Intake,
  positions: Map<Int, Size>,
  quotas: [Quota],
  enrollments: [Enrollment],
) -> List<Admission> {
  proved require are_positions_in(intake, positions)
  claim if succeeds { are_admissions_of(intake, quotas, enrollments, result) }

  var quotas_by_name = Map<(Text, Text?), Size>()
  for at, quota in quotas {
    invariant every name, each in quotas_by_name {
      names_quota(intake, quotas, name.0, name.1, each)
    }

    quotas_by_name[(intake.programs[quota.program].name, quota.category)] = at
  }

  var outcome = List<Admission>()
  for at, enrollment in enrollments {
    invariant are_admissions_of(intake, quotas, enrollments[..at], outcome)

    quota = quotas_by_name.get((enrollment.program, enrollment.category)) else fail OldModuleError {
      message: "gave out an unknown kind of place in {enrollment.program}",
    }

    outcome.push(Admission { applicant: find_applicant(positions, enrollment.number), quota })
  }

  outcome
}

fn find_applicant(positions: Map<Int, Size>, number: Int) -> Size {
  positions.get(number) else fail OldModuleError { message: "named an unknown applicant: {number}" }
}
