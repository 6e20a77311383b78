// What `admissions explain` prints. A letter names nobody but the applicant that it's for.
import ./decisions { Decision }
import ./season { Season }
import ./wording

pub fn to_everyone(season: Season, decisions: [Decision]) -> Text {
  List
    .filled_by(decisions.size, applicant => to_one(season, applicant, decisions[applicant]))
    .join("\n")
}

pub fn to_one(season: Season, applicant: Size, decision: Decision) -> Text {
  var letter =
    "{wording.person(season, applicant)}: {wording.places(season, applicant, decision.places)}\n"
  for rejections in decision.rejections.chunks_by(
    each => season.market.quotas[each.quota].program
  ) {
    letter.add("  Not admitted to {wording.attempt(season, applicant, rejections[0].quota)}:\n")
    for rejection in rejections {
      letter.add("    {wording.reason(season, applicant, rejection)}\n")
    }
  }

  letter
}
