// Phrases for reports. People count ranks and choices from 1.
import big
import ./decisions { Rejection }
import ./duplicates { Duplicate }
import ./old_module { Ranked }
import ./round { Loss }
import ./season { Season }

pub fn person(season: Season, applicant: Size) -> Text {
  details = season.intake.applicants[applicant]
  "{details.name} (no. {details.number})"
}

// The program, and how much the applicant wants it.
pub fn chosen(season: Season, applicant: Size, program: Size) -> Text {
  name = season.intake.programs[program].name
  at = season.market.applications[applicant].choices.find(program) else return "{name} (not chosen)"
  "{name} (choice {at + 1})"
}

fn choice(season: Season, applicant: Size, quota: Size) -> Text {
  chosen(season, applicant, season.market.quotas[quota].program)
}

pub fn places(season: Season, applicant: Size, quotas: [Size]) -> Text {
  if quotas.is_empty() { return "no place" }
  quotas
    .map(quota => "{choice(season, applicant, quota)}, {season.place_kind(quota)} place")
    .join(" and ")
}

fn ranking(season: Season, quota: Size) -> [Ranked] {
  season.ranked[season.market.quotas[quota].program]
}

fn points(count: big.Integer) -> Text {
  if count.to_int() == 1 { "1 point" } else { "{count} points" }
}

// A rank in the quota's program, with the points that earned it.
fn standing(season: Season, quota: Size, rank: Size) -> Text {
  entry = ranking(season, quota).get(rank) else return "someone who didn't apply"
  "rank {rank + 1} with {points(entry.points)}"
}

// The quota's program, and where the applicant stands in it.
pub fn attempt(season: Season, applicant: Size, quota: Size) -> Text {
  rank = season.market.rank_of(applicant, quota)
  "{choice(season, applicant, quota)}, at {standing(season, quota, rank)}"
}

pub fn reason(season: Season, applicant: Size, rejection: Rejection) -> Text {
  quota = rejection.quota
  kind = season.place_kind(quota)
  match rejection.reason {
    :below_minimum => {
      minimum = season.intake.programs[season.market.quotas[quota].program].minimum
        else panic("nobody misses a minimum that wasn't set")
      "the minimum was {points(big.Integer.from_int(minimum))}"
    }
    :no_places => "there are no {kind} places"
    :below_cutoff(cutoff) => {
      entries = ranking(season, quota)
      is_tie = entries[cutoff].points == entries[season.market.rank_of(applicant, quota)].points
      note = if is_tie { " (a tie goes to the lower application number)" } else { "" }
      "the {kind} cutoff was {standing(season, quota, cutoff)}{note}"
    }
    :place_left_empty => "not every {kind} place was filled"
    :passed_over(cutoff) => "the last {kind} place went to {standing(season, quota, cutoff)}"
  }
}

pub fn loss(season: Season, lost: Loss) -> Text {
  number = season.intake.applicants[lost.applicant].number
  "applicant {number} would lose the offer of {season.intake.programs[lost.program].name}"
}

pub fn duplicate(season: Season, pair: Duplicate) -> Text {
  first = season.intake.applicants[pair.first].number
  later = season.intake.applicants[pair.later].number
  "applicants {first} and {later} have the same name and scores"
}
