// Phrases for reports. People count ranks and choices from 1.
import big
import ./decisions { MissedQuota }
import ./duplicates { Duplicate }
import ./intake { general }
import ./round { Loss }
import ./season { Season }

pub fn person(season: Season, applicant: Size) -> Text {
  details = season.intake.applicants[applicant]
  "{details.name} (no. {details.number})"
}

// The program, and how much the applicant wants it.
pub fn choice(season: Season, applicant: Size, program: Size) -> Text {
  name = season.intake.programs[program].name
  at = season.market.applications[applicant].choices.find(program) else return "{name} (not chosen)"
  "{name} (choice {at + 1})"
}

// The category that the quota is reserved for, or "general".
pub fn place_kind(season: Season, quota: Size) -> Text {
  season.market.quotas[quota].category else general
}

fn place(season: Season, applicant: Size, quota: Size) -> Text {
  program = season.market.quotas[quota].program
  "{choice(season, applicant, program)}, {place_kind(season, quota)} place"
}

pub fn places(season: Season, applicant: Size, quotas: [Size]) -> Text {
  if quotas.is_empty() { return "no place" }
  quotas.map(quota => place(season, applicant, quota)).join(" and ")
}

fn points(count: big.Integer) -> Text {
  if count.to_int() == 1 { "1 point" } else { "{count} points" }
}

// A rank in the program, with the points that earned it.
fn standing(season: Season, program: Size, rank: Size) -> Text {
  ranked = season.ranked[program].get(rank) else return "someone who didn't apply"
  "rank {rank + 1} with {points(ranked.points)}"
}

// The program, and where the applicant stands in it.
pub fn attempt(season: Season, applicant: Size, program: Size) -> Text {
  rank = season.market.rankings[program].rank_of(applicant)
  "{choice(season, applicant, program)}, at {standing(season, program, rank)}"
}

pub fn missed_minimum(season: Season, program: Size) -> Text {
  minimum =
    season.intake.programs[program].minimum else panic("nobody misses a minimum that wasn't set")
  "the minimum was {points(big.Integer.from_int(minimum))}"
}

pub fn missed_quota(season: Season, applicant: Size, missed: MissedQuota) -> Text {
  program = season.market.quotas[missed.quota].program
  kind = place_kind(season, missed.quota)
  match missed.reason {
    :no_places => "there are no {kind} places"
    :below_cutoff(cutoff) => {
      ranked = season.ranked[program]
      rank = season.market.rank_of(applicant, missed.quota)
      is_tie = ranked[cutoff].points == ranked[rank].points
      note = if is_tie { " (a tie goes to the lower application number)" } else { "" }
      "the {kind} cutoff was {standing(season, program, cutoff)}{note}"
    }
    :place_left_empty => "not every {kind} place was filled"
    :passed_over(cutoff) => "the last {kind} place went to {standing(season, program, cutoff)}"
  }
}

pub fn loss(season: Season, lost: Loss) -> Text {
  number = season.intake.applicants[lost.applicant].number
  "applicant {number} would lose the offer of {season.intake.programs[lost.program].name}"
}

pub fn duplicate(season: Season, pair: Duplicate) -> Text {
  first = season.intake.applicants[pair.first].number
  later = season.intake.applicants[pair.later].number
  "applicants {first} and {later} have the same name and scores"
}
