// What `admissions compare` prints: the audit of each outcome, and whose place differs.
import unicode
import ./audit { Audit }
import ./decisions { Rejection, is_justified_complaint }
import ./differences { Effect, find_differences }
import ./faithful { falls_short }
import ./market { Market }
import ./optimal { is_optimal }
import ./rules { Admission }
import ./season { Season }
import ./totals { Measure }
import ./wording

const old_title = "Old rounds"
const new_title = "Deferred acceptance"

pub fn text(season: Season, before: Audit, after: Audit) -> Text {
  proved require before.is_exact(season.market) and after.is_exact(season.market)
  proved require is_optimal(season.market, after.outcome)

  // "Better off" means better off now than under the old rounds, and not the other way around.
  claim before find_differences(_, old_audit, new_audit) {
    old_audit.outcome == before.outcome and new_audit.outcome == after.outcome
  }

  [
    summary(season.market, before, after),
    breaches(season, old_title, before),
    breaches(season, new_title, after),
    difference_list(season, before, after),
  ].join("\n")
}

fn summary(market: Market, before: Audit, after: Audit) -> Text {
  proved require before.is_exact(market) and after.is_exact(market)

  var rows: List<List<Text>> = [["", old_title, new_title]]
  for measure in Measure.all {
    rows.push([
      measure.label,
      measure.count(market, before).with_commas(),
      measure.count(market, after).with_commas(),
    ])
  }

  unicode.format_table(rows, [:left, :right, :right])
}

fn breaches(season: Season, title: Str, audit: Audit) -> Text {
  if audit.is_clean() { return "{title}: every rule is kept\n" }

  var lines = "{title}: the rules are broken\n"
  for applicant in audit.placed_twice {
    places = wording.places(season, applicant, audit.decisions[applicant].places)
    lines.add("  {wording.person(season, applicant)} has several places: {places}\n")
  }

  for held in audit.ineligible { lines.add(ineligibility(season, held)) }

  for quota in audit.overfilled {
    details = season.market.quotas[quota]
    limit = details.places.with_noun("{wording.place_kind(season, quota)} place")
    lines.add("  {season.intake.programs[details.program].name} gave out more than its {limit}\n")
  }

  for applicant in audit.passed_over {
    for rejection in audit.decisions[applicant].rejections {
      lines.add(complaints(season, applicant, rejection))
    }
  }

  lines
}

fn ineligibility(season: Season, held: Admission) -> Text {
  // The minimum is given as the reason exactly when the holder missed it.
  spec held_program = season.market.quotas[held.quota].program
  claim falls_short(season.intake, season.ranked, held.applicant, held_program)
    == (wording.missed_minimum returned _)

  program = season.market.quotas[held.quota].program
  opening = "  {wording.person(season, held.applicant)} isn't eligible for"
  if not season.market.misses_minimum(held.applicant, program) {
    return "{opening} {wording.places(season, held.applicant, [held.quota])}\n"
  }

  attempt = wording.attempt(season, held.applicant, program)
  "{opening} {attempt}:\n    {wording.missed_minimum(season, program)}\n"
}

fn complaints(season: Season, applicant: Size, rejection: Rejection) -> Text {
  :missed_quotas(all) = rejection.grounds else return ""

  var lines = ""
  for missed in all {
    if not is_justified_complaint(missed.reason) { continue }
    attempt = wording.attempt(season, applicant, rejection.program)
    lines.add("  {wording.person(season, applicant)} was passed over for {attempt}:\n")
    lines.add("    {wording.missed_quota(season, applicant, missed)}\n")
  }

  lines
}

fn difference_list(season: Season, before: Audit, after: Audit) -> Text {
  proved require before.is_exact(season.market) and after.is_exact(season.market)

  found = find_differences(season.market, before, after)
  if found.is_empty() { return "Differences: none\n" }

  var counts = List<Text>()
  for effect in Effect.all {
    // Only a faulty old module gives anyone several places, so that total is left out if it's 0.
    count = found.count(each => each.effect == effect)
    if effect != :kept_best or count > 0 { counts.push("{count.with_commas()} {effect.label}") }
  }

  var lines = "Differences: {counts.join(", ")}\n"
  for each in found {
    had = wording.places(season, each.applicant, before.decisions[each.applicant].places)
    has = wording.places(season, each.applicant, after.decisions[each.applicant].places)
    lines.add("  {wording.person(season, each.applicant)} is {each.effect.label}:\n")
    lines.add("    {had} -> {has}\n")
  }

  lines
}
