// What `admissions compare` prints: the audit of each outcome, and whose place differs.
import unicode
import ./audit { Audit }
import ./decisions { is_justified_complaint }
import ./market { Market }
import ./season { Season }
import ./totals { Measure }
import ./wording

const old_title = "Old rounds"
const new_title = "Deferred acceptance"

pub fn text(season: Season, before: Audit, after: Audit) -> Text {
  proved require before.is_exact(season.market) and after.is_exact(season.market)

  [
    summary(season.market, before, after),
    breaches(season, old_title, before),
    breaches(season, new_title, after),
    differences(season, before, after),
  ].join("\n")
}

fn summary(market: Market, before: Audit, after: Audit) -> Text {
  proved require before.is_exact(market) and after.is_exact(market)

  var rows: List<List<Text>> = [["", old_title, new_title]]
  for measure in Measure.all {
    rows.push([
      measure.label,
      measure.count(market, before).with_commas(),
      measure.count(market, after).with_commas(),
    ])
  }

  unicode.format_table(rows, [:left, :right, :right])
}

fn breaches(season: Season, title: Str, audit: Audit) -> Text {
  if audit.is_clean() { return "{title}: every rule is kept\n" }

  var lines = "{title}: the rules are broken\n"
  for applicant in audit.placed_twice {
    places = wording.places(season, applicant, audit.decisions[applicant].places)
    lines.add("  {wording.person(season, applicant)} has several places: {places}\n")
  }

  for held in audit.ineligible {
    place = wording.places(season, held.applicant, [held.quota])
    lines.add("  {wording.person(season, held.applicant)} isn't eligible for {place}\n")
  }

  for quota in audit.overfilled {
    limit = season.market.quotas[quota].places.with_noun("{season.place_kind(quota)} place")
    lines.add("  {season.program_name(quota)} gave out more than its {limit}\n")
  }

  for applicant in audit.passed_over {
    for rejection in audit.decisions[applicant].rejections {
      if not is_justified_complaint(rejection.reason) { continue }
      attempt = wording.attempt(season, applicant, rejection.quota)
      lines.add("  {wording.person(season, applicant)} was passed over for {attempt}:\n")
      lines.add("    {wording.reason(season, applicant, rejection)}\n")
    }
  }

  lines
}

table Change | label: Str {
  better     | "better off"
  worse      | "worse off"
  sideways   | "moved within a program"
  kept_best  | "left with their best place"
}

// How an applicant's places differ, going by the best that they have in each outcome.
fn change(market: Market, applicant: Size, before: [Size], after: [Size]) -> Change? {
  if before == after { return none }
  if beats(market, applicant, after, before) { return :better }
  if beats(market, applicant, before, after) { return :worse }
  if after.all(place => before.has(place)) { :kept_best } else { :sideways }
}

fn beats(market: Market, applicant: Size, places: [Size], others: [Size]) -> Bool {
  places.any(place => others.all(other => market.prefers(applicant, place, other)))
}

fn differences(season: Season, before: Audit, after: Audit) -> Text {
  var changes = List<Change>(), lines = ""
  for applicant in 0..season.market.applications.size {
    had = before.decisions[applicant].places
    has = after.decisions[applicant].places
    kind = change(season.market, applicant, had, has) else continue
    changes.push(kind)
    lines.add("  {wording.person(season, applicant)} is {kind.label}:\n")
    lines.add(
      "    {wording.places(season, applicant, had)} -> {wording.places(season, applicant, has)}\n"
    )
  }

  if changes.is_empty() { return "Differences: none\n" }

  // Only a faulty old module gives anyone several places, so that total is left out if it's 0.
  shown = Change.all.filter(kind => kind != :kept_best or changes.has(kind))
  totals = shown.map(kind => "{changes.count(each => each == kind).with_commas()} {kind.label}")
  "Differences: {totals.join(", ")}\n{lines}"
}
