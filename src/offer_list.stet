// What `admissions offers` prints: a CSV row for each applicant, with their place if they have one.
import csv
import ./optimal { is_optimal }
import ./rules { Admission }
import ./season { Season }

pub fn text(season: Season, outcome: [Admission]) -> Text {
  proved require is_optimal(season.market, outcome)

  places = Map.of(outcome, held => (held.applicant, held.quota))
  var writer = csv.Writer.for_people(',', line_ending: :lf)
  writer.write_row(["number", "name", "program", "place"])
  for at, applicant in season.intake.applicants {
    quota = places.get(at)
    writer.write_cell("{applicant.number}")
    writer.write_cell(applicant.name)
    writer.write_cell(if quota is some(held) { season.program_name(held) } else { "" })
    writer.write_cell(if quota is some(held) { season.place_kind(held) } else { "" })
    writer.end_row()
  }

  writer.take_text()
}
