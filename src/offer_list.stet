// What `admissions offers` prints: a CSV row for each applicant, with their place if they have one.
import csv
import ./round { Round }
import ./season { Season }

// `has_replies` adds the columns of a later round's sheet.
pub fn text(season: Season, round: Round, has_replies: Bool) -> Text {
  proved require identical(round.whole, season.market)

  var headings: List<Text> = ["number", "name", "program", "place"]
  if has_replies { headings += ["reply", "declined", "change"] }

  var writer = csv.Writer.for_people(',', line_ending: :lf)
  writer.write_row(headings)
  for at, applicant in season.intake.applicants {
    quota = round.places[at]
    writer.write_cell("{applicant.number}")
    writer.write_cell(applicant.name)
    writer.write_cell(if quota is some(held) { season.program_name(held) } else { "" })
    writer.write_cell(if quota is some(held) { season.place_kind(held) } else { "" })
    if has_replies {
      entry = round.next_entry(at)
      writer.write_cell(entry.reply.cell)
      writer.write_cell(
        if entry.declined is some(program) { season.intake.programs[program].name } else { "" }
      )
      writer.write_cell(round.change(at)?.name else "")
    }

    writer.end_row()
  }

  writer.take_text()
}
