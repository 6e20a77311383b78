// What `admissions offers` prints: a CSV row for each applicant, with their place if they have one.
import ./round { Round }
import ./season { Season }
import ./sheet_format { Column }
import ./wording

// `has_replies` adds the columns of a later round's sheet.
pub fn text(season: Season, round: Round, has_replies: Bool) -> Text {
  proved require identical(round.whole, season.market)

  columns = Column.all.filter(column => has_replies or column.is_in_first_round)
  var writer = sheet_format.writer()
  for column in columns { writer.write_cell(column.heading) }
  writer.end_row()

  for at, applicant in season.intake.applicants {
    entry = round.next_entry(at)
    for column in columns {
      match column {
        :number => writer.write_cell("{applicant.number}")
        :name => writer.write_cell(applicant.name)
        :program => writer.write_cell(program_cell(season, entry.offer))
        :place => writer.write_cell(
          round.places[at].map(quota => wording.place_kind(season, quota)) else ""
        )
        :reply => writer.write_cell(entry.reply.cell)
        :declined => writer.write_cell(program_cell(season, entry.declined))
        :change => writer.write_cell(round.change(at)?.name else "")
      }
    }

    writer.end_row()
  }

  writer.take_text()
}

fn program_cell(season: Season, program: Size?) -> Str {
  season.intake.programs[program else return ""].name
}
