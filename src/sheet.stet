// Checks a sheet's rows against the intake. This is where their names and application numbers
// become the market's positions.
import ./intake { Intake, Name }
import ./replies { Entry }
import ./round { are_entries_for }
import ./season { Season }
import ./sheet_format { as_printed, name_in }
import ./sheet_rows { BadSheet, Row }

// Each applicant has one row, which names nobody else and fits their choices, and there are no
// other rows.
spec fn is_sheet_for(intake: Intake, rows: [Row]) -> Bool {
  rows.all_distinct(row => row.number)
    and (every row in rows { is_row_for(intake, row) })
    and every applicant in intake.applicants {
      any row in rows { row.number == applicant.number }
    }
}

spec fn is_row_for(intake: Intake, row: Row) -> Bool {
  any applicant in intake.applicants {
    applicant.number == row.number
      and (if row.name is some(name) { name == as_printed(applicant.name) })
      and fits(row, applicant.choices)
  }
}

spec fn fits(row: Row, choices: [Name]) -> Bool {
  (if row.declined is some(declined) {
    any choice in choices { choice == name_in(declined) }
  })
    and if row.program is some(offer) {
      any at, choice in choices {
        choice == name_in(offer)
          and if row.declined is some(declined) {
            every earlier in 0..=at { choices[earlier] != name_in(declined) }
          }
      }
    } else {
      row.place is none and row.reply is :empty | :withdraw
    }
}

// Each applicant's entry says the same as the row that has their number.
pub spec fn are_entries_of(intake: Intake, rows: [Row], all: [Entry]) -> Bool {
  all.size == intake.applicants.size and every applicant, each in all {
    any row in rows {
      row.number == intake.applicants[applicant].number and is_entry_of(intake, row, each)
    }
  }
}

spec fn is_entry_of(intake: Intake, row: Row, entry: Entry) -> Bool {
  entry.reply == row.reply
    and is_named(intake, entry.offer, row.program)
    and is_named(intake, entry.declined, row.declined)
}

spec fn is_named(intake: Intake, program: Size?, cell: Text?) -> Bool {
  at = program else return cell is none
  at < intake.programs.size and cell is some(given) and intake.programs[at].name == name_in(given)
}

// Returns each applicant's entry.
pub fn entries(season: Season, rows: [Row]) -> List<Entry> {
  claim succeeds == is_sheet_for(season.intake, rows)
  claim if succeeds { are_entries_of(season.intake, rows, result) }
  claim if succeeds { are_entries_for(season.market, result) }

  positions = check_rows(season, rows)
  var all = List<Entry>()
  for applicant, details in season.intake.applicants {
    at = positions.get(details.number)
      else fail BadSheet { message: "applicant {details.number} has no row" }
    all.push(to_entry(season, applicant, rows[at]))
  }

  all
}

// Returns each row's position, by application number.
fn check_rows(season: Season, rows: [Row]) -> Map<Int, Size> {
  claim succeeds
    == (rows.all_distinct(row => row.number)
      and every row in rows { is_row_for(season.intake, row) })
  claim if succeeds {
    (every row in rows { result.has(row.number) })
      and every number, at in result { at < rows.size and rows[at].number == number }
  }

  var positions = Map<Int, Size>()
  for at, row in rows {
    invariant every number, earlier in positions { earlier < at and rows[earlier].number == number }

    if positions.has(row.number) {
      fail BadSheet { message: "applicant {row.number} appears twice" }
    }

    if mistake(season, row) is some(found) {
      fail BadSheet { message: "applicant {row.number} {found}" }
    }

    positions[row.number] = at
  }

  positions
}

fn mistake(season: Season, row: Row) -> Text? {
  claim (result is none) == is_row_for(season.intake, row)

  applicant = season.applicants.get(row.number) else return "isn't in the intake"
  if row.name is some(name) {
    printed = as_printed(season.intake.applicants[applicant].name)
    if name != printed {
      return "has the name \"{name}\", where offers would print \"{printed}\""
    }
  }

  choices = season.intake.applicants[applicant].choices
  var limit = choices.size
  if row.declined is some(cell) {
    declined = name_in(cell)
    limit = find_choice(choices, declined)
      else return "declined a program that they didn't choose: {declined}"
  }

  if row.program is some(cell) {
    offer = name_in(cell)
    at = find_choice(choices, offer)
      else return "is offered a program that they didn't choose: {offer}"
    if at >= limit {
      return "is offered {offer}, which isn't above the program that they declined"
    }
  } else if row.place is some(place) {
    return "has \"{place}\" under place, but nothing under program"
  } else if row.reply is :accept | :decline {
    return "has no offer to {row.reply.cell}"
  }

  none
}

fn find_choice(choices: [Name], name: Text) -> Size? {
  choices.find_where(choice => choice == name)
}

fn to_entry(season: Season, applicant: Size, row: Row) -> Entry {
  proved require applicant < season.intake.applicants.size
    and fits(row, season.intake.applicants[applicant].choices)
  claim is_entry_of(season.intake, row, result)
  claim result.fits(season.market.applications[applicant].choices)

  Entry {
    offer: row.program.map(cell => chosen_program(season, applicant, name_in(cell))),
    reply: row.reply,
    declined: row.declined.map(cell => chosen_program(season, applicant, name_in(cell))),
  }
}

fn chosen_program(season: Season, applicant: Size, name: Text) -> Size {
  at = find_choice(season.intake.applicants[applicant].choices, name)
    else panic("rows were checked")
  season.market.applications[applicant].choices[at]
}
