// Checks a sheet's rows against the intake. This is where their names and application numbers
// become the market's positions.
import ./intake { Name }
import ./replies { Entry }
import ./season { Season }
import ./sheet_rows { BadSheet, Row }

// Returns each applicant's entry.
pub fn entries(season: Season, rows: [Row]) -> List<Entry> {
  positions = check_rows(season, rows)
  var all = List<Entry>()
  for applicant, details in season.intake.applicants {
    at = positions.get(details.number)
      else fail BadSheet { message: "applicant {details.number} has no row" }
    all.push(entry(season, applicant, rows[at]))
  }

  all
}

// Returns each row's position, by application number.
fn check_rows(season: Season, rows: [Row]) -> Map<Int, Size> {
  var positions = Map<Int, Size>()
  for at, row in rows {
    if positions.has(row.number) {
      fail BadSheet { message: "applicant {row.number} appears twice" }
    }

    if mistake(season, row) is some(found) {
      fail BadSheet { message: "applicant {row.number} {found}" }
    }

    positions[row.number] = at
  }

  positions
}

fn mistake(season: Season, row: Row) -> Text? {
  applicant = season.applicants.get(row.number) else return "isn't in the intake"
  choices = season.intake.applicants[applicant].choices
  var limit = choices.size
  if row.declined is some(declined) {
    limit = find_choice(choices, declined)
      else return "declined a program that they didn't choose: {declined}"
  }

  if row.program is some(offer) {
    at = find_choice(choices, offer)
      else return "is offered a program that they didn't choose: {offer}"
    if at >= limit {
      return "is offered {offer}, which isn't above the program that they declined"
    }
  } else if row.reply is :accept | :decline {
    return "has no offer to {row.reply.cell}"
  }

  none
}

fn find_choice(choices: [Name], name: Text) -> Size? {
  choices.find_where(choice => choice == name)
}

fn entry(season: Season, applicant: Size, row: Row) -> Entry {
  Entry {
    offer: row.program.map(name => chosen_program(season, applicant, name)),
    reply: row.reply,
    declined: row.declined.map(name => chosen_program(season, applicant, name)),
  }
}

fn chosen_program(season: Season, applicant: Size, name: Text) -> Size {
  at = find_choice(season.intake.applicants[applicant].choices, name)
    else panic("rows were checked")
  season.market.applications[applicant].choices[at]
}
