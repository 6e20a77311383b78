// A sheet as a CSV file: its columns, and how its cells are spelled. sheet.stet checks the rows
// against the intake.
import csv
import unicode
import ./replies { Reply }

// Programs are named as in the intake, without any `'` that the CSV added.
pub data Row {
  number: Int,
  name: Text? = none,  // as it's written in the cell, with any `'`
  program: Text?,
  place: Text? = none,  // as it's written in the cell
  reply: Reply,
  declined: Text?,
}

pub data BadSheet { message: Text }

data Columns {
  count: Size,
  number: Size,
  name: Size?,
  program: Size,
  place: Size?,
  reply: Size,
  declined: Size?,
}

pub fn decode(text: Str) -> List<Row> {
  read_rows(text) catch csv.ParseError(error) {
    fail BadSheet { message: "line {error.line} is malformed: {error.kind.message()}" }
  }
}

fn read_rows(text: Str) -> List<Row> {
  // `csv.named_reader` would refuse a repeated heading even of a column that's ignored.
  var reader = csv.reader(text, ','), rows = List<Row>()
  columns = find_columns(if reader.next() { reader.row } else { [] })
  while reader.next() { rows.push(read_row(columns, reader.row, reader.line)) }
  rows
}

fn find_columns(headings: [Text]) -> Columns {
  Columns {
    count: headings.size,
    number: required_column(headings, "number"),
    name: find_column(headings, "name"),
    program: required_column(headings, "program"),
    place: find_column(headings, "place"),
    reply: required_column(headings, "reply"),
    declined: find_column(headings, "declined"),
  }
}

fn required_column(headings: [Text], name: Str) -> Size {
  find_column(headings, name) else fail BadSheet { message: "there's no {name} column" }
}

fn find_column(headings: [Text], name: Str) -> Size? {
  for heading in headings {
    if heading != name and unicode.lower_simple(unicode.trim(heading)) == name {
      fail BadSheet {
        message: "the heading \"{heading}\" differs from {name} only by capitals or spaces",
      }
    }
  }

  if headings.count(heading => heading == name) > 1 {
    fail BadSheet { message: "the {name} column appears twice" }
  }

  headings.find_where(heading => heading == name)
}

fn read_row(columns: Columns, cells: [Text], line: Size) -> Row {
  digits = cells.get(columns.number) else ""
  number = digits.parse_digits(10)
    else fail BadSheet { message: "line {line} has \"{digits}\" for an application number" }

  if cells.size != columns.count {
    fail BadSheet {
      message: "applicant {number} has {cells.size.with_noun("cell", "cells")}, not {columns.count}",
    }
  }

  Row {
    number,
    name: filled_cell(cells, columns.name),
    program: read_program(number, "program", cells[columns.program]),
    place: filled_cell(cells, columns.place),
    reply: read_reply(number, cells[columns.reply]),
    declined: if columns.declined is some(at) {
      read_program(number, "declined", cells[at])
    } else {
      none
    },
  }
}

fn filled_cell(cells: [Text], column: Size?) -> Text? {
  cell = cells[try column]
  if cell.is_empty() { none } else { cell }
}

fn read_reply(number: Int, cell: Str) -> Reply {
  Reply.all.first_where(reply => reply.cell == cell) else fail BadSheet {
    message: "applicant {number} has the reply \"{cell}\", not accept, decline, withdraw or nothing",
  }
}

fn read_program(number: Int, column: Str, cell: Str) -> Text? {
  if cell.is_empty() { return none }
  name = csv.unescape_formula(cell)
  printed = as_printed(name)
  if cell != printed {
    fail BadSheet {
      message: "applicant {number} has \"{cell}\" under {column}, which offers would print as \"{printed}\"",
    }
  }

  name
}

// The cell that `offers` prints for a name, as a reader gets it back.
pub fn as_printed(name: Str) -> Text {
  var writer = csv.Writer.for_people(',')

  // As in a sheet, it isn't the first cell, where a reader would drop a byte-order mark.
  writer.write_cell("0")
  writer.write_cell(name)
  writer.end_row()
  rows = csv.rows(writer.take_text(), ',') catch _ { panic("a writer's CSV is well formed") }
  rows[0][1]
}
