// Reads a sheet's CSV into rows. sheet.stet checks them against the intake.
import csv
import unicode
import ./replies { Reply }
import ./sheet_format { Column, as_printed, name_in, separator }

// Each text is its cell as it's written, with any `'`, or none if that's empty or there's no such
// column.
pub data Row {
  number: Int,
  name: Text? = none,
  program: Text?,
  place: Text? = none,
  reply: Reply,
  declined: Text?,
}

pub data BadSheet { message: Text }

// Where this sheet has its columns.
data Layout {
  width: Size,             // counts the ignored columns too
  positions: List<Size?>,  // by Column
}

pub fn decode(text: Str) -> List<Row> {
  read_rows(text) catch csv.ParseError(error) {
    fail BadSheet { message: "line {error.line} is malformed: {error.kind.message()}" }
  }
}

fn read_rows(text: Str) -> List<Row> {
  // `csv.named_reader` would refuse a repeated heading even of a column that's ignored.
  var reader = csv.reader(text, separator), rows = List<Row>()
  layout = Layout.of(if reader.next() { reader.row } else { [] })
  while reader.next() { rows.push(read_row(layout, reader.row, reader.line)) }
  rows
}

fn Layout.of(headings: [Text]) -> Layout {
  Layout {
    width: headings.size,
    positions: Column.all.map(column => find_column(headings, column)),
  }
}

fn find_column(headings: [Text], column: Column) -> Size? {
  match column.need {
    :required => find_heading(headings, column.heading)
      else fail BadSheet { message: "there's no {column.heading} column" }
    :optional => find_heading(headings, column.heading)
    :ignored => none
  }
}

fn find_heading(headings: [Text], name: Str) -> Size? {
  for heading in headings {
    if heading != name and unicode.lower_simple(unicode.trim(heading)) == name {
      fail BadSheet {
        message: "the heading \"{heading}\" differs from {name} only by capitals or spaces",
      }
    }
  }

  if headings.count(heading => heading == name) > 1 {
    fail BadSheet { message: "the {name} column appears twice" }
  }

  headings.find_where(heading => heading == name)
}

// A cell that isn't there reads as an empty one.
fn Layout.cell(self, cells: [Text], column: Column) -> Str {
  cells.get(@positions[Int(column)] else return "") else ""
}

fn read_row(layout: Layout, cells: [Text], line: Size) -> Row {
  digits = layout.cell(cells, :number)
  number = digits.parse_digits(10)
    else fail BadSheet { message: "line {line} has \"{digits}\" for an application number" }

  if cells.size != layout.width {
    fail BadSheet {
      message: "applicant {number} has {cells.size.with_noun("cell", "cells")}, not {layout.width}",
    }
  }

  Row {
    number,
    name: if_filled(layout.cell(cells, :name)),
    program: read_program(number, :program, layout.cell(cells, :program)),
    place: if_filled(layout.cell(cells, :place)),
    reply: read_reply(number, layout.cell(cells, :reply)),
    declined: read_program(number, :declined, layout.cell(cells, :declined)),
  }
}

fn if_filled(cell: Str) -> Text? {
  if cell.is_empty() { none } else { cell }
}

fn read_reply(number: Int, cell: Str) -> Reply {
  Reply.all.first_where(reply => reply.cell == cell) else fail BadSheet {
    message: "applicant {number} has the reply \"{cell}\", not accept, decline, withdraw or nothing",
  }
}

fn read_program(number: Int, column: Column, cell: Str) -> Text? {
  if cell.is_empty() { return none }
  printed = as_printed(name_in(cell))
  if cell != printed {
    fail BadSheet {
      message: "applicant {number} has \"{cell}\" under {column.heading}, which offers would print as \"{printed}\"",
    }
  }

  cell
}
