// What the writer and the reader of a sheet have to agree on: its columns, and how names are
// spelled. offer_list.stet writes a sheet, and sheet_rows.stet reads one.
import csv

pub const separator: csv.Separator = ','

// What a column is to the reader.
pub type Need = required | optional | ignored

// In the order that `offers` prints them.
pub table Column | heading: Str | is_in_first_round: Bool | need: Need {
  number         | "number"     | true                    | :required
  name           | "name"       | true                    | :optional
  program        | "program"    | true                    | :required
  place          | "place"      | true                    | :optional
  reply          | "reply"      | false                   | :required
  declined       | "declined"   | false                   | :optional
  change         | "change"     | false                   | :ignored
}

// This writer puts a `'` wherever a spreadsheet might start a formula, even inside a name.
pub fn writer() -> csv.Writer { csv.Writer.for_people(separator, line_ending: :lf) }

// The cell that `offers` prints for a name, with each `'` but without the CSV's quotes. The csv
// library only adds those marks as it writes, so this writes a row and reads the cell back.
pub fn as_printed(name: Str) -> Text {
  var row = writer()

  // As in a sheet, it isn't the first cell, where a reader would drop a byte-order mark.
  row.write_cell("0")
  row.write_cell(name)
  row.end_row()
  rows = csv.rows(row.take_text(), separator) catch _ { panic("a writer's CSV is well formed") }
  rows[0][1]
}

// Undoes `as_printed`.
pub fn name_in(cell: Str) -> Text { csv.unescape_formula(cell) }
