// Reads the offers in what an agent has pasted, or in a CSV file.
import csv
import ./names
import ./reading

pub data Line { supplier: Text, hotel: Text, code: Text, text: Text }

// A column is counted from 1. Its heading may be blank, or the same as another's.
pub data Column { number: Int, heading: Text }

// `left_out` has the columns that have something in them, and that no line takes anything from.
// Only this file can make a sheet or change one, so that list can't be emptied on the way.
pub type Sheet { pub readonly lines: List<Line>, pub readonly left_out: List<Column> = [] }

// The first column with each of these headings is read.
type Field = supplier | hotel | code | description

// A row is counted from 1, without the header or blank lines.
pub type Problem =
  | no_offers
  | broken_csv(line: Int)
  | extra_cells(row: Int)
  | no_description(row: Int)
  | no_supplier
  | no_hotel
  | code_reused(Text)

// `supplier` and `hotel` are for the lines that don't name their own.
pub fn parse(text: Str, supplier: Str, hotel: Str) -> Sheet {
  var sheet = if has_header(text) { read_csv(text) } else { Sheet { lines: read_plain(text) } }
  if sheet.lines.is_empty() { fail Problem.no_offers }
  for at, edit line in sheet.lines {
    line.supplier = names.tidy(if line.supplier.is_blank() { supplier } else { line.supplier })
    line.hotel = names.tidy(if line.hotel.is_blank() { hotel } else { line.hotel })
    (line.code, line.text) = (names.tidy(line.code), names.tidy(line.text))
    if reading.words_of(line.text).is_empty() { fail Problem.no_description(at + 1) }
    if line.supplier == "" { fail Problem.no_supplier }
    if line.hotel == "" { fail Problem.no_hotel }
  }

  sheet
}

fn has_header(text: Str) -> Bool {
  first = text.lines().first_where(line => not line.is_blank()) else return false
  cells = csv.rows(first, csv.guess_separator(first)) catch _ { return false }
  cells.any(row => row.any(cell => names.are_same(cell, "description")))
}

// Each line is a description, or a code, a tab and a description, as a spreadsheet copies them.
fn read_plain(text: Str) -> List<Line> {
  text.lines().filter(line => not line.is_blank()).map(line => {
    (code, description) = match line.trim().cut('\t') {
      (first, some(rest)) => (first, rest)
      (whole, none) => ("", whole)
    }

    Line { supplier: "", hotel: "", code, text: description }
  })
}

fn read_csv(text: Str) -> Sheet {
  all_rows = csv.rows(text, csv.guess_separator(text)) catch e { fail Problem.broken_csv(e.line) }
  rows = all_rows.filter(row => row.any(cell => not cell.is_blank()))
  header = rows.first() else return Sheet { lines: [] }
  var lines = List<Line>()
  for row in rows[1..] {
    // A comma outside quotes would cut the description short, and the rest may say ON REQUEST.
    if row.size > header.size { fail Problem.extra_cells(lines.size + 1) }
    lines.push(Line {
      supplier: cell(header, row, :supplier),
      hotel: cell(header, row, :hotel),
      code: cell(header, row, :code),
      text: cell(header, row, :description),
    })
  }

  Sheet { lines, left_out: unread_columns(header, rows[1..]) }
}

fn position(header: [Text], field: Field) -> Size? {
  header.find_where(heading => names.are_same(heading, field.name))
}

fn cell(header: [Text], row: [Text], field: Field) -> Text {
  at = position(header, field) else return ""
  row.get(at) else ""
}

fn unread_columns(header: [Text], rows: [List<Text>]) -> List<Column> {
  read = Field.all.filter_map(field => position(header, field))
  var columns = List<Column>()
  for at, heading in header {
    if not read.has(at) and rows.any(row => row.get(at) is some(text) and names.tidy(text) != "") {
      columns.push(Column { number: at + 1, heading: names.tidy(heading) })
    }
  }

  columns
}

pub fn Column.label(self) -> Text {
  claim result.contains("column {@number}") and result.contains(@heading)

  if @heading == "" { "column {@number}" } else { "“{@heading}” (column {@number})" }
}

pub fn Problem.sentence(self) -> Text {
  match self {
    :no_offers => "Paste at least one description."
    :broken_csv(line) => "Line {line} isn't valid CSV. Look for a stray quotation mark."
    :extra_cells(row) =>
      "Offer {row} has more cells than the header. Put its description in quotes."
    :no_description(row) => "Offer {row} has no description."
    :no_supplier => "Say which supplier these offers are from."
    :no_hotel => "Say which hotel these offers are for."
    :code_reused(code) => "The code {code} is given to two different descriptions."
  }
}
