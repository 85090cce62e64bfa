// Reads the offers in what an agent has pasted, or in a CSV file.
import csv
import ./names
import ./reading

pub data Line { supplier: Text, hotel: Text, code: Text, text: Text }

// A row is counted from 1, without the header or blank lines.
pub type Problem =
  | no_offers
  | broken_csv(line: Int)
  | extra_cells(row: Int)
  | no_description(row: Int)
  | no_supplier
  | no_hotel
  | code_reused(Text)

// `supplier` and `hotel` are for the lines that don't name their own.
pub fn parse(text: Str, supplier: Str, hotel: Str) -> List<Line> {
  var lines = if has_header(text) { read_csv(text) } else { read_plain(text) }
  if lines.is_empty() { fail Problem.no_offers }
  for at, edit line in lines {
    line.supplier = names.tidy(if line.supplier.is_blank() { supplier } else { line.supplier })
    line.hotel = names.tidy(if line.hotel.is_blank() { hotel } else { line.hotel })
    (line.code, line.text) = (names.tidy(line.code), names.tidy(line.text))
    if reading.words_of(line.text).is_empty() { fail Problem.no_description(at + 1) }
    if line.supplier == "" { fail Problem.no_supplier }
    if line.hotel == "" { fail Problem.no_hotel }
  }

  lines
}

fn has_header(text: Str) -> Bool {
  first = text.lines().first_where(line => not line.is_blank()) else return false
  cells = csv.rows(first, csv.guess_separator(first)) catch _ { return false }
  cells.any(row => row.any(cell => names.are_same(cell, "description")))
}

// Each line is a description, or a code, a tab and a description, as a spreadsheet copies them.
fn read_plain(text: Str) -> List<Line> {
  text.lines().filter(line => not line.is_blank()).map(line => {
    (code, description) = match line.trim().cut('\t') {
      (first, some(rest)) => (first, rest)
      (whole, none) => ("", whole)
    }

    Line { supplier: "", hotel: "", code, text: description }
  })
}

fn read_csv(text: Str) -> List<Line> {
  all_rows = csv.rows(text, csv.guess_separator(text)) catch e { fail Problem.broken_csv(e.line) }
  rows = all_rows.filter(row => row.any(cell => not cell.is_blank()))
  header = rows.first() else return []
  var lines = List<Line>()
  for row in rows[1..] {
    // A comma outside quotes would cut the description short, and the rest may say ON REQUEST.
    if row.size > header.size { fail Problem.extra_cells(lines.size + 1) }
    lines.push(Line {
      supplier: cell(header, row, "supplier"),
      hotel: cell(header, row, "hotel"),
      code: cell(header, row, "code"),
      text: cell(header, row, "description"),
    })
  }

  lines
}

fn cell(header: [Text], row: [Text], column: Str) -> Text {
  at = header.find_where(name => names.are_same(name, column)) else return ""
  row.get(at) else ""
}

pub fn Problem.sentence(self) -> Text {
  match self {
    :no_offers => "Paste at least one description."
    :broken_csv(line) => "Line {line} isn't valid CSV. Look for a stray quotation mark."
    :extra_cells(row) =>
      "Offer {row} has more cells than the header. Put its description in quotes."
    :no_description(row) => "Offer {row} has no description."
    :no_supplier => "Say which supplier these offers are from."
    :no_hotel => "Say which hotel these offers are for."
    :code_reused(code) => "The code {code} is given to two different descriptions."
  }
}
