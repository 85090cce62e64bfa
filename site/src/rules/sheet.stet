// Reads the offers in what an agent has pasted, or in a CSV file.
import csv
import unicode
import ./for_proofs/sheet_spec
import ./names
import ./reading/phrasing
import ./reading/tokens { words_of }

pub data Line { supplier: Text, hotel: Text, code: Text, text: Text }

// A column is counted from 1. Its heading may be blank, or the same as another's.
pub data Column { number: Int, heading: Text }

// `left_out` has the columns that have something in them, and that no line takes anything from.
// `odd_code` is a first cell that was taken for a code, with no header to say so, and may be a
// remark. Only this file can make a sheet or change one, so neither can be emptied on the way.
pub type Sheet {
  pub readonly lines: List<Line>,
  pub readonly left_out: List<Column> = [],
  pub readonly odd_code: Text? = none,
}

// The first column with each of these headings is read.
pub type Field = supplier | hotel | code | description

// A row is counted from 1, without the header or blank lines. It lacks a name if other rows have
// one. The sheet lacks one if no row has it, and the dialog doesn't either.
pub type Problem =
  | no_offers
  | broken_csv(line: Int)
  | ditto_mark(line: Int)
  | extra_cells(row: Int)
  | no_description(row: Int)
  | row_lacks_supplier(row: Int)
  | row_lacks_hotel(row: Int)
  | sheet_lacks_supplier
  | sheet_lacks_hotel
  | code_reused(Text)

// `supplier` and `hotel` are for a sheet that names none of its own.
pub fn parse(text: Str, supplier: Str, hotel: Str) -> Sheet {
  claim if succeeds and has_header(text) {
    filled_rows(text) returns rows
      and rows.size == result.lines.size + 1
      and every at, line in result.lines {
        sheet_spec.loses_no_cell(rows[0], rows[at + 1], line, result.left_out)
      }
  }

  // No offer is filed under a supplier or a hotel that it may not belong to.
  claim if succeeds and has_header(text) {
    filled_rows(text) returns rows and every at, line in result.lines {
      sheet_spec.is_own_name(line.supplier, rows, at + 1, :supplier, supplier)
        and sheet_spec.is_own_name(line.hotel, rows, at + 1, :hotel, hotel)
    }
  }

  claim if succeeds and not has_header(text) {
    every pasted in text.lines() {
      pasted.is_blank() or any line in result.lines { sheet_spec.loses_no_word(pasted, line) }
    }
  }

  // With no header, one code that may be a remark is picked out, if there's any.
  claim if succeeds {
    match result.odd_code {
      some(code) => not has_header(text)
        and not sheet_spec.is_plain_code(code)
        and any line in result.lines { line.code == code }
      none => has_header(text) or every line in result.lines { sheet_spec.is_plain_code(line.code) }
    }
  }

  if not has_header(text) {
    plain = finished(read_plain(text), supplier, hotel)
    return Sheet {
      lines: plain,
      odd_code: plain.first_where(line => may_be_remark(line.code))?.code,
    }
  }

  rows = filled_rows(text)
  lines = finished(read_csv(rows), supplier, hotel)
  left_out = unread_columns(rows[0], rows[1..])
  prove every at, line in lines {
    sheet_spec.loses_no_cell(rows[0], rows[at + 1], line, left_out)
  }

  Sheet { lines, left_out }
}

fn may_be_remark(code: Str) -> Bool {
  code != "" and (code.has(' ') or not code.bytes.any(c => c.is_digit()))
}

// The lines as the desk will have them. If several things are wrong, this order says which is
// named.
fn finished(typed: [Line], supplier: Str, hotel: Str) -> List<Line> {
  claim if succeeds {
    result.size == typed.size > 0 and every at, line in result {
      sheet_spec.is_tidied(line, typed[at])
        and (if names.is_blank(typed[at].supplier) { line.supplier == names.as_saved(supplier) })
        and (if names.is_blank(typed[at].hotel) { line.hotel == names.as_saved(hotel) })
    }
  }

  claim if succeeds { sheet_spec.has_no_gaps_in_names(typed) }

  if typed.is_empty() { fail Problem.no_offers }
  refuse_gaps_in_names(typed)
  var lines: List<Line> = copy typed
  for at, edit line in lines {
    fill_in_names(edit line, supplier, hotel)
    tidy(edit line)
    refuse_if_incomplete(line, at + 1)
  }

  lines
}

// A blank cell among filled ones may mean the name above it, or the dialog's, or neither.
fn refuse_gaps_in_names(typed: [Line]) {
  claim succeeds == sheet_spec.has_no_gaps_in_names(typed)

  names_suppliers = typed.any(line => not names.is_blank(line.supplier))
  names_hotels = typed.any(line => not names.is_blank(line.hotel))
  for at, line in typed {
    if names_suppliers and names.is_blank(line.supplier) { fail Problem.row_lacks_supplier(at + 1) }
    if names_hotels and names.is_blank(line.hotel) { fail Problem.row_lacks_hotel(at + 1) }
  }
}

fn fill_in_names(edit line: Line, supplier: Str, hotel: Str) {
  if names.is_blank(line.supplier) { line.supplier = supplier }
  if names.is_blank(line.hotel) { line.hotel = hotel }
}

fn tidy(edit line: Line) {
  (line.supplier, line.hotel) = (names.as_saved(line.supplier), names.as_saved(line.hotel))
  (line.code, line.text) = (names.tidy_spaces(line.code), on_one_line(line.text))
}

fn refuse_if_incomplete(line: Line, row: Int) {
  if words_of(line.text).is_empty() { fail Problem.no_description(row) }
  if names.is_blank(line.supplier) { fail Problem.sheet_lacks_supplier }
  if names.is_blank(line.hotel) { fail Problem.sheet_lacks_hotel }
}

// A description may come from several cells or lines. A bar shows where one ended, if a space would
// join a NO, a number or a colon to the next. There's none elsewhere, since a sheet that's sent
// again has to match the descriptions that are already saved.
pub fn on_one_line(description: Str) -> Text {
  var text = "", before = ""
  for part in unicode.split_where(description, c => c is '\t' | '\n' | '\r') {
    words = names.tidy_spaces(part)
    if words == "" { continue }
    if before != "" {
      text += if phrasing.needs_bar(before, words) { " | " } else { " " }
    }

    text += words
    before = words
  }

  text
}

// This guesses a separator from the first line alone. The whole sheet's may be another, if its
// descriptions have more commas than the header has semicolons, and would hide the header.
fn has_header(text: Str) -> Bool {
  first = text.lines().first_where(line => not line.is_blank()) else return false
  cells = csv.rows(first, csv.guess_separator(first)) catch _ { return is_header_with_ditto(first) }
  cells.any(row => row.any(cell => names.are_same(cell, "description")))
}

// Each character that the CSV library may guess, found by asking it.
const any_separator = ascii_set_where(c => csv.guess_separator("a{Char(c)}b") == c)

// Such a header isn't valid CSV, but its sheet has to be refused, and not read as plain lines. The
// mark can hide its separator, so any will do.
fn is_header_with_ditto(line: Str) -> Bool {
  cells = line.split_in(any_separator)
  cells.any(cell => cell.trim() == `"`) and cells.any(cell => names.are_same(cell, "description"))
}

// Each line is a description, or a code, a tab and a description, as a spreadsheet copies them.
fn read_plain(text: Str) -> List<Line> {
  claim every pasted in text.lines() {
    pasted.is_blank() or any line in result { sheet_spec.is_cut_from(line, pasted) }
  }

  text.lines().filter(line => not line.is_blank()).map(plain_line)
}

fn plain_line(pasted: Str) -> Line {
  claim sheet_spec.is_cut_from(result, pasted)

  // A code isn't read, so it mustn't have anything from a later cell.
  claim pasted.cut('\t').0.contains(result.code)

  (code, description) = match pasted.cut('\t') {
    (first, some(rest)) if not rest.is_blank() => (first, rest)
    else => ("", pasted)
  }

  Line { supplier: "", hotel: "", code, text: description }
}

// A cell that opens with a quotation mark and nothing else may be a ditto mark. The CSV reader
// would run it on to the next one, and swallow the rows between.
fn first_ditto_line(text: Str, separator: csv.Separator) -> Int? {
  var is_in_quotes = false
  for at, line in text.lines() {
    for part in line.split(separator) {
      if not is_in_quotes {
        rest = part.strip_prefix(`"`) else continue
        if names.is_blank(rest) { return at + 1 }
      }

      if part.bytes.count(c => c == '"') % 2 == 1 { is_in_quotes = not is_in_quotes }
    }
  }

  none
}

fn filled_rows(text: Str) -> List<List<Text>> {
  claim if succeeds {
    csv.rows(text, csv.guess_separator(text)) returns all_rows and every row in all_rows {
      result.has(row) or every cell in row { cell.is_blank() }
    }
  }

  separator = csv.guess_separator(text)
  if first_ditto_line(text, separator) is some(number) { fail Problem.ditto_mark(number) }
  rows = csv.rows(text, separator) catch e { fail Problem.broken_csv(e.line) }
  rows.filter(row => row.any(cell => not cell.is_blank()))
}

fn read_csv(rows: [List<Text>]) -> List<Line> {
  claim if succeeds and not result.is_empty() {
    rows.size == result.size + 1
      and every at, line in result { sheet_spec.takes_cells(line, rows[0], rows[at + 1]) }
  }

  claim if succeeds {
    every at, line in result {
      line.supplier == cell(rows[0], rows[at + 1], :supplier)
        and line.hotel == cell(rows[0], rows[at + 1], :hotel)
    }
  }

  header = rows.first() else return []
  var lines = List<Line>()
  for row in rows[1..] {
    // A comma outside quotes would cut the description short, and the rest may say ON REQUEST.
    if row.size > header.size { fail Problem.extra_cells(lines.size + 1) }
    lines.push(line_from(header, row))
  }

  lines
}

fn line_from(header: [Text], row: [Text]) -> Line {
  require row.size <= header.size
  claim sheet_spec.takes_cells(result, header, row)

  Line {
    supplier: cell(header, row, :supplier),
    hotel: cell(header, row, :hotel),
    code: cell(header, row, :code),
    text: cell(header, row, :description),
  }
}

pub fn position(header: [Text], field: Field) -> Size? {
  header.find_where(heading => names.are_same(heading, field.name))
}

pub fn cell(header: [Text], row: [Text], field: Field) -> Text {
  at = position(header, field) else return ""
  row.get(at) else ""
}

fn unread_columns(header: [Text], rows: [List<Text>]) -> List<Column> {
  claim every row in rows { sheet_spec.names_unread_cells(result, header, row) }

  read = Field.all.filter_map(field => position(header, field))
  var columns = List<Column>()
  for at, heading in header {
    if not read.has(at)
        and rows.any(row => row.get(at) is some(text) and names.tidy_spaces(text) != "") {
      columns.push(Column { number: at + 1, heading: names.tidy_spaces(heading) })
    }
  }

  columns
}

pub fn Column.label(self) -> Text {
  claim result.contains("column {@number}") and result.contains(@heading)

  if @heading == "" { "column {@number}" } else { "“{@heading}” (column {@number})" }
}

pub fn Problem.sentence(self) -> Text {
  match self {
    :no_offers => "Paste at least one description."
    :broken_csv(line) => "Line {line} isn't valid CSV. Look for a stray quotation mark."
    :ditto_mark(line) => "Line {line} has a quotation mark with nothing after it. If it's a ditto mark, write out what it stands for."
    :extra_cells(row) =>
      "Offer {row} has more cells than the header. Put its description in quotes."
    :no_description(row) => "Offer {row} has no description."
    :row_lacks_supplier(row) =>
      "Offer {row} has no supplier, though others do. Fill in the supplier on every row."
    :row_lacks_hotel(row) =>
      "Offer {row} has no hotel, though others do. Fill in the hotel on every row."
    :sheet_lacks_supplier => "Say which supplier these offers are from."
    :sheet_lacks_hotel => "Say which hotel these offers are for."
    :code_reused(code) => "The code {code} is given to two different descriptions."
  }
}
