import ./helpers { sheet_refusal }

test "a plain line is all description, commas too, unless a tab follows its code" {
  expect parse("Double, sea view\r\n\n A1\tTWN\tBB \n", " Ana", "Miramar").lines == [
    Line { supplier: "Ana", hotel: "Miramar", code: "", text: "Double, sea view" },
    Line { supplier: "Ana", hotel: "Miramar", code: "A1", text: "TWN BB" },
  ]
}

test "a blank cell at either end of a plain line leaves the rest as its description" {
  expect parse("\tDBL\tBB\nTWN BB\t", "Ana", "Miramar").lines.map(line => (line.code, line.text))
    == [("", "DBL BB"), ("", "TWN BB")]
}

// The claims on a sheet take this on trust.
test "a description that's put on one line keeps every word" (parts: List<Text>) {
  description = parts.join(each("\t", "\n", " NO\r\n", " 2\t\t"))
  expect words_of(on_one_line(description)) == words_of(names.tidy_spaces(description))
}

test "a bar ends a cell or a line after a number or a NO, and not after any word" {
  expect on_one_line(" 2\tDBL \t\tSea view: no\r\nBalcony\nNo")
    == "2 | DBL Sea view: no | Balcony No"
}

test "a bar ends one after a colon too, unless the answer is plainly empty without it" {
  expect on_one_line("SV:\tBB\tCot:\t-\tPets: -\nTWN\tBalcony:")
    == "SV: | BB Cot: - Pets: - TWN Balcony:"
}

test "a CSV file names its columns, in any order, and may leave one to the form" {
  expect parse(
    "\u{feff}Description;Price;Hotel\nDBL, SV;90;Alpina\n;;\nTWN;80;Playa",
    "Ana",
    "Miramar",
  ).lines
    == [
      Line { supplier: "Ana", hotel: "Alpina", code: "", text: "DBL, SV" },
      Line { supplier: "Ana", hotel: "Playa", code: "", text: "TWN" },
    ]
}

test "the first row that lacks a name which another has is the one that's named" {
  (rows, problem) = each(
    ("DBL,,Playa\nTWN,Bo,Playa", Problem.row_lacks_supplier(1)),
    ("DBL,Bo,Playa\n\n,,\nTWN,Bo, \nSGL,,Playa", Problem.row_lacks_hotel(2)),
    ("DBL,,Playa\nTWN", Problem.row_lacks_hotel(2)),
  )
  expect sheet_refusal("Description,Supplier,Hotel\n{rows}") == problem
}

test "a column that isn't read is named if it has something in it, whatever its heading" {
  text = "Description\t Price \t\tDescription\tExtra\nDBL\t90\nTWN\t\tRQ\tno view\t\u{a0}"
  expect parse(text, "Ana", "Miramar").left_out.map(column => column.label())
    == ["“Price” (column 2)", "column 3", "“Description” (column 4)"]
}

test "a description is never cut short" {
  expect parse(
    "code,description\nA1,DBL SV, on request",
    "Ana",
    "Miramar",
  ) fails Problem.extra_cells(1)
  expect parse("description\nDBL SV, on request", "Ana", "Miramar") fails Problem.extra_cells(1)
}

test "a sheet that can't be used says why" {
  expect parse(" \n", "Ana", "Miramar") fails Problem.no_offers
  expect parse("DBL\n---", "Ana", "Miramar") fails Problem.no_description(2)
  expect parse("DBL", "", "Miramar") fails Problem.sheet_lacks_supplier
  expect parse("DBL", "Ana", " ") fails Problem.sheet_lacks_hotel
  expect parse("code,description\nA1,\"DBL", "Ana", "Miramar") fails Problem.broken_csv(2)
}

test "any text is read or refused" (text: Text, has_columns: Bool) {
  sheet = parse(
    if has_columns { "code,description\n{text}" } else { text },
    "Ana",
    "Miramar",
  ) catch _ {
    return
  }

  expect sheet.lines.all(line => line.text != "")
}

table Heading | text: Str {
  code        | "Code"
  description | " description"
  supplier    | "Supplier"
  hotel       | "HOTEL"
  remarks     | "Remarks"
  nameless    | ""
}

// Which of a sheet's two rows have something in a column.
type Filled = neither | first | second | both

test "each cell is kept, or else its column is named" (extra: List<(Heading, Filled)>) {
  var rows: List<Text> = ["Description", "DBL", "TWN"]
  for at, (heading, filled) in extra {
    rows[0] += ",{heading.text}"
    rows[1] += if filled is :first | :both { ",CELL{at}" } else { ", " }
    rows[2] += if filled is :second | :both { ",CELL{at}" } else { "," }
  }

  has_gap = [Heading.supplier, :hotel].any(
    name => extra.first_where(it => it.0 == name)?.1 is some(:first | :second)
  )
  if has_gap {
    expect sheet_refusal(rows.join("\n")) is some(:row_lacks_supplier(_) | :row_lacks_hotel(_))
    return
  }

  sheet = parse(rows.join("\n"), "Sunbeds", "Miramar")
  kept = sheet.lines.flat_map(line => [line.supplier, line.hotel, line.code, line.text])
  for at, (_, filled) in extra {
    is_lost = filled != :neither and not kept.has("CELL{at}")
    expect is_lost == sheet.left_out.any(column => column.number == at + 2)
  }
}

test "a first cell with no digit, or with a space inside, is picked out from any line" {
  (cell, picked) = each(
    ("DLXSV", "DLXSV"),
    (" 2 nights  min ", "2 nights min"),
    ("2\u{a0}nights", "2 nights"),
    ("-", "-"),
  )
  expect parse("A1\tDBL\n\tTWN\nSGL RO\n{cell}\tDBL BB\nA2\tSGL", "Ana", "Miramar").odd_code
    == picked
}

// What a person may put in a cell. A # stands for the sheet's separator.
table Typed    | text: Str           | is_ditto: Bool {
  word         | "DBL"               | false
  ditto        | `"`                 | true
  spaced_ditto | `" `                | true
  marked_ditto | "\"\u{200e}"        | true
  quoted       | `"DBL# SV"`         | false
  two_lines    | "\"DBL\n\"\"\nSV\"" | false
  with_inches  | `"TV 32""#DBL"`     | false
  only_quotes  | `"""DBL"""`         | false
}

type Rows = List<(Typed, Typed, Typed)> where 1 <= it.size <= 25

test "every row that was typed arrives, or else the first ditto mark's line is named" (rows: Rows) {
  (separator, ending) = (each("\t", ",", ";", "|"), each("\n", "\r\n", "\n\n"))
  var text = "Hotel#Code#Description#Price#Extra", ditto_line: Int? = none
  for at, (hotel, description, price) in rows {
    text += ending
    for (cell, after) in [(hotel, "#A{at}#"), (description, "#"), (price, "#\"\"")] {
      if cell.is_ditto {
        ditto_line = ditto_line else text.bytes.count(c => c == '\n') + 1
      }

      text += cell.text + after
    }
  }

  text = text.replace("#", separator)
  if ditto_line is some(line) {
    expect sheet_refusal(text) == :ditto_mark(line)
  } else {
    expect parse(text, "Ana", "Miramar").lines.map(line => line.code)
      == List.filled_by(rows.size, at => "A{at}")
  }
}

test "a quotation mark is only taken for a ditto mark at the start of a cell, under a header" {
  expect sheet_refusal("Description\nDBL\n\"\nTWN\n\"") == :ditto_mark(3)
  expect sheet_refusal("Code,Description\nA1,\"\nDBL\"") == :ditto_mark(2)
  expect sheet_refusal("\u{feff}\"Price,\",Description\n90,\"DBL,\"\nA2,\"TWN\n\"") is none
  expect parse("A1\tDBL\t\"\nA2\tTWN\nA3\tSGL\t\"", "Ana", "Miramar").lines.size == 3
}

// The mark can hide the header's separator, and then it's reported as a stray quotation mark.
test "a ditto mark in the header is refused too" {
  text = each("Code#Description#\"", "\"#Description#Price").replace("#", each("\t", ",", ";"))
  expect sheet_refusal("\n{text}\nDBL") is some(:ditto_mark(2) | :broken_csv(2))
}

test "a header with a ditto mark is split at tabs, commas, semicolons and bars" {
  expect List.filled_by(128, at => u8(at)).filter(c => any_separator.has(c)) == "\t,;|".bytes
}

test "a header is found even if the rows below it suggest another separator" {
  text = "Code;Description\nA1;DBL, SV\nTWN, GV\nSGL, BB\nKING, HB"
  expect csv.guess_separator(text) == ',' and sheet_refusal(text) == :extra_cells(1)
}
