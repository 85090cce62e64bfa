// What it means for a sheet's lines to lose nothing. Only claims use this. It takes the code's word
// for how a cell is found and tidied, so those are only tested.
import ../names
import ../sheet { Column, Field, Line }

spec fn heads(heading: Str, field: Field) -> Bool {
  match field {
    :supplier => names.are_same(heading, "supplier")
    :hotel => names.are_same(heading, "hotel")
    :code => names.are_same(heading, "code")
    :description => names.are_same(heading, "description")
  }
}

spec fn text_in(line: Line, field: Field) -> Str {
  match field {
    :supplier => line.supplier
    :hotel => line.hotel
    :code => line.code
    :description => line.text
  }
}

// A cell as its field keeps it.
spec fn as_kept(cell: Str, field: Field) -> Text {
  match field {
    :supplier | :hotel => names.as_saved(cell)
    :code => names.tidy_spaces(cell)
    :description => sheet.on_one_line(cell)
  }
}

// Each cell is blank, is in the row's line, or is in a column that's listed as left out.
pub spec fn loses_no_cell(header: [Text], row: [Text], line: Line, left_out: [Column]) -> Bool {
  row.size <= header.size and every at, cell in row {
    cell.is_blank()
      or names.tidy_spaces(cell) == ""
      or (names.is_blank(cell) and (heads(header[at], :supplier) or heads(header[at], :hotel)))
      or (any field in Field.all {
        heads(header[at], field) and text_in(line, field) == as_kept(cell, field)
      })
      or left_out.has(Column { number: at + 1, heading: names.tidy_spaces(header[at]) })
  }
}

// A name is that of the line's own row. It's the dialog's only if no row of the sheet has one.
pub spec fn is_own_name(
  name: Str,
  rows: [List<Text>],
  at: Int,
  field: Field,
  dialogs: Str,
) -> Bool {
  0 < at < rows.size
    and if every row in rows[1..] { names.is_blank(sheet.cell(rows[0], row, field)) } {
      name == names.as_saved(dialogs)
    } else {
      not names.is_blank(sheet.cell(rows[0], rows[at], field))
        and name == names.as_saved(sheet.cell(rows[0], rows[at], field))
    }
}

// Every line has a supplier or else none has, and likewise with hotels.
pub spec fn has_no_gaps_in_names(typed: [Line]) -> Bool {
  every a in typed {
    every b in typed {
      names.is_blank(a.supplier) == names.is_blank(b.supplier)
        and names.is_blank(a.hotel) == names.is_blank(b.hotel)
    }
  }
}

// All of a pasted line is in the description, but for a code and a tab in front.
pub spec fn loses_no_word(pasted: Str, line: Line) -> Bool {
  any typed: Line { is_cut_from(typed, pasted) and is_tidied(line, typed) }
}

// A code is blank, or is one word with a digit in it. It has been tidied, so any space is inside.
pub spec fn is_plain_code(code: Str) -> Bool {
  code == "" or ((any c in code.bytes { '0' <= c <= '9' }) and every c in code.bytes { c != ' ' })
}

pub spec fn is_tidied(line: Line, typed: Line) -> Bool {
  (names.is_blank(typed.supplier) or line.supplier == names.as_saved(typed.supplier))
    and (names.is_blank(typed.hotel) or line.hotel == names.as_saved(typed.hotel))
    and line.code == names.tidy_spaces(typed.code)
    and line.text == sheet.on_one_line(typed.text)
}

pub spec fn is_cut_from(line: Line, pasted: Str) -> Bool {
  pasted == "{line.code}\t{line.text}" or (line.code == "" and pasted == line.text)
}

spec fn is_read(header: [Text], at: Int) -> Bool {
  any field in Field.all { sheet.position(header, field) == at }
}

// Each cell that's in a column which is read has gone to the field that its heading names.
pub spec fn takes_cells(line: Line, header: [Text], row: [Text]) -> Bool {
  row.size <= header.size and every at, cell in row {
    not is_read(header, at)
      or any field in Field.all { heads(header[at], field) and text_in(line, field) == cell }
  }
}

// Each cell that's in a column which isn't read is blank, or else that column is listed.
pub spec fn names_unread_cells(left_out: [Column], header: [Text], row: [Text]) -> Bool {
  every at in 0..min(header.size, row.size) {
    is_read(header, at)
      or names.tidy_spaces(row[at]) == ""
      or left_out.has(Column { number: at + 1, heading: names.tidy_spaces(header[at]) })
  }
}
