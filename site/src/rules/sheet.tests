test "a plain line is all description, commas too, unless a tab follows its code" {
  expect parse("Double, sea view\r\n\n A1\tTWN\tBB \n", " Ana", "Miramar") == [
    Line { supplier: "Ana", hotel: "Miramar", code: "", text: "Double, sea view" },
    Line { supplier: "Ana", hotel: "Miramar", code: "A1", text: "TWN BB" },
  ]
}

test "a CSV file names its columns, in any order, and may leave some to the form" {
  expect parse("\u{feff}Description;Price;Hotel\nDBL, SV;90;Alpina\n;;\nTWN;80;", "Ana", "Miramar")
    == [
      Line { supplier: "Ana", hotel: "Alpina", code: "", text: "DBL, SV" },
      Line { supplier: "Ana", hotel: "Miramar", code: "", text: "TWN" },
    ]
}

test "a description is never cut short" {
  expect parse(
    "code,description\nA1,DBL SV, on request",
    "Ana",
    "Miramar",
  ) fails Problem.extra_cells(1)
  expect parse("description\nDBL SV, on request", "Ana", "Miramar") fails Problem.extra_cells(1)
}

test "a sheet that can't be used says why" {
  expect parse(" \n", "Ana", "Miramar") fails Problem.no_offers
  expect parse("DBL\n---", "Ana", "Miramar") fails Problem.no_description(2)
  expect parse("DBL", "", "Miramar") fails Problem.no_supplier
  expect parse("DBL", "Ana", " ") fails Problem.no_hotel
  expect parse("code,description\nA1,\"DBL", "Ana", "Miramar") fails Problem.broken_csv(2)
}

test "any text is read or refused" (text: Text, has_columns: Bool) {
  lines = parse(
    if has_columns { "code,description\n{text}" } else { text },
    "Ana",
    "Miramar",
  ) catch _ {
    return
  }

  expect lines.all(line => line.text != "")
}
