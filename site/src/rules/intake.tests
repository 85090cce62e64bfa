fn receive_text(edit desk: Desk, text: Str, supplier: Str = "Ana") -> Receipt {
  receive(edit desk, sheet.parse(text, supplier, "Miramar"))
}

test "a sheet that's sent again adds only what's new" {
  var desk = Desk()
  expect receive_text(edit desk, "DBL SV\nA1\tTWN\nDBL  SV")
    == Receipt { added: 2, known: 1, first_id: 1 }
  expect receive_text(edit desk, "A1\tTWN\nA2\tTWN", supplier: "ANA ")
    == Receipt { added: 1, known: 1, first_id: 3 }
  expect receive_text(edit desk, "A1\tTWN", supplier: "Bo").added == 1
  expect desk.suppliers() == ["Ana", "Bo"]
}

test "new wording for a code drops the verdict and the answers that were about the old" {
  var desk = Desk()
  room = desk.add_room("Miramar", "Double", [:double, :breakfast])
  offer = desk.add_offer("Ana", "Miramar", "A1", "DBL")
  desk.answer(offer, :breakfast)
  desk.mark(offer, room, :equal)
  expect receive_text(edit desk, "A1\tDBL RO") == Receipt { reworded: 1, first_id: offer }
  expect desk.offers.map(it => (it.text, it.answers.size, it.decision is none))
    == [("DBL RO", 0, true)]
}

test "one sheet can't give a code two descriptions" {
  var desk = Desk()
  expect receive_text(edit desk, "A1\tDBL RO\nA1\tDBL BB") fails Problem.code_reused("A1")
}
