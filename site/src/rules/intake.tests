fn receive_text(edit desk: Desk, text: Str, supplier: Str = "Ana") -> Receipt {
  receive(edit desk, sheet.parse(text, supplier, "Miramar"))
}

test "a sheet that's sent again adds only what's new" {
  var desk = Desk()
  expect receive_text(edit desk, "DBL SV\nA1\tTWN\nDBL  SV")
    == Receipt { added: 2, known: 1, first_id: 1 }
  expect receive_text(edit desk, "A1\tTWN\nA2\tTWN", supplier: "ANA ")
    == Receipt { added: 1, known: 1, first_id: 3 }
  expect receive_text(edit desk, "A1\tTWN", supplier: "Bo").added == 1
  expect desk.suppliers() == ["Ana", "Bo"]
}

test "new wording for a code drops the verdict and the answers that were about the old" {
  var desk = Desk()
  room = desk.add_room("Miramar", "Double", [:double, :breakfast])
  offer = desk.add_offer("Ana", "Miramar", "A1", "DBL")
  desk.answer(offer, :breakfast)
  desk.mark(offer, room, :equal)
  expect receive_text(edit desk, "A1\tDBL RO") == Receipt { reworded: 1, first_id: offer }
  expect desk.offers.map(it => (it.text, it.answers.size, it.decision is none))
    == [("DBL RO", 0, true)]
}

test "one sheet can't give a code two descriptions" {
  var desk = Desk()
  expect receive_text(edit desk, "A1\tDBL RO\nA1\tDBL BB") fails Problem.code_reused("A1")
}

data Sent { is_ana: Bool, is_miramar: Bool, has_code: Bool, is_twin: Bool }

// The claim on `receive` doesn't say whose offer a line becomes, or at which hotel.
test "a line only replaces one with its supplier, hotel and code" (sent: List<(Sent, Bool)>) {
  var desk = Desk(), model = List<(Text, Text, Text, Text)>()
  for (line, is_shouted) in sent {
    supplier = if line.is_ana { "ana" } else { "bo" }
    hotel = if line.is_miramar { "miramar" } else { "alpina" }
    code = if line.has_code { "A1" } else { "" }
    text = if line.is_twin { "TWN" } else { "DBL" }
    names = if is_shouted { "{supplier} , {hotel}".upper_ascii() } else { "{supplier},{hotel}" }
    _ = receive_text(edit desk, "Supplier,Hotel,Code,Description\n{names},{code},{text}")

    model.retain(
      it => it.0 != supplier or it.1 != hotel or it.2 != code or (code == "" and it.3 != text)
    )
    model.push((supplier, hotel, code, text))
    on_desk =
      desk.offers.map(it => (it.supplier.lower_ascii(), it.hotel.lower_ascii(), it.code, it.text))
    expect on_desk.sorted() == model.sorted()
  }
}
