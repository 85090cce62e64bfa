import ./helpers { sheet_refusal }
import ./intake
import ./sample
import ./sheet

test "a rename changes the supplier's name wherever it's saved, and nothing else" {
  (supplier, typed) = (each("Bedbridge", "Costa Camas", "Viaggi Nord"), "  Camas \t del\u{a0}Sol ")
  var desk = sample.sample_desk()
  for offer in copy desk.offers { desk.answer(offer.id, :balcony) }
  for offer in copy desk.offers[..5] {
    desk.mark(offer.id, if offer.hotel == "Hotel Miramar" { 1 } else { 7 }, :unclear, note: "Why?")
  }

  saved = json.encode(desk)
  expect desk.rename_supplier(supplier, typed) == "Camas del Sol"
  expect json.encode(desk) == saved.replace(supplier, "Camas del Sol")
}

fn rename_refusal(edit desk: Desk, supplier: Str, typed: Str) -> RenameProblem? {
  _ = desk.rename_supplier(supplier, typed) catch refusal { return refusal }
  none
}

test "a name that can't be used is refused, and changes nothing" {
  (supplier, typed, problem) = each(
    ("Bedbridge", "", RenameProblem.no_name),
    ("Bedbridge", " \t\u{a0}", RenameProblem.no_name),
    ("Bedbridge", " Bedbridge ", RenameProblem.same_name),
    ("Bedbridge", "Costa Camas", RenameProblem.name_taken),
    ("Bedbridge", " costa  CAMAS", RenameProblem.name_taken),
    ("Bedbridge", "PEN\u{303}A", RenameProblem.name_taken),
    ("Sunbeds", "Sunrooms", RenameProblem.gone),
  )
  var desk = sample.sample_desk()
  desk.teach("Peña", "SV", [:city_view])
  saved = json.encode(desk)
  expect rename_refusal(edit desk, supplier, typed) == problem and json.encode(desk) == saved
}

test "a supplier that has only lessons can be renamed" {
  var desk = Desk()
  desk.teach("Ana", "AD", [:breakfast])
  desk.rename_supplier("Ana", "ANA")
  expect desk.suppliers() == ["ANA"] and desk.taught("ANA").keys() == ["AD"]
}

test "a name is free once its offers are gone and its lessons forgotten" {
  name = each("Bo", "BO")
  var desk = Desk()
  for supplier in each(["Ana", "Bo"], ["Bo", "Ana"]) { desk.teach(supplier, "AD", [:breakfast]) }
  desk.forget("Bo", "AD")
  expect desk.suppliers() == ["Ana"]
  desk.rename_supplier("Ana", name)
  _ = intake.receive(edit desk, sheet.parse("DBL AD", "bo", "Miramar"))
  expect desk.suppliers() == [name] and desk.facts(desk.offers[0]).terms == [:double, :breakfast]
}

// Zero-width spaces and joiners, marks of direction, a soft hyphen, fillers, a variation selector,
// a tag and control characters.
const unseen: List<Text> = [
  "\u{200b}", "\u{200c}", "\u{200d}", "\u{2060}", "\u{feff}", "\u{200e}", "\u{202a}", "\u{2066}",
  "\u{ad}", "\u{3164}", "\u{2800}", "\u{fe0f}", "\u{e0041}", "\u{1}", "\u{7f}", "\u{200b}\u{200f}",
]

// The name with `mark` in each place that it could be.
fn lookalikes(name: Str, mark: Str) -> List<Text> {
  List.filled_by(name.size + 1, at => "{name[..at]}{mark}{name[at..]}") + ["{name} {mark} "]
}

fn room_refusal(edit desk: Desk, hotel: Str, name: Str) -> RoomProblem? {
  desk.save_room(RoomDraft { hotel, name, promises: [:double] }) catch refusal { return refusal }
  none
}

test "no way of giving a name makes one that looks like another" {
  mark = each(unseen)
  var desk = sample.sample_desk()
  (suppliers, hotels) = (desk.suppliers(), desk.hotels())
  for name in lookalikes("Costa Camas", mark) {
    _ = intake.receive(edit desk, sheet.parse("DBL", name, "Hotel Miramar"))
    _ = intake.receive(
      edit desk,
      sheet.parse("Supplier,Description\n{name},TWN", "", "Alpenhof Zell"),
    )
    expect rename_refusal(edit desk, "Bedbridge", name) == :name_taken
    expect rename_refusal(edit desk, "Costa Camas", name) == :same_name
  }

  for name in lookalikes("Hotel Miramar", mark) {
    _ = intake.receive(edit desk, sheet.parse("SGL", "Bedbridge", name))
    expect room_refusal(edit desk, name, "Garden Twin") == :name_taken
  }

  for name in lookalikes("Garden Twin", mark) {
    expect room_refusal(edit desk, "Hotel Miramar", name) == :name_taken
  }

  expect desk.suppliers() == suppliers and desk.hotels() == hotels and desk.offers.size == 17
}

test "no way of giving a name makes one that looks blank" {
  var desk = sample.sample_desk()
  for name in lookalikes(" ", each(unseen)) {
    expect rename_refusal(edit desk, "Bedbridge", name) == :no_name
    expect room_refusal(edit desk, name, "Attic") == :no_hotel
    expect room_refusal(edit desk, "Hotel Miramar", name) == :no_name
    expect sheet_refusal("DBL", supplier: name) == :sheet_lacks_supplier
    expect sheet_refusal("DBL", hotel: name) == :sheet_lacks_hotel
    blank_row = "Description,Supplier,Hotel\nDBL,{name},{name}"
    expect sheet.parse(blank_row, "Ana", "Playa").lines.map(it => (it.supplier, it.hotel))
      == [("Ana", "Playa")]
    expect sheet_refusal("{blank_row}\nTWN,Bo,") == :row_lacks_supplier(1)
    expect sheet_refusal("{blank_row}\nTWN,,Alpina") == :row_lacks_hotel(1)
  }
}
