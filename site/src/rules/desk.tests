import ./intake
import ./sample
import ./sheet

test "a rename changes the supplier's name wherever it's saved, and nothing else" {
  (supplier, typed) = (each("Bedbridge", "Costa Camas", "Viaggi Nord"), "  Camas \t del\u{a0}Sol ")
  var desk = sample.sample_desk()
  for offer in copy desk.offers { desk.answer(offer.id, :balcony) }
  for offer in copy desk.offers[..5] {
    desk.mark(offer.id, if offer.hotel == "Hotel Miramar" { 1 } else { 7 }, :unclear, note: "Why?")
  }

  saved = json.encode(desk)
  expect desk.rename_supplier(supplier, typed) == "Camas del Sol"
  expect json.encode(desk) == saved.replace(supplier, "Camas del Sol")
}

fn refusal_of(edit desk: Desk, supplier: Str, typed: Str) -> RenameProblem? {
  _ = desk.rename_supplier(supplier, typed) catch refusal { return refusal }
  none
}

test "a name that can't be used is refused, and changes nothing" {
  (supplier, typed, problem) = each(
    ("Bedbridge", "", RenameProblem.no_name),
    ("Bedbridge", " \t\u{a0}", RenameProblem.no_name),
    ("Bedbridge", " Bedbridge ", RenameProblem.same_name),
    ("Bedbridge", "Costa Camas", RenameProblem.name_taken),
    ("Bedbridge", " costa  CAMAS", RenameProblem.name_taken),
    ("Bedbridge", "PEN\u{303}A", RenameProblem.name_taken),
    ("Sunbeds", "Sunrooms", RenameProblem.gone),
  )
  var desk = sample.sample_desk()
  desk.teach("Peña", "SV", [:city_view])
  saved = json.encode(desk)
  expect refusal_of(edit desk, supplier, typed) == problem and json.encode(desk) == saved
}

test "a supplier that has only lessons can be renamed" {
  var desk = Desk()
  desk.teach("Ana", "AD", [:breakfast])
  desk.rename_supplier("Ana", "ANA")
  expect desk.suppliers() == ["ANA"] and desk.taught("ANA").keys() == ["AD"]
}

test "a name is free once its offers are gone and its lessons forgotten" {
  name = each("Bo", "BO")
  var desk = Desk()
  for supplier in each(["Ana", "Bo"], ["Bo", "Ana"]) { desk.teach(supplier, "AD", [:breakfast]) }
  desk.forget("Bo", "AD")
  expect desk.suppliers() == ["Ana"]
  desk.rename_supplier("Ana", name)
  _ = intake.receive(edit desk, sheet.parse("DBL AD", "bo", "Miramar"))
  expect desk.suppliers() == [name] and desk.facts(desk.offers[0]).terms == [:double, :breakfast]
}
