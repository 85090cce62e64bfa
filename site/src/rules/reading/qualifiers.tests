test "a qualifier needs the word that it changes" {
  expect cant_be_taught_alone("NO")
    and cant_be_taught_alone("ON REQUEST")
    and cant_be_taught_alone("NOT INCLUDED")
  expect not cant_be_taught_alone("SV ON REQUEST")
}

test "no word that takes a promise back can be taught by itself" {
  denials = "NON, NOT, EXCL, EXCLUDED, SIN, OHNE, SANS, NOT INCL"
  doubts =
    "OR, RQ, REQUEST, SUBJECT TO AVAILABILITY, OPTIONAL, EXTRA, PARTIAL, SIDE, LIMITED, SHARED"
  for phrase in "{denials}, {doubts}".split_text(", ") { expect cant_be_taught_alone(phrase) }
}

test "a slash or a plus sign between qualifiers doesn't let them be taught by themselves" {
  expect cant_be_taught_alone(each("W/O", "ON/REQUEST", "NOT+INCLUDED", "NO//NOT"))
}

test "no way to begin a denial can be taught by itself, though the W of W/BALC can" {
  expect cant_be_taught_alone(each("NO", "WITHOUT", "W O"))
  expect not cant_be_taught_alone("W") and not cant_be_taught_alone("W O TERR")
}

test "no caveat can be taught by itself, however it's put together" {
  ways = [
    ("NOT, NON", "GUARANTEED, AVAILABLE, CONFIRMED, INCLUDED, INC"),
    ("ON, UPON, BY, ONLY ON, AVAILABLE ON", "REQUEST, REQ, RQ, REQUEST ONLY"),
    ("IF, WHEN, WHERE", "AVAILABLE, POSSIBLE"),
    ("SUBJECT TO, ON, UPON", "AVAILABILITY"),
    ("EXTRA, AT EXTRA, FOR AN EXTRA, AT AN EXTRA", "CHARGE, COST, FEE"),
  ]
  for (fronts, backs) in ways {
    for front in fronts.split_text(", ") {
      for back in backs.split_text(", ") {
        expect (front, back, cant_be_taught_alone("{front} {back}")) == (front, back, true)
        expect not cant_be_taught_alone("SV {front} {back}")
      }
    }
  }
}

test "a word that takes nothing back by itself can still be taught" {
  expect not cant_be_taught_alone(each("GUARANTEED", "ONLY", "FEE", "INC"))
}
