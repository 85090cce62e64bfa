import ./helpers { facts_in }

fn reason_for(text: Str) -> Text {
  facts = facts_in(text)
  room = Room { id: 1, hotel: "", name: "", promises: [:double, :sea_view, :breakfast] }
  reason(facts, Candidate { room, found: compare.judge(facts, room.promises), distance: 0 })
}

test "each finding gives its reason" {
  expect reason_for("DBL SV BB") == "The offer keeps every promise, and adds nothing."
  expect reason_for("KING SV BB BALC")
    == "The offer keeps every promise, and adds: king bed, balcony."
  expect reason_for("TWN SV RO") == "The room promises what the offer lacks: double bed, breakfast."
  expect reason_for("DBL SV BB XX") == "XX isn't understood yet."
  expect reason_for("DBL XX NO BALC/SV BB")
    == "It isn't clear how far the denial reaches in “NO BALC/SV”. XX isn't understood yet."
  expect reason_for("XX YY")
    == "XX and YY aren't understood yet. The offer doesn't settle the beds, view and meals."
}

test "the room's side of the Guests row says where its number came from" {
  couple = Facts { terms: [:adults_2] }
  expect promised(couple, [:triple], :guests) == "3 adults, going by its beds"
  expect promised(couple, [:deluxe], :guests) == "1 adult, as it promises no beds"
  expect promised(couple, [:triple, :adults_2], :guests) == "2 adults"
  expect promised(Facts { terms: [:triple] }, [:triple], :guests) == "No promise"
}
