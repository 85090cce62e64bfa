fn reason_for(text: Str) -> Text {
  facts = reading.facts_of(reading.read(text, Map()), [])
  room = Room { id: 1, hotel: "", name: "", promises: [:double, :sea_view, :breakfast] }
  reason(facts, Candidate { room, found: compare.judge(facts, room.promises), distance: 0 })
}

test "each finding gives its reason" {
  expect reason_for("DBL SV BB") == "The offer keeps every promise, and adds nothing."
  expect reason_for("KING SV BB BALC")
    == "The offer keeps every promise, and adds: king bed, balcony."
  expect reason_for("TWN SV RO") == "The room promises what the offer lacks: double bed, breakfast."
  expect reason_for("DBL SV BB XX") == "XX isn't understood yet."
  expect reason_for("DBL XX NO BALC/SV BB")
    == "It isn't clear how far the denial reaches in “NO BALC/SV”. XX isn't understood yet."
  expect reason_for("XX YY")
    == "XX and YY aren't understood yet. The offer doesn't settle the beds, view and meals."
}
