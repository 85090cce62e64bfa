import ./terms { Aspect, Term, Terms }

// Room 1 is a sea double, room 2 a garden double, and room 3 is in another hotel. Offer 4 is Ana's,
// and offer 5 is Bo's. Both have this text.
fn desk_with(text: Str) -> Desk {
  var desk = Desk()
  desk.add_room("Miramar", "Sea Double", [:double, :sea_view, :breakfast])
  desk.add_room("Miramar", "Garden Double", [:double, :garden_view, :breakfast])
  desk.add_room("Alpina", "Any Double", [:double])
  desk.add_offer("Ana", "Miramar", "A1", text)
  desk.add_offer("Bo", "Miramar", "B1", text)
  desk
}

fn statuses(desk: Desk) -> List<Text> { reviews(desk).map(review => Text(review.status.label())) }

test "the likeliest room comes first, from the offer's own hotel" {
  review = reviews(desk_with("DBL GV BB"))[0]
  expect review.candidates.map(it => (it.room.id, it.found)) == [(2, :equal), (1, :different)]
}

test "of two rooms that are equally close, the one that promises more is likelier" {
  var desk = desk_with("DBL SV BB NRF")
  saver = desk.add_room("Miramar", "Sea Saver", [:double, :sea_view, :breakfast, :non_refundable])
  expect reviews(desk)[0].shown()?.room.id == saver
}

test "a mapping that the facts don't support is refused" {
  var desk = desk_with("DBL SV HB")
  expect desk.mark(4, 2, :better) fails :unsupported
  expect desk.mark(4, 1, :equal) fails :unsupported
  expect desk.mark(4, 3, :better) fails :gone
  desk.mark(4, 1, :better)
  expect reviews(desk)[0].sold_as()?.id == 1
}

test "a lesson withdraws that supplier's mapping, and forgetting it brings the mapping back" {
  var desk = desk_with("DBL SV BB")
  desk.mark(4, 1, :equal)
  desk.mark(5, 1, :equal)
  desk.teach("Ana", "SV", [:side_sea_view])
  expect statuses(desk) == ["Reopened", "Equal"]
  expect reviews(desk)[0].sold_as() is none
  desk.forget("Ana", "SV")
  expect statuses(desk) == ["Equal", "Equal"]
}

test "a lesson that clears up a doubt reopens the offer, and doesn't map it" {
  var desk = desk_with("DBL VM AD")
  desk.mark(4, 1, :unclear)
  desk.teach("Ana", "VM", [:sea_view])
  expect statuses(desk) == ["Unclear", "To review"]
  desk.teach("Ana", "AD", [:breakfast])
  expect statuses(desk) == ["Reopened", "To review"]
}

test "a different offer is reopened when another room comes to fit it" {
  var desk = desk_with("DBL POOL VIEW BB")
  desk.mark(4, 1, :different)
  desk.teach("Ana", "POOL VIEW", [:city_view])
  expect statuses(desk)[0] == "Different"
  desk.teach("Ana", "POOL VIEW", [:garden_view])
  expect statuses(desk)[0] == "Reopened"
}

test "an agent may doubt an offer that the page finds equal" {
  var desk = desk_with("DBL SV BB")
  desk.mark(4, 1, :different)
  expect statuses(desk)[0] == "Different" and reviews(desk)[0].sold_as() is none
}

test "a mapping that rests on an answer goes when the answer does" {
  var desk = desk_with("DBL SV")
  desk.answer(4, :breakfast)
  desk.mark(4, 1, :equal)
  expect desk.mark(5, 1, :equal) fails :unsupported
  desk.drop_answer(4, :meals)
  expect statuses(desk)[0] == "Reopened"
}

type Word = sv | bb | dbl
type Step = teach(Word, Term?) | forget(Word) | answer(Term) | mark(Bool, Verdict)

test "nothing done for one supplier touches another, and a new verdict stands" (steps: List<Step>) {
  var desk = desk_with("dbl sv bb")
  desk.mark(5, 1, :equal)
  before = Review(desk, desk.offers[1])
  for step in steps {
    match step {
      :teach(word, term) => {
        meaning: Terms = if term is some(one) { [one] } else { [] }
        desk.teach("Ana", word.name.upper_ascii(), meaning)
      }
      :forget(word) => desk.forget("Ana", word.name.upper_ascii())
      :answer(term) => desk.answer(4, term)
      :mark(is_sea, verdict) => {
        desk.mark(4, if is_sea { 1 } else { 2 }, verdict) catch _ { continue }
        expect reviews(desk)[0].verdict() == verdict
      }
    }

    expect reviews(desk)[1] == before
  }
}

test "of rooms that differ only in their guests, one with the offer's own party is the likeliest" {
  var desk = Desk()
  desk.add_room("Miramar", "By its beds", [:double])
  for party in Aspect.guests.terms() { desk.add_room("Miramar", party.label, [:double, party]) }

  offer = desk.add_offer("Ana", "Miramar", "A1", "DBL")
  expect reviews(desk)[0].shown()?.room.name == "By its beds"
  for party in Aspect.guests.terms() {
    desk.answer(offer, party)
    expect reviews(desk)[0].shown()?.room.name == party.label
  }
}

test "a room that goes by its beds is no likelier than one that names a nearer party" {
  var desk = Desk()
  desk.add_room("Miramar", "By its beds", [:double])
  desk.add_room("Miramar", "Triple", [:double, :adults_3])
  desk.add_room("Miramar", "Single use", [:double, :adults_1])
  desk.answer(desk.add_offer("Ana", "Miramar", "A1", "DBL"), :adults_4)
  expect reviews(desk)[0].candidates.map(it => it.room.name)
    == ["Triple", "By its beds", "Single use"]
}
