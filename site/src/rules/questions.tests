import ./desk { Desk }

fn asked_about(text: Str, note: Str = "") -> List<Text> {
  var desk = Desk()
  room = desk.add_room("Miramar", "Sea Double", [:double, :sea_view, :free_48_hours])
  desk.mark(desk.add_offer("Ana", "Miramar", "", text), room, :unclear, note: note)
  letters(review.reviews(desk))[0].topics[0].questions.map(question => question.text)
}

test "there's a question for each doubt, and none about what the room doesn't promise" {
  expect asked_about("ZZ DBL/TWN SV GV on request") == [
    "What does “ZZ” mean here?",
    "What does “ON REQUEST” mean here?",
    "We read it as double or twin. Which beds are guaranteed?",
    "It says both sea view and garden view. Which view is guaranteed, if any?",
    "Until when can it be canceled for free, if at all?",
  ]
}

test "an unclear offer always has a question, even if the page has no doubt" {
  expect asked_about("DBL SV FC48", note: "Is it in the annex?") == ["Is it in the annex?"]
  expect asked_about("DBL SV FC48")
    == ["Can you confirm all of these: double bed, sea view, free until 48 hours before?"]
}
