// What to ask each supplier about the offers that are marked unclear.
import ./compare
import ./desk { Offer, Room }
import ./facts { Facts }
import ./reading/pieces { Piece }
import ./review { Review }
import ./terms { Aspect }

// How a question is settled: by teaching the piece at a position, by recording a term for an
// aspect, or by a new verdict.
pub type Remedy = lesson(Size) | answer(Aspect) | verdict

pub data Question { text: Text, remedy: Remedy }
pub data Topic { offer: Offer, questions: List<Question> }
pub data Letter { key supplier: Text, topics: List<Topic> }

pub fn letters(reviews: [Review]) -> List<Letter> {
  var topics = Map<Text, List<Topic>>()
  for review in reviews {
    :settled(:unclear, room) = review.status else continue
    topic = Topic { offer: review.offer, questions: questions_about(review, room) }
    topics.get_or_insert(review.offer.supplier, []).push(topic)
  }

  topics.map((supplier, list) => Letter { supplier, topics: list }).sorted_by(it => it.supplier[..])
}

fn questions_about(review: Review, room: Room) -> List<Question> {
  var questions = about_words(review.pieces)
  for aspect in Aspect.all {
    if compare.outcome(review.facts, room.promises, aspect).is_open() {
      questions.push(Question { text: about_aspect(review.facts, aspect), remedy: :answer(aspect) })
    }
  }

  note = review.offer.decision?.note else ""
  if note != "" { questions.push(Question { text: note, remedy: :verdict }) }
  if not questions.is_empty() { return questions }

  promised = terms.labels(room.promises).lower_ascii()
  [Question { text: "Can you confirm all of these: {promised}?", remedy: :verdict }]
}

// Unread words that are next to each other, such as ON REQUEST, make one question.
fn about_words(pieces: [Piece]) -> List<Question> {
  var questions = List<Question>()
  for at, piece in pieces {
    if not piece.source.is_unread() or (at > 0 and pieces[at - 1].source.is_unread()) { continue }
    size = pieces[at..].find_where(next => not next.source.is_unread()) else (pieces.size - at)
    text = about_unread(pieces[at..at + size])
    questions.push(Question { text, remedy: :lesson(at) })
  }

  questions
}

fn about_unread(pieces: [Piece]) -> Text {
  quote = "“{pieces.map(piece => piece.phrase).join(" ")}”"
  if pieces.any(piece => piece.source == :run_in_doubt) {
    "In {quote}, what exactly is included, and what is ruled out?"
  } else {
    "What does {quote} mean here?"
  }
}

fn about_aspect(facts: Facts, aspect: Aspect) -> Text {
  question = plain_question(aspect)
  match compare.stated(facts, aspect) {
    :nothing | :in_doubt(_) => question
    :one(term) => "We read it as {term.label.lower_ascii()}. {question}"
    :conflict(first, second) => {
      "It says both {first.label.lower_ascii()} and {second.label.lower_ascii()}. {question}"
    }
  }
}

table plain_question(aspect: Aspect) -> Str {
  :grade        => "Which grade of room is it?"
  :beds         => "Which beds are guaranteed?"
  :outlook      => "Which view is guaranteed, if any?"
  :outside      => "Does it have a balcony or a terrace?"
  :meals        => "Which meals are included, if any?"
  :cancellation => "Until when can it be canceled for free, if at all?"
  :guests       => "How many adults and children is it for?"
}

pub fn Letter.question_count(self) -> Int { @topics.sum(topic => topic.questions.size) }

// The letter as a message to send. It names no other supplier, and none of the catalog's rooms.
pub fn Letter.message(self) -> Text {
  var text =
    "Hello {@supplier},\n\nBefore we can sell these rooms, could you tell us the following?\n"
  for topic in @topics {
    offer = topic.offer
    code = if offer.code == "" { "" } else { " ({offer.code})" }
    text += "\n{offer.hotel}, “{offer.text}”{code}\n"
    for question in topic.questions { text += "- {question.text}\n" }
  }

  "{text}\nThank you.\n"
}
