// Sets a supplier's remarks side by side, and compares what's read with what they meant.
import ../compare
import ../facts { Doubt, Facts }
import ../glossary { Glossary }
import ../helpers { doubt_of_guests, facts_in, from_cell, lesson, unread_in }
import ../sheet
import ../terms { Term, Terms }
import ./reading

// Many of these end in a word that another begins with, or that would make a phrase with it.
table Remark      | text: Str             | meant: Term?         | needs_lesson: Bool {
  sea_view        | "Sea view"            | :sea_view            | false
  side_sea_view   | "Side sea view"       | :side_sea_view       | false
  balcony         | "Balcony"             | :balcony             | false
  no_balcony      | "No balcony"          | :no_balcony          | false
  breakfast       | "Breakfast included"  | :breakfast           | false
  double          | "DBL"                 | :double              | false
  single          | "SGL"                 | :single              | false
  couple          | "2 adults"            | :adults_2            | false
  family          | "2A+1C"               | :adults_2_children_1 | false
  matr            | "MATR"                | :double              | true
  two_matr        | "2 MATR"              | :two_doubles         | true
  no_sea_view     | "No sea view"         | :no_view             | true
  sea_view_no     | "Sea view: no"        | :no_view             | true
  balcony_without | "Balcony: w/o"        | :no_balcony          | true
  sea_view_asked  | "Sea view on request" | none                 | true
  pets            | "Pets"                | none                 | true
  pets_no         | "Pets: no"            | none                 | true
  no_pets         | "No pets"             | none                 | true
  pool            | "Pool"                | none                 | true
  pool_side       | "Pool side"           | none                 | true
  cot             | "Cot"                 | none                 | true
  cot_asked       | "On request: cot"     | none                 | true
  line_two        | "2"                   | none                 | false
  line_three      | "3"                   | none                 | false
}

fn phrase_for(text: Str) -> Text { phrase_in(text, 0, words_of(text).size) }

fn lessons_for(remarks: [Remark]) -> Glossary {
  var taught = Glossary()
  for remark in remarks {
    meaning: Terms = if remark.meant is some(term) { [term] } else { [] }
    if remark.needs_lesson { taught[phrase_for(remark.text)] = meaning }
  }

  taught
}

const lesson_sets: List<Glossary> =
  Remark.all.map(remark => lessons_for([remark])) + [lessons_for(Remark.all)]

// What the offer could be sold on, though none of its remarks promised that much.
fn made_up(facts: Facts, remarks: [Remark]) -> List<Term> {
  if not facts.are_all_read() { return [] }
  meant = remarks.filter_map(remark => remark.meant)
  facts.terms.filter(term => term.rank > 0 and not meant.any(it => it.keeps(term)))
}

const marks: List<Text> = [", ", ",", "; ", " | ", " - ", ". ", ") ", " / ", "/"]

test "two remarks never promise more than was meant, with no lesson, any one, or all" {
  for first in Remark.all {
    for second in Remark.all {
      for text in marks.map(mark => "{first.text}{mark}{second.text}") {
        for taught in lesson_sets {
          expect (text, made_up(facts_in(text, taught: taught), [first, second])) == (text, [])
        }
      }
    }
  }
}

test "two remarks in separate cells, or on separate lines of one, never promise more than was meant" {
  (front, between, back) = each(("A1\t", "\t", ""), ("Description\n\"", "\r\n", "\""))
  for first in Remark.all {
    for second in Remark.all {
      pasted = "{front}{first.text}{between}{second.text}{back}"
      text = sheet.parse(pasted, "Ana", "Miramar").lines[0].text
      for taught in lesson_sets {
        expect (text, made_up(facts_in(text, taught: taught), [first, second])) == (text, [])
      }
    }
  }
}

test "a remark that ends in a colon and a NO promises no more if only a space follows it" {
  first = each(Remark.sea_view_no, :pets_no)
  for second in Remark.all {
    text = "{first.text} {second.text}"
    for taught in lesson_sets {
      expect (text, made_up(facts_in(text, taught: taught), [first, second])) == (text, [])
    }
  }
}

test "several remarks never promise more than was meant, whichever are taught" (
  said: List<Remark>,
  taught: List<Remark>,
  mark: u8,
) {
  text = said.map(remark => Text(remark.text)).join(marks[Int(mark) % marks.size])
  expect made_up(facts_in(text, taught: lessons_for(taught)), said) == []
}

test "remarks with commas between them are read as they were meant" (drawn: List<Remark>) {
  said = drawn.filter(remark => remark is not :line_two | :line_three)
  text = said.map(remark => Text(remark.text)).join(", ")
  may_be_for_one = said.has(:single)
    and said.any(remark => remark is :double | :matr | :two_matr)
    and not said.any(remark => remark is :couple | :family)
  doubts: List<Doubt> = if may_be_for_one { [doubt_of_guests] } else { [] }
  expect facts_in(text, taught: lessons_for(Remark.all))
    == Facts { terms: said.filter_map(remark => remark.meant), doubts }
}

test "a lesson for the front of a standard phrase doesn't let the rest promise more" {
  for phrase, whole in glossary.standard {
    words = words_of(phrase)
    for size in 1..words.size {
      for lead in ["", "XX "] {
        taught = lesson("{lead}{words[..size].join(" ")}", [])
        facts = facts_in("{lead}{phrase}", taught: taught)
        extra = facts.terms.filter(term => term.rank > 0 and not whole.any(it => it.keeps(term)))
        if facts.are_all_read() { expect (phrase, extra) == (phrase, []) }
      }
    }
  }
}

test "no lesson lets the word after a denial be sold, unless it has that word too" {
  denial = each("NO", "NON", "NOT", "WITHOUT", "W/O", "SIN", "OHNE", "SANS")
  for phrase, _ in glossary.standard {
    for text in ["PETS {denial} {phrase}", "PETS-{denial}-{phrase}"] {
      taught = lesson(phrase_for("PETS {denial}"), [])
      expect (text, made_up(facts_in(text, taught: taught), [])) == (text, [])
    }
  }
}

// Each word that's a caveat is the only one in some row here.
table Caveat   | text: Str {
  not_included | " not included"
  excluded     | " excluded"
  excl         | " (excl.)"
  on_request   | " on request"
  only_asked   | " on request only"
  rq           | " RQ"
  if_free      | " subject to availability"
  req          | " on req"
  if_available | " if available"
  if_possible  | " where possible"
  optional     | " optional"
  charged      | " extra charge"
  answered_no  | ": no"
}

test "only a lesson that has all that a caveat may cover settles it" {
  (caveat, joint) = (each(Caveat.all), each(" and ", " & ", "/", " / ", "+", ", and "))
  covered = "SV{joint}{each("", "BB/")}Parking{caveat.text}"
  words = words_of(covered)
  for from in 0..words.size {
    for to in from + 1..=words.size {
      var taught = lesson(phrase_for("Parking{caveat.text}"), [])
      taught[phrase_in(covered, from, to)] = []
      expect facts_in("DBL, {covered}, HB", taught: taught).are_all_read()
        == (from == 0 and to == words.size)
    }
  }
}

test "a caveat reaches no further back than a comma or a space" {
  remark = "Parking{each(Caveat.all).text}"
  taught = lesson(phrase_for(remark), [])
  expect facts_in("DBL/SV{each(", ", " ")}{remark}, HB", taught: taught)
    == Facts { terms: [:double, :sea_view, :half_board] }
}

// Each is a caveat that a supplier may end a remark with, or put at the head of a list.
const two_way_caveats: List<Text> = Caveat.all.map(caveat => Text(caveat.text.trim()))
  + ["not incl.", "not guaranteed", "at extra cost", "upon request (only)", "no"]

test "what a caveat heads is never sold, whatever has been rightly taught about the words before" {
  (caveat, front) = (each(two_way_caveats), each("Breakfast", "Balcony", "Parking"))
  lessons = [[], ["{front} {caveat}"], ["{front} on request", "only"]]
  for before in marks + [" ", ": ", "\n"] {
    for after in [": ", ":", " : ", ": - ", ":\n", ":\n- ", ": (", ": / "] {
      text = from_cell("DBL, {front}{before}{caveat}{after}Sea view")
      for phrases in lessons {
        taught = Map.of(phrases, phrase => (phrase_for(phrase), Terms([])))
        facts = facts_in(text, taught: taught)
        expect (text, compare.judge(facts, [:sea_view]).is_mapping) == (text, false)
      }
    }
  }
}

test "a lesson for a caveat at the head of a list isn't used for one at the end of a remark" {
  caveat = each(two_way_caveats)
  (heads, ends) = ("Balcony. {caveat}: sea view", "Balcony {caveat}{each(marks + [" "])}sea view")
  for (learned, meant, text) in [(heads, Term.balcony, ends), (ends, Term.sea_view, heads)] {
    taught = lesson(phrase_for(learned), [meant])
    expect (text, compare.judge(facts_in(text, taught: taught), [meant]).is_mapping)
      == (text, false)
  }
}

test "a caveat's colon takes in the next phrase and no more, and one lesson settles that" {
  (caveat, after) = (each(two_way_caveats), each(": ", ": | ", ": (", ":/"))
  run = "Balcony {caveat}{after}sea view"
  text = "DBL, {run}{each(", ", " ", ". ")}HB"
  var taught = lesson(phrase_for("Balcony {caveat}"), [])
  pieces = reading.read(text, taught)
  expect pieces.map(piece => piece.phrase) == ["DBL", phrase_for(run), "HB"]
  expect pieces.flat_map(piece => piece.words()) == words_of(text)
  expect phrase_for(pieces[1].phrase) == pieces[1].phrase
  taught[pieces[1].phrase] = [:balcony]

  // A bar after the colon makes an empty answer, and then the lesson states nothing.
  meant: List<Term> = if after == ": | " { [] } else { [:balcony] }
  expect facts_in(text, taught: taught) == Facts { terms: [Term.double] + meant + [:half_board] }
}

test "a caveat that no lesson has is in the run whole" {
  caveat = each("ON REQUEST", "NOT INCLUDED", "SUBJECT TO AVAILABILITY", "AT EXTRA COST")
  expect facts_in("DBL, {caveat}: SV, BB") == Facts {
    terms: [:double, :sea_view, :breakfast],
    runs: ["{caveat}: SV"],
    doubts: [Doubt { aspect: :outlook, awaits: :lesson }],
  }
}

test "a colon that comes after something else than the caveat makes no run" {
  for between in ["", ".", ","] {
    expect facts_in("Breakfast not included{between} Included: sea view")
      == Facts { terms: [:room_only, :sea_view] }
  }

  expect facts_in("Pets: no, Sea view on request:", taught: lessons_for(Remark.all))
    == Facts { terms: [] }
}

// Whether the dialog would take a lesson that has all of the run, and the reader would then use it.
fn can_be_taught(run: Piece, text: Str, lessons: Glossary) -> Bool {
  for from in reverse 0..=run.from {
    for to in run.to..=words_of(text).size {
      phrase = phrase_in(text, from, to)
      if qualifiers.cant_be_taught_alone(phrase) or not is_one_phrase(text, from, to) { continue }
      var taught = copy lessons
      taught[phrase] = []
      if reading.read(text, taught)
          .any(it => it.source == :taught and (it.from, it.to) == (from, to)) {
        return true
      }
    }
  }

  false
}

fn dead_ends(text: Str, taught: Glossary) -> List<Text> {
  reading.read(text, taught)
    .filter(piece => piece.source == :run_in_doubt)
    .filter(run => not can_be_taught(run, text, taught))
    .map(run => run.phrase)
}

const all_marks: List<Text> = marks + [" ", ": ", "+", " & ", ". and ", ": - ", ": -/"]

test "every run in doubt that two remarks make can be taught" {
  for first in Remark.all {
    for second in Remark.all {
      for text in all_marks.map(mark => "{first.text}{mark}{second.text}") {
        expect (text, dead_ends(text, lessons_for([first, second]))) == (text, [])
      }
    }
  }
}

type Several = List<(Remark, u8)> where it.size <= 8

test "every run in doubt that several remarks make can be taught" (
  said: Several,
  taught: List<Remark>,
) {
  text = said.map(((remark, mark)) => remark.text + all_marks[Int(mark) % all_marks.size]).join("")
  expect dead_ends(text, lessons_for(taught)) == []
}

const empty_answers: List<Text> = [
  ": -", ":-", " : –", ": —", ": --", ": (-)", "): -", ":,", ": ;", ": |", ": . ,",
]

const labels: List<Text> =
  glossary.standard.keys() + ["Max 3 adults", "2A+1C", "MATR", "2 MATR", "SEA VIEW ON REQUEST"]

const label_lessons = lessons_for([:matr, :two_matr, :sea_view_asked])

test "whatever an empty answer follows states nothing, and the rest reads as it would alone" {
  for rest in ["King", "Twin", "No balcony"] {
    alone = facts_in("HB, {rest}", taught: label_lessons)
    for label in labels {
      for text in empty_answers.map(empty => "HB, {label}{empty} {rest}") {
        facts = facts_in(text, taught: label_lessons)
        if label is "BREAKFAST NOT INCLUDED" | "SEA VIEW ON REQUEST" {
          // The caveat may be at the head of the rest.
          expect unread_in(text, taught: label_lessons) == ["{label}: {rest.upper_ascii()}"]
        } else {
          is_party = label is "SGL USE" | "SINGLE USE" | "DUS" | "Max 3 adults" | "2A+1C"
          doubts: List<Doubt> = if is_party { [doubt_of_guests] } else { [] }
          expect (text, facts) == (text, Facts { ..alone, doubts })
        }
      }
    }
  }
}

test "a phrase with a colon at the very end states nothing" {
  end = each(":", ": ", ": ()", ": -", ": /")
  for label in labels {
    expect (label, facts_in("HB, {label}{end}", taught: label_lessons))
      == (label, Facts { terms: [:half_board] })
  }
}

test "an unanswered label of several phrases states nothing, nor a lesson with an empty answer inside" {
  taught = lesson("SEA VIEW LATERAL", [:side_sea_view])
  label = each(
    "Breakfast included",
    "Sea view room",
    "King bed",
    "Refundable rate",
    "Double bed room",
    "SV/GV",
    "DBL/KING",
    "Sea view: -, lateral",
  )
  expect facts_in("STD, {label}: -, Balcony", taught: taught)
    == Facts { terms: [:standard, :balcony] }
}

test "an empty answer takes nothing from another phrase, and leaves an unread word unread" {
  for text in ["SV Balcony: -", "SV/Balcony: -", "SV, Room: -", "SV, GV: -", "SV Pets: -"] {
    expect (text, facts_in(text, taught: lessons_for([:pets])))
      == (text, Facts { terms: [:sea_view] })
  }

  expect unread_in("SV, Pets: -") == ["PETS"]
}

test "an empty answer doesn't end a denial that a slash follows" {
  expect unread_in("No balcony: -/SV") == ["NO BALCONY/SV"]
}

test "a colon that a word follows, and a dash that no colon comes before, change nothing" {
  mark = each(": ", ":", ": (", " - ", " – ", "-", " -: ", ", -")
  expect facts_in("-Balcony{mark}HB -") == Facts { terms: [:balcony, :half_board] }
}

test "a colon that ends a sheet's cell, or a line of one, has no answer" {
  (front, between, back) = each(
    ("A1\t", "\t", ""),
    ("A1\t", "\t\t", ""),
    ("A1\t", "\t-\t", ""),
    ("Description\n\"", "\r\n", "\""),
  )
  pasted = "{front}Sea view{each(":", ": ()", "{between}:")}{between}Balcony{back}"
  text = sheet.parse(pasted, "Ana", "Miramar").lines[0].text
  expect facts_in(text) == Facts { terms: [:balcony] }
}

// How far apart each mark sets two words, as README.md gives it.
table Mark  | text: Str | apart: Int {
  space     | " "       | 0
  hyphen    | "-"       | 0
  colon     | ": "      | 1
  dash      | " - "     | 1
  dot       | ". "      | 1
  bracket   | " ("      | 1
  comma     | ", "      | 2
  semicolon | "; "      | 2
  bar       | " | "     | 2
  closed    | "); "     | 2
}

fn is_read_by(phrase: Str, text: Str) -> Bool {
  taught = lesson(phrase, [])
  reading.read(text, taught).any(piece => piece.source == :taught)
}

test "a caveat between two marks goes with the nearer side, or else back, but not at a colon" {
  (left, right) = (each(Mark.all), each(Mark.all))
  text = "Cot{left.text}on request{right.text}sea view"
  expect is_read_by("COT ON REQUEST", text) == (left.apart <= right.apart and right != :colon)
  expect is_read_by(phrase_for("on request{right.text}sea view"), text)
    == (right.apart < left.apart or right.apart == 0)
}

test "no mark keeps a lesson from applying, if it has no such word to cut off" {
  (inside, outside) = (each(Mark.all), each(Mark.all))
  expect is_read_by(
    "SEA VIEW LATERAL",
    "BB{outside.text}Sea view{inside.text}lateral{outside.text}DBL",
  )
}
