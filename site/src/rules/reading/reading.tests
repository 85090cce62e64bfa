import unicode
import ../facts { Facts }
import ../helpers { facts_in, lesson, unread_in }
import ../selection { Selection }
import ../terms { Term, Terms }
import ./phrasing
import ./qualifiers
import ./tokens { words_of }

fn terms_in(text: Str, taught: Glossary = Glossary()) -> List<Term> {
  facts_in(text, taught: taught).terms
}

test "abbreviations are expanded, whatever their case and punctuation" {
  expect terms_in("DBL DLX SV BB") == [:double, :deluxe, :sea_view, :breakfast]
  expect terms_in("Twin room (garden\u{a0}view), B&B – non-ref.")
    == [:twin, :garden_view, :breakfast, :non_refundable]
  expect read(" / ", Glossary()).is_empty()
}

test "the longest phrase wins" {
  expect terms_in("JR SUITE partial sea view") == [:junior_suite, :side_sea_view]
  expect terms_in("DBL/TWN no balcony") == [:double_or_twin, :no_balcony]
  expect terms_in("breakfast not included") == [:room_only]
}

test "a word that might take a promise back stays unread" {
  expect unread_in("DBL NO SV") == ["NO"]
  expect unread_in("DBL SV on request") == ["ON", "REQUEST"]
  expect unread_in("DBL SV* BB?") == ["SV*", "BB?"]
}

test "a denial isn't taken to stop at an AND" {
  expect unread_in("DBL without balcony & breakfast") == ["WITHOUT BALCONY AND BREAKFAST"]
  expect unread_in("DBL with balcony and breakfast").is_empty()
}

test "an open denial is quoted whole, with all that's joined on to it" {
  expect unread_in("DBL w/o balc + sv BB") == ["W/O BALC+SV"]
  expect unread_in("DBL/NO BALC/SV/BB, NRF") == ["NO BALC/SV/BB"]
  expect unread_in("DBL W/O TERR/NO BALC") == ["W/O TERR/NO BALC"]
  expect unread_in("DBL NO BALC/NO TERRACE BB") == ["NO BALC/NO TERRACE"]
  expect unread_in("DBL NO BALC &") == ["NO BALC AND"]
  expect unread_in("DBL NO BALC/").is_empty()
}

test "an open denial still states what each side does" {
  expect terms_in("NO BALC/GV") == [:no_balcony, :garden_view]
}

test "a denial stays open when its words are taught apart" {
  var taught = lesson("W", [])
  taught["O BALC"] = [:no_balcony]
  expect unread_in("W/BALC/SV", taught: taught).is_empty()
  expect unread_in("W/O BALC/SV", taught: taught) == ["W/O BALC/SV"]
}

test "a denial stays open when the W of its W/O was taught with the word before" {
  var taught = lesson("DBL W", [:double])
  taught["O BALC"] = [:no_balcony]
  expect unread_in("DBL W/BALC/SV", taught: taught).is_empty()
  expect unread_in("DBL W/O BALC, SV", taught: taught).is_empty()
  expect unread_in("DBL W/O BALC/SV", taught: taught) == ["O BALC/SV"]
  taught["O BALC/SV"] = [:no_balcony, :no_view]
  expect unread_in("DBL W/O BALC/SV", taught: taught).is_empty()
}

test "NOT INCLUDED isn't taken to stop at what's joined on in front of it" {
  (mark, shown) = each((" and ", " AND "), (" & ", " AND "), ("/", "/"), (" + ", "+"))
  text = "DBL SEA VIEW{mark}BREAKFAST NOT INCLUDED"
  expect unread_in(text) == ["SEA VIEW{shown}BREAKFAST NOT INCLUDED"]
  expect unread_in(text, taught: lesson(unread_in(text)[0], [:room_only])).is_empty()
  for plain in ["DBL SEA VIEW, BREAKFAST NOT INCLUDED", "/BREAKFAST NOT INCLUDED/SEA VIEW/DBL"] {
    expect unread_in(plain).is_empty() and terms_in(plain).has(:room_only)
  }
}

test "a taught denial is open again if more is joined on to it" {
  taught = lesson("NO BALC/SV", [:no_balcony, :sea_view])
  expect unread_in("NO BALC/SV BB", taught: taught).is_empty()
  expect unread_in("NO BALC/SV/BB", taught: taught) == ["NO BALC/SV/BB"]
}

test "a slash between two beds leaves both, until a lesson settles it" {
  (word, bed) = each(("KING", Term.king), ("KNG", :king), ("QN", :queen), ("QUEEN", :queen))
  text = "DBL{each("/", " / ")}{word}"
  expect terms_in(text) == [:double, bed] and terms_in("DBL {word}") == [bed]
  expect terms_in(text, taught: lesson("DBL/{word}", [:double])) == [:double]
}

test "a lesson that's tangled with the next word is settled by one that has both" {
  var taught = lesson("PETS NO", [])
  expect unread_in("DBL PETS NO SV", taught: taught) == ["PETS NO SV"]
  taught["PETS NO SV"] = [:sea_view]
  expect facts_in("DBL PETS NO SV", taught: taught) == Facts { terms: [:double, :sea_view] }
}

test "a lesson for one of two beds leaves a question about the beds, and no unread word" {
  expect facts_in("DBL/TWN", taught: lesson("DBL", [:double])) == Facts { terms: [:double, :twin] }
}

test "en suite isn't a suite" { expect terms_in("Double en-suite") == [:double] }

test "a lesson comes before the standard glossary" {
  expect terms_in("DBL SV", taught: lesson("SV", [:side_sea_view])) == [:double, :side_sea_view]
  expect terms_in("DBL SV RQ", taught: lesson("SV RQ", [])) == [:double]
  expect terms_in("dzmb", taught: lesson("DZMB", [:double, :sea_view])) == [:double, :sea_view]
}

test "a standard phrase doesn't swallow a word that was taught" {
  taught = lesson("SV", [:city_view])
  expect terms_in("PARTIAL SV", taught: taught) == [:city_view]
  expect unread_in("PARTIAL SV", taught: taught) == ["PARTIAL"]
}

test "an answer takes the place of what was written about its aspect" {
  expect facts_in("DBL/TWN SV", answers: [:twin]).terms == [:sea_view, :twin]
}

test "every standard phrase reads back whole, and none that promises something only qualifies" {
  for phrase, terms in glossary.standard {
    whole = Piece { phrase, source: :standard, terms, from: 0, to: phrase.words().list().size }
    expect read(phrase, Glossary()) == [whole]
    expect terms.is_empty() or not qualifiers.cant_be_taught_alone(phrase)
  }
}

type Word = no | partial | sea | view | sv | dbl | twn | or_else | xyz

test "each word is in just one piece, in order" (words: List<Word>, taught_words: List<Word>) {
  text = words.map(word => unicode.upper(word.name)).join(" ").replace("_", " ")
  phrase = taught_words.map(word => unicode.upper(word.name)).join(" ")
  expect read(text, lesson(phrase, [:suite])).map(piece => piece.phrase).join(" ") == text
}

test "any text can be read" (text: Text) {
  expect read(text, Glossary()).flat_map(piece => piece.words()) == words_of(text)
}

table Said     | text: Str         | is_denial: Bool {
  no_balc      | "NO BALC"         | true
  without      | "without balcony" | true
  w_o          | "W/O BALC"        | true
  no_breakfast | "No breakfast"    | true
  no_pets      | "NO PETS"         | true
  deluxe_no_tv | "DLX NO TV"       | true
  sea_view     | "sea view"        | false
  b_and_b      | "B&B"             | false
  non_ref      | "NON REF"         | false
  pets_no      | "PETS: NO"        | false
  vm           | "VM"              | false
}

table Gap      | text: Str  | carries_denial: Bool {
  space        | " "        | false
  comma        | ", "       | false
  comma_plus   | ", +"      | false
  dash         | " - "      | false
  slash        | "/"        | true
  spaced_slash | " / "      | true
  dot_slash    | "./"       | true
  slash_comma  | "/, "      | true
  plus         | "+"        | true
  spaced_plus  | "\u{a0}+ " | true
  ampersand    | "&"        | true
  and_word     | " and "    | true
}

// Each of the sayings is understood by itself, with these lessons.
fn lessons_for_sayings() -> Glossary {
  Map.of(["NO PETS", "DLX NO TV", "PETS NO", "VM"], phrase => (Text(phrase), Terms([])))
}

test "a text is understood unless a denial may run on" (run: List<(Said, Gap)>, last: Said) {
  text = run.map(((said, gap)) => "{said.text}{gap.text}").join("") + last.text
  runs_on = run.any(((said, gap)) => said.is_denial and gap.carries_denial)

  // With only a space after it, the NO of PETS: NO may be about the next word.
  loses_no = run.any(((said, gap)) => said == :pets_no and gap is :space | :ampersand | :and_word)

  // Where it's joined on to another saying, it may be about that too.
  following = run.map(it => it.0) + [last]
  var runs_back = false
  for at, (_, gap) in run {
    if gap.carries_denial and following[at + 1] == :pets_no { runs_back = true }
  }

  expect unread_in(text, taught: lessons_for_sayings()).is_empty()
    == not (runs_on or loses_no or runs_back)
}

test "only a lesson that has both sides settles a denial" (denial: Said, gap: Gap, next: Said) {
  if not (denial.is_denial and gap.carries_denial) { return }
  text = "{denial.text}{gap.text}{next.text}"
  (words, denial_size) = (words_of(text), words_of(denial.text).size)
  next_start = words.size - words_of(next.text).size
  for from in 0..words.size {
    for to in from + 1..=words.size {
      var taught = lessons_for_sayings()
      taught[phrasing.phrase_in(text, from, to)] = [:no_balcony]
      is_understood = unread_in(text, taught: taught).is_empty()
      if from == 0 and to == words.size { expect is_understood }
      if from >= denial_size or to <= next_start { expect not is_understood }
    }
  }
}

test "a phrase still has a mark in it where that cuts nothing off" {
  expect terms_in("Jr. Suite, DBL (King), no-balcony, Breakfast: not included, CXL: 48H")
    == [:junior_suite, :king, :no_balcony, :room_only, :free_48_hours]
  expect terms_in("DBL EXCL. BKFST", taught: lesson("EXCL BKFST", [:room_only])).has(:room_only)
  expect terms_in("STD 2+1 BEDS", taught: lesson("2+1 BEDS", [:triple])).has(:triple)
  expect unread_in("DBL SV (ON REQUEST) BB", taught: lesson("SV ON REQUEST", [])).is_empty()
}

test "a saved lesson for a caveat by itself doesn't make it harmless" {
  for caveat in ["NOT GUARANTEED", "UPON REQUEST", "IF AVAILABLE", "AT EXTRA COST"] {
    for text in ["SV {caveat}", "SV, {caveat}, BB", "{caveat}: SV"] {
      expect (text, unread_in(text, taught: lesson(caveat, [])).size) == (text, 1)
    }
  }
}

test "joining a standard phrase on to others never shows more than it says, or loses a word of it" {
  joint = each(" and ", " & ", "/", " / ", "+", ", and ")
  for phrase, meant in glossary.standard {
    text = "VM, VM{joint}VM{joint}{phrase}"
    facts = facts_in(text, taught: lesson("VM", []))
    expect (text, facts.terms) == (text, meant)
    expect (text, unread_in(text, taught: lesson("VM", [])).filter(it => not it.starts_with("VM")))
      == (text, [])
  }
}

// What may stand between two words, and how a lesson shows it.
table Between  | text: Str | shown: Str {
  space        | " "       | " "
  hyphen       | "-"       | " "
  comma        | ", "      | " "
  colon        | ": "      | " "
  slash        | "/"       | "/"
  spaced_slash | " / "     | "/"
  dot_slash    | "./"      | "/"
  comma_slash  | ", /"     | "/"
  two_slashes  | "/ /"     | "//"
  plus         | "+"       | "+"
  slash_plus   | "/+"      | "/+"
  plus_slash   | "+/"      | "+/"
}

test "a lesson applies with the slashes and plus signs that it was taught with, and no others" {
  (first, second) = (each(Between.all), each(Between.all))
  written = "DLX{first.text}SV{second.text}BB"
  phrase = Selection(written, read(written, Glossary()), 0).toggled(2).phrase()
  expect phrase == "DLX{first.shown}SV{second.shown}BB"
  for left in Between.all {
    for right in Between.all {
      form = "DLX{left.shown}SV{right.shown}BB"
      text = "DBL/DLX{left.text}SV{right.text}BB+NRF"
      var taught = lesson(phrase, [:suite])
      expect unread_in(text, taught: taught) == if form == phrase { [] } else { [form] }
      taught[form] = [:superior]
      expect facts_in(text, taught: taught)
        == Facts { terms: [:double, :superior, :non_refundable] }
    }
  }
}

test "single use is one adult and no bed, DUS is both, and no bed is taken for a party" {
  expect terms_in(each("SGL USE", "Single use", "single-use")) == [:adults_1]
  expect terms_in(each("DUS", "Double Single Use", "DBL (SGL USE)")) == [:double, :adults_1]
  expect terms_in("SGL") == [:single]
}
