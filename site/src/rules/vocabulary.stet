// Every phrase that the page knows or has met, with how many offers use it.
import fields
import ./desk { Desk }
import ./glossary { Glossary }
import ./reading/pieces { Source }
import ./reading/reading
import ./review { Review }
import ./terms { Term }
import ./wording

// A standard phrase has no supplier, and an unread one has no meaning. A lesson hides guests if it
// promises no party, though its words would state one.
pub data Entry {
  phrase: Text,
  supplier: Text?,
  meaning: Text?,
  offers: Int,
  hides_guests: Bool = false,
}

pub Entry is fields.Fields

// What isn't understood comes first, and then the lessons, beginning with any that hide guests. In
// each, the most used is at the top.
pub fn entries(desk: Desk, reviews: [Review]) -> List<Entry> {
  uses = count_uses(reviews)
  var list = List<Entry>()
  for (source, supplier, phrase), offers in uses {
    if source.is_unread() { list.push(Entry { phrase, supplier, meaning: none, offers }) }
  }

  for supplier, taught in desk.lessons {
    hiding = those_that_hide_guests(taught)
    for phrase, terms in taught {
      offers = uses.get((:taught, supplier, phrase)) else 0
      hides_guests = hiding.has(phrase)
      list.push(Entry { phrase, supplier, meaning: wording.meaning(terms), offers, hides_guests })
    }
  }

  for phrase, terms in standard_phrases(reviews) {
    offers = uses.get((:standard, "", phrase)) else 0
    list.push(Entry { phrase, supplier: none, meaning: wording.meaning(terms), offers })
  }

  list.sort_by(
    entry => (
      entry.meaning is not none,
      entry.supplier is none,
      not entry.hides_guests,
      -entry.offers,
    )
  )
  list
}

fn those_that_hide_guests(taught: Glossary) -> Set<Text> {
  var hiding = Set<Text>(), by_size = Map<Int, Glossary>()
  for phrase, terms in taught {
    if has_party(terms) { continue }
    size = glossary.words_in(phrase).size
    beneath = by_size.get_or_insert_by(size, () => lessons_beneath(taught, size))
    if reading.read(phrase, beneath).any(piece => has_party(piece.terms)) { hiding.add(phrase) }
  }

  hiding
}

// A lesson of `size` words is read with these, which leave out the lesson itself and its other
// forms. So 2 AD has no party where AD is breakfast, but MAX 1AD has one even where 1AD is taught
// to promise nothing.
fn lessons_beneath(taught: Glossary, size: Int) -> Glossary {
  taught.filter(
    (phrase, terms) => has_party(terms)
      or (not terms.is_empty() and glossary.words_in(phrase).size < size)
  )
}

fn has_party(terms: [Term]) -> Bool { terms.any(term => term.aspect == :guests) }

// The standard glossary, and the parties that offers have been read as.
fn standard_phrases(reviews: [Review]) -> Map<Text, List<Term>> {
  var phrases = Map<Text, List<Term>>()
  for phrase, terms in glossary.standard { phrases[phrase] = terms }
  for review in reviews {
    for piece in review.pieces {
      if piece.source == :standard and not phrases.has(piece.phrase) {
        phrases[piece.phrase] = piece.terms
      }
    }
  }

  phrases
}

// Counts offers by a phrase's source, its supplier unless it's standard, and the phrase itself.
fn count_uses(reviews: [Review]) -> Map<(Source, Text, Text), Int> {
  var uses = Map<(Source, Text, Text), Int>()
  for review in reviews {
    for (source, phrase) in Set.of(review.pieces.map(piece => (piece.source, piece.phrase))) {
      supplier = if source == :standard { "" } else { review.offer.supplier }
      uses.get_or_insert((source, supplier, phrase), 0) += 1
    }
  }

  uses
}

test "an offer that has a word twice counts once" {
  var desk = Desk()
  desk.add_offer("Ana", "Miramar", "", "VM DBL VM")
  expect entries(desk, review.reviews(desk))[0]
    == Entry { phrase: "VM", supplier: "Ana", meaning: none, offers: 1 }
}

test "a party is listed as a standard phrase once an offer has it" {
  var desk = Desk()
  for text in ["DBL 2A+1C", "2a, 1c"] { desk.add_offer("Ana", "Miramar", "", text) }
  expect entries(desk, review.reviews(desk))[0]
    == Entry { phrase: "2A 1C", supplier: none, meaning: "2 adults and 1 child", offers: 2 }
}

test "a lesson that promises nothing is flagged just if its words would state guests" {
  hiding: List<Text> = ["1AD", "MAX 1AD", "2A+1C", "DUS", "SINGLE USE", "1AD WIFI", "NO BALC+1AD"]
  var desk = Desk()
  for phrase in ["2A", "1CH", "TPL", "MAX 3", "SV", "2 AD"] + hiding {
    desk.teach("Ana", phrase, [])
  }

  desk.teach("Ana", "AD", [:breakfast])
  desk.teach("Ana", "3AD", [:adults_2])
  desk.teach("Bo", "2 AD", [])
  expect entries(desk, []).filter(it => it.hides_guests).map(it => it.phrase) == hiding + ["2 AD"]
}

fn flagged(desk: Desk) -> List<Text> {
  entries(desk, []).filter(it => it.hides_guests).map(it => it.phrase)
}

test "a lesson that promises other things is flagged until it promises a party" {
  phrase = each("DUS", "1AD", "MAX 2 ADULTS", "2A+1C", "SGL USE", "DBL 2AD")
  var desk = Desk()
  desk.teach("Ana", phrase, [:double, :breakfast])
  expect flagged(desk) == [phrase]
  desk.teach("Ana", phrase, [:double, :adults_3])
  expect flagged(desk) == []
}

test "a lesson for part of a party isn't flagged, nor one whose words mean something else" {
  var desk = Desk()
  for phrase in ["ADULT", "USE", "1CH", "2A", "AD", "2 AD"] {
    desk.teach("Ana", phrase, [:breakfast])
  }

  desk.teach("Bo", "2 AD", [:breakfast])
  expect entries(desk, []).filter(it => it.hides_guests).map(it => it.supplier) == ["Bo"]
}

test "two forms of the same words don't keep each other from being flagged" {
  var desk = Desk()
  desk.teach("Ana", "2A+1C", [:double])
  desk.teach("Ana", "2A 1C", each([:double], []))
  expect flagged(desk) == ["2A+1C", "2A 1C"]
}

test "a lesson is flagged if it covers one for a party, or once a shorter one hides none" {
  var desk = Desk()
  desk.teach("Ana", "FAM", [:adults_4])
  for phrase in ["FAM DBL", "DUS", "DUS DBL"] { desk.teach("Ana", phrase, [:double]) }
  expect flagged(desk) == ["FAM DBL", "DUS"]
  desk.forget("Ana", "DUS")
  expect flagged(desk) == ["FAM DBL", "DUS DBL"]
}
