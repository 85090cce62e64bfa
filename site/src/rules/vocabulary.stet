// Every phrase that the page knows or has met, with how many offers use it.
import fields
import ./desk { Desk }
import ./glossary
import ./reading { Source }
import ./review { Review }
import ./wording

// A standard phrase has no supplier, and an unread one has no meaning.
pub data Entry { phrase: Text, supplier: Text?, meaning: Text?, offers: Int }

pub Entry is fields.Fields

// What isn't understood comes first, and then the lessons. In each, the most used is at the top.
pub fn entries(desk: Desk, reviews: [Review]) -> List<Entry> {
  uses = count_uses(reviews)
  var list = List<Entry>()
  for (source, supplier, phrase), offers in uses {
    if source == :unread { list.push(Entry { phrase, supplier, meaning: none, offers }) }
  }

  for supplier, taught in desk.lessons {
    for phrase, terms in taught {
      offers = uses.get((:taught, supplier, phrase)) else 0
      list.push(Entry { phrase, supplier, meaning: wording.meaning(terms), offers })
    }
  }

  for phrase, terms in glossary.standard {
    offers = uses.get((:standard, "", phrase)) else 0
    list.push(Entry { phrase, supplier: none, meaning: wording.meaning(terms), offers })
  }

  list.sort_by(entry => (entry.meaning is not none, entry.supplier is none, -entry.offers))
  list
}

// Counts offers by a phrase's source, its supplier unless it's standard, and the phrase itself.
fn count_uses(reviews: [Review]) -> Map<(Source, Text, Text), Int> {
  var uses = Map<(Source, Text, Text), Int>()
  for review in reviews {
    for (source, phrase) in Set.of(review.pieces.map(piece => (piece.source, piece.phrase))) {
      supplier = if source == :standard { "" } else { review.offer.supplier }
      uses.get_or_insert((source, supplier, phrase), 0) += 1
    }
  }

  uses
}

test "an offer that has a word twice counts once" {
  var desk = Desk()
  desk.add_offer("Ana", "Miramar", "", "VM DBL VM")
  expect entries(desk, review.reviews(desk))[0]
    == Entry { phrase: "VM", supplier: "Ana", meaning: none, offers: 1 }
}
