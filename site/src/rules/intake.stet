// Puts a supplier's lines on the desk. A sheet can be sent again without making duplicates.
import ./desk { Desk, Offer }
import ./names
import ./sheet { Line, Problem, Sheet }

pub data Receipt { added: Int = 0, reworded: Int = 0, known: Int = 0, first_id: Int? = none }

// An offer is known by its code if it has one, and otherwise by its description.
fn identity(supplier: Str, hotel: Str, code: Str, text: Str) -> (Text, Text, Text, Text) {
  (supplier, hotel, code, if code == "" { text } else { "" })
}

spec fn is_from(offer: Offer, line: Line) -> Bool {
  offer.code == line.code and offer.text == line.text
}

// If this fails, the desk may have some of the lines, and has to be thrown away.
pub fn receive(edit desk: Desk, parsed: Sheet) -> Receipt {
  // Each line is on the desk afterward, and no later line has written over it.
  claim if succeeds and (old desk).has_sound_ids() {
    every line in parsed.lines {
      any offer in desk.offers { is_from(offer, line) }
    }
  }

  claim if succeeds {
    result.added + result.reworded + result.known == parsed.lines.size
  }

  var suppliers = names.Spellings(desk.suppliers()), hotels = names.Spellings(desk.hotels())
  var on_desk =
    Map.of(desk.offers, it => (identity(it.supplier, it.hotel, it.code, it.text), (it.id, it.text)))
  var received = Set<Int>(), receipt = Receipt {}
  for at, line in parsed.lines {
    invariant receipt.added + receipt.reworded + receipt.known == at
    invariant if (old desk).has_sound_ids() { desk.has_sound_ids() }
    invariant if (old desk).has_sound_ids() {
      every known, entry in on_desk {
        any offer in desk.offers {
          entry == (offer.id, offer.text)
            and known == identity(offer.supplier, offer.hotel, offer.code, offer.text)
        }
      }
    }

    invariant if (old desk).has_sound_ids() {
      every done in parsed.lines[..at] {
        any offer in desk.offers { received.has(offer.id) and is_from(offer, done) }
      }
    }

    (supplier, hotel) = (suppliers.settle(line.supplier), hotels.settle(line.hotel))
    key = identity(supplier, hotel, line.code, line.text)
    var id = 0
    match copy on_desk.get(key) {
      some((known_id, text)) if text == line.text => {
        received.add(known_id)
        receipt.known += 1
        continue
      }
      some((known_id, _)) => {
        if received.has(known_id) { fail Problem.code_reused(line.code) }
        id = known_id
        desk.reword_offer(id, line.text)
        receipt.reworded += 1
      }
      none => {
        id = desk.add_offer(supplier, hotel, line.code, line.text)
        receipt.added += 1
      }
    }

    on_desk[key] = (id, line.text)
    received.add(id)
    receipt.first_id = receipt.first_id else id
  }

  receipt
}

pub fn Receipt.sentence(self) -> Text {
  var text = "Added {@added.with_noun("offer", "offers")}."
  if @reworded > 0 {
    text += " {@reworded} had new wording, and went back to the queue."
  }

  if @known > 0 { text += " Skipped {@known} that you already had." }
  text
}
