// The lesson that's being taught, if there is one.
import widgets/toasts
import ../rules/desk { Desk, Offer }
import ../rules/effects
import ../rules/reading { Piece }
import ../rules/selection { Selection }
import ../rules/terms { Terms }
import ../state

pub data Subject { supplier: Text, selection: Selection }

pub var subject: Subject? = none

// Asks what the offer's supplier means by the piece at `position`.
pub fn begin(offer: Offer, position: Size) {
  pieces = state.desk.read(offer.supplier, offer.text)
  @subject = Subject {
    supplier: offer.supplier,
    selection: Selection(offer.text, pieces, position),
  }
}

// The phrase is shown in the first offer that has it, since its neighbors may belong with it.
pub fn begin_with_phrase(supplier: Str, phrase: Str) {
  for review in state.reviews {
    if review.offer.supplier != supplier { continue }
    position = review.pieces.find_where(piece => piece.phrase == phrase) else continue
    return begin(review.offer, position)
  }

  whole = Piece { phrase, source: :taught, from: 0, to: reading.words_of(phrase).size }
  @subject = Subject { supplier, selection: Selection(phrase, [whole], 0) }
}

pub fn toggle_word(at: Size) {
  @subject = @subject.map(it => Subject { ..it, selection: it.selection.toggled(at) })
}

pub fn end() { @subject = none }

pub fn teach(supplier: Str, phrase: Str, meaning: Terms) {
  before = copy state.desk
  state.change(desk => desk.teach(supplier, phrase, meaning))
  report("Learned {phrase} for {supplier}.", before, supplier)
}

pub fn forget(supplier: Str, phrase: Str) {
  before = copy state.desk
  state.change(desk => desk.forget(supplier, phrase))
  report("Forgot {phrase} for {supplier}.", before, supplier)
}

fn report(news: Str, before: Desk, supplier: Str) {
  changed = effects.effects(before, state.desk, supplier)
  is_withdrawal = changed.any(effect => effect.withdraws_mapping())
  toasts.show(
    "{news} {effects.summary(changed)}",
    kind: if is_withdrawal { :warning } else { :success },
  )
  end()
}
