// The lesson that's being taught, if there is one.
import widgets/toasts
import ../rules/desk { Desk, Offer }
import ../rules/effects
import ../rules/reading/pieces { Piece }
import ../rules/reading/tokens { words_of }
import ../rules/selection { Selection }
import ../rules/terms { Terms }
import ../state

pub data Subject { supplier: Text, offer_id: Int? = none, selection: Selection }

// Another tab may have renamed the supplier since, and even given its old name to someone else.
pub fn Subject.is_stale(self, desk: Desk) -> Bool {
  not desk.suppliers().has(@supplier)
    or desk.offers.any(offer => offer.id == @offer_id and offer.supplier != @supplier)
}

pub var subject: Subject? = none

// Asks what the offer's supplier means by the piece at `position`.
pub fn begin(offer: Offer, position: Size) {
  pieces = state.desk.read(offer.supplier, offer.text)
  @subject = Subject {
    supplier: offer.supplier,
    offer_id: offer.id,
    selection: Selection(offer.text, pieces, position),
  }
}

// The phrase is shown in the first offer that has it, since its neighbors may belong with it.
pub fn begin_with_phrase(supplier: Str, phrase: Str) {
  for review in state.reviews {
    if review.offer.supplier != supplier { continue }
    position = review.pieces.find_where(piece => piece.phrase == phrase) else continue
    return begin(review.offer, position)
  }

  whole = Piece { phrase, source: :taught, from: 0, to: words_of(phrase).size }
  @subject = Subject { supplier, selection: Selection(phrase, [whole], 0) }
}

pub fn toggle_word(at: Size) {
  @subject = @subject.map(it => Subject { ..it, selection: it.selection.toggled(at) })
}

pub fn end() { @subject = none }

pub fn teach(about: Subject, phrase: Str, meaning: Terms) {
  before = copy state.desk
  if change_lessons(about, desk => desk.teach(about.supplier, phrase, meaning)) {
    report("Learned {phrase} for {about.supplier}.", before, about.supplier)
  }
}

pub fn forget(about: Subject, phrase: Str) {
  before = copy state.desk
  if change_lessons(about, desk => desk.forget(about.supplier, phrase)) {
    report("Forgot {phrase} for {about.supplier}.", before, about.supplier)
  }
}

// Returns false if the subject is stale. The dialog says so too, but a press may come before this
// tab has heard.
fn change_lessons(about: Subject, make_change: pure fn(edit Desk)) -> Bool {
  state.change(desk => {
    if about.is_stale(desk) { return false }
    make_change(edit desk)
    true
  })
}

fn report(news: Str, before: Desk, supplier: Str) {
  changed = effects.effects(before, state.desk, supplier)
  is_withdrawal = changed.any(effect => effect.withdraws_mapping())
  toasts.show(
    "{news} {effects.summary(changed)}",
    kind: if is_withdrawal { :warning } else { :success },
  )
  end()
}
