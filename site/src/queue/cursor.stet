// Which offer the agent is looking at, beside which room, and what they can do with it.
import widgets/toasts
import ../catalog/editing
import ../rules/compare { Verdict }
import ../rules/desk { Offer }
import ../rules/review { Candidate, Review }
import ../rules/terms { Aspect, Term }
import ../screens
import ../state
import ../teach/teaching

// The offer that was chosen, with the room that has been chosen for it since.
data Choice { offer_id: Int, room_id: Int? = none }

// A note as it was typed. It's shown for as long as its offer has the same words and the same saved
// note, so it gives way when a verdict saves it, and comes back if that's undone.
data Draft { offer_text: Text, saved_note: Text, note: Text }

var choice: Choice? = none
var drafts = Map<Int, Draft>()

pub live waiting = state.reviews.filter(review => review.is_waiting())
pub live decided = state.reviews.filter(review => not review.is_waiting())

pub live current: Review? =
  state.reviews.first_where(review => review.offer.id == @choice?.offer_id) else @waiting.first()

// What was chosen for an offer that has gone mustn't apply to the one that's shown in its place.
live held: Choice? = choice_for(try @current, @choice)

pub live candidate: Candidate? = shown_beside(try @current, @held?.room_id)
pub live note: Text = if @current is some(review) { note_for(review.offer, @drafts) } else { "" }

fn note_for(offer: Offer, typed: Map<Int, Draft>) -> Text {
  saved = offer.decision?.note else ""
  draft = typed.get(offer.id) else return saved
  if draft.offer_text == offer.text and draft.saved_note == saved { draft.note } else { saved }
}

fn choice_for(review: Review, choice: Choice?) -> Choice {
  if choice is some(made) and made.offer_id == review.offer.id { return made }
  Choice { offer_id: review.offer.id }
}

fn shown_beside(review: Review, room_id: Int?) -> Candidate? {
  if room_id is some(id) { review.candidate(id) else review.shown() } else { review.shown() }
}

pub fn select(offer_id: Int?) { @choice = offer_id.map(id => Choice { offer_id: id }) }

// Brings an offer up from the list, or from another screen.
pub fn open(offer_id: Int) {
  select(offer_id)
  screens.open(:queue)
  Window.scroll_into_view("offer-top")
}

// Moves up or down the list, and stops at its ends.
pub fn step(rows: Int) {
  ids = @waiting.map(review => review.offer.id) + @decided.map(review => review.offer.id)
  at = ids.find_where(id => id == @current?.offer.id) else -1
  id = ids.get(at + rows) else return
  select(id)
  Window.scroll_into_view("offer-{id}")
  Window.scroll_into_view("offer-top")
}

pub fn next_room() {
  ids = (@current else return).candidates.map(it => it.room.id)
  at = ids.find_where(id => id == @candidate?.room.id) else return
  pick_room(ids[(at + 1) % ids.size])
}

pub fn pick_room(room_id: Int) { @choice = @held.map(held => Choice { ..held, room_id }) }

pub fn set_note(note: Str) {
  offer = copy (@current?.offer else return)
  @choice = @held
  @drafts[offer.id] = Draft {
    offer_text: offer.text,
    saved_note: offer.decision?.note else "",
    note,
  }
}

// Gives a verdict on the offer that's shown, and goes on to the next one that's waiting.
pub fn mark(verdict: Verdict) {
  offer = copy (@current?.offer else return)
  room = copy (@candidate?.room else return)
  typed = Text(@note.trim())
  state.change(desk => desk.mark(offer.id, room.id, verdict, note: typed)) catch _ {
    toasts.show("This offer can't be marked {verdict.name} for {room.name}.", kind: :warning)
    return
  }

  outcome = if verdict.is_mapping { "is sold as {room.name}" } else { "is marked {verdict.name}" }
  toasts.show("{offer.text} {outcome}.", duration: 2.5s)
  go_on_from(offer.id)
}

fn go_on_from(offer_id: Int) {
  select(@waiting.first_where(review => review.offer.id > offer_id)?.offer.id)
  Window.scroll_into_view("offer-top")
}

// A lesson may reopen an earlier offer, so this one is held in view.
pub fn teach(position: Size) {
  @choice = @held
  if @current is some(review) { teaching.begin(review.offer, position) }
}

pub fn teach_first_unread() {
  if @current?.pieces.find_where(piece => piece.source.is_unread()) is some(at) { teach(at) }
}

pub fn add_room_like_offer() {
  @choice = @held.map(held => Choice { ..held, room_id: none })
  if @current is some(review) { editing.add_like(review) }
}

pub fn record_answer(term: Term) {
  id = @current?.offer.id else return
  @choice = @held
  state.change(desk => desk.answer(id, term))
}

pub fn drop_answer(aspect: Aspect) {
  id = @current?.offer.id else return
  @choice = @held
  state.change(desk => desk.drop_answer(id, aspect))
}

pub fn unmark() {
  id = @current?.offer.id else return
  state.change(desk => desk.unmark(id))
  select(id)
}

pub fn remove_offer() {
  offer = copy (@current?.offer else return)
  state.change(desk => desk.remove_offer(offer.id))
  toasts.show("Removed {offer.text}. Undo brings it back.")
  go_on_from(offer.id)
}

pub fn undo() {
  before = copy state.desk.offers
  state.undo()
  select_changed(before)
}

pub fn redo() {
  before = copy state.desk.offers
  state.redo()
  select_changed(before)
}

fn select_changed(before: [Offer]) {
  for at, offer in state.desk.offers {
    if before.get(at) != offer { return select(offer.id) }
  }
}
