// The catalog room that's being added or changed, if there is one.
import widgets/toasts
import ../rules/compare
import ../rules/desk { Room, RoomDraft }
import ../rules/review { Review }
import ../rules/terms { Aspect, Terms }
import ../state

pub var draft: RoomDraft? = none

pub fn add(hotel: Str) { @draft = RoomDraft { hotel } }

// Starts a room that promises just what an offer says.
pub fn add_like(review: Review) {
  var promises: Terms = []
  for aspect in Aspect.all {
    if compare.stated(review.facts, aspect) is :one(term) {
      promises = terms.with_term(promises, term)
    }
  }

  @draft = RoomDraft { hotel: review.offer.hotel, promises }
}

pub fn change(room: Room) {
  @draft = RoomDraft { was: room, hotel: room.hotel, name: room.name, promises: room.promises }
}

pub fn end() { @draft = none }

pub fn save(room: RoomDraft) {
  decided = state.decided_ids()
  state.change(desk => desk.save_room(room))
  report("Saved {room.name.trim()}.", decided)
}

pub fn remove(room: Room) {
  decided = state.decided_ids()
  state.change(desk => desk.remove_room(room))
  report("Removed {room.name}.", decided)
}

fn report(news: Str, decided_before: Set<Int>) {
  reopened =
    state.reviews.count(review => review.is_waiting() and decided_before.has(review.offer.id))
  if reopened == 0 {
    toasts.show(news, kind: :success)
  } else {
    toasts.show("{news} That reopened {reopened.with_noun("verdict", "verdicts")}.", kind: :warning)
  }

  end()
}
