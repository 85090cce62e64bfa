// Which offer the agent is looking at, and beside which room.
import ../rules/review { Candidate, Review }
import ../state

var selected_id: Int? = none

// The room that was picked by hand, after the id of the offer that it was picked for.
var picked: (Int, Int)? = none

pub live waiting = state.reviews.filter(review => review.is_waiting())
pub live decided = state.reviews.filter(review => not review.is_waiting())

pub live current: Review? =
  state.reviews.first_where(review => review.offer.id == @selected_id) else @waiting.first()

pub live candidate: Candidate? = shown_beside(try @current, @picked)

fn shown_beside(review: Review, picked: (Int, Int)?) -> Candidate? {
  if picked is some((offer_id, room_id)) and offer_id == review.offer.id {
    return review.candidate(room_id) else review.shown()
  }

  review.shown()
}

pub fn select(offer_id: Int?) { (@selected_id, @picked) = (offer_id, none) }

pub fn pick_room(room_id: Int) {
  if @current is some(review) { @picked = (review.offer.id, room_id) }
}
