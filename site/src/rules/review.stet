// Where each offer stands now. This is the only place that says an offer is mapped to a room.
import ./compare { Verdict }
import ./desk { Decision, Desk, Offer, Room }
import ./facts { Facts, facts_of }
import ./reading/pieces { Piece }

// One of the rooms of an offer's hotel, with what the page finds when it compares the two.
pub data Candidate { room: Room, found: Verdict, distance: Int }

// A verdict is reopened if the grounds on which it was given have changed.
pub type Status = open | reopened(Verdict) | settled(Verdict, Room)

pub type Review {
  pub readonly offer: Offer,
  pub readonly pieces: List<Piece>,
  pub readonly facts: Facts,
  // The likeliest comes first.
  pub readonly candidates: List<Candidate>,
  pub readonly status: Status,
}

// An agent has mapped the offer to this room, which no other shares an id with, and the page finds
// the same verdict today.
pub spec fn still_holds(desk: Desk, offer: Offer, room: Room) -> Bool {
  offer.decision is some(decision)
    and decision.verdict.is_mapping
    and decision.verdict == compare.judge(desk.facts(offer), room.promises)
    and decision.room_id == room.id
    and room.hotel == offer.hotel
    and every other in desk.rooms { other.id != room.id or other == room }
}

pub fn Review.new(desk: Desk, offer: Offer) -> Review {
  claim result.offer == offer and result.facts == desk.facts(offer)

  // An offer is only mapped to a room that's in its own hotel's catalog today, and that's safe to
  // sell it as, going by today's lessons and answers. An agent has to have chosen that, too.
  claim if result.sold_as() is some(room) {
    desk.rooms.has(room)
      and room.hotel == offer.hotel
      and compare.is_safe_to_sell(desk.facts(offer), room.promises)
      and offer.decision is some(decision)
      and decision.verdict.is_mapping
      and decision.room_id == room.id
  }

  // Its standing is the agent's verdict, and an Equal or a Better is also what's found today.
  claim match result.status {
    :open => offer.decision is none
    :reopened(verdict) => offer.decision?.verdict == verdict
    :settled(verdict, room) => offer.decision?.verdict == verdict
      and (not verdict.is_mapping or verdict == compare.judge(desk.facts(offer), room.promises))
  }

  // A mapping isn't withdrawn while it holds.
  claim every room in desk.rooms {
    if still_holds(desk, offer, room) { result.sold_as() == room }
  }

  pieces = desk.read(offer.supplier, offer.text)
  facts = facts_of(pieces, offer.answers)
  candidates = rank(desk.rooms, offer.hotel, facts)
  status = if offer.decision is some(decision) { recheck(decision, candidates) } else { :open }
  Review { offer, pieces, facts, candidates, status }
}

// Of rooms that are equally close, the one that promises most is the likeliest.
fn rank(rooms: [Room], hotel: Str, facts: Facts) -> List<Candidate> {
  claim every candidate in result {
    rooms.has(candidate.room)
      and candidate.room.hotel == hotel
      and candidate.found == compare.judge(facts, candidate.room.promises)
  }

  claim every room in rooms {
    room.hotel != hotel or any candidate in result { candidate.room == room }
  }

  var candidates = rooms.filter(room => room.hotel == hotel).map(room => Candidate {
    room,
    found: compare.judge(facts, room.promises),
    distance: compare.distance(facts, room.promises),
  })

  candidates.sort_by(candidate => (candidate.distance, -candidate.room.promises.size))
  candidates
}

fn recheck(decision: Decision, candidates: [Candidate]) -> Status {
  verdict = decision.verdict
  chosen = candidates.first_where(candidate => candidate.room.id == decision.room_id)
    else return :reopened(verdict)

  // A doubt stands until the page finds something new, such as another room that fits.
  has_new_fit = candidates.any(
    candidate => candidate.found.is_mapping and not decision.fitting_ids.has(candidate.room.id)
  )
  stands = if verdict.is_mapping {
    chosen.found == verdict
  } else {
    (chosen.found == verdict or chosen.found == decision.found) and not has_new_fit
  }

  if stands { :settled(verdict, chosen.room) } else { :reopened(verdict) }
}

pub fn Review.sold_as(self) -> Room? {
  if @status is :settled(verdict, room) and verdict.is_mapping { room } else { none }
}

pub fn Review.is_sold_as(self, room_id: Int) -> Bool {
  @status is :settled(verdict, room) and verdict.is_mapping and room.id == room_id
}

pub fn Review.verdict(self) -> Verdict? {
  if @status is :settled(verdict, _) { verdict } else { none }
}

pub fn Review.is_waiting(self) -> Bool { @status is not :settled(_, _) }

pub fn Review.candidate(self, room_id: Int) -> Candidate? {
  @candidates.first_where(candidate => candidate.room.id == room_id)
}

// The likeliest of the rooms that the offer could be sold as.
pub fn Review.best_fit(self) -> Candidate? {
  @candidates.first_where(candidate => candidate.found.is_mapping)
}

// The room to show beside the offer, until the agent picks another.
pub fn Review.shown(self) -> Candidate? {
  if @status is :settled(_, room) { @candidate(room.id) } else { @candidates.first() }
}

pub fn Status.label(self) -> Str {
  match self {
    :open => "To review"
    :reopened(_) => "Reopened"
    :settled(verdict, _) => verdict.label
  }
}

pub fn reviews(desk: Desk) -> List<Review> { desk.offers.map(offer => Review(desk, offer)) }
