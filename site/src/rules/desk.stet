// All that an agent has entered: the catalog, the offers, the lessons and the verdicts. Whether a
// verdict still stands isn't kept here. review.stet works that out afresh, so it can't go stale.
import json { Json }
import ./compare { Verdict }
import ./facts { Facts, facts_of }
import ./glossary { Glossary }
import ./names
import ./reading/pieces { Piece }
import ./reading/reading
import ./terms { Aspect, Term, Terms }

pub data Room { key id: Int, hotel: Text, name: Text, promises: Terms }

pub data Offer {
  key id: Int,
  supplier: Text,
  hotel: Text,
  code: Text,
  text: Text,
  answers: Terms = [],
  decision: Decision? = none,
}

// An agent's verdict, with what the page had found at the time: its own verdict on that room, and
// the rooms that the offer could have been sold as.
pub data Decision {
  verdict: Verdict,
  room_id: Int,
  note: Text,
  found: Verdict,
  fitting_ids: List<Int>,
}

pub type Desk {
  pub readonly rooms: List<Room> = [],
  pub readonly offers: List<Offer> = [],
  // What has been taught, by the supplier's name.
  pub readonly lessons: Map<Text, Glossary> = Map(),
  next_id: Int = 1,
}
  // Nothing else, such as a verdict or an answer, changes how any supplier's text is read.
  claim every method except [teach, forget, rename_supplier] { identical(@lessons, old @lessons) }
  // Only `mark` gives a verdict, and only `answer` records an answer. Neither moves to other words.
  // `rename_supplier` has its own claim that it changes nothing about an offer but that name.
  claim every method except [mark, rename_supplier] {
    every offer in @offers {
      offer.decision is none
        or any was in old @offers { is_same_offer(offer, was) and offer.decision == was.decision }
    }
  }
  claim every method except [answer, rename_supplier] {
    every offer in @offers {
      every term in offer.answers {
        any was in old @offers { is_same_offer(offer, was) and was.answers.has(term) }
      }
    }
  }
  claim every pub method {
    if (old self).has_sound_ids() { @has_sound_ids() }
  }
  claim every pub method except [add_room] {
    if (old self).has_sound_ids() and have_own_names(old @rooms) { have_own_names(@rooms) }
  }

pub Desk is Json

spec fn is_same_offer(a: Offer, b: Offer) -> Bool {
  a.id == b.id
    and a.supplier == b.supplier
    and a.hotel == b.hotel
    and a.code == b.code
    and a.text == b.text
}

// No two offers or rooms share an id, now or later. It isn't a claim on the type, since that would
// compare every pair of them each time that the desk is read from storage.
pub spec fn Desk.has_sound_ids(self) -> Bool {
  (every at, offer in @offers {
    offer.id < @next_id and every earlier in 0..at { @offers[earlier].id < offer.id }
  })
    and (every at, room in @rooms {
      room.id < @next_id and every earlier in 0..at { @rooms[earlier].id < room.id }
    })
}

pub fn Desk.new() -> Desk {
  claim result.has_sound_ids()

  Desk {}
}

fn Desk.new_id(edit self) -> Int {
  @next_id += 1
  @next_id - 1
}

pub fn Desk.add_room(edit self, hotel: Str, name: Str, promises: Terms) -> ignorable Int {
  id = @new_id()
  @rooms.push(Room { id, hotel, name, promises })
  id
}

pub fn Desk.add_offer(edit self, supplier: Str, hotel: Str, code: Str, text: Str) -> ignorable Int {
  claim @offers == old @offers + [Offer { id: result, supplier, hotel, code, text }]

  id = @new_id()
  @offers.push(Offer { id, supplier, hotel, code, text })
  id
}

// The verdict and the answers were about the old words, so they go with them.
pub fn Desk.reword_offer(edit self, id: Int, text: Str) {
  claim @offers.size == old @offers.size and every at, was in old @offers {
    @offers[at]
      == if was.id == id { Offer { ..was, text, answers: [], decision: none } } else { was }
  }

  for edit offer in @offers {
    if offer.id == id { offer = Offer { ..offer, text, answers: [], decision: none } }
  }
}

pub fn Desk.remove_offer(edit self, id: Int) { @offers.retain(offer => offer.id != id) }

// Forgetting a supplier's last lesson leaves an empty glossary, which doesn't count.
spec fn Desk.has_supplier(self, name: Str) -> Bool {
  (any offer in @offers { offer.supplier == name }) or not @taught(name).is_empty()
}

pub fn Desk.suppliers(self) -> List<Text> {
  claim every name: Text { result.has(name) == @has_supplier(name) }

  with_lessons = @lessons.keys().filter(name => not @lessons[name].is_empty())
  names.distinct(@offers.map(offer => offer.supplier) + with_lessons)
}

pub type RenameProblem = gone | no_name | same_name | name_taken

// Returns the new name, which is what was typed with its spaces tidied and any byte-order mark
// dropped. It keeps its other unseen characters, though a change to those alone is refused.
pub fn Desk.rename_supplier(edit self, supplier: Str, typed: Str) -> ignorable Text {
  claim if fails { identical(self, old self) } else { result == names.as_saved(typed) }

  // It's refused just if the supplier is gone, or the name is blank, no change or someone else's.
  claim succeeds
    == ((old self).has_supplier(supplier)
      and not names.is_blank(names.as_saved(typed))
      and names.as_shown(names.as_saved(typed)) != names.as_shown(supplier)
      and every other: Text {
        other == supplier
          or not (old self).has_supplier(other)
          or not names.are_same(other, names.as_saved(typed))
      })

  // Each offer keeps its place, its answers, its verdict and its note.
  claim identical(self, Desk { ..old self, offers: @offers, lessons: @lessons })
  claim if succeeds {
    @offers.size == old @offers.size and every at, was in old @offers {
      @offers[at] == if was.supplier == supplier { Offer { ..was, supplier: result } } else { was }
    }
  }

  // The lessons go with it, and nothing is left under the old name.
  claim if succeeds {
    identical(@taught(result), (old self).taught(supplier)) and not @has_supplier(supplier)
  }

  // No other supplier gains or loses a lesson.
  claim every other: Text {
    if other != supplier and (old self).has_supplier(other) {
      identical(@taught(other), (old self).taught(other))
    }
  }

  (name, known) = (names.as_saved(typed), @suppliers())
  if not known.has(supplier) { fail RenameProblem.gone }
  if names.is_blank(name) { fail RenameProblem.no_name }

  // If two suppliers were merged, each one's lessons would change how the other's text is read.
  if known.any(other => other != supplier and names.are_same(other, name)) {
    fail RenameProblem.name_taken
  }

  if names.as_shown(name) == names.as_shown(supplier) { fail RenameProblem.same_name }
  for edit offer in @offers {
    if offer.supplier == supplier { offer.supplier = name }
  }

  @lessons = refiled(@lessons, supplier, name)
  name
}

// The lessons keep their order, which Abbreviations goes by. Any that were under `to` are dropped.
fn refiled(lessons: Map<Text, Glossary>, from: Str, to: Str) -> Map<Text, Glossary> {
  proved require from != to
  claim identical(result.get(to), lessons.get(from)) and not result.has(from)
  claim every other: Text {
    other == from or other == to or identical(result.get(other), lessons.get(other))
  }

  var moved = Map<Text, Glossary>()
  for supplier, taught in lessons {
    invariant if _rest.has(from) {
      not moved.has(to)
    } else {
      identical(moved.get(to), lessons.get(from))
    }

    invariant every other: Text {
      other == from
        or other == to
        or if _rest.has(other) {
          not moved.has(other)
        } else {
          identical(moved.get(other), lessons.get(other))
        }
    }

    if supplier == from { moved[to] = taught } else if supplier != to { moved[supplier] = taught }
  }

  moved
}

pub fn Desk.hotels(self) -> List<Text> {
  names.distinct(@rooms.map(room => room.hotel) + @offers.map(offer => offer.hotel))
}

// A room as it's typed. If it's already in the catalog, it keeps its hotel, and `was` is the room
// that the agent was shown.
pub data RoomDraft { was: Room? = none, hotel: Text, name: Text = "", promises: Terms = [] }
pub type RoomProblem = no_hotel | no_name | name_taken | no_promises | gone | changed

// If two of a hotel's rooms shared a name, a row for one could be taken to promise the other.
spec fn have_own_names(rooms: [Room]) -> Bool {
  every a in rooms {
    every b in rooms {
      a.id == b.id or a.hotel != b.hotel or not names.are_same(a.name, b.name)
    }
  }
}

pub fn Desk.save_room(edit self, draft: RoomDraft) {
  // No room is written over but the one that the agent was shown, just as they saw it.
  claim every room in old @rooms { @rooms.has(room) or room == draft.was }

  var hotels = names.Spellings(@hotels())
  (hotel, name) = (draft.was?.hotel else hotels.settle(draft.hotel), names.as_saved(draft.name))
  if draft.was is none and names.is_blank(hotel) { fail RoomProblem.no_hotel }
  if names.is_blank(name) { fail RoomProblem.no_name }
  if draft.promises.is_empty() { fail RoomProblem.no_promises }

  // The mapping table knows a room by its hotel and its name.
  others = @rooms.filter(room => room.hotel == hotel and room.id != draft.was?.id)
  if others.any(room => names.are_same(room.name, name)) { fail RoomProblem.name_taken }

  if draft.was is some(seen) {
    at = find_room(@rooms, seen)
    @rooms[at] = Room { ..@rooms[at], name, promises: draft.promises }
  } else {
    @add_room(hotel, name, draft.promises)
  }
}

pub fn Desk.remove_room(edit self, seen: Room) {
  claim every room in old @rooms { @rooms.has(room) or room == seen }
  claim if succeeds { not @rooms.has(seen) }

  _ = find_room(@rooms, seen)
  @rooms.retain(room => room != seen)
}

// Another tab may have changed a room since it was shown, or started over and used its id again.
fn find_room(rooms: [Room], seen: Room) -> Size {
  if rooms.find_where(room => room == seen) is some(at) { return at }
  is_there = rooms.any(room => room.id == seen.id and room.hotel == seen.hotel)
  fail if is_there { RoomProblem.changed } else { RoomProblem.gone }
}

pub fn Desk.taught(self, supplier: Str) -> Glossary { @lessons.get(supplier) else Glossary() }

// Every description is read through here.
pub fn Desk.read(self, supplier: Str, text: Str) -> List<Piece> {
  claim result == reading.read(text, @lessons.get(supplier) else Glossary())

  reading.read(text, @taught(supplier))
}

pub fn Desk.facts(self, offer: Offer) -> Facts {
  // An offer is read with its own supplier's lessons, and with nobody else's.
  spec own_lessons = @lessons.get(offer.supplier) else Glossary()
  claim result == facts_of(reading.read(offer.text, own_lessons), offer.answers)

  facts_of(@read(offer.supplier, offer.text), offer.answers)
}

pub fn Desk.teach(edit self, supplier: Str, phrase: Str, meaning: Terms) {
  // The third rule. No other supplier's text, present or future, is read any differently.
  claim every other: Text, text: Text {
    other == supplier or @read(other, text) == (old self).read(other, text)
  }

  claim every other: Text {
    other == supplier or identical(@lessons.get(other), (old @lessons).get(other))
  }

  claim @taught(supplier).get(phrase) == meaning
  claim identical(self, Desk { ..old self, lessons: @lessons })

  @lessons.get_or_insert(supplier, Glossary())[phrase] = meaning
}

pub fn Desk.forget(edit self, supplier: Str, phrase: Str) {
  claim every other: Text, text: Text {
    other == supplier or @read(other, text) == (old self).read(other, text)
  }

  claim every other: Text {
    other == supplier or identical(@lessons.get(other), (old @lessons).get(other))
  }

  claim not @taught(supplier).has(phrase)
  claim identical(self, Desk { ..old self, lessons: @lessons })

  if edit @lessons.get(supplier) is some(taught) { taught.retain((known, _) => known != phrase) }
}

// An agent may always doubt an offer, but can only map it as the facts allow.
pub fn may_mark(verdict: Verdict, found: Verdict) -> Bool {
  not verdict.is_mapping or verdict == found
}

// `gone` means that the offer or the room has been removed, as it may be in another tab.
pub type Refusal = gone | unsupported

pub fn Desk.mark(edit self, offer_id: Int, room_id: Int, verdict: Verdict, note: Str = "") {
  claim if fails { identical(self, old self) }
  claim identical(self, Desk { ..old self, offers: @offers }) and @offers.size == old @offers.size

  // The verdict goes to that offer alone, about that room, and nothing else about the offer
  // changes.
  claim every at, was in old @offers {
    @offers[at] == was
      or (was.id == offer_id and @offers[at] == Offer { ..was, decision: @offers[at].decision })
  }

  claim if succeeds {
    any offer in @offers {
      offer.id == offer_id
        and offer.decision is some(given)
        and given.verdict == verdict
        and given.room_id == room_id
        and given.note == note
    }
  }

  // It's refused just if the offer or the room is gone, or the facts don't support it.
  claim if (old self).has_sound_ids() {
    succeeds == any offer in old @offers {
      offer.id == offer_id and any room in old @rooms {
        room.id == room_id
          and room.hotel == offer.hotel
          and (not verdict.is_mapping
            or verdict == compare.judge((old self).facts(offer), room.promises))
      }
    }
  }

  at = @offers.find_where(offer => offer.id == offer_id) else fail Refusal.gone
  facts = @facts(@offers[at])
  rooms = @rooms.filter(room => room.hotel == @offers[at].hotel)
  chosen = rooms.first_where(room => room.id == room_id) else fail Refusal.gone
  found = compare.judge(facts, chosen.promises)
  if not may_mark(verdict, found) { fail Refusal.unsupported }

  fitting = rooms.filter(room => compare.judge(facts, room.promises).is_mapping)
  fitting_ids = fitting.map(room => room.id)
  @offers[at].decision = Decision { verdict, room_id, note, found, fitting_ids }
}

pub fn Desk.unmark(edit self, offer_id: Int) {
  for edit offer in @offers {
    if offer.id == offer_id { offer.decision = none }
  }
}

// Records what the supplier said when they were asked about one offer.
pub fn Desk.answer(edit self, offer_id: Int, term: Term) {
  claim @offers.size == old @offers.size and every at, was in old @offers {
    if was.id == offer_id {
      is_same_offer(@offers[at], was)
        and @offers[at].answers.has(term)
        and every other in @offers[at].answers { other == term or was.answers.has(other) }
    } else {
      @offers[at] == was
    }
  }

  for edit offer in @offers {
    if offer.id == offer_id { offer.answers = terms.with_term(offer.answers, term) }
  }
}

pub fn Desk.drop_answer(edit self, offer_id: Int, aspect: Aspect) {
  for edit offer in @offers {
    if offer.id == offer_id { offer.answers = terms.without(offer.answers, aspect) }
  }
}
