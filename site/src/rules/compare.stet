// Decides whether an offer can be sold as a catalog room.
import json { Json }
import ./facts { Awaited, Facts, facts_of }
import ./for_proofs/parties_spec
import ./for_proofs/terms_spec
import ./reading/pieces { Piece }
import ./terms { Aspect, Term, Terms }

pub table Verdict | label: Str  | is_mapping: Bool {
  equal           | "Equal"     | true
  better          | "Better"    | true
  different       | "Different" | false
  unclear         | "Unclear"   | false
}

pub Verdict is Json

// What an offer says about one aspect.
pub type Stated = nothing | in_doubt(Awaited) | one(Term) | conflict(Term, Term)

pub fn stated(facts: Facts, aspect: Aspect) -> Stated {
  claim if result is :one(term) {
    term.aspect == aspect
      and terms.term_for(facts.terms, aspect) == term
      and every other in facts.terms { other.aspect != aspect or other == term }
  }

  if facts.awaited(aspect) is some(awaited) { return :in_doubt(awaited) }
  first = facts.terms.first_where(term => term.aspect == aspect) else return :nothing
  other = facts.terms.first_where(term => term.aspect == aspect and term != first)
  if other is some(second) { :conflict(first, second) } else { :one(first) }
}

// How an offer measures up to a room in one aspect, and what would settle that if it's unclear. The
// distance says how unlike it makes them.
pub table Outcome | label: Str     | awaits: Awaited? | distance: Int {
  same            | "Same"         | none             | 0
  not_promised    | "Not promised" | none             | 0
  upgrade         | "Upgrade"      | none             | 2
  too_loose       | "Too loose"    | :answer          | 2
  conflict        | "Says both"    | :answer          | 3
  unstated        | "Unstated"     | :answer          | 3
  awaits_answer   | "In doubt"     | :answer          | 3
  awaits_lesson   | "In doubt"     | :lesson          | 3
  lacking         | "Lacking"      | none             | 5
}

// Whether it's a question for the supplier, whose answer can be recorded.
pub fn Outcome.is_open(self) -> Bool { @awaits == :answer }

// What the offer is held to in one aspect. A room that names no party goes by its beds, but only
// beside an offer that speaks of guests.
pub fn promise_for(facts: Facts, promises: Terms, aspect: Aspect) -> Term? {
  claim if result is some(promise) { promise.aspect == aspect and is_promised(promise, promises) }

  if terms.term_for(promises, aspect) is some(named) { return named }
  if aspect != :guests or stated(facts, aspect) == :nothing { return none }
  terms.party_by_beds(promises)
}

pub fn outcome(facts: Facts, promises: Terms, aspect: Aspect) -> Outcome {
  claim if result == :upgrade {
    stated(facts, aspect) is :one(term) and term.rank > 0 and not is_promised(term, promises)
  }

  match (stated(facts, aspect), promise_for(facts, promises, aspect)) {
    (:in_doubt(:answer), _) => :awaits_answer
    (:in_doubt(:lesson), _) => :awaits_lesson
    (:one(term), none) if term.rank > 0 => :upgrade
    (_, none) => :not_promised
    (:nothing, some(_)) => :unstated
    (:conflict(_, _), some(_)) => :conflict
    (:one(term), some(promise)) if term == promise => :same
    (:one(term), some(promise)) if term.keeps(promise) => :upgrade
    (:one(term), some(promise)) if term.leaves_open(promise) => :too_loose
    (:one(_), some(_)) => :lacking
  }
}

// The first rule. Every word of the offer is understood, nothing is in doubt, and for each
// of the room's promises the offer states one thing, which is that or better. If the room names no
// party and the offer does, it names just one, with an adult's place for each that the room's beds
// are for.
pub spec fn is_safe_to_sell(facts: Facts, promises: [Term]) -> Bool {
  facts.unknown_words.is_empty()
    and facts.runs.is_empty()
    and facts.doubts.is_empty()
    and (every promise in promises {
      any term in facts.terms {
        term.keeps(promise)
          and every other in facts.terms { other.aspect != promise.aspect or other == term }
      }
    })
    and (names_party(promises) or every term in facts.terms {
      term.aspect != :guests
        or (term.adults >= terms_spec.adults_by_beds(promises)
          and every other in facts.terms { other.aspect != :guests or other == term })
    })
}

spec fn names_party(promises: [Term]) -> Bool {
  any promise in promises { promise.aspect == :guests }
}

// The room lists the term, or else it names no party and its beds are for just this one.
pub spec fn is_promised(term: Term, promises: [Term]) -> Bool {
  promises.has(term)
    or (not names_party(promises)
      and term.adults == terms_spec.adults_by_beds(promises)
      and term.children == 0)
}

// The offer has something that's worth having, and that the room doesn't promise.
pub spec fn has_more(facts: Facts, promises: [Term]) -> Bool {
  any term in facts.terms {
    term.rank > 0
      and not is_promised(term, promises)
      and every other in facts.terms { other.aspect != term.aspect or other == term }
  }
}

pub fn judge(facts: Facts, promises: Terms) -> Verdict {
  claim result.is_mapping == is_safe_to_sell(facts, promises)
  claim if result.is_mapping { (result == :better) == has_more(facts, promises) }

  if Aspect.all.any(aspect => outcome(facts, promises, aspect) == :lacking) { return :different }
  if Aspect.all.any(aspect => outcome(facts, promises, aspect).is_open()) { return :unclear }

  // An unread word could take back any of the promises, as the NO of "NO SV" does.
  if not facts.are_all_read() { return :unclear }

  has_upgrade = Aspect.all.any(aspect => outcome(facts, promises, aspect) == :upgrade)
  if has_upgrade { :better } else { :equal }
}

// Whatever the room lets a guest count on, the offer that's sold as it does too.
pub proof fn no_guest_is_let_down(facts: Facts, promises: Terms, wish: terms_spec.Wish) {
  claim if judge(facts, promises).is_mapping
      and promises.any(term => terms_spec.grants(term, wish)) {
    facts.terms.any(term => terms_spec.grants(term, wish))
  }

  // Each promise is kept by one of the offer's terms, and that one grants as much.
  prove every promise in promises {
    every term in facts.terms {
      if term.keeps(promise) and terms_spec.grants(promise, wish) { terms_spec.grants(term, wish) }
    }
  } by {
    terms_spec.no_guest_loses(term, promise, wish)
  }
}

// An offer for a party is never sold as a room for more adults, or for more guests in all.
pub proof fn no_party_is_too_small(facts: Facts, promises: Terms, party: Term) {
  require facts.terms.has(party) and party.aspect == :guests
  require judge(facts, promises).is_mapping

  claim every promise in promises {
    party.adults >= promise.adults
      and party.adults + party.children >= promise.adults + promise.children
  }

  claim names_party(promises) or party.adults >= terms_spec.adults_by_beds(promises)
}

// Whatever has been answered since, an offer that was described as a single is only sold as a room
// for two or more if its supplier has named a party that large.
pub proof fn no_single_is_sold_to_two(pieces: [Piece], answers: Terms, promises: Terms) {
  require any piece in pieces { piece.role == :statement and piece.terms.has(:single) }

  spec facts = facts_of(pieces, answers)
  spec is_for_two = (any promise in promises { promise.adults >= 2 })
    or (not names_party(promises) and terms_spec.adults_by_beds(promises) >= 2)
  claim if is_for_two and judge(facts, promises).is_mapping {
    any party in facts.terms { party.adults >= 2 }
  }

  // With no party named, the offer needs another bed than its single, and is then in doubt.
  if is_for_two
      and is_safe_to_sell(facts, promises)
      and every term in facts.terms { term.aspect != :guests } {
    prove not names_party(promises)
    prove any bed in facts.terms { bed.aspect == :beds and bed != :single }
    prove not answers.has(:single)
    prove every term in facts.terms { parties_spec.says(pieces, answers, term) }
    prove every party: Term {
      party.aspect != :guests or not parties_spec.says(pieces, answers, party)
    }

    prove parties_spec.is_in_doubt(pieces, answers)
  }
}

// The second rule. If one room is sold as another as an upgrade, the other is never sold as it.
pub proof fn no_upgrade_runs_backward(a: Facts, b: Facts) {
  require terms.has_one_each(a.terms) and terms.has_one_each(b.terms)
  claim if judge(a, b.terms) == :better { not judge(b, a.terms).is_mapping }

  // If each is sold as the other, they have the same terms, so neither has more.
  if is_safe_to_sell(a, b.terms) and is_safe_to_sell(b, a.terms) {
    prove every term in a.terms { b.terms.has(term) } by {
      prove every other in b.terms {
        if other.keeps(term) { other == term }
      } by {
        prove other.aspect == term.aspect
        prove term.keeps(other)
        terms.upgrades_go_one_way(term, other, term)
      }
    }

    prove not has_more(a, b.terms)
  }
}

// What a run in doubt speaks of is never shown as settled, for better or worse, until the supplier
// has answered for it. Every row and picture goes by `stated` and `outcome`.
pub proof fn no_doubt_looks_settled(pieces: [Piece], answers: Terms, promises: Terms, term: Term) {
  require any piece in pieces { piece.source == :run_in_doubt and piece.terms.has(term) }
  require every answer in answers { answer.aspect != term.aspect }

  spec facts = facts_of(pieces, answers)
  claim stated(facts, term.aspect) is :in_doubt(_)
  claim outcome(facts, promises, term.aspect)
    == if term.aspect == :guests and parties_spec.is_in_doubt(pieces, answers) {
      :awaits_answer
    } else {
      :awaits_lesson
    }
}

// An offer whose guests are in doubt is never mapped, and its row says so, beside any room.
pub proof fn no_doubtful_party_is_mapped(pieces: [Piece], answers: Terms, promises: Terms) {
  spec facts = facts_of(pieces, answers)
  claim if stated(facts, :guests) is :in_doubt(_) {
    not judge(facts, promises).is_mapping and outcome(facts, promises, :guests).label == "In doubt"
  }

  // It's a question for the supplier, unless only a run in doubt speaks of them.
  claim if parties_spec.is_in_doubt(pieces, answers) {
    stated(facts, :guests) is :in_doubt(_) and outcome(facts, promises, :guests).is_open()
  }
}

// How unlike a room an offer is. It's 0 if they're equal. A run in doubt counts as it's written,
// since that's still the best guide to which room is meant.
pub fn distance(facts: Facts, promises: Terms) -> Int {
  as_written = Facts { terms: facts.terms }
  Aspect.all.sum(aspect => distance_in(as_written, promises, aspect))
}

fn distance_in(facts: Facts, promises: Terms, aspect: Aspect) -> Int {
  aspect.weight * outcome(facts, promises, aspect).distance + ranks_above(facts, promises, aspect)
}

// A large upgrade gives more away than a small one, so it's further off.
fn ranks_above(facts: Facts, promises: Terms, aspect: Aspect) -> Int {
  promise = promise_for(facts, promises, aspect) else return 0
  :one(term) = stated(facts, aspect) else return 0
  if term.keeps(promise) { term.rank - promise.rank } else { 0 }
}

// Of two rooms that differ only in their guests, one with the offer's own party is nearer than one
// without.
pub proof fn own_party_is_nearest(facts: Facts, own: Terms, other: Terms, party: Term) {
  require stated(Facts { terms: facts.terms }, :guests) == :one(party)
  require every aspect: Aspect {
    aspect == :guests or terms.term_for(own, aspect) == terms.term_for(other, aspect)
  }

  require is_promised(party, own) and not is_promised(party, other)
  claim distance(facts, own) < distance(facts, other)

  spec as_written = Facts { terms: facts.terms }
  prove every aspect: Aspect {
    aspect == :guests
      or distance_in(as_written, own, aspect) == distance_in(as_written, other, aspect)
  }

  prove promise_for(as_written, other, :guests) != party
  prove distance_in(as_written, own, :guests) == 0
  prove ranks_above(as_written, other, :guests) >= 0
  prove distance_in(as_written, other, :guests) > 0
}
