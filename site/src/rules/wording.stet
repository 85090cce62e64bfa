// Puts what the page finds into sentences.
import ./compare { Outcome }
import ./desk { Room }
import ./facts { Facts }
import ./reading/qualifiers
import ./reading/tokens { words_of }
import ./review { Candidate, Status }
import ./terms { Aspect, Term, Terms }

// Such as "a, b and c".
pub fn in_a_row(items: [Text]) -> Text {
  claim every item in items { result.contains(item) }

  last = items.last() else return ""
  if items.size == 1 { last } else { "{items[..items.size - 1].join(", ")} and {last}" }
}

pub fn meaning(terms: [Term]) -> Text {
  if terms.is_empty() { return "Promises nothing" }
  terms.map(term => Text(term.label)).join(" + ")
}

pub fn offered(facts: Facts, aspect: Aspect) -> Text {
  match compare.stated(facts, aspect) {
    :nothing => "Not stated"
    :in_doubt(_) => "Not settled"
    :one(term) => term.label
    :conflict(first, second) => "{first.label} or {second.label.lower_ascii()}?"
  }
}

// What the offer is held to, and where that came from if the room doesn't list it.
pub fn promised(facts: Facts, promises: Terms, aspect: Aspect) -> Text {
  promise = compare.promise_for(facts, promises, aspect) else return "No promise"
  if promises.has(promise) { return promise.label }
  has_beds = terms.term_for(promises, :beds) is not none
  "{promise.label}, {if has_beds { "going by its beds" } else { "as it promises no beds" }}"
}

// The aspects that come out in a certain way when the offer is compared with the room.
fn aspects_where(facts: Facts, room: Room, test: fn(Outcome) -> Bool) -> List<Aspect> {
  Aspect.all.filter(aspect => test(compare.outcome(facts, room.promises, aspect)))
}

// What the offer has beyond the room's promises.
pub fn upgrades(facts: Facts, room: Room) -> List<Text> {
  // The guest is only told of what the offer states, and doesn't contradict.
  claim every upgrade in result {
    any term in facts.terms {
      upgrade
          == (if term.aspect == :guests {
            "room for {term.label}"
          } else {
            term.label.lower_ascii()
          })
        and not compare.is_promised(term, room.promises)
        and every other in facts.terms { other.aspect != term.aspect or other == term }
    }
  }

  claim if compare.judge(facts, room.promises) == :better { not result.is_empty() }

  aspects_where(facts, room, outcome => outcome == :upgrade)
    .filter_map(aspect => terms.term_for(facts.terms, aspect))
    .map(in_a_sentence)
}

// A term as something that a guest gets, or that an offer lacks.
fn in_a_sentence(term: Term) -> Text {
  if term.aspect == :guests { "room for {term.label}" } else { term.label.lower_ascii() }
}

// Why the page finds what it does.
pub fn reason(facts: Facts, candidate: Candidate) -> Text {
  room = candidate.room
  match candidate.found {
    :equal => "The offer keeps every promise, and adds nothing."
    :better => "The offer keeps every promise, and adds: {upgrades(facts, room).join(", ")}."
    :different => "The room promises what the offer lacks: {lacks(facts, room).join(", ")}."
    :unclear => doubts(facts, room).join(" ")
  }
}

fn lacks(facts: Facts, room: Room) -> List<Text> {
  aspects_where(facts, room, outcome => outcome == :lacking)
    .filter_map(aspect => compare.promise_for(facts, room.promises, aspect))
    .map(in_a_sentence)
}

fn doubts(facts: Facts, room: Room) -> List<Text> {
  var sentences = facts.runs.map(doubt_about)
  words = facts.unknown_words
  if not words.is_empty() {
    verb = if words.size == 1 { "isn't" } else { "aren't" }
    sentences.push("{in_a_row(words)} {verb} understood yet.")
  }

  open = aspects_where(facts, room, outcome => outcome.is_open())
  if not open.is_empty() {
    names = open.map(aspect => aspect.label.lower_ascii())
    sentences.push("The offer doesn't settle the {in_a_row(names)}.")
  }

  sentences
}

fn doubt_about(run: Str) -> Text {
  has_negation = words_of(run).any(word => qualifiers.is_negation(word))
  doubt = if has_negation { "how far the denial reaches" } else { "which words go together" }
  "It isn't clear {doubt} in “{run}”."
}

pub fn standing(status: Status) -> Text {
  match status {
    :open => "This offer has no verdict yet."
    :reopened(verdict) if verdict.is_mapping =>
      "It was marked {verdict.name}, but that no longer holds, so the mapping is withdrawn."
    :reopened(verdict) => "It was marked {verdict.name}, but more is known now."
    :settled(:equal, room) => "It's sold as {room.name}."
    :settled(:better, room) => "It's sold as {room.name}, as an upgrade, and never the other way."
    :settled(:different, room) => "It isn't {room.name}, and isn't mapped."
    :settled(:unclear, room) => "It isn't mapped until the supplier says whether it's {room.name}."
  }
}
