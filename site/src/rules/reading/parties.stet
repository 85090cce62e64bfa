// Reads a party from its numbers, as in 2AD, 2A+1C or MAX 2 ADULTS AND 1 CHILD.
import ../for_proofs/parties_spec
import ../terms { Term }
import ./tokens { Token }

// As in the last of those.
pub const max_words = 6

// A number, and what it counts. That ends the word before the one at `to`.
data Count { number: Int, noun: [u8], to: Size }

// Returns none unless the words are a party, with nothing left over.
pub fn party_in(words: [Token]) -> Term? {
  claim every party: Term { (result == party) == parties_spec.is_party(words, party) }

  start = if words.first()?.word == "MAX" { 1 } else { 0 }
  adults = try count(words, start, (try words.get(start)).word.bytes)
  if adults.to == words.size and means_adults(adults.noun) { return party_of(adults.number, 0) }

  // In 2AD1CH, the children begin in the adults' own word.
  noun_end = adults.noun.find_where(c => c.is_digit()) else adults.noun.size
  (noun, tail) = (adults.noun[..noun_end], adults.noun[noun_end..])
  if not (means_adults(noun) or noun == "A") { return none }
  children = try if tail.is_empty() {
    count_joined_on(words, adults.to)
  } else {
    count(words, adults.to - 1, tail)
  }

  if children.to != words.size or not means_children(children.noun) { return none }
  party_of(adults.number, children.number)
}

fn means_adults(noun: [u8]) -> Bool { noun is "AD" | "ADT" | "ADULT" | "ADULTS" }

fn means_children(noun: [u8]) -> Bool { noun is "C" | "CH" | "CHD" | "CHILD" | "CHILDREN" }

// There's none for a number that's out of range.
fn party_of(adults: Int, children: Int) -> Term? {
  claim every term: Term {
    (result == term)
      == (term.aspect == :guests and term.adults == adults and term.children == children)
  }

  Term.all.first_where(
    term => term.aspect == :guests and term.adults == adults and term.children == children
  )
}

// The count that `written` begins, which is the word at `at` or the end of it.
fn count(words: [Token], at: Size, written: [u8]) -> Count? {
  require at < words.size
  claim if result is some(found) {
    parties_spec.is_count(words, at, written, found.number, found.noun, found.to)
  }

  claim every number: Int, noun: List<u8>, to: Int {
    if parties_spec.is_count(words, at, written, number, noun, to) {
      result is some(found) and found.number == number and found.noun == noun and found.to == to
    }
  }

  digit = try written.first()
  if not digit.is_digit() { return none }
  number = Int(digit - '0')
  if written.size > 1 { return Count { number, noun: written[1..], to: at + 1 } }

  next = try words.get(at + 1)
  if not (next.gap == "-" or next.gap.chars.all(is_space)) { return none }
  Count { number, noun: next.word.bytes, to: at + 2 }
}

// The count that begins at `at`, or after an AND there, if only the right marks come before it.
fn count_joined_on(words: [Token], at: Size) -> Count? {
  start = if words.get(at)?.word == "AND" { at + 1 } else { at }
  first = try words.get(start)
  if not (joins(words[at].gap) and joins(first.gap)) { return none }
  count(words, start, first.word.bytes)
}

fn joins(gap: Str) -> Bool { gap.chars.all(c => is_space(c) or c is '+' | ',') }

fn is_space(c: Char) -> Bool { c.is_space() or c == '\u{a0}' }
