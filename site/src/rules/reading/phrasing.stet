// Which words of a description belong together, going by the marks between them.
import unicode
import ../for_proofs/phrasing_spec
import ../glossary
import ./pieces { Piece }
import ./reading
import ./tokens { Token }

// How far the word at `at` stands from the one before it. A space or a hyphen is 0, a comma, a
// semicolon or a bar is 2, and any other mark is 1. Each end of the description is further still.
fn distance(tokens: [Token], at: Int) -> Int {
  claim result == phrasing_spec.apart(tokens, at)

  if at <= 0 or at >= tokens.size { return 3 }
  gap = tokens[at].gap
  if gap is " " | "-" | "_" or unicode.trim(gap) == "" { return 0 }
  if gap.trim() == "." and tokens[at - 1].word is "EXCL" | "INCL" { return 0 }
  if gap.bytes.any(c => c is ',' | ';' | '|') { 2 } else { 1 }
}

pub fn is_number(word: Str) -> Bool {
  claim result == phrasing_spec.is_number(word)

  word != "" and word.bytes.all(c => c.is_digit())
}

// Whether what a word means depends on which of its neighbors it goes with.
pub fn leans_on_neighbor(word: Str) -> Bool {
  is_number(word) or glossary.is_denial(word) or glossary.is_caveat(word)
}

fn only_qualify(tokens: [Token], from: Size, to: Size) -> Bool {
  require from <= to <= tokens.size
  claim result == phrasing_spec.only_qualify(tokens, from, to)

  glossary.only_qualify(tokens[from..to].map(token => token.word[..]))
}

// Whether the words `from..to` may be read as one phrase. A mark may part a phrase's words, as in
// PETS: NO, but not if what it cuts off belongs with the words outside.
pub fn holds_together(tokens: [Token], from: Int, to: Int) -> Bool {
  claim result == phrasing_spec.is_one_phrase(tokens, from, to)
  claim if 0 <= from and to <= tokens.size and every at in from + 1..to { tokens[at].gap == " " } {
    result
  }

  0 <= from and to <= tokens.size and not is_cut(tokens, from, to)
}

fn is_cut(tokens: [Token], from: Size, to: Int) -> Bool {
  require to <= tokens.size
  claim result == any at in from + 1..to { phrasing_spec.parts(tokens, from, at, to) }

  for at in from + 1..to {
    inside = distance(tokens, at)
    if inside == 0 { continue }

    // In "2. DBL", the number counts lines or guests, and not beds.
    if at == from + 1 and is_number(tokens[from].word) and not may_follow_number(tokens, at) {
      return true
    }

    // In "SEA VIEW: NO, BALCONY" the NO is about the view, and in "PETS, NO SEA VIEW" it is too.
    if inside >= distance(tokens, from) and only_qualify(tokens, from, at) { return true }
    if inside > distance(tokens, to) and only_qualify(tokens, at, to) { return true }
  }

  false
}

// A run in doubt may take in the number before it, as in 101/SV/BB ON REQUEST or "2: No balcony",
// so a lesson has to be able to. One for "2. On request: cot" has nothing else to begin with.
fn may_follow_number(tokens: [Token], at: Size) -> Bool {
  require 0 < at < tokens.size

  is_number(tokens[at].word)
    or reading.is_joined_on(tokens, at)
    or may_answer(tokens[at])
    or leads_into_list(tokens, at, at + 1)
}

// Whether a word in one of two neighboring pieces may be about the other.
pub fn are_tangled(tokens: [Token], left: Piece, right: Piece) -> Bool {
  require left.from < left.to and left.to == right.from and right.from < right.to <= tokens.size
  claim result == phrasing_spec.are_tangled(tokens, left, right)

  if is_taught_alone(tokens, left) or is_taught_alone(tokens, right) { return true }
  if right.source != :unread and may_answer(tokens[right.from]) { return true }
  if reaches_back(tokens, right) or leads_into_list(tokens, left.from, left.to) { return true }
  left.source == :taught and (leads_on(tokens, left.to) or frees_a_promise(tokens, left, right))
}

// The page refuses a lesson for NOT GUARANTEED alone, but saved work may have one.
fn is_taught_alone(tokens: [Token], piece: Piece) -> Bool {
  piece.source == :taught and only_qualify(tokens, piece.from, piece.to)
}

// In SEA VIEW: NO BALCONY: YES, the NO of NO BALCONY is an answer about the view.
fn may_answer(token: Token) -> Bool {
  claim result == phrasing_spec.answers_no(token)

  token.word == "NO" and token.gap.has(':') and not is_empty_answer(token.gap)
}

// In SEA VIEW AND BALCONY ON REQUEST, the view may be on request too.
fn reaches_back(tokens: [Token], piece: Piece) -> Bool {
  claim result == phrasing_spec.reaches_back(tokens, piece.from, piece.to)

  if not (0 < piece.from < piece.to <= tokens.size) { return false }
  after_first = tokens[piece.from + 1..piece.to]
  (after_first.any(token => glossary.is_caveat(token.word)) or after_first.last()?.word == "NO")
    and reading.is_joined_on(tokens, piece.from)
}

// In BALCONY. ON REQUEST: SEA VIEW, the caveat may be about either. It may be several pieces, as ON
// REQUEST is until it's taught, and then each of them leads into what follows.
fn leads_into_list(tokens: [Token], from: Size, to: Size) -> Bool {
  require from < to
  claim result == phrasing_spec.leads_into_list(tokens, from, to)

  for at in to..tokens.size {
    if has_caveat_colon(tokens, from, at) { return true }
    is_same_caveat = distance(tokens, at) == 0
      and glossary.is_listed(tokens[at - 1].word)
      and glossary.is_listed(tokens[at].word)
    if not is_same_caveat { return false }
  }

  false
}

// Whether the words `from..to` end in a caveat, and a colon stands between that and the next word.
pub fn has_caveat_colon(tokens: [Token], from: Size, to: Size) -> Bool {
  require from < to < tokens.size
  claim result == phrasing_spec.has_caveat_colon(tokens, from, to)

  if not tokens[to].gap.has(':') { return false }
  if to > from + 1 and tokens[to - 1].word == "NO" { return true }
  for at in reverse from..to {
    word = tokens[at].word
    if glossary.is_caveat(word) { return true }
    is_not_included = word is "INCL" | "INCLUDED" and at > 0 and tokens[at - 1].word == "NOT"
    if not (is_not_included or glossary.is_companion(word)) { return false }
  }

  false
}

// In PETS NO SV, nothing shows whether the NO is about the pets or the view.
fn leads_on(tokens: [Token], at: Int) -> Bool {
  if distance(tokens, at) != 0 { return false }
  word = tokens[at - 1].word
  if word == "O" { return at > 1 and tokens[at - 2].word == "W" }
  word == "OR" or glossary.is_denial(word)
}

// A lesson for EN would leave EN SUITE a suite. One that speaks of the same aspect does no such
// harm, since the two terms then conflict.
fn frees_a_promise(tokens: [Token], left: Piece, right: Piece) -> Bool {
  require 0 < left.to < right.to <= tokens.size
  claim result == phrasing_spec.splits_a_phrase(tokens, left, right)

  phrase = tokens[left.to - 1..right.to].map(token => token.word[..]).join(" ")
  whole = glossary.standard.get(phrase) else return false
  holds_together(tokens, left.to - 1, right.to)
    and right.terms.any(
      term => not whole.any(meant => meant.keeps(term))
        and not left.terms.any(taught => taught.aspect == term.aspect and taught != term)
    )
}

// Whether the marks between two words have a colon, and then a dash or the end of the remark.
pub fn is_empty_answer(marks: Str) -> Bool {
  claim result == phrasing_spec.is_empty_answer(marks)

  chars = marks.chars.list()
  colon = chars.find(':') else return false
  chars[colon..].any(c => c is '-' | '–' | '—' | ',' | ';' | '|')
}

// Whether one comes after any of a piece's words. `end` has the marks after the description's last.
pub fn has_empty_answer(tokens: [Token], end: Str, piece: Piece) -> Bool {
  require piece.from < piece.to <= tokens.size
  claim result == phrasing_spec.has_empty_answer(tokens, end, piece)

  tokens[piece.from + 1..min(piece.to + 1, tokens.size)].any(token => is_empty_answer(token.gap))
    or (piece.to == tokens.size and end.has(':'))
}

// Whether the colon after `right` is `left`'s too, as in BREAKFAST INCLUDED: and in SV/GV:.
pub fn are_one_label(tokens: [Token], left: Piece, right: Piece) -> Bool {
  require right.from < tokens.size
  claim result == phrasing_spec.are_one_label(tokens, left, right)

  if glossary.only_completes(right.phrase) { return distance(tokens, right.from) == 0 }
  tokens[right.from].gap.has('/')
    and left.terms.any(term => right.terms.any(other => other.aspect == term.aspect))
}
