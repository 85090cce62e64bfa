// What the marks between a description's words mean. The reader's steps ask here, and don't look at
// a mark themselves. Only a party has its own rules, in parties.stet.
import unicode
import ../for_proofs/phrasing_spec
import ../for_proofs/reading_spec
import ../glossary
import ./pieces { Piece, Role }
import ./qualifiers
import ./tokens { Token, last_marks, tokens_of, words_of }

// How far the word at `at` stands from the one before it. A space or a hyphen is 0, a comma, a
// semicolon or a bar is 2, and any other mark is 1. Each end of the description is further still.
pub fn distance(tokens: [Token], at: Int) -> Int {
  claim result == phrasing_spec.apart(tokens, at)

  if at <= 0 or at >= tokens.size { return 3 }
  gap = tokens[at].gap
  if gap is " " | "-" | "_" or unicode.trim(gap) == "" { return 0 }
  if gap.trim() == "." and tokens[at - 1].word is "EXCL" | "INCL" { return 0 }
  if gap.bytes.any(c => c is ',' | ';' | '|') { 2 } else { 1 }
}

pub fn is_joined_on(tokens: [Token], at: Size) -> Bool {
  require 0 < at < tokens.size
  claim result == reading_spec.is_joined(tokens, at)

  tokens[at - 1].word == "AND" or tokens[at].word == "AND" or has_joining_mark(tokens[at])
}

// Whether a slash or a plus sign joins this word to the one before, and no comma comes first.
fn has_joining_mark(token: Token) -> Bool { token.gap.bytes.cut(',').0.any(c => c is '/' | '+') }

fn is_number(word: Str) -> Bool {
  claim result == phrasing_spec.is_number(word)

  word != "" and word.bytes.all(c => c.is_digit())
}

// Whether the words `from..to` may be read as one phrase. A mark may part a phrase's words, as in
// PETS: NO, but not if what it cuts off belongs with the words outside.
pub fn holds_together(tokens: [Token], from: Int, to: Int) -> Bool {
  claim result == phrasing_spec.is_one_phrase(tokens, from, to)
  claim if 0 <= from and to <= tokens.size and every at in from + 1..to { tokens[at].gap == " " } {
    result
  }

  0 <= from and to <= tokens.size and not is_cut(tokens, from, to)
}

// Whether a lesson for the words `from..to` of `text` could apply there.
pub fn is_one_phrase(text: Str, from: Int, to: Int) -> Bool {
  holds_together(tokens_of(text), from, to)
}

fn is_cut(tokens: [Token], from: Size, to: Int) -> Bool {
  require to <= tokens.size
  claim result == any at in from + 1..to { phrasing_spec.parts(tokens, from, at, to) }

  for at in from + 1..to {
    inside = distance(tokens, at)
    if inside == 0 { continue }

    // In "2. DBL", the number counts lines or guests, and not beds.
    if at == from + 1 and is_number(tokens[from].word) and not may_follow_number(tokens, at) {
      return true
    }

    // In "SEA VIEW: NO, BALCONY" the NO is about the view, and in "PETS, NO SEA VIEW" it is too.
    if inside >= distance(tokens, from) and qualifiers.only_qualify(tokens, from, at) {
      return true
    }

    if inside > distance(tokens, to) and qualifiers.only_qualify(tokens, at, to) { return true }
  }

  false
}

// A run in doubt may take in the number before it, as in 101/SV/BB ON REQUEST or "2: No balcony",
// so a lesson has to be able to. One for "2. On request: cot" has nothing else to begin with.
fn may_follow_number(tokens: [Token], at: Size) -> Bool {
  require 0 < at < tokens.size

  is_number(tokens[at].word)
    or is_joined_on(tokens, at)
    or may_answer(tokens[at])
    or leads_to_caveat_colon(tokens, at, at + 1)
}

// A standard phrase stops at a choice of beds, at an empty answer, and at the slash of 2/DBL.
pub fn stops_standard_phrase(left: Token, right: Token) -> Bool {
  is_choice_of_beds(left, right)
    or is_empty_answer(right.gap)
    or (is_number(left.word) and has_joining_mark(right))
}

// DBL KING is a king, but DBL/KING may be either bed. DBL/TWN has a term that says so by itself.
fn is_choice_of_beds(left: Token, right: Token) -> Bool {
  claim result == reading_spec.is_choice(left, right)

  right.gap.has('/')
    and glossary.is_bed(left.word)
    and glossary.is_bed(right.word)
    and glossary.standard.get("{left.word} {right.word}")?.first() != :double_or_twin
}

// In SEA VIEW: NO BALCONY: YES, the NO of NO BALCONY is an answer about the view.
pub fn may_answer(token: Token) -> Bool {
  claim result == phrasing_spec.answers_no(token)

  token.word == "NO" and token.gap.has(':') and not is_empty_answer(token.gap)
}

// In BALCONY. ON REQUEST: SEA VIEW, the caveat may be about either. It may be several pieces, as ON
// REQUEST is until it's taught, and then each of them leads to its colon.
pub fn leads_to_caveat_colon(tokens: [Token], from: Size, to: Size) -> Bool {
  require from < to
  claim result == phrasing_spec.leads_to_caveat_colon(tokens, from, to)

  for at in to..tokens.size {
    if has_caveat_colon(tokens, from, at) { return true }
    is_same_caveat = distance(tokens, at) == 0
      and qualifiers.is_listed(tokens[at - 1].word)
      and qualifiers.is_listed(tokens[at].word)
    if not is_same_caveat { return false }
  }

  false
}

// Whether the words `from..to` end in a caveat, and a colon stands between that and the next word.
fn has_caveat_colon(tokens: [Token], from: Size, to: Size) -> Bool {
  require from < to < tokens.size
  claim result == phrasing_spec.has_caveat_colon(tokens, from, to)

  if not tokens[to].gap.has(':') { return false }
  if to > from + 1 and tokens[to - 1].word == "NO" { return true }
  for at in reverse from..to {
    word = tokens[at].word
    if qualifiers.is_caveat(word) { return true }
    is_not_included = word is "INCL" | "INCLUDED" and at > 0 and tokens[at - 1].word == "NOT"
    if not (is_not_included or qualifiers.is_companion(word)) { return false }
  }

  false
}

// Whether the marks between two words have a colon, and then a dash or the end of the remark.
fn is_empty_answer(marks: Str) -> Bool {
  claim result == phrasing_spec.is_empty_answer(marks)

  chars = marks.chars.list()
  colon = chars.find(':') else return false
  chars[colon..].any(c => c is '-' | '–' | '—' | ',' | ';' | '|')
}

// What the marks after a piece's own words make of it. `end` has those after the description's
// last.
pub fn own_role(tokens: [Token], end: Str, piece: Piece) -> Role {
  require piece.from < piece.to <= tokens.size
  claim (result != :statement) == phrasing_spec.has_empty_answer(tokens, end, piece)
  claim (result == :blank_or_heading) == phrasing_spec.has_word_after_empty_answer(tokens, piece)

  later = tokens[piece.from + 1..min(piece.to + 1, tokens.size)]
  if later.any(token => is_empty_answer(token.gap)) { return :blank_or_heading }
  if piece.to == tokens.size and end.has(':') { :blank_field } else { :statement }
}

// Whether the colon after `right` is `left`'s too, as in BREAKFAST INCLUDED: and in SV/GV:.
pub fn are_one_label(tokens: [Token], left: Piece, right: Piece) -> Bool {
  require right.from < tokens.size
  claim result == phrasing_spec.are_one_label(tokens, left, right)

  if glossary.only_completes(right.phrase) { return distance(tokens, right.from) == 0 }
  tokens[right.from].gap.has('/')
    and left.terms.any(term => right.terms.any(other => other.aspect == term.aspect))
}

// The words as a lesson has them. The only marks are slashes, plus signs and a caveat's colon.
pub fn form_of(tokens: [Token], from: Size, to: Size) -> Text {
  require from < to <= tokens.size
  claim result == reading_spec.form(tokens, from, to)

  var form = copy tokens[from].word
  for at in from + 1..to {
    if has_caveat_colon(tokens, from, at) { form += ":" }
    form += kept_marks(tokens[at].gap)
    form += tokens[at].word
  }

  form
}

fn kept_marks(gap: Str) -> Text {
  claim result == reading_spec.kept_of(gap.bytes)

  marks = gap.bytes.filter(c => c is '/' | '+')
  if marks.is_empty() { " " } else { marks.utf8_lossy() }
}

// What a lesson for the words `from..to` of `text` is kept under.
pub fn phrase_in(text: Str, from: Int, to: Int) -> Text { form_of(tokens_of(text), from, to) }

// Whether a space between two cells would join a number, a NO, a caveat or a colon to the second.
pub fn needs_bar(before: Str, after: Str) -> Bool {
  (word, marks) = (words_of(before).last() else "", last_marks(before))
  is_number(word)
    or qualifiers.is_negation(word)
    or qualifiers.is_caveat(word)
    or (marks.has(':') and not is_empty_answer(marks + after.first_chars(1)))
}
