// Which words go together, said a second time for the claims, with word lists of its own. Like
// reading_spec.stet it calls none of the reader's code, so never merge it with phrasing.stet.
import unicode
import ../glossary
import ../reading/pieces { Piece }
import ../reading/tokens { Token }
import ./reading_spec

pub spec fn is_number(word: Str) -> Bool {
  word != "" and every c in word.bytes { '0' <= c <= '9' }
}

spec fn is_negation(word: Str) -> Bool {
  word is "NO" | "NON" | "NOT" | "O" | "OHNE" | "SANS" | "SIN" | "WITHOUT"
}

spec fn is_caveat(word: Str) -> Bool {
  word is "AVAILABILITY" | "AVAILABLE" | "EXCL" | "EXCLUDED" | "EXTRA" | "NOT" | "OPTIONAL"
    or word is "POSSIBLE" | "REQ" | "REQUEST" | "RQ"
}

spec fn is_qualifier(word: Str) -> Bool {
  is_negation(word)
    or is_caveat(word)
    or word is "AND" | "INCL" | "INCLUDED" | "LIMITED" | "ON" | "OR" | "PARTIAL" | "SHARED"
    or word is "SIDE" | "SUBJECT" | "TO"
}

spec fn is_companion(word: Str) -> Bool {
  word is "AN" | "AT" | "BY" | "CHARGE" | "CONFIRMED" | "COST" | "FEE" | "FOR" | "GUARANTEED"
    or word is "IF" | "INC" | "ONLY" | "UPON" | "WHEN" | "WHERE"
}

// The words `from..to` mean nothing without a neighbor, as with NO, W/O and ONLY ON REQUEST.
pub spec fn only_qualify(tokens: [Token], from: Int, to: Int) -> Bool {
  0 <= from
    and to <= tokens.size
    and (any at in from..to { is_qualifier(tokens[at].word) })
    and every at in from..to {
      is_qualifier(tokens[at].word)
        or is_companion(tokens[at].word)
        or (tokens[at].word == "W" and at + 1 < to and tokens[at + 1].word == "O")
    }
}

// Only spaces or a hyphen stand before the word at `at`, or the dot of EXCL. or INCL. does.
pub spec fn is_near(tokens: [Token], at: Int) -> Bool {
  0 < at < tokens.size
    and (tokens[at].gap is " " | "-" | "_"
      or unicode.trim(tokens[at].gap) == ""
      or (tokens[at].gap.trim() == "." and tokens[at - 1].word is "EXCL" | "INCL"))
}

// The ends of a description are furthest, and then a comma, a semicolon or a bar.
pub spec fn apart(tokens: [Token], at: Int) -> Int {
  if not (0 < at < tokens.size) { return 3 }
  if is_near(tokens, at) { return 0 }
  gap = tokens[at].gap.bytes
  if gap.has(',') or gap.has(';') or gap.has('|') { 2 } else { 1 }
}

// A colon is followed by a dash, a comma, a semicolon or a bar, before any word.
pub spec fn is_empty_answer(gap: Str) -> Bool {
  marks = gap.chars.list()
  any colon in 0..marks.size {
    marks[colon] == ':'
      and any later in colon + 1..marks.size { marks[later] is '-' | '–' | '—' | ',' | ';' | '|' }
  }
}

// The word may be the NO that answers a colon.
pub spec fn answers_no(token: Token) -> Bool {
  token.word == "NO" and token.gap.bytes.has(':') and not is_empty_answer(token.gap)
}

// The mark before the word at `at` parts the phrase `from..to`. It only does if it cuts off a
// number in front, or words that only qualify and may as well go with those outside.
pub spec fn parts(tokens: [Token], from: Int, at: Int, to: Int) -> Bool {
  if not (0 <= from < at < to <= tokens.size) or is_near(tokens, at) { return false }
  (at == from + 1
      and is_number(tokens[from].word)
      and not (is_number(tokens[at].word)
        or reading_spec.is_joined(tokens, at)
        or answers_no(tokens[at])
        or leads_to_caveat_colon(tokens, at, at + 1)))
    or (only_qualify(tokens, from, at) and apart(tokens, from) <= apart(tokens, at))
    or (only_qualify(tokens, at, to) and apart(tokens, to) < apart(tokens, at))
}

pub spec fn is_one_phrase(tokens: [Token], from: Int, to: Int) -> Bool {
  opaque

  0 <= from and to <= tokens.size and every at in from + 1..to { not parts(tokens, from, at, to) }
}

// The words `from..to` take something back, and are joined on to words before them.
pub spec fn reaches_back(tokens: [Token], from: Int, to: Int) -> Bool {
  0 < from
    and from + 1 < to <= tokens.size
    and reading_spec.is_joined(tokens, from)
    and (tokens[to - 1].word == "NO" or any at in from + 1..to { is_caveat(tokens[at].word) })
}

// The word at `at` may be the rest of a caveat, as in NOT INCLUDED and AT EXTRA COST.
spec fn rounds_off_caveat(tokens: [Token], at: Int) -> Bool {
  0 < at < tokens.size
    and (is_companion(tokens[at].word)
      or (tokens[at - 1].word == "NOT" and tokens[at].word is "INCL" | "INCLUDED"))
}

// The words `from..to` end in a caveat, or in the NO of PETS: NO. Then come a colon and a word.
pub spec fn has_caveat_colon(tokens: [Token], from: Int, to: Int) -> Bool {
  0 <= from < to < tokens.size
    and tokens[to].gap.bytes.has(':')
    and ((from + 1 < to and tokens[to - 1].word == "NO") or any caveat in from..to {
      is_caveat(tokens[caveat].word)
        and every at in caveat + 1..to { rounds_off_caveat(tokens, at) }
    })
}

spec fn is_listed(word: Str) -> Bool { is_qualifier(word) or is_companion(word) }

// Such a colon follows the words `from..to`, or follows more listed words that run on from them.
pub spec fn leads_to_caveat_colon(tokens: [Token], from: Int, to: Int) -> Bool {
  0 < to and any colon in to..tokens.size {
    has_caveat_colon(tokens, from, colon) and every at in to..colon {
      is_near(tokens, at) and is_listed(tokens[at - 1].word) and is_listed(tokens[at].word)
    }
  }
}

// The words `caveat..colon` are a caveat with no mark inside it, and then come a colon and a word.
spec fn begins_heading(tokens: [Token], caveat: Int, colon: Int) -> Bool {
  0 <= caveat < colon < tokens.size
    and is_caveat(tokens[caveat].word)
    and tokens[colon].gap.bytes.has(':')
    and every at in caveat + 1..colon { is_near(tokens, at) and rounds_off_caveat(tokens, at) }
}

// This doesn't depend on how the words before are cut into phrases.
pub spec fn is_headed_by_caveat(tokens: [Token], at: Int) -> Bool {
  any caveat in 0..at { begins_heading(tokens, caveat, at) }
}

// If a caveat headed the word at `colon`, the piece that it begins in would lead to its colon.
// This looks for that piece from the one at `at` backward.
pub proof fn no_caveat_is_passed(tokens: [Token], pieces: [Piece], at: Size, colon: Int) {
  require reading_spec.covers(pieces, tokens.size) and at < pieces.size and pieces[at].to <= colon
  require every piece in pieces { not leads_to_caveat_colon(tokens, piece.from, piece.to) }
  claim every caveat in 0..pieces[at].to { not begins_heading(tokens, caveat, colon) }

  if at > 0 { no_caveat_is_passed(tokens, pieces, at - 1, colon) }
  prove every caveat in pieces[at].from..pieces[at].to {
    if begins_heading(tokens, caveat, colon) { has_caveat_colon(tokens, pieces[at].from, colon) }
  }
}

// A negation or an OR comes just before the word at `at`. An O only counts as that of W/O.
pub spec fn is_led_into(tokens: [Token], at: Int) -> Bool {
  is_near(tokens, at)
    and (is_negation(tokens[at - 1].word) or tokens[at - 1].word == "OR")
    and (tokens[at - 1].word != "O" or (at > 1 and tokens[at - 2].word == "W"))
}

// With the word before it, `right` is a standard phrase that promises less than it does alone, and
// `left` says nothing against that.
pub spec fn splits_a_phrase(tokens: [Token], left: Piece, right: Piece) -> Bool {
  is_one_phrase(tokens, left.to - 1, right.to)
    and glossary.standard.get(reading_spec.spelled(tokens, left.to - 1, right.to)) is some(whole)
    and any term in right.terms {
      (every meant in whole { not meant.keeps(term) })
        and every other in left.terms { other.aspect != term.aspect or other == term }
    }
}

// These are all the reasons for which two neighboring pieces can't be read apart.
pub spec fn are_tangled(tokens: [Token], left: Piece, right: Piece) -> Bool {
  reaches_back(tokens, right.from, right.to)
    or leads_to_caveat_colon(tokens, left.from, left.to)
    or (not reading_spec.is_unread(right)
      and right.from < tokens.size
      and answers_no(tokens[right.from]))
    or (right.source == :taught and only_qualify(tokens, right.from, right.to))
    or (left.source == :taught
      and (only_qualify(tokens, left.from, left.to)
        or is_led_into(tokens, left.to)
        or splits_a_phrase(tokens, left, right)))
}

// An empty answer follows one of the piece's words, or a colon does and then the description ends.
pub spec fn has_empty_answer(tokens: [Token], end: Str, piece: Piece) -> Bool {
  any at in piece.from + 1..=min(piece.to, tokens.size) {
    if at < tokens.size { is_empty_answer(tokens[at].gap) } else { end.bytes.has(':') }
  }
}

pub spec fn has_word_after_empty_answer(tokens: [Token], piece: Piece) -> Bool {
  any at in piece.from + 1..min(piece.to + 1, tokens.size) { is_empty_answer(tokens[at].gap) }
}

// The right piece only rounds off the left one, or a slash makes them a choice in one aspect.
pub spec fn are_one_label(tokens: [Token], left: Piece, right: Piece) -> Bool {
  if right.phrase is "BED" | "BEDS" | "INCL" | "INCLUDED" | "RATE" | "RM" | "ROOM" {
    return is_near(tokens, right.from)
  }

  right.from < tokens.size and tokens[right.from].gap.bytes.has('/') and any a in left.terms {
    any b in right.terms { a.aspect == b.aspect }
  }
}
