// What makes a reading true to a description. Only claims use this, and it calls none of the
// reader's code, so a slip in one of the two shows up as a claim that can't be proved. They do
// share phrasing.stet, which phrasing.tests checks against what a supplier meant.
import unicode
import ./glossary { Glossary }
import ./phrasing
import ./reading { Piece, Token }

// Only these may be passed over. Any other mark, such as the star of SV*, may be a caveat.
pub spec fn says_nothing(c: Char) -> Bool {
  c.is_space()
    or c is '\u{a0}' | ',' | ';' | ':' | '.' | '/' | '|' | '+' | '_'
    or c is '-' | '–' | '—' | '(' | ')' | '[' | ']'
}

pub spec fn begins_with_separator(text: Str) -> Bool {
  text.chars.first() is some(c) and says_nothing(c)
}

pub spec fn is_word(token: Token) -> Bool {
  token.word != ""
    and (every c in token.gap.chars { says_nothing(c) })
    and (every c in token.word.chars { not says_nothing(c) })
}

pub spec fn rejoined(tokens: [Token]) -> [u8] {
  tokens.flat_map(token => token.gap.bytes + token.word.bytes)
}

// The words and the gaps before them make up all of the text, but for the separators in `end`.
pub spec fn is_split(text: Str, tokens: [Token], end: Str) -> Bool {
  (every token in tokens { is_word(token) })
    and (every at in 1..tokens.size { tokens[at].gap != "" })
    and text == rejoined(tokens) + end
    and every c in end.chars { says_nothing(c) }
}

// Each of the description's words is in just one piece, and the pieces are in order.
pub spec fn covers(pieces: [Piece], word_count: Int) -> Bool {
  if pieces.is_empty() { return word_count == 0 }
  pieces[0].from == 0
    and pieces[pieces.size - 1].to == word_count
    and (every piece in pieces { piece.from < piece.to <= word_count })
    and (every at in 1..pieces.size { pieces[at].from == pieces[at - 1].to })
}

pub spec fn spelled(tokens: [Token], from: Int, to: Int) -> [u8] {
  if not (0 <= from <= to <= tokens.size) { return "" }
  tokens[from..to].map(token => token.word.bytes).join(" ")
}

// What a lesson keeps of the marks before a word: each slash and plus sign, or else a space.
spec fn kept_of(gap: [u8]) -> [u8] {
  marks = gap.filter(c => c == '/' or c == '+')
  if marks.is_empty() { " " } else { marks }
}

// The words `from..to`, with the slashes and plus signs between them.
pub spec fn form(tokens: [Token], from: Int, to: Int) -> [u8] {
  if not (0 <= from < to <= tokens.size) { return "" }
  tokens[from].word.bytes
    + tokens[from + 1..to].flat_map(token => kept_of(token.gap.bytes) + token.word.bytes)
}

// A piece that's understood has its own words as its phrase, and just the meaning that's listed for
// them. An unread one is a single word that no glossary lists.
pub spec fn is_looked_up(piece: Piece, tokens: [Token], taught: Glossary) -> Bool {
  match piece.source {
    :taught =>
      piece.phrase == form(tokens, piece.from, piece.to) and taught.get(piece.phrase) == piece.terms
    :standard => piece.phrase == spelled(tokens, piece.from, piece.to)
      and glossary.standard.get(piece.phrase) == piece.terms
      and not taught.has(piece.phrase)
    :unread => piece.phrase == spelled(tokens, piece.from, piece.to)
      and piece.to == piece.from + 1
      and piece.terms.is_empty()
      and not taught.has(piece.phrase)
      and not glossary.standard.has(piece.phrase)
  }
}

// A lesson has the words `from..to`, in whatever form, and they hold together.
pub spec fn is_taught(tokens: [Token], from: Int, to: Int, taught: Glossary) -> Bool {
  0 <= from < to <= tokens.size
    and phrasing.holds_together(tokens, from, to)
    and any phrase, _ in taught {
      phrase.starts_with(tokens[from].word)
        and glossary.words_in(phrase) == tokens[from..to].map(token => token.word[..])
    }
}

// A lesson has the words from `from` to beyond `to`, however many they are.
pub spec fn has_lesson(tokens: [Token], from: Int, to: Int, taught: Glossary) -> Bool {
  any end in to + 1..=tokens.size { is_taught(tokens, from, end, taught) }
}

// A piece that begins with a lesson's words is the longest such, and none begins in any other
// piece.
pub spec fn skips_no_lesson(piece: Piece, tokens: [Token], taught: Glossary) -> Bool {
  if piece.source != :standard { return not has_lesson(tokens, piece.from, piece.to, taught) }
  every at in piece.from..piece.to { not has_lesson(tokens, at, at, taught) }
}

// An unread piece's words have been taught, but not with the slashes and plus signs that they have.
pub spec fn is_other_form(piece: Piece, tokens: [Token], taught: Glossary) -> Bool {
  piece.source == :unread
    and is_taught(tokens, piece.from, piece.to, taught)
    and piece.phrase == form(tokens, piece.from, piece.to)
    and not taught.has(piece.phrase)
}

spec fn is_bed(word: Str) -> Bool {
  glossary.standard.get(word) is some(terms) and terms.size > 0 and terms[0].aspect == :beds
}

// A slash stands between two beds, and no standard phrase says that it may be either, as DBL TWN
// does.
pub spec fn is_choice(left: Token, right: Token) -> Bool {
  right.gap.bytes.has('/')
    and is_bed(left.word)
    and is_bed(right.word)
    and every phrase, terms in glossary.standard {
      phrase != left.word.bytes + " " + right.word.bytes
        or terms.size == 0
        or terms[0] != :double_or_twin
    }
}

pub spec fn keeps_beds_apart(piece: Piece, tokens: [Token]) -> Bool {
  piece.source != :standard or every at in piece.from + 1..min(piece.to, tokens.size) {
    not is_choice(tokens[at - 1], tokens[at])
  }
}

// The word at `at` is a NO, a WITHOUT or the O of a W/O.
spec fn is_denying(tokens: [Token], at: Int) -> Bool {
  0 <= at < tokens.size
    and (tokens[at].word == "NO"
      or tokens[at].word == "WITHOUT"
      or (tokens[at].word == "O" and at > 0 and tokens[at - 1].word == "W"))
}

// An AND joins the word at `at` to the one before it, or a slash or a plus does before any comma.
pub spec fn is_joined(tokens: [Token], at: Int) -> Bool {
  if not (0 < at < tokens.size) { return false }
  gap = tokens[at].gap
  tokens[at - 1].word == "AND" or tokens[at].word == "AND" or any mark in 0..gap.size {
    (gap[mark] == '/' or gap[mark] == '+') and every before in 0..mark { gap[before] != ',' }
  }
}

pub spec fn has_denial(tokens: [Token], from: Int, to: Int) -> Bool {
  any at in from..to - 1 { is_denying(tokens, at) }
}

// The words `from..to` deny something, and more is joined on to them.
pub spec fn runs_on(tokens: [Token], from: Int, to: Int) -> Bool {
  has_denial(tokens, from, to) and is_joined(tokens, to)
}

// A standard phrase with a NOT in it isn't read where the NOT may reach back to the words before.
pub spec fn keeps_not_in_doubt(piece: Piece, tokens: [Token]) -> Bool {
  piece.source != :standard
    or not is_joined(tokens, piece.from)
    or every at in piece.from + 1..min(piece.to, tokens.size) { tokens[at].word != "NOT" }
}

// An unread piece has two sides that can't be read apart. Each is one of `parts`, or is unread too.
pub spec fn is_tangle(piece: Piece, tokens: [Token], parts: [Piece]) -> Bool {
  piece.source == :unread and any left: Piece, right: Piece {
    piece.from == left.from < left.to
      and left.to == right.from
      and right.from < right.to == piece.to
      and (left.source == :unread or parts.has(left))
      and (right.source == :unread or parts.has(right))
      and phrasing.are_tangled(tokens, left, right)
  }
}

pub spec fn is_open_denial(piece: Piece, tokens: [Token]) -> Bool {
  piece.source == :unread and any end in piece.from..piece.to { runs_on(tokens, piece.from, end) }
}

// A colon is followed by a dash, a comma, a semicolon or a bar, before any word.
spec fn is_empty_answer(gap: Str) -> Bool {
  marks = gap.chars.list()
  any colon in 0..marks.size {
    marks[colon] == ':'
      and any later in colon + 1..marks.size { marks[later] is '-' | '–' | '—' | ',' | ';' | '|' }
  }
}

// An empty answer follows one of the piece's words, or a colon does and then the description ends.
spec fn has_empty_answer(piece: Piece, tokens: [Token], end: Str) -> Bool {
  any at in piece.from + 1..=min(piece.to, tokens.size) {
    if at < tokens.size { is_empty_answer(tokens[at].gap) } else { end.bytes.has(':') }
  }
}

// The right piece only rounds off the left one, or a slash makes them a choice in one aspect.
spec fn are_one_label(left: Piece, right: Piece, tokens: [Token]) -> Bool {
  right.from < tokens.size
    and if right.phrase is "ROOM" | "RM" | "BED" | "BEDS" | "INCL" | "INCLUDED" | "RATE" {
      is_space_before(tokens, right.from)
    } else {
      tokens[right.from].gap.bytes.has('/') and any a in left.terms {
        any b in right.terms { a.aspect == b.aspect }
      }
    }
}

// Only spaces, or a hyphen, stand before the word at `at`. The dot of EXCL. and INCL. doesn't
// count.
spec fn is_space_before(tokens: [Token], at: Int) -> Bool {
  0 < at < tokens.size
    and (tokens[at].gap is " " | "-" | "_"
      or unicode.trim(tokens[at].gap) == ""
      or (tokens[at].gap.trim() == "." and tokens[at - 1].word is "EXCL" | "INCL"))
}

// The piece at `at` is understood, and has an empty answer of its own or shares the next one's.
pub spec fn is_unanswered(pieces: [Piece], at: Int, tokens: [Token], end: Str) -> Bool {
  0 <= at < pieces.size
    and pieces[at].source != :unread
    and (has_empty_answer(pieces[at], tokens, end)
      or (at + 1 < pieces.size
        and pieces[at + 1].is_unanswered
        and are_one_label(pieces[at], pieces[at + 1], tokens)))
}
