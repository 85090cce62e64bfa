// What makes a reading true to a description. Only claims use this, and it calls none of the
// reader's code, so a slip in one of the two shows up as a claim that can't be proved.
import ../glossary { Glossary }
import ../reading/pieces { Piece, Role }
import ../reading/tokens { Token }
import ../terms { Term }
import ./parties_spec
import ./phrasing_spec

// Only these may be passed over. Any other mark, such as the star of SV*, may be a caveat.
pub spec fn says_nothing(c: Char) -> Bool {
  c.is_space()
    or c is '\u{a0}' | ',' | ';' | ':' | '.' | '/' | '|' | '+' | '_'
    or c is '-' | '–' | '—' | '(' | ')' | '[' | ']'
}

pub spec fn begins_with_separator(text: Str) -> Bool {
  text.chars.first() is some(c) and says_nothing(c)
}

pub spec fn is_word(token: Token) -> Bool {
  token.word != ""
    and (every c in token.gap.chars { says_nothing(c) })
    and (every c in token.word.chars { not says_nothing(c) })
}

pub spec fn rejoined(tokens: [Token]) -> [u8] {
  tokens.flat_map(token => token.gap.bytes + token.word.bytes)
}

// The words and the gaps before them make up all of the text, but for the separators in `end`.
pub spec fn is_split(text: Str, tokens: [Token], end: Str) -> Bool {
  (every token in tokens { is_word(token) })
    and (every at in 1..tokens.size { tokens[at].gap != "" })
    and text == rejoined(tokens) + end
    and every c in end.chars { says_nothing(c) }
}

// Each of the description's words is in just one piece, and the pieces are in order.
pub spec fn covers(pieces: [Piece], word_count: Int) -> Bool {
  if pieces.is_empty() { return word_count == 0 }
  pieces[0].from == 0
    and pieces[pieces.size - 1].to == word_count
    and (every piece in pieces { piece.from < piece.to <= word_count })
    and (every at in 1..pieces.size { pieces[at].from == pieces[at - 1].to })
}

pub spec fn is_unread(piece: Piece) -> Bool { piece.source is not :standard | :taught }

pub spec fn spelled(tokens: [Token], from: Int, to: Int) -> [u8] {
  if not (0 <= from <= to <= tokens.size) { return "" }
  tokens[from..to].map(token => token.word.bytes).join(" ")
}

// What a lesson keeps of the marks before a word: each slash and plus sign, or else a space.
pub spec fn kept_of(gap: [u8]) -> [u8] {
  marks = gap.filter(c => c == '/' or c == '+')
  if marks.is_empty() { " " } else { marks }
}

// The words `from..to`, with the slashes and plus signs between them, and each caveat's colon.
pub spec fn form(tokens: [Token], from: Int, to: Int) -> [u8] {
  if not (0 <= from < to <= tokens.size) { return "" }
  tokens[from].word.bytes + range_list(from + 1, to).flat_map(at => step_of_form(tokens, from, at))
}

spec fn step_of_form(tokens: [Token], from: Int, at: Int) -> [u8] {
  if not (0 <= at < tokens.size) { return "" }
  colon: [u8] = if phrasing_spec.has_caveat_colon(tokens, from, at) { ":" } else { "" }
  colon + kept_of(tokens[at].gap.bytes) + tokens[at].word.bytes
}

// A piece that's understood has its own words as its phrase, and just the meaning that's listed for
// them, or the party that they count. An unknown one is a single word that no glossary lists, and
// that's no party.
pub spec fn is_looked_up(piece: Piece, tokens: [Token], taught: Glossary) -> Bool {
  match piece.source {
    :taught =>
      piece.phrase == form(tokens, piece.from, piece.to) and taught.get(piece.phrase) == piece.terms
    :standard => piece.phrase == spelled(tokens, piece.from, piece.to)
      and (glossary.standard.get(piece.phrase) == piece.terms
        or (piece.terms.size == 1 and is_party(tokens, piece.from, piece.to, piece.terms[0])))
      and not has_lesson(tokens, piece.from, piece.from, taught)
    :run_in_doubt => false
    :unknown_word => piece.phrase == spelled(tokens, piece.from, piece.to)
      and piece.to == piece.from + 1
      and piece.terms.is_empty()
      and not has_lesson(tokens, piece.from, piece.from, taught)
      and not glossary.standard.has(piece.phrase)
      and every party: Term { not is_party(tokens, piece.from, piece.to, party) }
  }
}

pub spec fn is_party(tokens: [Token], from: Int, to: Int, party: Term) -> Bool {
  0 <= from < to <= tokens.size and parties_spec.is_party(tokens[from..to], party)
}

// A lesson has the words `from..to`, in whatever form, and they hold together.
pub spec fn is_taught(tokens: [Token], from: Int, to: Int, taught: Glossary) -> Bool {
  0 <= from < to <= tokens.size
    and phrasing_spec.is_one_phrase(tokens, from, to)
    and any phrase, _ in taught { has_words(phrase, tokens, from, to) }
}

const spaces_and_kept_marks = ascii_set(" /+:")

pub spec fn has_words(phrase: Str, tokens: [Token], from: Int, to: Int) -> Bool {
  opaque

  0 <= from < to <= tokens.size
    and phrase.starts_with(tokens[from].word)
    and phrase.split_in(spaces_and_kept_marks).filter(word => word != "")
      == tokens[from..to].map(token => token.word[..])
}

// A lesson has the words from `from` to beyond `to`, however many they are.
pub spec fn has_lesson(tokens: [Token], from: Int, to: Int, taught: Glossary) -> Bool {
  any end in to + 1..=tokens.size { is_taught(tokens, from, end, taught) }
}

// A piece that begins with a lesson's words is the longest such, and none begins in any other
// piece.
pub spec fn skips_no_lesson(piece: Piece, tokens: [Token], taught: Glossary) -> Bool {
  if piece.source != :standard { return not has_lesson(tokens, piece.from, piece.to, taught) }
  every at in piece.from..piece.to { not has_lesson(tokens, at, at, taught) }
}

// A run's words have been taught, but not in the form that they have.
pub spec fn is_other_form(piece: Piece, tokens: [Token], taught: Glossary) -> Bool {
  piece.source == :run_in_doubt
    and is_taught(tokens, piece.from, piece.to, taught)
    and piece.phrase == form(tokens, piece.from, piece.to)
    and not taught.has(piece.phrase)
}

spec fn is_bed(word: Str) -> Bool {
  glossary.standard.get(word) is some(terms) and terms.size > 0 and terms[0].aspect == :beds
}

// A slash stands between two beds, and no standard phrase says that it may be either, as DBL TWN
// does.
pub spec fn is_choice(left: Token, right: Token) -> Bool {
  right.gap.bytes.has('/')
    and is_bed(left.word)
    and is_bed(right.word)
    and every phrase, terms in glossary.standard {
      phrase != left.word.bytes + " " + right.word.bytes
        or terms.size == 0
        or terms[0] != :double_or_twin
    }
}

pub spec fn keeps_beds_apart(piece: Piece, tokens: [Token]) -> Bool {
  piece.source != :standard or every at in piece.from + 1..min(piece.to, tokens.size) {
    not is_choice(tokens[at - 1], tokens[at])
  }
}

// The word at `at` is a NO, a WITHOUT or the O of a W/O.
spec fn is_denying(tokens: [Token], at: Int) -> Bool {
  0 <= at < tokens.size
    and (tokens[at].word == "NO"
      or tokens[at].word == "WITHOUT"
      or (tokens[at].word == "O" and at > 0 and tokens[at - 1].word == "W"))
}

// An AND joins the word at `at` to the one before it, or a slash or a plus does before any comma.
pub spec fn is_joined(tokens: [Token], at: Int) -> Bool {
  if not (0 < at < tokens.size) { return false }
  gap = tokens[at].gap
  tokens[at - 1].word == "AND" or tokens[at].word == "AND" or any mark in 0..gap.size {
    (gap[mark] == '/' or gap[mark] == '+') and every before in 0..mark { gap[before] != ',' }
  }
}

pub spec fn has_denial(tokens: [Token], from: Int, to: Int) -> Bool {
  any at in from..to - 1 { is_denying(tokens, at) }
}

// The words `from..to` deny something, and more is joined on to them.
pub spec fn runs_on(tokens: [Token], from: Int, to: Int) -> Bool {
  has_denial(tokens, from, to) and is_joined(tokens, to)
}

// The parts are all the description's words, each as a lesson or the standard glossary has it.
pub spec fn is_look_up(parts: [Piece], tokens: [Token], taught: Glossary) -> Bool {
  covers(parts, tokens.size) and every part in parts {
    (is_looked_up(part, tokens, taught) or is_other_form(part, tokens, taught))
      and skips_no_lesson(part, tokens, taught)
  }
}

// A run has two sides that can't be read apart. Each is one of `parts`, or is a run too.
pub spec fn is_tangle(piece: Piece, tokens: [Token], parts: [Piece]) -> Bool {
  piece.source == :run_in_doubt and any left: Piece, right: Piece {
    piece.from == left.from < left.to
      and left.to == right.from
      and right.from < right.to == piece.to
      and (left.source == :run_in_doubt or parts.has(left))
      and (right.source == :run_in_doubt or parts.has(right))
      and phrasing_spec.are_tangled(tokens, left, right)
  }
}

pub spec fn is_tangle_of_look_up(piece: Piece, tokens: [Token], taught: Glossary) -> Bool {
  any parts: List<Piece> {
    is_look_up(parts, tokens, taught) and is_tangle(piece, tokens, parts)
  }
}

pub spec fn is_open_denial(piece: Piece, tokens: [Token]) -> Bool {
  piece.source == :run_in_doubt
    and any end in piece.from..piece.to { runs_on(tokens, piece.from, end) }
}

// The piece at `at` is understood, and has an empty answer of its own or shares the next one's.
spec fn is_unanswered(pieces: [Piece], at: Int, tokens: [Token], end: Str) -> Bool {
  0 <= at < pieces.size
    and not is_unread(pieces[at])
    and (phrasing_spec.has_empty_answer(tokens, end, pieces[at])
      or (at + 1 < pieces.size
        and pieces[at + 1].role != :statement
        and phrasing_spec.are_one_label(tokens, pieces[at], pieces[at + 1])))
}

// The same, where that answer stands before a word, and not at the description's end.
spec fn may_be_heading(pieces: [Piece], at: Int, tokens: [Token]) -> Bool {
  0 <= at < pieces.size
    and not is_unread(pieces[at])
    and (phrasing_spec.has_word_after_empty_answer(tokens, pieces[at])
      or (at + 1 < pieces.size
        and pieces[at + 1].role == :blank_or_heading
        and phrasing_spec.are_one_label(tokens, pieces[at], pieces[at + 1])))
}

pub spec fn role(pieces: [Piece], at: Int, tokens: [Token], end: Str) -> Role {
  if may_be_heading(pieces, at, tokens) { return :blank_or_heading }
  if is_unanswered(pieces, at, tokens, end) { :blank_field } else { :statement }
}
