// The reader's first step, which finds each phrase among the lessons or the standard phrases.
import ../for_proofs/phrasing_spec
import ../for_proofs/reading_spec
import ../glossary { Glossary }
import ../terms { Term }
import ./parties
import ./phrasing
import ./pieces { Piece }
import ./tokens { Token, spelled }

const max_glossary_words = 4
const max_standard_words = max(max_glossary_words, parties.max_words)

pub fn look_up(tokens: [Token], taught: Glossary) -> List<Piece> {
  claim reading_spec.is_look_up(result, tokens, taught)
  claim every piece in result { phrasing_spec.is_one_phrase(tokens, piece.from, piece.to) }
  claim every piece in result { reading_spec.keeps_beds_apart(piece, tokens) }

  var pieces = List<Piece>(), at = 0
  while at < tokens.size {
    piece = piece_at(tokens, at, taught)
    at = piece.to
    pieces.push(piece)
  }

  pieces
}

// The piece that begins with the word at `from`.
fn piece_at(tokens: [Token], from: Size, taught: Glossary) -> Piece {
  require from < tokens.size
  claim from == result.from < result.to <= tokens.size
  claim reading_spec.is_looked_up(result, tokens, taught)
    or reading_spec.is_other_form(result, tokens, taught)
  claim reading_spec.skips_no_lesson(result, tokens, taught)
  claim phrasing_spec.is_one_phrase(tokens, from, result.to)
  claim reading_spec.keeps_beds_apart(result, tokens)

  if longest_lesson(tokens, from, taught) is some(piece) { return piece }

  for to in reverse from + 1..=min(tokens.size, from + max_standard_words) {
    invariant to > from or not glossary.standard.has(tokens[from].word)
    invariant to > from
      or every party: Term { not reading_spec.is_party(tokens, from, from + 1, party) }

    piece = standard_piece(tokens, from, to) else continue
    if phrasing.holds_together(tokens, from, to) and not is_interrupted(tokens, from, to, taught) {
      return piece
    }
  }

  Piece { phrase: tokens[from].word, source: :unknown_word, from, to: from + 1 }
}

// The words `from..to` as a standard phrase, whatever marks are between them. A party is one,
// though no glossary could list every way to write it.
fn standard_piece(tokens: [Token], from: Size, to: Size) -> Piece? {
  require from < to <= tokens.size
  claim if result is some(piece) {
    piece.from == from
      and piece.to == to
      and piece.source == :standard
      and piece.phrase == reading_spec.spelled(tokens, from, to)
      and (glossary.standard.get(piece.phrase) == piece.terms
        or (piece.terms.size == 1 and reading_spec.is_party(tokens, from, to, piece.terms[0])))
  } else {
    every party: Term { not reading_spec.is_party(tokens, from, to, party) }
  }

  claim if result is none and to == from + 1 { not glossary.standard.has(tokens[from].word) }

  words = tokens[from..to]
  if parties.party_in(words) is some(party) {
    return Piece { phrase: spelled(words), source: :standard, terms: [party], from, to }
  }

  if words.size > max_glossary_words { return none }
  phrase = spelled(words)
  terms = try glossary.standard.get(phrase)
  Piece { phrase, source: :standard, terms, from, to }
}

// A standard phrase stops short of the next taught one. Otherwise PARTIAL SV would still be a view
// of the sea, for a supplier whose SV is something else. Some marks stop it too.
fn is_interrupted(tokens: [Token], from: Size, to: Size, taught: Glossary) -> Bool {
  require to <= tokens.size
  claim result or every at in from + 1..to {
    not reading_spec.has_lesson(tokens, at, at, taught)
      and not reading_spec.is_choice(tokens[at - 1], tokens[at])
  }

  claim if to == from + 1 { not result }

  for at in from + 1..to {
    if longest_lesson(tokens, at, taught) is not none { return true }
    if phrasing.stops_standard_phrase(tokens[at - 1], tokens[at]) { return true }
  }

  false
}

// The longest lesson whose words begin at `from`, and hold together there. If they were only taught
// in another form, they're a run in doubt, with the terms of those lessons.
fn longest_lesson(tokens: [Token], from: Size, taught: Glossary) -> Piece? {
  require from < tokens.size
  claim if result is some(piece) {
    from == piece.from < piece.to <= tokens.size
      and reading_spec.is_taught(tokens, from, piece.to, taught)
      and piece.phrase == reading_spec.form(tokens, from, piece.to)
      and if piece.source == :taught {
        taught.get(piece.phrase) == piece.terms
      } else {
        piece.source == :run_in_doubt and not taught.has(piece.phrase)
      }
  }

  claim not reading_spec.has_lesson(tokens, from, result?.to else from, taught)

  var to = from, doubted = List<Term>()
  for known, terms in taught {
    invariant every passed, _ in taught {
      _rest.has(passed) or every end in to + 1..=tokens.size {
        not (reading_spec.has_words(passed, tokens, from, end)
          and phrasing_spec.is_one_phrase(tokens, from, end))
      }
    }

    end = lesson_end(known, tokens, from) else continue
    if end > to { (to, doubted) = (end, []) }
    if end == to { doubted.extend(terms) }
  }

  if to == from { return none }
  phrase = phrasing.form_of(tokens, from, to)
  terms = taught.get(phrase)
    else return Piece { phrase, source: :run_in_doubt, terms: doubted, from, to }
  Piece { phrase, source: :taught, terms, from, to }
}

// Where a lesson's words end, if they begin at `from` and hold together.
fn lesson_end(phrase: Str, tokens: [Token], from: Size) -> Size? {
  require from < tokens.size
  claim if result is some(end) { end <= tokens.size }
  claim every to in from + 1..=tokens.size {
    (result == to)
      == (reading_spec.has_words(phrase, tokens, from, to)
        and phrasing_spec.is_one_phrase(tokens, from, to))
  }

  if not phrase.starts_with(tokens[from].word) { return none }
  words = glossary.words_in(phrase)
  to = from + words.size
  if to > tokens.size or words != tokens[from..to].map(token => token.word[..]) { return none }
  if phrasing.holds_together(tokens, from, to) { to } else { none }
}
