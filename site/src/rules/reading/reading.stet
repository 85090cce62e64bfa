// Reads a supplier's description. It never guesses: a word that's in no glossary stays unread.
import unicode
import ../for_proofs/phrasing_spec
import ../for_proofs/reading_spec
import ../glossary { Glossary }
import ../terms { Term }
import ./parties
import ./phrasing
import ./pieces { Piece }
import ./tokens { Token, last_marks, tokens_of }

const max_standard_words = 4

// The words as a lesson has them. The only marks are slashes, plus signs and a caveat's colon.
fn form_of(tokens: [Token], from: Size, to: Size) -> Text {
  require from < to <= tokens.size
  claim result == reading_spec.form(tokens, from, to)

  var form = copy tokens[from].word
  for at in from + 1..to {
    if phrasing.has_caveat_colon(tokens, from, at) { form += ":" }
    form += kept_marks(tokens[at].gap)
    form += tokens[at].word
  }

  form
}

fn kept_marks(gap: Str) -> Text {
  claim result == reading_spec.kept_of(gap.bytes)

  marks = gap.bytes.filter(c => c is '/' | '+')
  if marks.is_empty() { " " } else { marks.utf8_lossy() }
}

// What a lesson for the words `from..to` of `text` is kept under.
pub fn phrase_in(text: Str, from: Int, to: Int) -> Text { form_of(tokens_of(text), from, to) }

// Whether a lesson for the words `from..to` of `text` could apply there.
pub fn is_one_phrase(text: Str, from: Int, to: Int) -> Bool {
  phrasing.holds_together(tokens_of(text), from, to)
}

// `taught` has the lessons for the supplier who wrote `text`.
pub fn read(text: Str, taught: Glossary) -> List<Piece> {
  spec written = tokens_of(text)
  claim reading_spec.covers(result, written.size)

  // Nothing is guessed, and nothing is left unread without a reason.
  claim every piece in result {
    reading_spec.is_looked_up(piece, written, taught)
      or reading_spec.is_other_form(piece, written, taught)
      or reading_spec.is_open_denial(piece, written)
      or reading_spec.is_tangle_of_look_up(piece, written, taught)
  }

  // A lesson comes before the standard glossary.
  claim every piece in result {
    piece.source == :unread or reading_spec.skips_no_lesson(piece, written, taught)
  }

  // Whatever has been taught, no denial is understood while more is joined on to it.
  claim every piece in result {
    piece.source == :unread or not reading_spec.runs_on(written, piece.from, piece.to)
  }

  // Nor is a caveat while it's joined on to what came before, or a phrase that a mark parts.
  claim every piece in result {
    piece.source == :unread or not phrasing_spec.reaches_back(written, piece.from, piece.to)
  }

  claim every piece in result {
    piece.source == :unread or phrasing_spec.is_one_phrase(written, piece.from, piece.to)
  }

  // Nor is a phrase that ends in a caveat and a colon, or the one that comes next.
  claim every piece in result {
    piece.source == :unread
      or not (phrasing_spec.has_caveat_colon(written, piece.from, piece.to)
        or phrasing_spec.is_headed_by_caveat(written, piece.from))
  }

  // No standard phrase makes one bed out of a choice of two.
  claim every piece in result { reading_spec.keeps_beds_apart(piece, written) }

  // Each phrase that has an empty answer is marked so, and no other is.
  claim every at, piece in result {
    piece.is_unanswered == reading_spec.is_unanswered(result, at, written, last_marks(text))
  }

  claim every at, piece in result {
    piece.may_be_heading == reading_spec.may_be_heading(result, at, written)
  }

  (tokens, end) = tokens.split(text)
  found = look_up(tokens, taught)
  untangled = with_tangles(tokens, found)
  prove every at, part in untangled {
    not phrasing_spec.is_headed_by_caveat(tokens, part.from)
  } by {
    if at > 0 {
      phrasing_spec.no_caveat_is_passed(tokens, untangled, at - 1, part.from)
    }
  }

  parts = with_open_denials(tokens, untangled)
  prove every part in parts {
    found.has(part)
      or reading_spec.is_open_denial(part, tokens)
      or reading_spec.is_tangle(part, tokens, found)
  }

  pieces = with_empty_answers(tokens, end, parts)
  prove every at, piece in pieces {
    if reading_spec.is_tangle(parts[at], tokens, found) {
      reading_spec.is_tangle(piece, tokens, found)
    }
  }

  prove every piece in pieces {
    if reading_spec.is_tangle(piece, tokens, found) {
      reading_spec.is_tangle_of_look_up(piece, tokens, taught)
    }
  }

  pieces
}

// `end` has the marks after the last word.
fn with_empty_answers(tokens: [Token], end: Str, parts: [Piece]) -> List<Piece> {
  proved require reading_spec.covers(parts, tokens.size)
  claim result.size == parts.size and every at, piece in result {
    piece == Piece {
      ..parts[at],
      is_unanswered: reading_spec.is_unanswered(result, at, tokens, end),
      may_be_heading: reading_spec.may_be_heading(result, at, tokens),
    }
  }

  var pieces: List<Piece> = copy parts
  for at in reverse 0..parts.size {
    invariant pieces.size == parts.size and every other, piece in pieces {
      parts[other] == Piece {
        ..piece,
        is_unanswered: parts[other].is_unanswered,
        may_be_heading: parts[other].may_be_heading,
      }
    }

    invariant every done in at + 1..parts.size {
      pieces[done].is_unanswered == reading_spec.is_unanswered(pieces, done, tokens, end)
    }

    invariant every done in at + 1..parts.size {
      pieces[done].may_be_heading == reading_spec.may_be_heading(pieces, done, tokens)
        and (pieces[done].is_unanswered or not pieces[done].may_be_heading)
    }

    shares_one = pieces.get(at + 1) is some(next)
      and next.is_unanswered
      and phrasing.are_one_label(tokens, parts[at], next)
    pieces[at].is_unanswered = parts[at].source != :unread
      and (shares_one or phrasing.has_empty_answer(tokens, end, parts[at]))

    // An answer that a word follows isn't among the marks at the end.
    pieces[at].may_be_heading = parts[at].source != :unread
      and ((shares_one and pieces[at + 1].may_be_heading)
        or phrasing.has_empty_answer(tokens, "", parts[at]))
  }

  pieces
}

fn look_up(tokens: [Token], taught: Glossary) -> List<Piece> {
  claim reading_spec.is_look_up(result, tokens, taught)
  claim every piece in result { phrasing_spec.is_one_phrase(tokens, piece.from, piece.to) }
  claim every piece in result { reading_spec.keeps_beds_apart(piece, tokens) }

  var pieces = List<Piece>(), at = 0
  while at < tokens.size {
    piece = piece_at(tokens, at, taught)
    at = piece.to
    pieces.push(piece)
  }

  pieces
}

// Two parts that can't safely be read apart become one unread piece.
fn with_tangles(tokens: [Token], parts: [Piece]) -> List<Piece> {
  proved require reading_spec.covers(parts, tokens.size)
  claim reading_spec.covers(result, tokens.size)
  claim every piece in result {
    parts.has(piece) or reading_spec.is_tangle(piece, tokens, parts)
  }

  claim every piece in result {
    piece.source == :unread or not phrasing_spec.reaches_back(tokens, piece.from, piece.to)
  }

  claim every piece in result {
    not phrasing_spec.leads_into_list(tokens, piece.from, piece.to)
  }

  var pieces = List<Piece>()
  for at, part in parts {
    invariant reading_spec.covers(pieces, if at == 0 { 0 } else { parts[at - 1].to })
    invariant every done in 0..pieces.size - 1 {
      not phrasing_spec.leads_into_list(tokens, pieces[done].from, pieces[done].to)
    }

    var piece = copy part
    while pieces.last() is some(before) and phrasing.are_tangled(tokens, before, piece) {
      invariant every done in pieces {
        parts.has(done) or reading_spec.is_tangle(done, tokens, parts)
      }

      invariant parts.has(piece) or reading_spec.is_tangle(piece, tokens, parts)
      invariant every done in 0..pieces.size - 1 {
        not phrasing_spec.leads_into_list(tokens, pieces[done].from, pieces[done].to)
      }

      piece = unread_run(tokens, [before, piece])
      _ = pieces.pop()
    }

    pieces.push(piece)
  }

  pieces
}

// In "NO BALCONY AND SEA VIEW", or with a slash or a plus, there's no telling how far the NO
// reaches. So a denial and all that's joined on to it become one unread piece.
fn with_open_denials(tokens: [Token], parts: [Piece]) -> List<Piece> {
  proved require reading_spec.covers(parts, tokens.size)
  claim reading_spec.covers(result, tokens.size)
  claim every piece in result {
    parts.has(piece) or reading_spec.is_open_denial(piece, tokens)
  }

  claim every piece in result {
    piece.source == :unread or not reading_spec.runs_on(tokens, piece.from, piece.to)
  }

  var pieces = List<Piece>(), at = 0
  while at < parts.size {
    invariant reading_spec.covers(pieces, if at == 0 { 0 } else { parts[at - 1].to })
    invariant every piece in pieces {
      parts.has(piece) or reading_spec.is_open_denial(piece, tokens)
    }

    invariant every piece in pieces {
      piece.source == :unread or not reading_spec.runs_on(tokens, piece.from, piece.to)
    }

    first_end = phrase_end(tokens, parts, at)
    var end = first_end
    if denies(tokens, parts[at].from, parts[first_end - 1].to) {
      while end < parts.size and is_joined_on(tokens, parts[end].from) {
        invariant first_end <= end <= parts.size
        invariant end == first_end or reading_spec.is_joined(tokens, parts[first_end - 1].to)

        end = phrase_end(tokens, parts, end)
      }
    }

    if end > first_end {
      prove reading_spec.runs_on(tokens, parts[at].from, parts[first_end - 1].to)
      prove parts[at].from < parts[first_end - 1].to < parts[end - 1].to
      pieces.push(unread_run(tokens, parts[at..end]))
    } else {
      prove every part in parts[at..end - 1] {
        not reading_spec.runs_on(tokens, part.from, part.to)
      }

      prove if reading_spec.has_denial(tokens, parts[end - 1].from, parts[end - 1].to) {
        reading_spec.has_denial(tokens, parts[at].from, parts[end - 1].to)
      }

      prove not reading_spec.runs_on(tokens, parts[end - 1].from, parts[end - 1].to)
      prove every part in parts[at..end] { not reading_spec.runs_on(tokens, part.from, part.to) }
      pieces.extend(parts[at..end])
    }

    at = end
  }

  pieces
}

// A phrase is one part, except that NO TERRACE is two until it's taught.
fn phrase_end(tokens: [Token], parts: [Piece], from: Size) -> Size {
  require from < parts.size
  proved require reading_spec.covers(parts, tokens.size)
  claim from < result <= parts.size
  claim every part in parts[from..result - 1] {
    not reading_spec.has_denial(tokens, part.from, part.to)
  }

  var end = from + 1
  while end < parts.size and only_begins_denial(tokens[parts[end - 1].from..parts[end - 1].to]) {
    end += 1
  }

  end
}

// Whether what's denied is still to come. W/O is read as two words.
fn only_begins_denial(phrase: [Token]) -> Bool {
  match phrase {
    [only] => only.word is "NO" | "WITHOUT" | "W" | "O"
    [first, second] => first.word == "W" and second.word == "O"
    else => false
  }
}

pub fn is_joined_on(tokens: [Token], at: Size) -> Bool {
  require 0 < at < tokens.size
  claim result == reading_spec.is_joined(tokens, at)

  tokens[at - 1].word == "AND" or tokens[at].word == "AND" or tokens[at].has_joining_mark()
}

// A denial is NO, WITHOUT or W/O with a word after it. A taught phrase may have others in front.
fn denies(tokens: [Token], from: Size, to: Size) -> Bool {
  require to <= tokens.size
  claim result == reading_spec.has_denial(tokens, from, to)

  for at in from..to - 1 {
    word = tokens[at].word
    if word is "NO" | "WITHOUT" or (word == "O" and at > 0 and tokens[at - 1].word == "W") {
      return true
    }
  }

  false
}

// Its phrase keeps the marks that a lesson would, so that it can be quoted to the supplier.
fn unread_run(tokens: [Token], parts: [Piece]) -> Piece {
  require not parts.is_empty()
  claim result.source == :unread
    and result.from == parts[0].from
    and result.to == parts[parts.size - 1].to

  (from, to) = (parts[0].from, parts[parts.size - 1].to)
  phrase = form_of(tokens, from, to)
  Piece { phrase, source: :unread, terms: parts.flat_map(part => part.terms), from, to }
}

// The piece that begins with the word at `from`.
fn piece_at(tokens: [Token], from: Size, taught: Glossary) -> Piece {
  require from < tokens.size
  claim from == result.from < result.to <= tokens.size
  claim reading_spec.is_looked_up(result, tokens, taught)
    or reading_spec.is_other_form(result, tokens, taught)
  claim reading_spec.skips_no_lesson(result, tokens, taught)
  claim phrasing_spec.is_one_phrase(tokens, from, result.to)
  claim reading_spec.keeps_beds_apart(result, tokens)

  if longest_lesson(tokens, from, taught) is some(piece) { return piece }
  if longest_party(tokens, from, taught) is some(piece) { return piece }

  for to in reverse from + 1..=min(tokens.size, from + max_standard_words) {
    invariant to > from or not glossary.standard.has(tokens[from].word)

    phrase = tokens[from..to].map(token => token.word[..]).join(" ")
    terms = glossary.standard.get(phrase) else continue
    if phrasing.holds_together(tokens, from, to) and not is_interrupted(tokens, from, to, taught) {
      return Piece { phrase, source: :standard, terms, from, to }
    }
  }

  Piece { phrase: tokens[from].word, source: :unread, from, to: from + 1 }
}

// A party is a standard phrase, though no glossary could list every way to write one.
fn longest_party(tokens: [Token], from: Size, taught: Glossary) -> Piece? {
  require from < tokens.size
  claim if result is some(piece) {
    from == piece.from < piece.to <= tokens.size
      and piece.source == :standard
      and piece.phrase == reading_spec.spelled(tokens, from, piece.to)
      and piece.terms.size == 1
      and reading_spec.is_party(tokens, from, piece.to, piece.terms[0])
      and phrasing_spec.is_one_phrase(tokens, from, piece.to)
      and reading_spec.keeps_beds_apart(piece, tokens)
      and every at in from + 1..piece.to { not reading_spec.has_lesson(tokens, at, at, taught) }
  } else {
    every party: Term { not reading_spec.is_party(tokens, from, from + 1, party) }
  }

  for to in reverse from + 1..=min(tokens.size, from + parties.max_words) {
    party = parties.party_in(tokens[from..to]) else continue
    if phrasing.holds_together(tokens, from, to) and not is_interrupted(tokens, from, to, taught) {
      phrase = tokens[from..to].map(token => token.word[..]).join(" ")
      return Piece { phrase, source: :standard, terms: [party], from, to }
    }
  }

  none
}

// A standard phrase stops short of the next taught one. Otherwise PARTIAL SV would still be a view
// of the sea, for a supplier whose SV is something else. It also stops at a choice of beds, at an
// empty answer, and at the slash of 2/DBL.
fn is_interrupted(tokens: [Token], from: Size, to: Size, taught: Glossary) -> Bool {
  require to <= tokens.size
  claim result or every at in from + 1..to {
    not reading_spec.has_lesson(tokens, at, at, taught)
      and not reading_spec.is_choice(tokens[at - 1], tokens[at])
  }

  claim if to == from + 1 { not result }

  for at in from + 1..to {
    if longest_lesson(tokens, at, taught) is not none { return true }
    if is_choice_of_beds(tokens[at - 1], tokens[at]) { return true }
    if phrasing.is_empty_answer(tokens[at].gap) { return true }
    if phrasing.is_number(tokens[at - 1].word) and tokens[at].has_joining_mark() { return true }
  }

  false
}

// DBL KING is a king, but DBL/KING may be either bed. DBL/TWN has a term that says so by itself.
fn is_choice_of_beds(left: Token, right: Token) -> Bool {
  claim result == reading_spec.is_choice(left, right)

  right.gap.has('/')
    and glossary.is_bed(left.word)
    and glossary.is_bed(right.word)
    and glossary.standard.get("{left.word} {right.word}")?.first() != :double_or_twin
}

// The longest lesson whose words begin at `from`, and hold together there. If they were only taught
// in another form, they're a run in doubt, with the terms of those lessons.
fn longest_lesson(tokens: [Token], from: Size, taught: Glossary) -> Piece? {
  require from < tokens.size
  claim if result is some(piece) {
    from == piece.from < piece.to <= tokens.size
      and reading_spec.is_taught(tokens, from, piece.to, taught)
      and piece.phrase == reading_spec.form(tokens, from, piece.to)
      and if piece.source == :taught {
        taught.get(piece.phrase) == piece.terms
      } else {
        piece.source == :unread and not taught.has(piece.phrase)
      }
  }

  claim not reading_spec.has_lesson(tokens, from, result?.to else from, taught)

  var to = from, doubted = List<Term>()
  for known, terms in taught {
    invariant every passed, _ in taught {
      _rest.has(passed) or every end in to + 1..=tokens.size {
        not (reading_spec.has_words(passed, tokens, from, end)
          and phrasing_spec.is_one_phrase(tokens, from, end))
      }
    }

    end = lesson_end(known, tokens, from) else continue
    if end > to { (to, doubted) = (end, []) }
    if end == to { doubted.extend(terms) }
  }

  if to == from { return none }
  phrase = form_of(tokens, from, to)
  terms = taught.get(phrase) else return Piece { phrase, source: :unread, terms: doubted, from, to }
  Piece { phrase, source: :taught, terms, from, to }
}

// Where a lesson's words end, if they begin at `from` and hold together.
fn lesson_end(phrase: Str, tokens: [Token], from: Size) -> Size? {
  require from < tokens.size
  claim if result is some(end) { end <= tokens.size }
  claim every to in from + 1..=tokens.size {
    (result == to)
      == (reading_spec.has_words(phrase, tokens, from, to)
        and phrasing_spec.is_one_phrase(tokens, from, to))
  }

  if not phrase.starts_with(tokens[from].word) { return none }
  words = glossary.words_in(phrase)
  to = from + words.size
  if to > tokens.size or words != tokens[from..to].map(token => token.word[..]) { return none }
  if phrasing.holds_together(tokens, from, to) { to } else { none }
}
