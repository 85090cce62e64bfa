// The reader's second step, which joins pieces that can't safely be read apart into runs in doubt.
import ../for_proofs/phrasing_spec
import ../for_proofs/reading_spec
import ../glossary
import ./phrasing
import ./pieces { Piece }
import ./qualifiers
import ./tokens { Token, spelled }

// Two parts that can't safely be read apart become one run in doubt.
pub fn with_tangles(tokens: [Token], parts: [Piece]) -> List<Piece> {
  proved require reading_spec.covers(parts, tokens.size)
  claim reading_spec.covers(result, tokens.size)
  claim every piece in result {
    parts.has(piece) or reading_spec.is_tangle(piece, tokens, parts)
  }

  claim every piece in result {
    reading_spec.is_unread(piece) or not phrasing_spec.reaches_back(tokens, piece.from, piece.to)
  }

  claim every piece in result {
    not phrasing_spec.leads_to_caveat_colon(tokens, piece.from, piece.to)
  }

  var pieces = List<Piece>()
  for at, part in parts {
    invariant reading_spec.covers(pieces, if at == 0 { 0 } else { parts[at - 1].to })
    invariant every done in 0..pieces.size - 1 {
      not phrasing_spec.leads_to_caveat_colon(tokens, pieces[done].from, pieces[done].to)
    }

    var piece = copy part
    while pieces.last() is some(before) and are_tangled(tokens, before, piece) {
      invariant every done in pieces {
        parts.has(done) or reading_spec.is_tangle(done, tokens, parts)
      }

      invariant parts.has(piece) or reading_spec.is_tangle(piece, tokens, parts)
      invariant every done in 0..pieces.size - 1 {
        not phrasing_spec.leads_to_caveat_colon(tokens, pieces[done].from, pieces[done].to)
      }

      piece = run_of(tokens, [before, piece])
      _ = pieces.pop()
    }

    pieces.push(piece)
  }

  pieces
}

// Whether a word in one of two neighboring pieces may be about the other.
fn are_tangled(tokens: [Token], left: Piece, right: Piece) -> Bool {
  require left.from < left.to and left.to == right.from and right.from < right.to <= tokens.size
  claim result == phrasing_spec.are_tangled(tokens, left, right)

  if is_taught_alone(tokens, left) or is_taught_alone(tokens, right) { return true }
  if not right.source.is_unread() and phrasing.may_answer(tokens[right.from]) { return true }
  if reaches_back(tokens, right) or phrasing.leads_to_caveat_colon(tokens, left.from, left.to) {
    return true
  }

  left.source == :taught and (leads_on(tokens, left.to) or frees_a_promise(tokens, left, right))
}

// The page refuses a lesson for NOT GUARANTEED alone, but saved work may have one.
fn is_taught_alone(tokens: [Token], piece: Piece) -> Bool {
  piece.source == :taught and qualifiers.only_qualify(tokens, piece.from, piece.to)
}

// In SEA VIEW AND BALCONY ON REQUEST, the view may be on request too.
fn reaches_back(tokens: [Token], piece: Piece) -> Bool {
  claim result == phrasing_spec.reaches_back(tokens, piece.from, piece.to)

  if not (0 < piece.from < piece.to <= tokens.size) { return false }
  after_first = tokens[piece.from + 1..piece.to]
  (after_first.any(token => qualifiers.is_caveat(token.word)) or after_first.last()?.word == "NO")
    and phrasing.is_joined_on(tokens, piece.from)
}

// In PETS NO SV, nothing shows whether the NO is about the pets or the view.
fn leads_on(tokens: [Token], at: Size) -> Bool {
  phrasing.distance(tokens, at) == 0
    and (tokens[at - 1].word == "OR" or qualifiers.negates(tokens, at - 1))
}

// A lesson for EN would leave EN SUITE a suite. One that speaks of the same aspect does no such
// harm, since the two terms then conflict.
fn frees_a_promise(tokens: [Token], left: Piece, right: Piece) -> Bool {
  require 0 < left.to < right.to <= tokens.size
  claim result == phrasing_spec.splits_a_phrase(tokens, left, right)

  whole = glossary.standard.get(spelled(tokens[left.to - 1..right.to])) else return false
  phrasing.holds_together(tokens, left.to - 1, right.to)
    and right.terms.any(
      term => not whole.any(meant => meant.keeps(term))
        and not left.terms.any(taught => taught.aspect == term.aspect and taught != term)
    )
}

// In "NO BALCONY AND SEA VIEW", or with a slash or a plus, there's no telling how far the NO
// reaches. So a denial and all that's joined on to it become one run in doubt.
pub fn with_open_denials(tokens: [Token], parts: [Piece]) -> List<Piece> {
  proved require reading_spec.covers(parts, tokens.size)
  claim reading_spec.covers(result, tokens.size)
  claim every piece in result {
    parts.has(piece) or reading_spec.is_open_denial(piece, tokens)
  }

  claim every piece in result {
    reading_spec.is_unread(piece) or not reading_spec.runs_on(tokens, piece.from, piece.to)
  }

  var pieces = List<Piece>(), at = 0
  while at < parts.size {
    invariant reading_spec.covers(pieces, if at == 0 { 0 } else { parts[at - 1].to })
    invariant every piece in pieces {
      parts.has(piece) or reading_spec.is_open_denial(piece, tokens)
    }

    invariant every piece in pieces {
      reading_spec.is_unread(piece) or not reading_spec.runs_on(tokens, piece.from, piece.to)
    }

    first_end = phrase_end(tokens, parts, at)
    var end = first_end
    if has_denial(tokens, parts[at].from, parts[first_end - 1].to) {
      while end < parts.size and phrasing.is_joined_on(tokens, parts[end].from) {
        invariant first_end <= end <= parts.size
        invariant end == first_end or reading_spec.is_joined(tokens, parts[first_end - 1].to)

        end = phrase_end(tokens, parts, end)
      }
    }

    if end > first_end {
      prove reading_spec.runs_on(tokens, parts[at].from, parts[first_end - 1].to)
      prove parts[at].from < parts[first_end - 1].to < parts[end - 1].to
      pieces.push(run_of(tokens, parts[at..end]))
    } else {
      prove every part in parts[at..end - 1] {
        not reading_spec.runs_on(tokens, part.from, part.to)
      }

      prove if reading_spec.has_denial(tokens, parts[end - 1].from, parts[end - 1].to) {
        reading_spec.has_denial(tokens, parts[at].from, parts[end - 1].to)
      }

      prove not reading_spec.runs_on(tokens, parts[end - 1].from, parts[end - 1].to)
      prove every part in parts[at..end] { not reading_spec.runs_on(tokens, part.from, part.to) }
      pieces.extend(parts[at..end])
    }

    at = end
  }

  pieces
}

// A phrase is one part, except that NO TERRACE is two until it's taught.
fn phrase_end(tokens: [Token], parts: [Piece], from: Size) -> Size {
  require from < parts.size
  proved require reading_spec.covers(parts, tokens.size)
  claim from < result <= parts.size
  claim every part in parts[from..result - 1] {
    not reading_spec.has_denial(tokens, part.from, part.to)
  }

  var end = from + 1
  while end < parts.size
      and qualifiers.only_begin_denial(tokens, parts[end - 1].from, parts[end - 1].to) {
    end += 1
  }

  end
}

// A denial is NO, WITHOUT or W/O with a word after it. A taught phrase may have others in front.
fn has_denial(tokens: [Token], from: Size, to: Size) -> Bool {
  require to <= tokens.size
  claim result == reading_spec.has_denial(tokens, from, to)

  for at in from..to - 1 {
    if qualifiers.begins_denial(tokens, at) { return true }
  }

  false
}

// Its phrase keeps the marks that a lesson would, so that it can be quoted to the supplier.
fn run_of(tokens: [Token], parts: [Piece]) -> Piece {
  require not parts.is_empty()
  claim result.source == :run_in_doubt
    and result.from == parts[0].from
    and result.to == parts[parts.size - 1].to

  (from, to) = (parts[0].from, parts[parts.size - 1].to)
  phrase = phrasing.form_of(tokens, from, to)
  Piece { phrase, source: :run_in_doubt, terms: parts.flat_map(part => part.terms), from, to }
}
