// Reads a supplier's description. It never guesses: a word that's in no glossary stays unread.
// It splits the text into tokens, looks up their phrases, joins runs and marks empty answers.
import ../for_proofs/phrasing_spec
import ../for_proofs/reading_spec
import ../glossary { Glossary }
import ./empty_answers
import ./lookup
import ./pieces { Piece }
import ./runs
import ./tokens { last_marks, tokens_of }

// `taught` has the lessons for the supplier who wrote `text`.
pub fn read(text: Str, taught: Glossary) -> List<Piece> {
  spec written = tokens_of(text)
  claim reading_spec.covers(result, written.size)

  // Nothing is guessed, and nothing is left unread without a reason.
  claim every piece in result {
    reading_spec.is_looked_up(piece, written, taught)
      or reading_spec.is_other_form(piece, written, taught)
      or reading_spec.is_open_denial(piece, written)
      or reading_spec.is_tangle_of_look_up(piece, written, taught)
  }

  // A lesson comes before the standard glossary.
  claim every piece in result {
    reading_spec.is_unread(piece) or reading_spec.skips_no_lesson(piece, written, taught)
  }

  // Whatever has been taught, no denial is understood while more is joined on to it.
  claim every piece in result {
    reading_spec.is_unread(piece) or not reading_spec.runs_on(written, piece.from, piece.to)
  }

  // Nor is a caveat while it's joined on to what came before, or a phrase that a mark parts.
  claim every piece in result {
    reading_spec.is_unread(piece) or not phrasing_spec.reaches_back(written, piece.from, piece.to)
  }

  claim every piece in result {
    reading_spec.is_unread(piece) or phrasing_spec.is_one_phrase(written, piece.from, piece.to)
  }

  // Nor is a phrase that ends in a caveat and a colon, or the one that comes next.
  claim every piece in result {
    reading_spec.is_unread(piece)
      or not (phrasing_spec.has_caveat_colon(written, piece.from, piece.to)
        or phrasing_spec.is_headed_by_caveat(written, piece.from))
  }

  // No standard phrase makes one bed out of a choice of two.
  claim every piece in result { reading_spec.keeps_beds_apart(piece, written) }

  // Each phrase that has an empty answer is marked so, and no other is.
  claim every at, piece in result {
    piece.role == reading_spec.role(result, at, written, last_marks(text))
  }

  (tokens, end) = tokens.split(text)
  found = lookup.look_up(tokens, taught)
  untangled = runs.with_tangles(tokens, found)
  prove every at, part in untangled {
    not phrasing_spec.is_headed_by_caveat(tokens, part.from)
  } by {
    if at > 0 {
      phrasing_spec.no_caveat_is_passed(tokens, untangled, at - 1, part.from)
    }
  }

  parts = runs.with_open_denials(tokens, untangled)
  prove every part in parts {
    found.has(part)
      or reading_spec.is_open_denial(part, tokens)
      or reading_spec.is_tangle(part, tokens, found)
  }

  pieces = empty_answers.with_empty_answers(tokens, end, parts)
  prove every at, piece in pieces {
    if reading_spec.is_tangle(parts[at], tokens, found) {
      reading_spec.is_tangle(piece, tokens, found)
    }
  }

  prove every piece in pieces {
    if reading_spec.is_tangle(piece, tokens, found) {
      reading_spec.is_tangle_of_look_up(piece, tokens, taught)
    }
  }

  pieces
}
