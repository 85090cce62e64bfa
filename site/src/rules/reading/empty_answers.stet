// The reader's last step, which marks each phrase that has an empty answer, as in `Sea view: -`.
import ../for_proofs/reading_spec
import ./phrasing
import ./pieces { Piece }
import ./tokens { Token }

// `end` has the marks after the last word.
pub fn with_empty_answers(tokens: [Token], end: Str, parts: [Piece]) -> List<Piece> {
  proved require reading_spec.covers(parts, tokens.size)
  claim result.size == parts.size and every at, piece in result {
    piece == Piece {
      ..parts[at],
      is_unanswered: reading_spec.is_unanswered(result, at, tokens, end),
      may_be_heading: reading_spec.may_be_heading(result, at, tokens),
    }
  }

  var pieces: List<Piece> = copy parts
  for at in reverse 0..parts.size {
    invariant pieces.size == parts.size and every other, piece in pieces {
      parts[other] == Piece {
        ..piece,
        is_unanswered: parts[other].is_unanswered,
        may_be_heading: parts[other].may_be_heading,
      }
    }

    invariant every done in at + 1..parts.size {
      pieces[done].is_unanswered == reading_spec.is_unanswered(pieces, done, tokens, end)
    }

    invariant every done in at + 1..parts.size {
      pieces[done].may_be_heading == reading_spec.may_be_heading(pieces, done, tokens)
        and (pieces[done].is_unanswered or not pieces[done].may_be_heading)
    }

    shares_one = pieces.get(at + 1) is some(next)
      and next.is_unanswered
      and phrasing.are_one_label(tokens, parts[at], next)
    pieces[at].is_unanswered = parts[at].source != :unread
      and (shares_one or phrasing.has_empty_answer(tokens, end, parts[at]))

    // An answer that a word follows isn't among the marks at the end.
    pieces[at].may_be_heading = parts[at].source != :unread
      and ((shares_one and pieces[at + 1].may_be_heading)
        or phrasing.has_empty_answer(tokens, "", parts[at]))
  }

  pieces
}
