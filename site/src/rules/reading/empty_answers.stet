// The reader's last step, which marks each phrase that has an empty answer, as in `Sea view: -`.
import ../for_proofs/reading_spec
import ./phrasing
import ./pieces { Piece, Role }
import ./tokens { Token }

// `end` has the marks after the last word.
pub fn with_empty_answers(tokens: [Token], end: Str, parts: [Piece]) -> List<Piece> {
  proved require reading_spec.covers(parts, tokens.size)
  claim result.size == parts.size and every at, piece in result {
    piece == Piece { ..parts[at], role: reading_spec.role(result, at, tokens, end) }
  }

  var pieces: List<Piece> = copy parts
  for at in reverse 0..parts.size {
    invariant pieces.size == parts.size and every other, piece in pieces {
      parts[other] == Piece { ..piece, role: parts[other].role }
    }

    invariant every done in at + 1..parts.size {
      pieces[done].role == reading_spec.role(pieces, done, tokens, end)
    }

    pieces[at].role = role_of(tokens, end, parts[at], pieces.get(at + 1))
  }

  pieces
}

// In BREAKFAST INCLUDED: -, the BREAKFAST shares the next piece's empty answer.
fn role_of(tokens: [Token], end: Str, piece: Piece, next: read Piece?) -> Role {
  if piece.source.is_unread() { return :statement }
  own = phrasing.own_role(tokens, end, piece)
  if own == :statement
      and next is some(after)
      and after.role != :statement
      and phrasing.are_one_label(tokens, piece, after) {
    return after.role
  }

  own
}
