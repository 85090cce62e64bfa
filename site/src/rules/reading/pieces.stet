// The words and phrases that a description is read as.
import unicode
import ../terms { Term }
import ./tokens { is_separator }

pub type Source = standard | taught | unread

// One word or phrase of a description, and what it was read as. A run of words that's in doubt,
// such as NO BALC/SV, is one unread piece, with the terms of both its sides. It has the
// description's words `from..to`. If it has an empty answer, it states none of its terms. If any
// word comes after that answer, it may be a heading instead.
pub data Piece {
  phrase: Text,
  source: Source,
  terms: List<Term> = [],
  from: Size,
  to: Size,
  is_unanswered: Bool = false,
  may_be_heading: Bool = false,
}

pub fn Piece.words(self) -> List<Text> {
  unicode.split_where(@phrase, is_separator).filter(word => word != "").map(word => Text(word))
}
