// The words and phrases that a description is read as.
import unicode
import ../terms { Term }
import ./tokens { is_separator }

pub type Source = standard | taught | unread

// A phrase with an empty answer, as in `Sea view: -`, is a blank field, and states none of its
// terms. If a word comes after that answer, it can't be told from a heading, and states none
// either.
pub type Role = statement | blank_field | blank_or_heading

// One word or phrase of a description, and what it was read as. A run of words that's in doubt,
// such as NO BALC/SV, is one unread piece, with the terms of both its sides. It has the
// description's words `from..to`.
pub data Piece {
  phrase: Text,
  source: Source,
  terms: List<Term> = [],
  from: Size,
  to: Size,
  role: Role = :statement,
}

pub fn Piece.words(self) -> List<Text> {
  unicode.split_where(@phrase, is_separator).filter(word => word != "").map(word => Text(word))
}
