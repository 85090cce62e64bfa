// The words and phrases that a description is read as.
import unicode
import ../terms { Term }
import ./tokens { is_separator }

// An unknown word has no terms. A run in doubt, such as NO BALC/SV, has those of both its sides.
pub type Source = standard | taught | unknown_word | run_in_doubt

pub fn Source.is_unread(self) -> Bool { self is :unknown_word | :run_in_doubt }

// A phrase with an empty answer, as in `Sea view: -`, is a blank field, and states none of its
// terms. If a word comes after that answer, it can't be told from a heading, and states none
// either.
pub type Role = statement | blank_field | blank_or_heading

// The description's words `from..to`, and what they were read as.
pub data Piece {
  phrase: Text,
  source: Source,
  terms: List<Term> = [],
  from: Size,
  to: Size,
  role: Role = :statement,
}

pub fn Piece.words(self) -> List<Text> {
  unicode.split_where(@phrase, is_separator).filter(word => word != "").map(word => Text(word))
}
