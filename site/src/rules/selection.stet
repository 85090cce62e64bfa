// The words of a description that a lesson is about, which are always next to each other.
import ./reading/phrasing
import ./reading/pieces { Piece }
import ./reading/reading

pub type Selection { text: Text, pub readonly words: List<Text>, from: Int, to: Int }
  where 0 <= from < to <= words.size

// Starts with the words of the piece at `position`. The pieces were read from `text`.
pub fn Selection.new(text: Str, pieces: [Piece], position: Size) -> Selection {
  from = words_in(pieces[..position]).size
  Selection { text, words: words_in(pieces), from, to: words_in(pieces[..position + 1]).size }
}

fn words_in(pieces: [Piece]) -> List<Text> { pieces.flat_map(piece => piece.words()) }

pub fn Selection.has(self, at: Int) -> Bool { @from <= at < @to }

fn Selection.size(self) -> Int { @to - @from }

pub fn Selection.phrase(self) -> Text { phrasing.phrase_in(@text, @from, @to) }

pub fn Selection.is_one_phrase(self) -> Bool { phrasing.is_one_phrase(@text, @from, @to) }

// A word outside is taken in, with those between. One inside is let go, with those beyond it.
pub fn Selection.toggled(self, at: Size) -> Selection {
  require at < @words.size

  if not @has(at) {
    return Selection { ..self, from: min(@from, at), to: max(@to, at + 1) }
  }

  if @size() == 1 { return self }
  if at == @from { Selection { ..self, from: at + 1 } } else { Selection { ..self, to: at } }
}

test "a selection grows to a word, shrinks from its ends, and is never empty" {
  text = "DBL sea view on request"
  start = Selection(text, reading.read(text, Map()), 2)
  expect start.phrase() == "ON" and start.toggled(3).phrase() == "ON"
  whole = start.toggled(1).toggled(4)
  expect whole.phrase() == "SEA VIEW ON REQUEST"
  expect whole.toggled(1).phrase() == "VIEW ON REQUEST" and whole.toggled(3).phrase() == "SEA VIEW"
}
