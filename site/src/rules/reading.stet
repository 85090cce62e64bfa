// Reads a supplier's description. It never guesses: a word that's in no glossary stays unread.
import unicode
import ./glossary { Glossary }
import ./terms { Term, Terms }

pub const max_phrase_words = 6

pub type Source = standard | taught | unread

// One word or phrase of a description, and what it was read as.
pub data Piece { phrase: Text, source: Source, terms: Terms = [] }

// Marks such as * and ? aren't among these, since "SV*" may well promise less than "SV" does.
const separators = ",;:./|+_-–—()[]"

fn is_separator(c: Char) -> Bool {
  c.is_space() or c == '\u{a0}' or separators.chars.any(separator => separator == c)
}

pub fn words_of(text: Str) -> List<Text> {
  capitals = unicode.upper(unicode.nfc(text)).replace("&", " AND ")
  unicode.split_where(capitals, is_separator).filter(word => word != "").map(word => Text(word))
}

// `taught` has the lessons for the supplier who wrote `text`.
pub fn read(text: Str, taught: Glossary) -> List<Piece> {
  words = words_of(text)
  var pieces = List<Piece>(), at = 0
  while at < words.size {
    (size, piece) = first_piece(words[at..], taught)

    // In "NO BALCONY AND SEA VIEW", there's no telling how far the NO reaches.
    follows_denial = pieces.last() is some(last) and glossary.is_denial(last.phrase)
    pieces.push(if follows_denial and piece.phrase == "AND" { unread("AND") } else { piece })
    at += size
  }

  pieces
}

// Returns the piece that `words` begin with, and how many words it takes up.
fn first_piece(words: [Text], taught: Glossary) -> (Int, Piece) {
  if longest_match(words, taught) is some(found) { return piece_of(found, :taught) }

  // A standard phrase stops short of the next taught one. Otherwise PARTIAL SV would still be a
  // view of the sea, for a supplier whose SV is something else.
  var end = 1
  while end < min(words.size, max_phrase_words) and longest_match(words[end..], taught) is none {
    end += 1
  }

  if longest_match(words[..end], glossary.standard) is some(found) {
    return piece_of(found, :standard)
  }

  (1, unread(words[0]))
}

fn unread(word: Str) -> Piece { Piece { phrase: word, source: :unread } }

data Match { size: Int, phrase: Text, terms: Terms }

fn piece_of(found: Match, source: Source) -> (Int, Piece) {
  (found.size, Piece { phrase: found.phrase, source, terms: found.terms })
}

fn longest_match(words: [Text], known: Glossary) -> Match? {
  if known.size == 0 { return none }
  for size in reverse 1..=min(words.size, max_phrase_words) {
    phrase = words[..size].join(" ")
    if known.get(phrase) is some(terms) { return Match { size, phrase, terms } }
  }

  none
}

// All that an offer says, which may be nothing about an aspect, or two things at once.
pub data Facts { terms: List<Term>, unread: List<Text> = [] }

// `answers` are what the supplier has said when asked. They take the place of whatever the
// description says about the same aspects.
pub fn facts_of(pieces: [Piece], answers: Terms) -> Facts {
  // Nothing is made up, and no unread word is passed over.
  claim every term in result.terms {
    answers.has(term) or any piece in pieces { piece.terms.has(term) }
  }

  claim result.unread.is_empty() == every piece in pieces { piece.source != :unread }

  // Nothing that was written is dropped, unless the supplier has answered for that aspect.
  claim every piece in pieces {
    every term in piece.terms {
      result.terms.has(term) or any answer in answers { answer.aspect == term.aspect }
    }
  }

  written = pieces.flat_map(piece => piece.terms)
  Facts {
    terms: written.filter(term => answers.all(answer => answer.aspect != term.aspect)) + answers,
    unread: pieces.filter(piece => piece.source == :unread).map(piece => piece.phrase),
  }
}
