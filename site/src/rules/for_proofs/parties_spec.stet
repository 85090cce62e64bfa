// How a party may be written, and when it's in doubt, said a second time for the claims, with word
// lists of its own. Like reading_spec.stet it calls none of the reader's code, so never merge it
// with parties.stet.
import ../reading/pieces { Piece }
import ../reading/tokens { Token }
import ../terms { Term }

pub spec fn is_for_adults(noun: [u8]) -> Bool {
  noun == "AD" or noun == "ADT" or noun == "ADULT" or noun == "ADULTS"
}

pub spec fn is_for_children(noun: [u8]) -> Bool {
  noun == "C" or noun == "CH" or noun == "CHD" or noun == "CHILD" or noun == "CHILDREN"
}

spec fn is_blank(c: Char) -> Bool { c.is_space() or c == '\u{a0}' }

// `written` is the word at `at`, or the end of it. It's the number and then the noun, or else it's
// the number alone, and the noun is the next word, after spaces or a hyphen. `to` is just past
// them.
pub spec fn is_count(
  words: [Token],
  at: Int,
  written: [u8],
  number: Int,
  noun: [u8],
  to: Int,
) -> Bool {
  0 <= at < to <= words.size
    and 0 <= number <= 9
    and written.size > 0
    and Int(written[0]) == 48 + number
    and if written.size > 1 {
      to == at + 1 and noun == written[1..]
    } else {
      to == at + 2
        and noun == words[at + 1].word.bytes
        and (words[at + 1].gap == "-" or every c in words[at + 1].gap.chars { is_blank(c) })
    }
}

// Before the word at `next`, and after the one before `at`, are only spaces, plus signs, commas and
// at most one AND.
pub spec fn follows_on(words: [Token], at: Int, next: Int) -> Bool {
  0 <= at <= next < words.size
    and (next == at or (next == at + 1 and words[at].word == "AND"))
    and every between in at..=next {
      every c in words[between].gap.chars { is_blank(c) or c == '+' or c == ',' }
    }
}

// The rest of the words count the children. They begin with `tail`, which is what's left of the
// word before `at`, or if there's none then they follow on.
pub spec fn ends_in_children(words: [Token], at: Int, tail: [u8], children: Int) -> Bool {
  any noun: List<u8> {
    is_for_children(noun)
      and if tail.size > 0 {
        is_count(words, at - 1, tail, children, noun, words.size)
      } else {
        any next in at..words.size {
          follows_on(words, at, next)
            and is_count(words, next, words[next].word.bytes, children, noun, words.size)
        }
      }
  }
}

// The words say that a room is for this party, and say nothing else.
pub spec fn is_party(words: [Token], party: Term) -> Bool {
  opaque

  start = if words.size > 0 and words[0].word == "MAX" { 1 } else { 0 }
  party.aspect == :guests and start < words.size and any said: List<u8>, to: Int {
    is_count(words, start, words[start].word.bytes, party.adults, said, to)
      and ((to == words.size and is_for_adults(said) and party.children == 0)
        or any size in 1..=said.size {
          (is_for_adults(said[..size]) or said[..size] == "A")
            and ends_in_children(words, to, said[size..], party.children)
        })
  }
}

pub spec fn says(pieces: [Piece], answers: [Term], term: Term) -> Bool {
  opaque

  answers.has(term) or any piece in pieces { piece.role == :statement and piece.terms.has(term) }
}

// The offer names no party, and says single as well as another bed, in its description or an
// answer. The recorded bed isn't a single.
pub spec fn is_single_with_another_bed(pieces: [Piece], answers: [Term]) -> Bool {
  (every party: Term { party.aspect != :guests or not says(pieces, answers, party) })
    and says(pieces, answers, :single)
    and (any bed: Term {
      bed.aspect == :beds and bed != :single and says(pieces, answers, bed)
    })
    and not answers.has(:single)
}

// A phrase that names a party has an empty answer and then a word, and no party has been recorded.
pub spec fn has_party_as_heading(pieces: [Piece], answers: [Term]) -> Bool {
  (any piece in pieces {
    piece.role == :blank_or_heading and any term in piece.terms { term.aspect == :guests }
  }) and every answer in answers { answer.aspect != :guests }
}

pub spec fn is_in_doubt(pieces: [Piece], answers: [Term]) -> Bool {
  is_single_with_another_bed(pieces, answers) or has_party_as_heading(pieces, answers)
}
