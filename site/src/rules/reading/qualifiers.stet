// The listed words that change what their neighbors mean, such as NO, SIDE and ON REQUEST.
import ../for_proofs/phrasing_spec
import ./tokens { Token, tokens_of }

// W/O is read as two words, since it has a slash in it.
fn ends_w_o(tokens: [Token], at: Size) -> Bool {
  0 < at < tokens.size and tokens[at - 1].word == "W" and tokens[at].word == "O"
}

fn is_half_of_w_o(word: Str) -> Bool { word is "W" | "O" }

// A negation takes back what comes after it. An O is listed in case it's that of W/O.
pub fn is_negation(word: Str) -> Bool {
  word is "NO" | "NON" | "NOT" | "WITHOUT" | "O" | "SIN" | "OHNE" | "SANS"
}

// Whether the word at `at` is a negation where it stands, which an O by itself isn't.
pub fn negates(tokens: [Token], at: Size) -> Bool {
  require at < tokens.size

  is_negation(tokens[at].word) and (not is_half_of_w_o(tokens[at].word) or ends_w_o(tokens, at))
}

// Only NO, WITHOUT and W/O begin a denial, which is a negation that may reach across a slash or an
// AND. So NO SMOKING/SV is in doubt, and NON SMOKING/SV isn't.
pub fn begins_denial(tokens: [Token], at: Size) -> Bool {
  require at < tokens.size

  tokens[at].word is "NO" | "WITHOUT" or ends_w_o(tokens, at)
}

// Whether the words `from..to` may be the start of a denial, with what's denied still to come.
pub fn only_begin_denial(tokens: [Token], from: Size, to: Size) -> Bool {
  require from < to <= tokens.size

  if to == from + 1 {
    return begins_denial(tokens, from) or is_half_of_w_o(tokens[from].word)
  }

  to == from + 2 and ends_w_o(tokens, from + 1)
}

// Whether a word takes back what came before it, or puts that in doubt.
pub fn is_caveat(word: Str) -> Bool {
  word is "NOT" | "EXCL" | "EXCLUDED" | "OPTIONAL" | "EXTRA" | "REQUEST" | "REQ" | "RQ"
    or word is "AVAILABILITY" | "AVAILABLE" | "POSSIBLE"
}

fn is_qualifier(word: Str) -> Bool {
  is_negation(word)
    or is_caveat(word)
    or word is "INCL" | "INCLUDED" | "AND" | "OR" | "ON" | "SUBJECT" | "TO"
    or word is "PARTIAL" | "SIDE" | "LIMITED" | "SHARED"
}

// These are harmless by themselves, but are no more than the rest of a qualifier when they're with
// one, as in NOT GUARANTEED.
pub fn is_companion(word: Str) -> Bool {
  word is "GUARANTEED" | "CONFIRMED" | "INC" | "UPON" | "BY" | "ONLY" | "IF" | "WHEN" | "WHERE"
    or word is "AT" | "FOR" | "AN" | "CHARGE" | "COST" | "FEE"
}

pub fn is_listed(word: Str) -> Bool { is_qualifier(word) or is_companion(word) }

// Whether the words `from..to` only change the words beside them, as NO and ON REQUEST do.
pub fn only_qualify(tokens: [Token], from: Size, to: Size) -> Bool {
  require from <= to <= tokens.size
  claim result == phrasing_spec.only_qualify(tokens, from, to)

  for at in from..to {
    if not (is_listed(tokens[at].word) or (at + 1 < to and ends_w_o(tokens, at + 1))) {
      return false
    }
  }

  tokens[from..to].any(token => is_qualifier(token.word))
}

// A lesson for such words alone would leave NO SEA VIEW reading as a sea view.
pub fn cant_be_taught_alone(phrase: Str) -> Bool {
  words = tokens_of(phrase)
  only_qualify(words, 0, words.size)
}
