// Splits a description into its words, in capitals, and the marks between them.
import unicode
import ../for_proofs/reading_spec

// Marks such as * and ? aren't among these, since "SV*" may well promise less than "SV" does.
pub fn is_separator(c: Char) -> Bool {
  claim result == reading_spec.says_nothing(c)

  c.is_space()
    or c == '\u{a0}'
    or c is ',' | ';' | ':' | '.' | '/' | '|' | '+' | '_' | '-' | '–' | '—' | '(' | ')' | '[' | ']'
}

// A word, with the separators that come before it.
pub data Token { gap: Text, word: Text }

pub fn tokens_of(text: Str) -> List<Token> { split(text).0 }

// The words with a space between each two, as the standard glossary has them.
pub fn spelled(tokens: [Token]) -> Text { tokens.map(token => token.word[..]).join(" ") }

// The separators after the last word.
pub fn last_marks(text: Str) -> Text { split(text).1 }

pub fn split(text: Str) -> (List<Token>, Text) {
  claim reading_spec.is_split(
    unicode.upper(unicode.nfc(text)).replace("&", " AND "),
    result.0,
    result.1,
  )

  capitals = unicode.upper(unicode.nfc(text)).replace("&", " AND ")
  var tokens = List<Token>(), rest: Str = capitals
  loop {
    invariant capitals == reading_spec.rejoined(tokens) + rest
    invariant every token in tokens { reading_spec.is_word(token) }
    invariant tokens.is_empty() or rest == "" or reading_spec.begins_with_separator(rest)

    (gap, after_gap) = split_run(rest, true)
    (word, after_word) = split_run(after_gap, false)
    if word == "" { return (tokens, gap) }
    tokens.push(Token { gap, word })
    rest = after_word
  }
}

// Splits `text` after the separators that it begins with, or else after the word.
fn split_run(text: Str, of_separators: Bool) -> (Str, Str) {
  claim text == result.0 + result.1
  claim every c in result.0.chars { reading_spec.says_nothing(c) == of_separators }
  claim result.1 == "" or reading_spec.begins_with_separator(result.1) != of_separators

  var size = 0
  for c in text.chars {
    invariant size == text.size - _rest.size and text.bytes[size..] == _rest

    // The steps below add one character to this run.
    invariant every passed in text[..size].chars {
      reading_spec.says_nothing(passed) == of_separators
    }

    if is_separator(c) != of_separators { break }
    proof utf8_one(Int(c))
    proof utf8_chars_join(text.bytes[..size], utf8_of(Int(c)))
    prove text.bytes[..size + c.utf8_size()] == text.bytes[..size] + utf8_of(Int(c))
    size += c.utf8_size()
  }

  (text[..size], text[size..])
}

pub fn words_of(text: Str) -> List<Text> { tokens_of(text).map(token => token.word) }
