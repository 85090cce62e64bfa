// The names of suppliers, hotels and rooms, which people don't always type the same way.
//
// - To check a name, ask `is_blank` or `are_same`.
// - To keep a name, use `as_saved`, or `Spellings.settle` if the desk may know it already.
// - To tell whether a change to a name would show, compare it `as_shown`.
// - For a code, a heading or a description, use `tidy_spaces`.
import unicode

pub fn is_blank(name: Str) -> Bool { name == "" or as_shown(name) == "" }

// Capitals, spacing and unseen characters don't count.
pub fn are_same(a: Str, b: Str) -> Bool { key_as_shown(a) == key_as_shown(b) }

// A name keeps its unseen characters, since some shape the letters beside them, but not a
// byte-order mark, which `tidy_spaces` would turn into a space.
pub fn as_saved(typed: Str) -> Text { tidy_spaces(typed.replace("\u{feff}", "")) }

// What a person sees of a name.
pub fn as_shown(name: Str) -> Text {
  tidy_spaces(unicode.split_where(name, shows_nothing).join(""))
}

// Drops the spaces at each end, and leaves one between words.
pub fn tidy_spaces(typed: Str) -> Text { unicode.words(typed).join(" ") }

// U+2800 is a braille cell with no dots.
fn shows_nothing(c: Char) -> Bool {
  if c is ' '..='~' { return false }
  unicode.is_default_ignorable(c)
    or (unicode.category(c) == :control and not c.is_space())
    or c == '\u{2800}'
}

// These are those two forms of a name, with its capitals ignored.
fn key_as_saved(name: Str) -> Text { unicode.name_key(as_saved(name)) }
fn key_as_shown(name: Str) -> Text { unicode.name_key(as_shown(name)) }

// The first spelling of each name, so that "costa camas" gets Costa Camas's lessons. Saved work may
// have names that only an unseen character tells apart, and each is still found by its own.
pub type Spellings { by_saved: Map<Text, Text>, by_shown: Map<Text, Text> }

pub fn Spellings.new(known: [Text]) -> Spellings {
  Spellings {
    // The page has never saved two names that share this key, so their order doesn't matter.
    by_saved: Map.of(known, name => (key_as_saved(name), name)),
    // Lookalikes do share this one. A map keeps the last that it's given, and the first is wanted.
    by_shown: Map.of(known.reversed(), name => (key_as_shown(name), name)),
  }
}

// The known name that `typed` stands for. If there's none, it's known from now on.
pub fn Spellings.settle(edit self, typed: Str) -> Text {
  @by_saved.get(key_as_saved(typed))
    else @by_shown.get_or_insert(key_as_shown(typed), as_saved(typed))
}

pub fn distinct(names: [Text]) -> List<Text> { Set.of(names).keys() }

test "case and spacing don't make a new name" {
  var spellings = Spellings(["Bedbridge", "Costa Camas"])
  expect spellings.settle(" costa  CAMAS") == "Costa Camas"
  expect spellings.settle(" Costa  Camas 2") == "Costa Camas 2"
  expect spellings.settle("COSTA CAMAS 2") == "Costa Camas 2"
}

test "two known names that look alike stay apart, and any other lookalike is the first" {
  var spellings = Spellings(["Ana", "Ana\u{200b}"])
  expect spellings.settle("ANA") == "Ana" and spellings.settle("ANA\u{200b} ") == "Ana\u{200b}"
  expect spellings.settle("Ana\u{200e}") == "Ana"
}

test "accents, spaces between words and other scripts still tell names apart" {
  expect not are_same("Pen\u{303}a", "Pena") and not are_same("Sun\tbeds", "Sunbeds")
  expect not is_blank("海") and as_saved(" می\u{200c}رود ") == "می\u{200c}رود"
}

// The claims on a sheet take it on trust that tidying a cell loses nothing.
test "tidying keeps every word, and keeps the words apart" (typed: List<Text>) {
  gap = each(" ", "\t", "\r\n", " \u{a0} ")
  words = typed.map(word => "<{word.bytes.filter(c => ' ' < c <= '~').utf8_lossy()}é–>")
  expect tidy_spaces("{gap}{words.join(gap)}{gap}") == words.join(" ")
}
