// The names of suppliers, hotels and rooms, which people don't always type the same way.
import unicode

// U+2800 is a braille cell with no dots.
fn shows_nothing(c: Char) -> Bool {
  if c is ' '..='~' { return false }
  unicode.is_default_ignorable(c)
    or (unicode.category(c) == :control and not c.is_space())
    or c == '\u{2800}'
}

// What a person sees of a name.
pub fn as_shown(name: Str) -> Text { tidy(unicode.split_where(name, shows_nothing).join("")) }

fn key(name: Str) -> Text { unicode.name_key(as_shown(name)) }

pub fn are_same(a: Str, b: Str) -> Bool { key(a) == key(b) }

pub fn is_blank(name: Str) -> Bool { name == "" or as_shown(name) == "" }

// Drops the spaces at each end, and leaves one between words.
pub fn tidy(typed: Str) -> Text { unicode.words(typed).join(" ") }

// A name as it's saved. It keeps its unseen characters, since some shape the letters beside them,
// but not a byte-order mark, which `tidy` would turn into a space.
pub fn spelling(typed: Str) -> Text { tidy(typed.replace("\u{feff}", "")) }

// The first spelling of each name, so that "costa camas" gets Costa Camas's lessons. Saved work may
// have names that only an unseen character tells apart, and each is still found by its own.
pub type Spellings { by_key: Map<Text, Text>, by_exact_key: Map<Text, Text> }

fn exact_key(name: Str) -> Text { unicode.name_key(spelling(name)) }

pub fn Spellings.new(known: [Text]) -> Spellings {
  Spellings {
    by_key: Map.of(known.reversed(), name => (key(name), name)),
    by_exact_key: Map.of(known, name => (exact_key(name), name)),
  }
}

pub fn Spellings.settle(edit self, typed: Str) -> Text {
  @by_exact_key.get(exact_key(typed)) else @by_key.get_or_insert(key(typed), spelling(typed))
}

pub fn distinct(names: [Text]) -> List<Text> { Set.of(names).keys() }

test "case and spacing don't make a new name" {
  var spellings = Spellings(["Bedbridge", "Costa Camas"])
  expect spellings.settle(" costa  CAMAS") == "Costa Camas"
  expect spellings.settle(" Costa  Camas 2") == "Costa Camas 2"
  expect spellings.settle("COSTA CAMAS 2") == "Costa Camas 2"
}

test "two known names that look alike stay apart, and any other lookalike is the first" {
  var spellings = Spellings(["Ana", "Ana\u{200b}"])
  expect spellings.settle("ANA") == "Ana" and spellings.settle("ANA\u{200b} ") == "Ana\u{200b}"
  expect spellings.settle("Ana\u{200e}") == "Ana"
}

test "accents, spaces between words and other scripts still tell names apart" {
  expect not are_same("Pen\u{303}a", "Pena") and not are_same("Sun\tbeds", "Sunbeds")
  expect not is_blank("海") and spelling(" می\u{200c}رود ") == "می\u{200c}رود"
}

// The claims on a sheet take it on trust that tidying a cell loses nothing.
test "tidying keeps every word, and keeps the words apart" (typed: List<Text>) {
  gap = each(" ", "\t", "\r\n", " \u{a0} ")
  words = typed.map(word => "<{word.bytes.filter(c => ' ' < c <= '~').utf8_lossy()}é–>")
  expect tidy("{gap}{words.join(gap)}{gap}") == words.join(" ")
}
