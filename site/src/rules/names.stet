// The names of suppliers, hotels and rooms, which people don't always type the same way.
import unicode

fn key(name: Str) -> Text { unicode.name_key(tidy(name)) }

pub fn are_same(a: Str, b: Str) -> Bool { key(a) == key(b) }

// Drops the spaces at each end, and leaves one between words.
pub fn tidy(typed: Str) -> Text { unicode.words(typed).join(" ") }

// The first spelling of each name, so that "costa camas" gets Costa Camas's lessons.
pub type Spellings { by_key: Map<Text, Text> }

pub fn Spellings.new(known: [Text]) -> Spellings {
  Spellings { by_key: Map.of(known, name => (key(name), name)) }
}

pub fn Spellings.settle(edit self, typed: Str) -> Text {
  @by_key.get_or_insert(key(typed), tidy(typed))
}

pub fn distinct(names: [Text]) -> List<Text> { Set.of(names).keys() }

test "case and spacing don't make a new name" {
  var spellings = Spellings(["Bedbridge", "Costa Camas"])
  expect spellings.settle(" costa  CAMAS") == "Costa Camas"
  expect spellings.settle(" Costa  Camas 2") == "Costa Camas 2"
  expect spellings.settle("COSTA CAMAS 2") == "Costa Camas 2"
}

// The claims on a sheet take it on trust that tidying a cell loses nothing.
test "tidying keeps every word, and keeps the words apart" (typed: List<Text>) {
  gap = each(" ", "\t", "\r\n", " \u{a0} ")
  words = typed.map(word => "<{word.bytes.filter(c => ' ' < c <= '~').utf8_lossy()}é–>")
  expect tidy("{gap}{words.join(gap)}{gap}") == words.join(" ")
}
