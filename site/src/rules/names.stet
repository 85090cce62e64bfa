// The names of suppliers, hotels and rooms, which people don't always type the same way.
import unicode

pub fn are_same(a: Str, b: Str) -> Bool { unicode.name_key(tidy(a)) == unicode.name_key(tidy(b)) }

// Drops the spaces at each end, and leaves one between words.
pub fn tidy(typed: Str) -> Text { unicode.words(typed).join(" ") }

// A name that's already known keeps its spelling, so "costa camas" gets Costa Camas's lessons.
pub fn as_known(typed: Str, known: [Text]) -> Text {
  known.first_where(name => are_same(name, typed)) else tidy(typed)
}

pub fn distinct(names: [Text]) -> List<Text> { Set.of(names).keys() }

test "case and spacing don't make a new name" {
  expect as_known(" costa  CAMAS", ["Bedbridge", "Costa Camas"]) == "Costa Camas"
  expect as_known(" Costa  Camas 2", ["Costa Camas"]) == "Costa Camas 2"
}
