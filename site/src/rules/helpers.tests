import ./facts { Doubt, Facts, facts_of }
import ./glossary { Glossary }
import ./reading/reading
import ./sheet
import ./terms { Terms }

// The supplier has to say how many the room is for.
pub const doubt_of_guests = Doubt { aspect: :guests, awaits: :answer }

pub fn facts_in(text: Str, taught: Glossary = Glossary(), answers: Terms = []) -> Facts {
  facts_of(reading.read(text, taught), answers)
}

// The unknown words, and then the runs in doubt.
pub fn unread_in(text: Str, taught: Glossary = Glossary()) -> List<Text> {
  facts = facts_in(text, taught: taught)
  facts.unknown_words + facts.runs
}

pub fn lesson(phrase: Str, meaning: Terms) -> Glossary {
  Map.of([phrase], it => (Text(it), meaning))
}

// A description as the desk has it, from a sheet's cell.
pub fn from_cell(cell: Str) -> Text {
  sheet.parse("Code,Description\nA1,\"{cell}\"", "Ana", "Miramar").lines[0].text
}

pub fn sheet_refusal(text: Str, supplier: Str = "Ana", hotel: Str = "Miramar") -> sheet.Problem? {
  _ = sheet.parse(text, supplier, hotel) catch problem { return problem }
  none
}
