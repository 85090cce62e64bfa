// Follows denials, caveats and the runs in doubt that they make through the page's screens.
import test_tabs { BrowserTab, css, open_tab }
import ./helpers {
  can_map_to_any_room, choose_meaning, copied_questions, open_offer, paste_offers, row, shown_room,
  teach,
}

with test_tabs

test "a denial that a slash or a plus follows can't be mapped to any room" {
  tab = open_tab("/")
  for text in [
    "DBL DLX BB WITHOUT BALCONY/SEA VIEW",
    "DBL DLX NO BALC / SV BB",
    "DBL DLX BB W/O BALC+SV",
  ] {
    paste_offers(tab, text)
    expect not can_map_to_any_room(tab)
  }
}

test "a slash elsewhere is only a separator, and a comma ends a denial" {
  tab = open_tab("/")
  for text in ["DBL/DLX/SV/BB/NO BALC", "DBL DLX SV BB W/O BALC", "DBL DLX BB NO BALC, SV"] {
    paste_offers(tab, text)
    expect shown_room(tab) == "Deluxe Sea View" and not tab.is_disabled("Equal")
  }
}

test "DBL KING is a king, and DBL/TWN is a double or a twin" {
  tab = open_tab("/")
  paste_offers(tab, "JSTE DBL KING SEAFRONT TERR HB")
  expect shown_room(tab) == "Seafront Suite" and not tab.is_disabled("Equal")
  paste_offers(tab, "SUP DBL/TWN GV BB")
  expect tab.is_visible("DBL TWN: Double or twin")
}

fn teach_no_balcony_and(tab: BrowserTab, word: Str, outlook: Str) {
  tab.click(css(".offer small", text: "Sunbeds · Hotel Miramar"))
  tab.click(word)
  choose_meaning(tab, "No balcony")
  choose_meaning(tab, outlook)
  tab.click("Teach")
}

test "teaching both sides as one phrase settles a denial, for that supplier alone" {
  tab = open_tab("/")
  paste_offers(tab, "DBL DLX NO BALC/SV BB")
  paste_offers(tab, "DBL DLX NO BALC/SV BB", supplier: "Bedbridge")
  teach_no_balcony_and(tab, "NO BALC/SV: Teach this", "Sea view")
  expect shown_room(tab) == "Deluxe Sea View" and not tab.is_disabled("Equal")
  tab.press("j")
  expect tab.texts(css(".source strong"))[0] == "Bedbridge" and not can_map_to_any_room(tab)
  teach_no_balcony_and(tab, "NO BALC/SV: No balcony + Sea view", "No view")
  expect tab.is_visible("Deluxe Sea View: Different")
}

test "the reason and the question quote the denial and the phrase after it" {
  (mark, shown) = each((" & ", " AND "), ("/", "/"), (" + ", "+"))
  quote = "“WITHOUT BALCONY{shown}SEA VIEW”"
  tab = open_tab("/")
  paste_offers(tab, "DBL DLX BB WITHOUT BALCONY{mark}SEA VIEW")
  expect tab.texts(css(".reason")) == ["It isn't clear how far the denial reaches in {quote}."]
  tab.click("Unclear")
  expect copied_questions(tab) == ["In {quote}, what exactly is included, and what is ruled out?"]
}

test "a NO that a comma ends isn't given to the words after it" {
  tab = open_tab("/")
  paste_offers(tab, "DBL DLX BB, Sea view: no, Balcony")
  expect not can_map_to_any_room(tab)
  expect tab.is_visible("NO: Teach this")
}

test "a line's number isn't a number of beds" {
  tab = open_tab("/")
  paste_offers(tab, "2. DBL STD BB CXL 7D", hotel: "Alpenhof Zell")
  expect tab.is_disabled("Equal") and tab.is_disabled("Better")
  expect tab.is_visible("DBL: Double bed")
}

test "a lesson doesn't take the NO from NO SEA VIEW" {
  tab = open_tab("/")
  paste_offers(tab, "TWN SUP GV BB, Pets: no")
  teach_nothing(tab, ["PETS: Teach this", "NO"])
  expect not tab.is_disabled("Equal")
  paste_offers(tab, "DBL DLX BB, Pets, no sea view")
  expect not can_map_to_any_room(tab)
}

// Teaches that the piece with this label, and the words that are then clicked, promise nothing.
fn teach_nothing(tab: BrowserTab, clicks: [Str]) {
  for label in clicks { tab.click(label) }
  tab.click("It promises nothing")
  tab.click("Teach")
}

test "with only spaces to go by, a lesson doesn't settle whose NO it is" {
  tab = open_tab("/")
  paste_offers(tab, "TWN SUP GV BB PETS NO")
  teach_nothing(tab, ["PETS: Teach this", "NO"])
  expect not tab.is_disabled("Equal")
  paste_offers(tab, "DBL DLX BB PETS NO SV")
  expect not can_map_to_any_room(tab)
}

test "a lesson for EN doesn't make a suite of EN SUITE" {
  tab = open_tab("/")
  paste_offers(tab, "TWN SUP EN GV BB")
  teach_nothing(tab, ["EN: Teach this"])
  paste_offers(tab, "DBL EN SUITE SV BB")
  expect tab.has_text(css(".reason"), "It isn't clear which words go together in “EN SUITE”.")
  expect not can_map_to_any_room(tab)
}

test "a lesson for BALCONY ON REQUEST doesn't sell the view in SEA VIEW AND BALCONY ON REQUEST" {
  caveat = each("ON REQUEST", "NOT INCLUDED")
  tab = open_tab("/")
  paste_offers(tab, "TWN SUP GV BB, BALCONY {caveat}")
  teach_nothing(tab, [
    "BALCONY: Balcony",
    if caveat == "ON REQUEST" { "REQUEST" } else { "INCLUDED" },
  ])
  expect not tab.is_disabled("Equal")
  paste_offers(tab, "DBL DLX BB, SEA VIEW AND BALCONY {caveat}")
  expect not can_map_to_any_room(tab)
}

test "a NO after a colon may be the answer to what came before" {
  tab = open_tab("/")
  paste_offers(tab, "DBL DLX BB Sea view: No Balcony: Yes")
  teach_nothing(tab, ["YES: Teach this"])
  expect not can_map_to_any_room(tab)
}

test "IF AVAILABLE and ON REQ reach back over AND and over a slash" {
  (front, first, last, caveat) = each(
    ("SV AND ", "BALCONY", "AVAILABLE", "BALCONY IF AVAILABLE"),
    ("SV/", "BALC", "REQ", "BALC ON REQ"),
  )
  tab = open_tab("/")
  paste_offers(tab, "DBL DLX SV BB, {caveat}")
  teach_nothing(tab, ["{first}: Balcony", last])
  expect tab.is_visible("Deluxe Sea View: Equal")
  paste_offers(tab, "DBL DLX BB, {front}{caveat}")
  expect not can_map_to_any_room(tab)
}

test "a semicolon parts ON REQUEST from the cot, where a colon doesn't" {
  tab = open_tab("/")
  paste_offers(tab, "DBL DLX BB, Cot: on request; sea view")
  teach_nothing(tab, ["COT: Teach this", "REQUEST"])
  expect tab.is_visible("Deluxe Sea View: Equal")
  paste_offers(tab, "DBL DLX BB, Cot; on request: sea view")
  expect not can_map_to_any_room(tab)
}

test "a lesson comes before the standard glossary, even across a semicolon" {
  tab = open_tab("/")
  paste_offers(tab, "DBL DLX BB, Sea view lateral")
  for step in ["LATERAL: Teach this", "SEA"] { tab.click(step) }
  choose_meaning(tab, "Side sea view")
  tab.click("Teach")
  paste_offers(tab, "DBL DLX BB, Sea view; lateral")
  expect tab.is_visible("Superior Side Sea: Better")
    and tab.is_visible("Deluxe Sea View: Different")
}

const with_headings = "Standard double, non-refundable. Included: breakfast. Not included: sea view"
const not_included = "BREAKFAST NOT INCLUDED: SEA VIEW"

test "what may be listed as not included isn't sold, until the run is taught with its colon" {
  set_time_limit(120s)
  tab = open_tab("/")
  paste_offers(tab, "STD DBL NRF, breakfast not included, sea view")
  expect tab.texts(css(".word span"))[3..] == ["Room only", "Sea view"]
  in_lines = "Code,Description\nA1,\"{with_headings.replace(". ", "\n")}\""
  for sheet in [with_headings, in_lines] {
    paste_offers(tab, sheet)
    expect not can_map_to_any_room(tab)
    expect tab.texts(css(".word[data-source=unread] b")) == [not_included]
  }

  teach(tab, "{not_included}: Teach this", "Breakfast")
  for _ in 0..2 {
    tab.click("Classic Double: Better")
    expect tab.texts(css(".reason")) == ["The offer keeps every promise, and adds: breakfast."]
    tab.press("k")
  }

  expect tab.is_visible("BREAKFAST NOT INCLUDED SEA VIEW: Teach this")
  expect row(tab, :meals)[..2] == ["Not settled", "In doubt"]
  expect not can_map_to_any_room(tab)
}

test "a lesson for BALCONY ON REQUEST doesn't sell what follows ON REQUEST and a colon" {
  set_time_limit(120s)
  tab = open_tab("/")
  paste_offers(tab, "DBL DLX BB balcony on request")
  teach_nothing(tab, ["BALCONY: Balcony", "REQUEST"])
  for ending in ["balcony. On request: sea view", "balcony. On request: - sea view"] {
    paste_offers(tab, "Deluxe double, breakfast, {ending}")
    expect not can_map_to_any_room(tab)
  }

  paste_offers(tab, "Deluxe double, breakfast, sea view, balcony: on request")
  expect tab.is_visible("Deluxe Sea View: Equal")
}

test "the reason tells unknown words from a run, and a word beside the run shares its question" {
  tab = open_tab("/")
  paste_offers(tab, "XX DBL DLX BB YY NO BALC/SV")
  tab.click("Deluxe Sea View: Unclear")
  expect tab.texts(css(".reason")) == [
    "It isn't clear how far the denial reaches in “NO BALC/SV”. XX and YY aren't understood yet.",
  ]
  tab.click("Unclear")
  expect copied_questions(tab) == [
    "What does “XX” mean here?",
    "In “YY NO BALC/SV”, what exactly is included, and what is ruled out?",
  ]
}

test "NON doesn't reach across a slash, though NO does" {
  tab = open_tab("/")
  paste_offers(tab, "DBL DLX BB NON SMOKING/SV")
  expect tab.is_visible("Deluxe Sea View: Equal")
  paste_offers(tab, "DBL DLX BB NO SMOKING/SV")
  expect tab.texts(css(".word[data-source=unread] b")) == ["NO SMOKING/SV"]
}

test "the reason calls a NOT a denial, and doesn't call ON REQUEST one" {
  (caveat, doubt) = each(
    ("not included", "how far the denial reaches in “NOT INCLUDED: SEA VIEW”"),
    ("on request", "which words go together in “ON REQUEST: SEA VIEW”"),
  )
  tab = open_tab("/")
  paste_offers(tab, "DBL DLX BB, {caveat}: sea view")
  tab.click("Deluxe Sea View: Unclear")
  expect tab.texts(css(".reason")) == ["It isn't clear {doubt}."]
}
