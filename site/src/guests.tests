// Follows an offer's guests through the page's screens.
import test_tabs { css, open_tab, role }
import ./helpers {
  can_map_to_any_room, choose_answer, copied_questions, downloaded_lines, open_offer, open_saved,
  open_screen, paste_offers, row, set_guests, shown_room, teach,
}

with test_tabs

const miramar = "Hotel Miramar"
const alpenhof = "Alpenhof Zell"

test "a room that names a party asks an offer that doesn't, and takes the answer" {
  tab = open_tab("/")
  set_guests(tab, "Family Room", alpenhof, "2 adults and 2 children")
  paste_offers(tab, "2 DBL STD BB FC7D", hotel: alpenhof)
  tab.click("Family Room: Unclear")
  expect row(tab, :guests) == ["Not stated", "Unstated", "2 adults and 2 children"]
  tab.click("Unclear")
  open_screen(tab, "Questions")
  expect tab.texts(css("article:last-child .question"))
    == ["How many adults and children is it for?"]
  choose_answer(tab, "Guests", "2 adults and 2 children", about: "2 DBL STD BB FC7D")
  open_screen(tab, "Queue")
  open_offer(tab, "2 DBL STD BB FC7D")
  expect tab.is_visible("Family Room: Equal")
  expect row(tab, :guests) == ["2 adults and 2 children", "Same", "2 adults and 2 children"]
}

test "naming a party reopens a mapping that's silent on guests, and No promise brings it back" {
  tab = open_tab("/")
  set_guests(tab, "Deluxe Sea View", miramar, "2 adults")
  open_screen(tab, "Mapping table")
  row = css("tr:has(.reopened)")
  expect tab.has_text(row, "BR-102") and tab.has_text(row, "Not mapped")
  expect tab.texts(css(".sold-as")) == ["Alpine Single"]
  set_guests(tab, "Deluxe Sea View", miramar, "No promise")
  open_screen(tab, "Mapping table")
  expect tab.texts(css(".sold-as")) == ["Alpine Single", "Deluxe Sea View"]
}

test "a party that's taught for one supplier is kept, and isn't read for another" {
  text = "DBL DLX SV BB TPL"
  tab = open_tab("/")
  for supplier in ["Bedbridge", "Sunbeds"] { paste_offers(tab, text, supplier: supplier) }
  teach(tab, "TPL: Teach this", "3 adults")
  expect tab.is_visible("Deluxe Sea View: Better")
  tab.reload()
  tab.click(css(".offer small", text: "Sunbeds · {miramar}"))
  expect tab.is_visible("Deluxe Sea View: Better") and tab.is_visible("TPL: 3 adults")
  tab.press("k")
  expect tab.texts(css(".source :is(strong, code)")) == ["Bedbridge", miramar, text]
  expect tab.is_visible("TPL: Teach this") and not can_map_to_any_room(tab)
}

test "a room for one isn't sold as a double that names no party" {
  tab = open_tab("/")
  paste_offers(tab, "DBL DLX SV BB SOLO")
  teach(tab, "SOLO: Teach this", "1 adult")
  expect row(tab, :guests) == ["1 adult", "Lacking", "2 adults, going by its beds"]
  expect tab.texts(css(".reason")) == ["The room promises what the offer lacks: room for 2 adults."]
  expect not can_map_to_any_room(tab)
}

test "a double for one adult can't be mapped to any room for two" {
  tab = open_tab("/")
  paste_offers(
    tab,
    each("DUS DLX SV BB", "Deluxe Double Single Use, Sea View, Breakfast", "DBL DLX SV BB 1AD+2CH"),
  )
  tab.click("Deluxe Sea View: Different")
  expect row(tab, :beds)[1] == "Same" and row(tab, :guests)[1] == "Lacking"
  expect not can_map_to_any_room(tab)
}

test "an offer for one adult fits a single room" {
  (text, verdict) = each(("SGL STD BB 1AD", "Equal"), ("DUS STD BB", "Better"))
  tab = open_tab("/")
  paste_offers(tab, text, hotel: alpenhof)
  tab.click("Alpine Single: {verdict}")
  expect row(tab, :guests) == ["1 adult", "Same", "1 adult, going by its beds"]
}

test "two adults are the same as a double bed's, and an offer that's silent on guests passes" {
  (text, outcome) = each(
    ("DBL DLX SV BB 2AD", "Same"),
    ("DBL DLX SV BB 2AD+0CH", "Same"),
    ("Deluxe Double, Sea View, Breakfast, max 2 adults", "Same"),
    ("DBL DLX SV BB", ""),
    ("DBL DLX SV BB, 3 adults: -", ""),
  )
  tab = open_tab("/")
  paste_offers(tab, text)
  expect tab.is_visible("Deluxe Sea View: Equal") and row(tab, :guests)[1] == outcome
}

test "a larger party is an upgrade, in the mapping table and in its file" {
  tab = open_tab("/")
  paste_offers(tab, "DBL DLX SV BB 2A+1C")
  expect row(tab, :guests) == ["2 adults and 1 child", "Upgrade", "2 adults, going by its beds"]
  tab.click("Better")
  open_screen(tab, "Mapping table")
  expect tab.texts(css(".upgrades")).last() == "The guest gets room for 2 adults and 1 child"
  expect downloaded_lines(tab, rows: 15).has(
    "Sunbeds,Hotel Miramar,,DBL DLX SV BB 2A+1C,Better,Deluxe Sea View,room for 2 adults and 1 child,"
  )
}

test "a family's room takes as many adults, and as many guests in all" {
  set_time_limit(120s)
  (ending, verdict) = each(
    ("(2 adults, 2 children)", "Equal"),
    ("2AD2CH", "Equal"),
    ("3AD & 1CH", "Better"),
    ("4AD", "Better"),
    ("3AD", "Different"),
    ("1AD+3CH", "Different"),
  )
  tab = open_tab("/")
  set_guests(tab, "Family Room", alpenhof, "2 adults and 2 children")
  paste_offers(tab, "2 DBL STD BB FC7D {ending}", hotel: alpenhof)
  expect tab.is_visible("Family Room: {verdict}")
}

test "a room that's made from an offer starts with its party, and is only likeliest for that" {
  tab = open_tab("/")
  paste_offers(tab, "DBL DLX SV BB 3AD")
  tab.click("Add a room like this offer")
  expect tab.texts(css("dialog [data-shows=adults_3]")).size == 1
  tab.type("Room name", "Deluxe Sea Triple")
  tab.click("Save")
  expect shown_room(tab) == "Deluxe Sea Triple" and tab.is_visible("Deluxe Sea Triple: Equal")
  paste_offers(tab, "DBL DLX SV BB 2AD")
  expect shown_room(tab) == "Deluxe Sea View" and tab.is_visible("Deluxe Sea Triple: Different")
}

test "guests that can't be read keep an offer from being mapped" {
  set_time_limit(120s)
  ending = each("2A", "7AD", "1CH", "2AD+5CH", "2AD/1CH", "2. ADULTS", "3 PAX", "MAX 3")
  tab = open_tab("/")
  paste_offers(tab, "DBL DLX SV BB {ending}")
  expect tab.count(css(".word[data-source=unread]")) > 0 and not can_map_to_any_room(tab)
}

test "two parties, or one in a run in doubt, are a question mark in the picture" {
  (ending, outcome) = each(("1AD/2AD", "Says both"), ("NO BALC+2AD", "In doubt"))
  tab = open_tab("/")
  paste_offers(tab, "DBL DLX SV BB {ending}")
  tab.click("Deluxe Sea View: Unclear")
  expect row(tab, :guests)[1..] == [outcome, "2 adults, going by its beds"]
  expect tab.count(css("[aria-label='The offer'] [data-doubts=guests]")) == 1
  expect tab.count(css(".adult")) == 0
}

test "a supplier whose AD is breakfast can still write 2AD, but not 2 AD" {
  tab = open_tab("/")
  paste_offers(tab, "DBL DLX SV AD 2AD", supplier: "Costa Camas")
  expect tab.is_visible("Deluxe Sea View: Equal") and row(tab, :guests)[1] == "Same"
  paste_offers(tab, "DBL DLX SV 2 AD", supplier: "Costa Camas")
  expect tab.is_visible("AD: Breakfast") and tab.is_visible("2: Teach this")
  expect row(tab, :guests) == ["Not stated", "", "No promise"]
}

// The page saved this before it read guests: the sample, and an offer that's Equal since 1AD was
// taught to promise nothing.
const desk_with_hidden_party: [u8] = embed "fixtures/desk_with_hidden_party.json"

test "saved work keeps its mappings, and a lesson that hides a party is flagged until it's forgotten" {
  tab = open_saved(desk_with_hidden_party)
  open_screen(tab, "Mapping table")
  expect tab.texts(css("tr:has(.sold-as) code"))
    == ["SGL STD HB", "DBL DLX SV BB", "DBL DLX SV BB 1AD"]
  open_screen(tab, "Abbreviations")
  flagged = css("tr:has(.warning + small) code")
  expect tab.texts(flagged) == ["1AD"] and tab.is_visible("Hides guests")
  tab.click("Change 1AD for Sunbeds")
  tab.click("Forget it")
  expect tab.texts(flagged) == []
  open_screen(tab, "Queue")
  open_offer(tab, "DBL DLX SV BB 1AD")
  expect tab.texts(css(".standing .badge")) == ["Reopened"]
  expect shown_room(tab) == "Deluxe Sea View" and tab.is_visible("Looks different")
}

test "the largest party fits a laptop without scrolling, and a phone's width" {
  set_time_limit(120s)
  tab = open_tab("/")
  tab.resize(1366, 800)
  paste_offers(tab, "DBL DLX SV BALC HB FC24 6AD+4CH")
  expect tab.is_visible("Hide these hints") and tab.count(css(".comparison li")) == 7
  (hint, row) = (tab.bounding_box(css(".tour")), tab.bounding_box(css("li[data-aspect=guests]")))
  (reason, button) = (tab.bounding_box(css(".reason")), tab.bounding_box("Better"))
  expect hint.y > 0.0 and row.y + row.height < reason.y - 12.0 and button.y + button.height < 800.0

  // Nobody stands in front of anybody else, or of the meals.
  people =
    List.filled_by(10, at => tab.bounding_box(css("[data-shows^=adults] > :nth-child({at + 1})")))
  for at in 1..10 {
    expect people[at - 1].x + people[at - 1].width <= people[at].x
  }

  meals = tab.bounding_box(css("[data-shows=half_board]"))
  expect people[9].height < people[0].height * 0.75 and people[9].x + people[9].width < meals.x

  tab.resize(390, 800)
  expect not tab.overflows_horizontally(css("html"))
}

test "the last party in the menu of answers can be reached on a small screen" {
  set_time_limit(120s)
  tab = open_tab("/")
  tab.resize(390, 700)
  paste_offers(tab, "DBL DLX SV BB 1AD/2AD")
  tab.click("Record the answer: Guests of this offer")
  menu = tab.bounding_box(role(:menu))
  expect menu.y >= 0.0 and menu.y + menu.height <= 700.0
  tab.click(role(:menuitem, "6 adults and 4 children"))
  expect row(tab, :guests)[..2] == ["6 adults and 4 children", "Upgrade"]
}

const single_with_queen = "Deluxe single room, queen bed, sea view, breakfast"

test "a single room with a queen bed isn't sold until the supplier says how many it's for" {
  set_time_limit(120s)
  (party, verdict) = each(("1 adult", "Different"), ("2 adults", "Better"))
  tab = open_tab("/")
  paste_offers(tab, single_with_queen)
  for step in ["Deluxe Sea View: Unclear", "Unclear"] { tab.click(step) }
  open_offer(tab, single_with_queen)
  choose_answer(tab, "Beds", "Queen bed")
  expect not can_map_to_any_room(tab)
  tab.click("Deluxe Sea View: Unclear")
  expect row(tab, :guests) == ["Not settled", "In doubt", "2 adults, going by its beds"]
  expect tab.texts(css(".reason")) == ["The offer doesn't settle the guests."]
  expect tab.count(css("[aria-label='The offer'] [data-doubts=guests]")) == 1
  choose_answer(tab, "Guests", party)
  expect tab.is_visible("Deluxe Sea View: {verdict}")
}

test "the supplier of a single room with a queen bed is asked about both its beds and its guests" {
  tab = open_tab("/")
  paste_offers(tab, single_with_queen)
  for step in ["Deluxe Sea View: Unclear", "Unclear"] { tab.click(step) }
  expect copied_questions(tab) == [
    "It says both single bed and queen bed. Which beds are guaranteed?",
    "How many adults and children is it for?",
  ]
}

test "a party in the description, or a recorded single bed, leaves no doubt about the guests" {
  (hotel, text, bed, finding) = each(
    (miramar, "{single_with_queen}, 2 adults", "Queen bed", "Deluxe Sea View: Better"),
    (alpenhof, "SGL/DBL STD BB", "Single bed", "Alpine Single: Equal"),
    (alpenhof, "SGL STD BB", "", "Alpine Single: Equal"),
  )
  tab = open_tab("/")
  paste_offers(tab, text, hotel: hotel)
  if bed != "" { choose_answer(tab, "Beds", bed) }
  expect tab.is_visible(finding)
}

test "a room that's headed by a party isn't sold until the supplier says how many it's for" {
  set_time_limit(120s)
  sheet = each(
    "Code,Description\nA1,\"Single use:\n- Deluxe double\n- Sea view\n- Breakfast\"",
    "A2\tMax 1 adult:\tDBL DLX SV BB",
  )
  tab = open_tab("/")
  paste_offers(tab, sheet)
  expect not can_map_to_any_room(tab)
  for step in ["Deluxe Sea View: Unclear", "Unclear"] { tab.click(step) }
  open_screen(tab, "Questions")
  expect tab.texts(css("article:last-child .question"))
    == ["How many adults and children is it for?"]
  tab.click(css("article:last-child .link"))
  expect row(tab, :guests)[1] == "In doubt"
  choose_answer(tab, "Guests", "1 adult")
  expect tab.is_visible("Deluxe Sea View: Different")
}

test "a party is stated if a word follows its colon, and says nothing if it's blank at the end" {
  (text, verdict) = each(
    ("Single use: DBL DLX SV BB", "Different"),
    ("DBL DLX SV BB, 1 adult, 1 child: -", "Equal"),
  )
  tab = open_tab("/")
  paste_offers(tab, text)
  expect tab.is_visible("Deluxe Sea View: {verdict}")
}

const with_party_in_run = "DBL DLX SV BB NO BALC+2AD"
const run_question = "In “NO BALC+2AD”, what exactly is included, and what is ruled out?"

test "guests that only a run puts in doubt wait for a lesson, and not for an answer" {
  tab = open_tab("/")
  paste_offers(tab, with_party_in_run)
  tab.click("Deluxe Sea View: Unclear")
  expect row(tab, :guests)[1] == "In doubt"
  expect not tab.is_visible("Record the answer: Guests of this offer")
  tab.click("Unclear")
  expect copied_questions(tab) == [run_question]
}

test "guests that a heading and a run both put in doubt need an answer and a lesson" {
  text = "Single use: - {with_party_in_run}"
  tab = open_tab("/")
  paste_offers(tab, text)
  tab.click("Deluxe Sea View: Unclear")
  expect row(tab, :guests)[1] == "In doubt"
  tab.click("Unclear")
  expect copied_questions(tab) == [run_question, "How many adults and children is it for?"]
  tab.click(css("article:last-child .link"))
  choose_answer(tab, "Guests", "2 adults")
  expect row(tab, :guests)[1] == "Same" and not can_map_to_any_room(tab)
  teach(tab, "NO BALC+2AD: Teach this", "No balcony")
  expect tab.is_visible("Deluxe Sea View: Equal")
}
