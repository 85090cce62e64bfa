// Follows an offer's guests through the page's screens.
import test_tabs { BrowserTab, css, open_tab, role }
import ./helpers { can_map_to_any_room, open_offer, open_screen, paste_offers, set_guests, teach }

with test_tabs

const miramar = "Hotel Miramar"
const alpenhof = "Alpenhof Zell"

// The offer's side of the Guests row, how that compares, and the room's side.
fn guests_row(tab: BrowserTab) -> List<Text> {
  tab.texts(css("li[data-aspect=guests] :is(.offered, .outcome, .promised)"))
}

test "a room that names a party asks an offer that doesn't, and takes the answer" {
  tab = open_tab("/")
  set_guests(tab, "Family Room", alpenhof, "2 adults and 2 children")
  paste_offers(tab, "Sunbeds", alpenhof, "2 DBL STD BB FC7D")
  tab.click("Family Room: Unclear")
  expect guests_row(tab) == ["Not stated", "Unstated", "2 adults and 2 children"]
  tab.click("Unclear")
  open_screen(tab, "Questions")
  expect tab.texts(css("article:last-child .question"))
    == ["How many adults and children is it for?"]
  tab.click("Record the answer: Guests of 2 DBL STD BB FC7D")
  tab.click(role(:menuitem, "2 adults and 2 children"))
  open_screen(tab, "Queue")
  open_offer(tab, "2 DBL STD BB FC7D")
  expect tab.is_visible("Family Room: Equal")
  expect guests_row(tab) == ["2 adults and 2 children", "Same", "2 adults and 2 children"]
}

test "naming a party reopens a mapping that's silent on guests, and No promise brings it back" {
  tab = open_tab("/")
  set_guests(tab, "Deluxe Sea View", miramar, "2 adults")
  open_screen(tab, "Mapping table")
  row = css("tr:has(.reopened)")
  expect tab.has_text(row, "BR-102") and tab.has_text(row, "Not mapped")
  expect tab.texts(css(".sold-as")) == ["Alpine Single"]
  set_guests(tab, "Deluxe Sea View", miramar, "No promise")
  open_screen(tab, "Mapping table")
  expect tab.texts(css(".sold-as")) == ["Alpine Single", "Deluxe Sea View"]
}

test "a party that's taught for one supplier is kept, and isn't read for another" {
  text = "DBL DLX SV BB TPL"
  tab = open_tab("/")
  for supplier in ["Bedbridge", "Sunbeds"] { paste_offers(tab, supplier, miramar, text) }
  teach(tab, "TPL: Teach this", "3 adults")
  expect tab.is_visible("Deluxe Sea View: Better")
  tab.reload()
  tab.click(css(".offer small", text: "Sunbeds · {miramar}"))
  expect tab.is_visible("Deluxe Sea View: Better") and tab.is_visible("TPL: 3 adults")
  tab.press("k")
  expect tab.texts(css(".source :is(strong, code)")) == ["Bedbridge", miramar, text]
  expect tab.is_visible("TPL: Teach this") and not can_map_to_any_room(tab)
}

test "a room for one isn't sold as a double that names no party" {
  tab = open_tab("/")
  paste_offers(tab, "Sunbeds", miramar, "DBL DLX SV BB SOLO")
  teach(tab, "SOLO: Teach this", "1 adult")
  expect guests_row(tab) == ["1 adult", "Lacking", "2 adults, going by its beds"]
  expect tab.texts(css(".reason")) == ["The room promises what the offer lacks: room for 2 adults."]
  expect not can_map_to_any_room(tab)
}

fn beds_outcome(tab: BrowserTab) -> List<Text> { tab.texts(css("li[data-aspect=beds] .outcome")) }

test "a double for one adult can't be mapped to any room for two" {
  tab = open_tab("/")
  paste_offers(
    tab,
    "Sunbeds",
    miramar,
    each("DUS DLX SV BB", "Deluxe Double Single Use, Sea View, Breakfast"),
  )
  tab.click("Deluxe Sea View: Different")
  expect beds_outcome(tab) == ["Same"] and guests_row(tab)[1] == "Lacking"
  expect not can_map_to_any_room(tab)
}

test "an offer for one adult fits a single room" {
  (text, verdict) = each(("SGL STD BB SGL USE", "Equal"), ("DUS STD BB", "Better"))
  tab = open_tab("/")
  paste_offers(tab, "Sunbeds", alpenhof, text)
  tab.click("Alpine Single: {verdict}")
  expect guests_row(tab) == ["1 adult", "Same", "1 adult, going by its beds"]
}
