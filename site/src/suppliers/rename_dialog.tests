import test_tabs { BrowserTab, css, open_tab, wait }
import ../helpers {
  begin_rename, can_map_to_any_room, choose_answer, choose_meaning, downloaded_lines, listed,
  open_offer, open_screen, paste_offers, rename, teach,
}

with test_tabs

// The codes of a supplier's rows in the mapping table.
fn codes_of(tab: BrowserTab, supplier: Str) -> List<Text> {
  open_screen(tab, "Mapping table")
  codes = tab.texts(css("tbody tr > :nth-child(1) small"))
  var own = List<Text>()
  for at, name in tab.texts(css("tbody tr > :nth-child(2)")) {
    if name == supplier { own.push(codes[at]) }
  }

  own.sorted()
}

test "the new name shows wherever the old one did, and lasts through a reload" {
  tab = open_tab("/")
  (waiting, origins) = (listed(tab, "Waiting"), tab.texts(css(".offer small")))
  lines = downloaded_lines(tab)
  open_screen(tab, "Questions")
  questions = tab.texts(css("article:last-of-type .question"))
  rename(tab, "Costa Camas", "  Camas   del Sol ")
  expect tab.is_visible("Renamed Costa Camas to Camas del Sol.") and tab.count(css("dialog")) == 0
  if each(false, true) { tab.reload() }

  open_screen(tab, "Queue")
  expect listed(tab, "Waiting") == waiting and waiting.size == 10
  expect tab.texts(css(".offer small"))
    == origins.map(it => it.replace("Costa Camas", "Camas del Sol"))
  open_offer(tab, "DBL DLX VM BALC AD FC48")
  expect tab.texts(css(".source strong"))[0] == "Camas del Sol"
  expect tab.texts(css(".standing .badge")) == ["Unclear"]

  expect codes_of(tab, "Camas del Sol") == ["CC-21", "CC-22", "CC-23", "CC-24"]
  expect downloaded_lines(tab) == lines.map(it => it.replace("Costa Camas", "Camas del Sol"))

  open_screen(tab, "Abbreviations")
  expect tab.texts(css("tr:has([aria-label='Change AD for Camas del Sol']) > *"))
    == ["AD", "Camas del Sol", "Breakfast", "4", "Change"]

  open_screen(tab, "Questions")
  expect tab.texts(css("article:last-of-type .question")) == questions and questions.size == 2
  tab.click("Copy the message for Camas del Sol")
  expect (tab.copied() else "").starts_with("Hello Camas del Sol,\n")
}

test "verdicts, answers and notes go with the supplier" {
  tab = open_tab("/")
  open_offer(tab, "MATR DLX SV BALC BB FLEX")
  tab.click("Deluxe Sea Flex: Unclear")
  choose_answer(tab, "Cancellation", "Free until 48 hours before")
  tab.type("Note", "by phone")
  tab.click("Equal")
  rename(tab, "Viaggi Nord", "Nord Tours")
  open_offer(tab, "MATR DLX SV BALC BB FLEX")
  expect tab.has_text(css("li[data-aspect=cancellation]"), "Supplier's answer")
  expect tab.value("Note") == "by phone"
  lines = downloaded_lines(tab)
  expect lines.has(
    "Nord Tours,Hotel Miramar,VN-72,MATR DLX SV BALC BB FLEX,Equal,Deluxe Sea Flex,,by phone"
  )
  expect lines.has("Nord Tours,Alpenhof Zell,VN-74,SGL STD HB,Better,Alpine Single,half board,")
}

test "a note that no verdict has saved yet is still there after a rename" {
  tab = open_tab("/")
  tab.type("Note", "Is it in the annex?")
  rename(tab, "Bedbridge", "Bedlink")
  expect tab.value("Note") == "Is it in the annex?"
}

test "a sheet under the new name is that supplier's, and one under the old name starts another" {
  tab = open_tab("/")
  rename(tab, "Costa Camas", "Camas del Sol")
  sheet = "Code,Description\nCC-21,DBL DLX VM AD\nCC-25,DBL DLX SV AD"
  paste_offers(tab, sheet, supplier: "camas del sol")
  expect tab.is_visible("Added 1 offer. Skipped 1 that you already had.")
  expect tab.is_visible("Deluxe Sea View: Equal")
  paste_offers(tab, "DBL DLX SV AD", supplier: "Costa Camas")
  expect tab.is_visible("AD: Teach this") and not can_map_to_any_room(tab)
}

test "a change of capitals is a rename, and one step for Undo" {
  tab = open_tab("/")
  lines = downloaded_lines(tab)
  rename(tab, "Bedbridge", "BedBridge")
  expect codes_of(tab, "BedBridge").size == 6
  expect downloaded_lines(tab)
    .has("BedBridge,Hotel Miramar,BR-102,DBL DLX SV BB,Equal,Deluxe Sea View,,")
  tab.click("Undo")
  expect downloaded_lines(tab) == lines and tab.is_disabled("Undo")
  tab.click("Redo")
  expect codes_of(tab, "BedBridge").size == 6
}

test "a rename that's refused or canceled changes nothing" {
  (name, reason) = each(
    ("   ", "A name is needed."),
    ("\u{200b}", "A name is needed."),
    ("Viaggi Nord\u{200b}", "Another supplier has that name, and two suppliers can't be merged."),
    ("Bedbridge ", "That's already this supplier's name."),
    ("costa  camas", "Another supplier has that name, and two suppliers can't be merged."),
  )
  tab = open_tab("/")
  lines = downloaded_lines(tab)
  rename(tab, "Bedbridge", name)
  expect tab.texts(css("dialog .alert")) == [reason] and tab.value("New name") == name
  tab.type("New name", "Bedlink")
  expect tab.count(css("dialog .alert")) == 0
  if each(true, false) { tab.click("Cancel") } else { tab.press("escape") }
  expect tab.count(css("dialog")) == 0 and tab.is_disabled("Undo")
  expect downloaded_lines(tab) == lines and tab.stored(:unsent, "desk") is none
}

test "the menu's item is disabled while the desk has no suppliers" {
  tab = open_tab("/")
  for step in ["More", "Start with an empty desk", "Replace everything", "More"] { tab.click(step) }
  expect tab.is_disabled("Rename a supplier")
  tab.press("escape")
  paste_offers(tab, "DBL")
  rename(tab, "Sunbeds", "Sunrooms")
  expect tab.texts(css(".offer small")) == ["Sunrooms · Hotel Miramar"]
}

test "a lesson that hides a party is flagged under the new name, until it promises one" {
  tab = open_tab("/")
  paste_offers(tab, "DUS DLX SV BB")
  teach(tab, css(".word b", text: "DUS"), "Double bed")
  open_screen(tab, "Abbreviations")
  flagged = css("tr:has(.warning + small) > :nth-child(-n + 2)")
  expect tab.texts(flagged) == ["DUS", "Sunbeds"]
  rename(tab, "Sunbeds", "Sunrooms")
  expect tab.texts(flagged) == ["DUS", "Sunrooms"]
  tab.click("Change DUS for Sunrooms")
  for label in ["Double bed", "1 adult"] { choose_meaning(tab, label) }
  tab.click("Teach")
  expect tab.texts(flagged) == []
}

test "a supplier can be renamed with the keyboard alone, on a phone" {
  set_time_limit(120s)
  tab = open_tab("/")
  tab.resize(390, 700)
  tab.focus("More")
  for key in ["enter", "down", "enter", "down", "down", "tab"] { tab.press(key) }
  for letter in "Nord Tours".chars {
    tab.press(if letter == ' ' { "space" } else { "{letter}" })
  }

  box = tab.bounding_box(css("dialog"))
  expect box.x >= 0.0 and box.x + box.width <= 390.0
  expect not tab.overflows_horizontally(css("dialog"))
  tab.press("enter")
  expect tab.is_visible("Renamed Viaggi Nord to Nord Tours.") and tab.is_focused("More")
  expect listed(tab, "Waiting").size == 10
  tab.press("ctrl+z")
  expect tab.is_disabled("Undo")
}

test "a long name doesn't make the dialog scroll sideways" {
  set_time_limit(120s)
  tab = open_tab("/")
  rename(tab, "Bedbridge", "Bedbridge".repeat(20))
  rename(tab, "Bedbridge".repeat(20), "Costa Camas")
  tab.resize(390, 700)
  expect not tab.overflows_horizontally(css("dialog"))
}

test "of two tabs that rename at once, the second is refused if the first got in its way" {
  (supplier, name, reason) = each(
    ("Costa Camas", "Camas del Mar", "This supplier has been renamed or removed in another tab."),
    ("Bedbridge", "CAMAS DEL SOL", "Another supplier has that name"),
  )
  (first, second) = (open_tab("/"), open_tab("/"))
  begin_rename(second, supplier, name)
  rename(first, "Costa Camas", "Camas del Sol")
  saved = first.stored(:unsent, "desk")
  wait(each(0s, 1s))
  second.click("Rename")
  expect second.has_text(css("dialog .alert"), reason) and second.stored(:unsent, "desk") == saved
}

test "a rename takes along what another tab did while its dialog was open" {
  (first, second) = (open_tab("/"), open_tab("/"))
  begin_rename(first, "Costa Camas", "Camas del Sol")
  open_offer(second, "DBL DLX VM AD")
  teach(second, "VM: Teach this", "Sea view")
  second.click("Equal")
  first.click("Rename")
  wait(1s)
  expect downloaded_lines(second)
    .has("Camas del Sol,Hotel Miramar,CC-21,DBL DLX VM AD,Equal,Deluxe Sea View,,")
}
