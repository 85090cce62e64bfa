import test_tabs { BrowserTab, css, open_tab }
import ../helpers {
  can_map_to_any_room, choose_meaning, open_offer, open_screen, paste_offers, rename, teach,
}

with test_tabs

fn column(tab: BrowserTab, number: Int) -> List<Text> {
  tab.texts(css("tbody tr > :nth-child({number})"))[..6]
}

test "unread words come first, then the lessons, each with its supplier and its count" {
  tab = open_tab("/")
  open_screen(tab, "Abbreviations")
  expect column(tab, 1) == ["VM", "VM", "ON", "REQUEST", "AD", "MATR"]
  expect column(tab, 2)
    == ["Costa Camas", "Viaggi Nord", "Bedbridge", "Bedbridge", "Costa Camas", "Viaggi Nord"]
  expect column(tab, 4) == ["2", "1", "1", "1", "4", "3"]
}

test "a word can be taught from the list, and a lesson forgotten" {
  tab = open_tab("/")
  open_screen(tab, "Abbreviations")
  tab.click("Teach VM for Viaggi Nord")
  choose_meaning(tab, "Mountain view")
  tab.click("Teach")
  tab.click("Change MATR for Viaggi Nord")
  expect tab.is_visible("You taught it as: Double bed.")
  tab.click("Forget it")
  expect column(tab, 1) == ["MATR", "VM", "ON", "REQUEST", "AD", "VM"]
  expect column(tab, 3)[3..] == ["Not understood", "Breakfast", "Mountain view"]
}

test "MATR KING and MATR/KING are two lessons, each with its own meaning" {
  (spaced, slashed) = ("JSTE MATR KING SEAFRONT TERR HB", "JSTE MATR/KING SEAFRONT TERR HB")
  tab = open_tab("/")
  paste_offers(tab, "{spaced}\n{slashed}")
  for step in ["MATR: Teach this", "KING"] { tab.click(step) }
  choose_meaning(tab, "King bed")
  tab.click("Teach")
  expect tab.is_visible("Seafront Suite: Equal")
  open_offer(tab, slashed)
  expect not can_map_to_any_room(tab)
  teach(tab, "MATR/KING: Teach this", "Double bed")
  expect tab.is_visible("MATR/KING: Double bed") and tab.is_visible("Seafront Suite: Different")
  open_offer(tab, spaced)
  expect tab.is_visible("Seafront Suite: Equal")

  tab.reload()
  open_screen(tab, "Abbreviations")
  expect tab.is_visible("Change MATR KING for Sunbeds")
  tab.click("Change MATR/KING for Sunbeds")
  expect tab.is_visible("You taught it as: Double bed.")
  tab.click("Forget it")
  expect tab.is_visible("Teach MATR/KING for Sunbeds")
  open_screen(tab, "Queue")
  open_offer(tab, spaced)
  expect tab.is_visible("Seafront Suite: Equal")
}

test "a long lesson wraps, and leaves its button in view" {
  tab = open_tab("/")
  paste_offers(tab, "NO BALC{"/DLX/SV+BB".repeat(30)}")
  teach(tab, "NO BALC{"/DLX/SV+BB".repeat(30)}: Teach this", "Deluxe")
  tab.resize(1366, 800)
  open_screen(tab, "Abbreviations")
  button = tab.bounding_box(css("[aria-label^='Change NO BALC']"))
  expect button.x + button.width <= 1366.0
}

test "a lesson with a caveat's colon outlasts its offer, a rename and a reload" {
  text = "DBL DLX SV BB, on request: cot"
  tab = open_tab("/")
  paste_offers(tab, text)
  for step in ["ON REQUEST: COT: Teach this", "It promises nothing", "Teach"] { tab.click(step) }
  expect tab.is_visible("Deluxe Sea View: Equal")
  tab.click("Remove this offer")
  rename(tab, "Sunbeds", "Sunrooms")
  tab.reload()
  open_screen(tab, "Abbreviations")
  change = "Change ON REQUEST: COT for Sunrooms"
  expect tab.texts(css("tr:has([aria-label='{change}']) > *"))
    == ["ON REQUEST: COT", "Sunrooms", "Promises nothing", "0", "Change"]
  tab.click(change)
  expect tab.is_visible("You taught it as: Promises nothing.")
  tab.click("Cancel")
  paste_offers(tab, text, supplier: "Sunrooms")
  expect tab.is_visible("Deluxe Sea View: Equal")
  for step in ["ON REQUEST: COT: Promises nothing", "Forget it"] { tab.click(step) }
  expect not can_map_to_any_room(tab)
}
