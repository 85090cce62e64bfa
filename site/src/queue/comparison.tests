import test_tabs { BrowserTab, css, open_tab }
import ../helpers {
  can_map_to_any_room, choose_answer, copied_questions, open_screen, paste_offers, row, shown_room,
}

with test_tabs

fn drawn(tab: BrowserTab) -> List<Text> {
  terms.Term.all
    .filter(term => tab.count(css("[aria-label='The offer'] [data-shows={term.name}]")) > 0)
    .map(term => Text(term.label))
}

test "a row that rests on a run in doubt says so, and the picture leaves it unstated" {
  tab = open_tab("/")
  paste_offers(tab, "DBL/NO BALC/DLX/SEA VIEW/BB/NON REF")
  expect shown_room(tab) == "Deluxe Sea View" and row(tab, :beds)[..2] == ["Double bed", "Same"]
  for aspect in [Aspect.grade, :outlook, :outside, :meals, :cancellation] {
    expect row(tab, aspect)[..2] == ["Not settled", "In doubt"]
  }

  expect drawn(tab) == ["Double bed"] and tab.count(css(".doubt")) == 3
}

test "a NOT INCLUDED that may reach back is one run in doubt, and shows no breakfast" {
  run = "DBL/DLX/SV/BREAKFAST NOT INCLUDED"
  tab = open_tab("/")
  paste_offers(tab, run)
  expect tab.texts(css(".word b")) == [run] and tab.is_visible("{run}: Teach this")
  expect shown_room(tab) == "Deluxe Sea View"
    and row(tab, :meals)[..2] == ["Not settled", "In doubt"]
  expect drawn(tab) == [] and not can_map_to_any_room(tab)
  tab.click("Deluxe Sea View: Unclear")
  tab.click("Unclear")
  expect copied_questions(tab) == ["In “{run}”, what exactly is included, and what is ruled out?"]
}

test "BREAKFAST NOT INCLUDED after a comma is room only" {
  tab = open_tab("/")
  paste_offers(tab, "DBL DLX SV, BREAKFAST NOT INCLUDED")
  tab.click("Deluxe Sea View: Different")
  expect row(tab, :meals)[..2] == ["Room only", "Lacking"]
}

test "an empty answer states nothing, until the supplier's is recorded" {
  tab = open_tab("/")
  paste_offers(tab, "DBL DLX BB, Sea view:{each(" -", "")}")
  tab.click("Deluxe Sea View: Unclear")
  expect row(tab, :outlook)[..2] == ["Not stated", "Unstated"] and not drawn(tab).has("Sea view")
  expect tab.is_visible("SEA VIEW: Left unanswered")
  tab.click("Unclear")
  expect copied_questions(tab) == ["Which view is guaranteed, if any?"]
  open_screen(tab, "Queue")
  tab.click(css(".offer small", text: "Sunbeds · Hotel Miramar"))
  choose_answer(tab, "View", "Sea view")
  expect tab.is_visible("Deluxe Sea View: Equal")
}

test "an empty answer is no upgrade, and any other dash is only a separator" {
  text = each("DBL DLX SV BB, Balcony: -", "DBL - DLX - SV - BB", "Deluxe double: sea view - BB")
  tab = open_tab("/")
  paste_offers(tab, text)
  expect tab.is_visible("Deluxe Sea View: Equal")
}
