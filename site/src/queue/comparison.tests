import test_tabs { BrowserTab, css, open_tab, role }
import ../helpers { can_map_to_any_room, open_screen, paste_offers, shown_room }

with test_tabs

// What the offer's side of a row says, and how that compares.
fn row(tab: BrowserTab, aspect: Aspect) -> List<Text> {
  tab.texts(css("li[data-aspect={aspect.name}] .offered"))
    + tab.texts(css("li[data-aspect={aspect.name}] .outcome"))
}

fn drawn(tab: BrowserTab) -> List<Text> {
  terms.Term.all
    .filter(term => tab.count(css("[aria-label='The offer'] [data-shows={term.name}]")) > 0)
    .map(term => Text(term.label))
}

test "a row that rests on a run in doubt says so, and the picture leaves it unstated" {
  tab = open_tab("/")
  paste_offers(tab, "DBL/NO BALC/DLX/SEA VIEW/BB/NON REF")
  expect shown_room(tab) == "Deluxe Sea View" and row(tab, :beds) == ["Double bed", "Same"]
  for aspect in [Aspect.grade, :outlook, :outside, :meals, :cancellation] {
    expect row(tab, aspect) == ["Not settled", "In doubt"]
  }

  expect drawn(tab) == ["Double bed"] and tab.count(css(".doubt")) == 3
}

test "a NOT INCLUDED that may reach back is one run in doubt, and shows no breakfast" {
  run = "DBL/DLX/SV/BREAKFAST NOT INCLUDED"
  tab = open_tab("/")
  paste_offers(tab, run)
  expect tab.texts(css(".word b")) == [run] and tab.is_visible("{run}: Teach this")
  expect shown_room(tab) == "Deluxe Sea View" and row(tab, :meals) == ["Not settled", "In doubt"]
  expect drawn(tab) == [] and not can_map_to_any_room(tab)
  tab.click("Deluxe Sea View: Unclear")
  tab.click("Unclear")
  open_screen(tab, "Questions")
  tab.click("Copy the message for Sunbeds")
  expect (tab.copied() else "").lines().filter(line => line.starts_with("- "))
    == ["- In “{run}”, what exactly is included, and what is ruled out?"]
}

test "BREAKFAST NOT INCLUDED after a comma is room only" {
  tab = open_tab("/")
  paste_offers(tab, "DBL DLX SV, BREAKFAST NOT INCLUDED")
  tab.click("Deluxe Sea View: Different")
  expect row(tab, :meals) == ["Room only", "Lacking"]
}

test "an empty answer states nothing, until the supplier's is recorded" {
  tab = open_tab("/")
  paste_offers(tab, "DBL DLX BB, Sea view:{each(" -", "")}")
  tab.click("Deluxe Sea View: Unclear")
  expect row(tab, :outlook) == ["Not stated", "Unstated"] and not drawn(tab).has("Sea view")
  expect tab.is_visible("SEA VIEW: Left unanswered")
  tab.click("Unclear")
  open_screen(tab, "Questions")
  tab.click("Copy the message for Sunbeds")
  expect (tab.copied() else "").lines().filter(line => line.starts_with("- "))
    == ["- Which view is guaranteed, if any?"]
  open_screen(tab, "Queue")
  tab.click(css(".offer small", text: "Sunbeds · Hotel Miramar"))
  tab.click("Record the answer: View of this offer")
  tab.click(role(:menuitem, "Sea view"))
  expect tab.is_visible("Deluxe Sea View: Equal")
}

test "an empty answer is no upgrade, and any other dash is only a separator" {
  text = each("DBL DLX SV BB, Balcony: -", "DBL - DLX - SV - BB", "Deluxe double: sea view - BB")
  tab = open_tab("/")
  paste_offers(tab, text)
  expect tab.is_visible("Deluxe Sea View: Equal")
}
