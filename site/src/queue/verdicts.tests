import test_tabs { css, open_tab, wait }
import ../helpers { listed, open_offer, open_screen, shown_offer, shown_room }

with test_tabs

test "only the mapping that the facts support can be chosen" {
  tab = open_tab("/")
  expect tab.is_disabled("Equal") and not tab.is_disabled("Better")
  for text in ["DBL DLX VM AD", "JR SUITE KING SEAFRONT TERR AD", "MATR DLX SV BALC BB FLEX"] {
    open_offer(tab, text)
    if text == "MATR DLX SV BALC BB FLEX" { tab.click("Deluxe Sea Flex: Unclear") }
    expect tab.is_disabled("Equal") and tab.is_disabled("Better")
    expect not tab.is_disabled("Different") and not tab.is_disabled("Unclear")
  }
}

test "a verdict is saved, with the room that was picked, and the next offer comes up" {
  tab = open_tab("/")
  tab.click("Deluxe Sea View: Better")
  tab.type("Note", "Ask about parking")
  tab.click("Better")
  expect shown_offer(tab) == "DBL DLX VM AD" and tab.value("Note") == ""
  tab.reload()
  open_offer(tab, "DBL DLX SV BALC HB FC24")
  expect tab.is_visible("It's sold as Deluxe Sea View, as an upgrade, and never the other way.")
  expect shown_room(tab) == "Deluxe Sea View" and tab.value("Note") == "Ask about parking"
  tab.click("Clear the verdict")
  expect listed(tab, "Waiting")[0] == "DBL DLX SV BALC HB FC24"
}

test "an offer that falls short points to a room that it can be sold as" {
  tab = open_tab("/")
  open_offer(tab, "JR SUITE KING SEAFRONT TERR AD")
  expect tab.is_visible("The room promises what the offer lacks: half board.")
  tab.click("It can be sold as Deluxe Sea View")
  expect not tab.is_disabled("Better")
}

test "a double click decides one offer" {
  tab = open_tab("/")
  tab.double_click("Different")
  expect tab.texts(css("aside h2")) == ["Waiting 9", "Decided 5"]
}

test "Undo goes back to the offer, and Redo decides it again" {
  tab = open_tab("/")
  tab.click("Better")
  tab.click("Undo")
  expect shown_offer(tab) == "DBL DLX SV BALC HB FC24" and listed(tab, "Waiting").size == 10
  expect tab.is_disabled("Undo")
  tab.click("Redo")
  expect listed(tab, "Waiting").size == 9
}

test "two tabs share the desk, and neither can undo the other's work" {
  (first, second) = (open_tab("/"), open_tab("/"))
  first.click("Better")
  open_offer(second, "STD DBL RO NRF")
  second.click("Equal")
  wait(1s)
  expect listed(first, "Decided").size == 6 and listed(second, "Decided").size == 6
  expect first.is_disabled("Undo")
}

test "the queue comes round to what was skipped, and then ends" {
  tab = open_tab("/")
  open_offer(tab, "2 DBL STD BB CXL 14D")
  tab.click("Different")
  expect shown_offer(tab) == "DBL DLX SV BALC HB FC24"
  for _ in 0..9 { tab.click("Different") }
  expect tab.is_visible("2 of 14 offers can be sold from the catalog.")
}

test "a verdict goes on to the offer below, and not back to one that was skipped" {
  tab = open_tab("/")
  open_offer(tab, "STD DBL RO NRF")
  tab.click("Equal")
  expect shown_offer(tab) == "MATR SUP VM BALC HB"
}

test "a note is still there after a look at another offer" {
  tab = open_tab("/")
  tab.type("Note", "Is it in the annex?")
  open_offer(tab, "STD DBL RO NRF")
  expect tab.value("Note") == ""
  open_offer(tab, "DBL DLX SV BALC HB FC24")
  expect tab.value("Note") == "Is it in the annex?"
}

test "a note is still there after the wrong verdict is undone" {
  tab = open_tab("/")
  tab.type("Note", "Is it in the annex?")
  tab.click("Different")
  tab.click("Undo")
  expect tab.value("Note") == "Is it in the annex?"
}

type Step = go_to_other | write_note | erase_note | mark | pick_room | visit_catalog

test "each offer shows the last note that was typed for it" {
  first = each(Step.all)
  offers: List<Text> = ["DBL DLX VM AD", "DBL DLX SV BB"]
  var notes: List<Text> = ["", ""], shown = 0
  tab = open_tab("/")
  open_offer(tab, offers[shown])
  for at, step in Step.all.flat_map(second => [:write_note, first, second]) {
    match step {
      :go_to_other => shown = 1 - shown
      :write_note => notes[shown] = "Note {at}"
      :erase_note => notes[shown] = ""
      :mark => tab.click("Unclear")
      :pick_room => tab.click(css(".rooms button", text: "Garden Twin"))
      :visit_catalog => for screen in ["Catalog", "Queue"] { open_screen(tab, screen) }
    }

    if step is :write_note | :erase_note { tab.type("Note", notes[shown]) }
    if step is :go_to_other | :mark { open_offer(tab, offers[shown]) }
    expect tab.value("Note") == notes[shown]
  }
}
