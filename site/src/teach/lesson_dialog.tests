import test_tabs { css, open_tab, wait }
import ../helpers {
  can_map_to_any_room, choose_meaning, listed, open_offer, paste_offers, rename, shown_offer,
  shown_room, teach,
}

with test_tabs

test "a lesson shows what it will change, and then rechecks those offers" {
  tab = open_tab("/")
  open_offer(tab, "DBL DLX VM AD")
  tab.click("VM: Teach this")
  expect tab.is_disabled("Teach")
  choose_meaning(tab, "Sea view")
  expect tab.texts(css("dialog li code")) == ["DBL DLX VM AD", "DBL DLX VM BALC AD FC48"]
  expect tab.texts(css("dialog li code + span"))
    == ["Looks equal beside Deluxe Sea View", "Reopened. Looks equal beside Deluxe Sea Flex"]
  tab.click("Teach")
  expect tab.is_visible("Learned VM for Costa Camas. Rechecked 2 offers, reopened 1 verdict.")
  expect not tab.is_disabled("Equal") and listed(tab, "Waiting").has("DBL DLX VM BALC AD FC48")
}

test "two suppliers can mean different things by the same letters" {
  tab = open_tab("/")
  open_offer(tab, "DBL DLX VM AD")
  teach(tab, "VM: Teach this", "Sea view")
  open_offer(tab, "MATR SUP VM BALC HB")
  teach(tab, "VM: Teach this", "Mountain view")
  expect tab.is_visible("VM: Mountain view")
  tab.reload()
  open_offer(tab, "DBL DLX VM AD")
  expect tab.is_visible("VM: Sea view")
}

test "a new meaning withdraws a mapping, and forgetting it brings the mapping back" {
  tab = open_tab("/")
  tab.click("SV: Sea view")
  choose_meaning(tab, "Side sea view")
  expect tab.texts(css(".withdrawn span")) == ["Its mapping to Deluxe Sea View is withdrawn"]
  tab.click("Teach")
  open_offer(tab, "DBL DLX SV BB")
  expect tab.texts(css(".said"))
    == ["It was marked equal, but that no longer holds, so the mapping is withdrawn."]
  tab.click("SV: Side sea view")
  tab.click("Forget it")
  expect tab.is_visible("Forgot SV for Bedbridge. Rechecked 2 offers, restored 1 verdict.")
  expect tab.texts(css(".said")) == ["It's sold as Deluxe Sea View."]
}

test "ON REQUEST has to be taught with the words that it takes back" {
  tab = open_tab("/")
  open_offer(tab, "Deluxe double, sea view on request, B&B")
  tab.click("ON: Teach this")
  tab.click("It promises nothing")
  tab.click("REQUEST")
  expect tab.is_disabled("Teach")
  tab.click("SEA")
  tab.click("Teach")
  expect tab.texts(css(".word b")) == ["DELUXE", "DOUBLE", "SEA VIEW ON REQUEST", "B AND B"]
  expect shown_room(tab) == "Deluxe Sea View" and tab.is_disabled("Equal")
  expect tab.is_visible("The offer doesn't settle the view.")
}

test "a word can mean several things, but only one for each aspect" {
  tab = open_tab("/")
  open_offer(tab, "DBL DLX VM AD")
  tab.click("VM: Teach this")
  for label in ["Garden view", "Balcony", "Sea view"] { choose_meaning(tab, label) }
  tab.click("Teach")
  expect tab.is_visible("VM: Balcony + Sea view")
}

test "a lesson that's abandoned changes nothing, and isn't there the next time" {
  tab = open_tab("/")
  tab.click("SV: Sea view")
  choose_meaning(tab, "City view")
  tab.click("Cancel")
  expect tab.is_disabled("Undo")
  tab.click("HB: Half board")
  expect tab.is_disabled("Teach")
}

test "the offer stays in view when a lesson reopens an earlier one" {
  tab = open_tab("/")
  tab.click("Better")
  tab.click("Unclear")

  // After the last offer, the queue shows whichever is first, though nobody has chosen it.
  open_offer(tab, "2 DBL STD BB CXL 14D")
  tab.click("Different")
  teach(tab, "DBL: Double bed", "Single bed")
  expect listed(tab, "Waiting")[0] == "DBL DLX SV BALC HB FC24"
  expect shown_offer(tab) == "STD DBL RO NRF"
}

test "words that the punctuation parts can't be taught as a phrase there" {
  tab = open_tab("/")
  paste_offers(tab, "DBL DLX BB, SV: no, Balcony")
  for step in ["NO: Teach this", "BALCONY"] { tab.click(step) }
  choose_meaning(tab, "No view")
  expect tab.is_disabled("Teach") and tab.has_text(css("dialog .alert"), "punctuation parts")
  for step in ["BALCONY", "SV", "Teach"] { tab.click(step) }
  expect tab.texts(css(".word b")) == ["DBL", "DLX", "BB", "SV NO", "BALCONY"]
  expect tab.is_visible("Deluxe Sea View: Different")
}

test "NOT GUARANTEED has to be taught with the words that it takes back" {
  tab = open_tab("/")
  paste_offers(tab, "DBL DLX BB, sea view not guaranteed")
  for step in ["NOT: Teach this", "GUARANTEED", "It promises nothing"] { tab.click(step) }
  expect tab.is_disabled("Teach")
  for step in ["SEA", "Teach"] { tab.click(step) }
  expect tab.is_visible("The offer doesn't settle the view.")
}

test "a run in doubt of eight words is taught whole, for that supplier alone" {
  tab = open_tab("/")
  for supplier in ["Bedbridge", "Sunbeds"] {
    paste_offers(tab, "DBL/NO BALC/DLX/SEA VIEW/BB/NON REF", supplier: supplier)
  }

  tab.click("NO BALC/DLX/SEA VIEW/BB/NON REF: Teach this")
  for label in ["No balcony", "Deluxe", "Sea view", "Breakfast", "Non-refundable"] {
    choose_meaning(tab, label)
  }

  tab.click("Teach")
  expect tab.is_visible("Deluxe Sea View: Equal")
  tab.reload()
  tab.click(css(".offer small", text: "Sunbeds · Hotel Miramar"))
  expect tab.is_visible("Deluxe Sea View: Equal")
  tab.press("k")
  expect tab.is_visible("NO BALC/DLX/SEA VIEW/BB/NON REF: Teach this")
  expect tab.texts(css(".source strong"))[0] == "Bedbridge" and not can_map_to_any_room(tab)
}

test "no run in doubt is too long to teach, and to change afterward" {
  (front, back) = each(("NO BALC", "SV"), ("DBL", "BREAKFAST NOT INCLUDED"))
  tab = open_tab("/")
  paste_offers(tab, "{front}{"/DLX & BB".repeat(each(0, 2, 20))}+{back}")
  for label in ["Suite", "Deluxe"] {
    tab.click(css(".word"))
    choose_meaning(tab, label)
    tab.click("Teach")
    expect tab.texts(css(".word span")) == [label]
  }
}

test "the dialog shows a phrase's slash, and says how that form is read today" {
  tab = open_tab("/")
  open_offer(tab, "SUP DBL/TWN GV")
  tab.click("DBL TWN: Double or twin")
  expect tab.texts(css("dialog h2 code")) == ["DBL/TWN"]
  expect tab.is_visible("Its standard meaning is: Double or twin.")
  choose_meaning(tab, "Twin beds")
  tab.click("Teach")
  paste_offers(tab, "SUP DBL TWN GV", supplier: "Bedbridge")
  tab.click("DBL TWN: Teach this")
  expect tab.is_visible("You taught DBL/TWN, but not this form.")
    and not tab.is_visible("Forget it")
}

test "a run in doubt that begins with a number can be taught" {
  tab = open_tab("/")
  paste_offers(tab, "101/DBL/DLX/SV/BREAKFAST NOT INCLUDED")
  teach(tab, "101/DBL/DLX/SV/BREAKFAST NOT INCLUDED: Teach this", "Room only")
  expect tab.texts(css(".word span")) == ["Room only"]
}

test "a lesson isn't saved under a name that another tab has changed" {
  (first, second) = (open_tab("/"), open_tab("/"))
  first.click("Teach VM")
  choose_meaning(first, "Sea view")
  rename(second, "Costa Camas", each("Camas del Sol", "COSTA CAMAS"))
  wait(1s)
  expect first.is_disabled("Teach")
  expect first.screen().contains("This supplier has been renamed or removed in another tab.")
}

test "a dialog doesn't change the lessons of a supplier who has since taken its supplier's name" {
  tab = open_tab("/")
  for step in ["Better", "AD: Breakfast"] { tab.click(step) }
  choose_meaning(tab, "Half board")

  // Another tab saves this, and the press comes before this one has heard.
  renamed = (tab.stored(:unsent, "desk") else panic("nothing was saved"))
    .replace("Costa Camas", "Camas del Sol")
    .replace("Viaggi Nord", "Costa Camas")
    .replace(`"MATR":`, `"AD":`)
  tab.store(:unsent, "desk", renamed, is_heard: false)
  tab.click(each("Teach", "Forget it"))
  expect tab.stored(:unsent, "desk") == renamed
}
