import test_tabs { css, open_tab, role, wait }
import ../helpers { listed, open_offer, open_screen, shown_room }

with test_tabs

test "each room shows how many offers are mapped to it" {
  tab = open_tab("/")
  open_screen(tab, "Catalog")
  expect tab.texts(css(".room small")).map(text => text.first_bytes(1)).join("") == "000100100"
  expect tab.texts(css(".room:first-child .promises span")) == [
    "Standard", "Double bed", "Room only", "Non-refundable", "Standard", "Single bed", "Breakfast",
  ]
}

test "a room that promises more loses the offers that don't say so" {
  tab = open_tab("/")
  open_screen(tab, "Catalog")
  tab.click("Change Deluxe Sea View at Hotel Miramar")
  tab.type(role(:field, "Balcony"), "Balcony")
  tab.click("Save")
  expect tab.is_visible("Saved Deluxe Sea View. That reopened 1 verdict.")
  open_screen(tab, "Mapping table")
  expect tab.texts(css(".sold-as")) == ["Alpine Single"]
}

test "removing a room reopens its offers, and Undo brings both back" {
  tab = open_tab("/")
  open_screen(tab, "Catalog")
  tab.click("Change Alpine Single at Alpenhof Zell")
  tab.click("Remove the room")
  open_screen(tab, "Queue")
  expect listed(tab, "Waiting").has("SGL STD HB")
  tab.click("Undo")
  expect listed(tab, "Decided").has("SGL STD HB")
}

test "a room needs a hotel, a name of its own and a promise" {
  tab = open_tab("/")
  open_screen(tab, "Catalog")
  tab.click("Add a room")
  tab.click("Save")
  expect tab.is_visible("Say which hotel the room is in.")
  tab.type("Hotel", "hotel miramar ")
  tab.type("Room name", " ")
  tab.click("Save")
  expect tab.is_visible("Give the room a name.")
  tab.type("Room name", "garden twin")
  tab.click("Save")
  expect tab.has_text(css("dialog .alert"), "Choose at least one promise")
  tab.type(role(:field, "Beds"), "Twin beds")
  tab.click("Save")
  expect tab.is_visible("This hotel already has a room with that name.")
  tab.type("Room name", "Any Twin")
  tab.click("Save")
  expect tab.texts(css("h3")) == ["Hotel Miramar", "Alpenhof Zell"]
    and tab.count(css(".room")) == 10
}

test "an offer that matches nothing can become a room" {
  tab = open_tab("/")
  open_offer(tab, "TWN SUP POOL VIEW AD")
  tab.click("Add a room like this offer")
  tab.type("Room name", "Pool Twin")
  tab.click("Save")
  expect shown_room(tab) == "Pool Twin" and not tab.is_disabled("Equal")
}

test "a room that another tab has removed isn't saved" {
  (first, second) = (open_tab("/"), open_tab("/"))
  for tab in [first, second] {
    open_screen(tab, "Catalog")
    tab.click("Change Garden Twin at Hotel Miramar")
  }

  second.click("Remove the room")
  wait(1s)
  first.click("Save")
  expect first.is_visible("This room has been removed in another tab.")
}

test "a room isn't saved over another hotel's, after another tab has started over" {
  (first, second) = (open_tab("/"), open_tab("/"))
  open_screen(first, "Catalog")
  first.click("Change Garden Twin at Hotel Miramar")
  second.click("More")
  second.click("Start with an empty desk")
  second.click("Replace everything")
  open_screen(second, "Catalog")

  // Ids begin again, so the second of these gets the one that Garden Twin had.
  for name in ["Garden Twin", "Attic"] {
    second.click("Add a room")
    second.type("Hotel", "Alpina")
    second.type("Room name", name)
    second.type("Beds", "Single bed")
    second.click("Save")
  }

  wait(1s)
  first.click("Save")
  wait(1s)
  expect second.is_visible("Change Attic at Alpina")
  expect first.is_visible("This room has been removed in another tab.")
}

test "a dialog that's been left open doesn't undo what another tab has saved" {
  button = each("Save", "Remove the room")
  (first, second) = (open_tab("/"), open_tab("/"))
  for tab in [first, second] {
    open_screen(tab, "Catalog")
    tab.click("Change Deluxe Sea View at Hotel Miramar")
  }

  second.type(role(:field, "Balcony"), "Balcony")
  second.click("Save")
  wait(1s)
  first.type("Room name", "Deluxe Sea")
  first.click(button)
  wait(1s)
  expect second.is_visible("Change Deluxe Sea View at Hotel Miramar")
  expect second.texts(css(".room:nth-child(4) .promises span")).has("Balcony")
  expect first.has_text(css("dialog .alert"), "This room has been changed in another tab.")
}

test "another hotel's room isn't removed, after another tab has started over" {
  (first, second) = (open_tab("/"), open_tab("/"))
  open_screen(first, "Catalog")
  first.click("Change Classic Double at Hotel Miramar")
  for step in ["More", "Start with an empty desk", "Replace everything"] { second.click(step) }
  open_screen(second, "Catalog")
  second.click("Add a room")
  second.type("Hotel", "Alpina")
  second.type("Room name", "Attic")
  second.type("Beds", "Single bed")
  second.click("Save")
  wait(1s)
  first.click("Remove the room")
  wait(1s)
  expect second.is_visible("Change Attic at Alpina")
  expect first.is_visible("This room has been removed in another tab.")
}
