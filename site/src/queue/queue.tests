import test_tabs { css, open_tab }
import ../helpers { listed, open_offer, shown_offer, shown_room }

with test_tabs

test "the first waiting offer is expanded beside its likeliest room" {
  tab = open_tab("/")
  expect shown_offer(tab) == "DBL DLX SV BALC HB FC24"
  expect tab.texts(css(".word span"))
    == ["Double bed", "Deluxe", "Sea view", "Balcony", "Half board", "Free until 24 hours before"]
  expect shown_room(tab) == "Deluxe Sea Flex"
  expect tab.texts(css(".promised")) == [
    "Deluxe",
    "Double bed",
    "Sea view",
    "Balcony",
    "Breakfast",
    "Free until 48 hours before",
    "No promise",
  ]
  expect tab.texts(css(".outcome")) == ["Same", "Same", "Same", "Same", "Upgrade", "Upgrade", ""]
  expect tab.is_visible("Looks better")
}

test "the list parts what's waiting from what's decided" {
  tab = open_tab("/")
  expect tab.texts(css("aside h2")) == ["Waiting 10", "Decided 4"]
  expect listed(tab, "Decided")
    == ["DBL DLX SV BB", "SUP DBL/TWN GV", "DBL DLX VM BALC AD FC48", "SGL STD HB"]
  expect tab.texts(css(".offer .badge")) == ["Equal", "Unclear", "Unclear", "Better"]
}

test "another room can be compared, and the choice doesn't follow to the next offer" {
  tab = open_tab("/")
  tab.click("Garden Twin: Different")
  expect tab.texts(css(".outcome"))
    == ["Upgrade", "Lacking", "Lacking", "Upgrade", "Upgrade", "Upgrade", ""]
  open_offer(tab, "MATR SUP GV/SSV BB")
  expect shown_room(tab) == "Superior Side Sea"
  expect tab.texts(css(".offered")) == [
    "Superior",
    "Double bed",
    "Garden view or side sea view?",
    "Not stated",
    "Breakfast",
    "Not stated",
    "Not stated",
  ]
}
