import test_tabs { css, open_tab }
import ./helpers { listed, open_offer, open_screen, shown_offer, shown_room }

with test_tabs

test "the queue can be worked from the keyboard" {
  tab = open_tab("/")
  tab.press("r")
  expect shown_room(tab) == "Deluxe Sea View"
  tab.press("b")
  tab.press("t")
  tab.type("It means", "sea")
  for key in ["enter", "enter", "e"] { tab.press(key) }
  expect listed(tab, "Decided")[..3]
    == ["DBL DLX SV BALC HB FC24", "DBL DLX SV BB", "DBL DLX VM AD"]
  tab.press("k")
  expect shown_offer(tab) == "STD DBL RO NRF"
  tab.press("j")
  expect shown_offer(tab) == "MATR SUP VM BALC HB"
  tab.press("ctrl+z")
  expect shown_offer(tab) == "DBL DLX VM AD"
}

test "a key can't map what the button wouldn't" {
  tab = open_tab("/")
  tab.press("j")
  tab.press("e")
  expect tab.is_visible("This offer can't be marked equal for Deluxe Sea View.")
  expect tab.is_disabled("Undo")
}

test "a letter gives no verdict from a note, a menu, a dialog or another screen" {
  tab = open_tab("/")
  tab.press_in("Note", "d")
  open_offer(tab, "MATR SUP GV/SSV BB")
  tab.click("Record the answer: View of this offer")
  tab.press("d")
  tab.press("escape")
  tab.press("?")
  expect tab.is_visible("Mark it different")
  tab.press("d")
  tab.click("Close")
  open_screen(tab, "Catalog")
  tab.press("d")
  expect tab.is_disabled("Undo")
}

test "a key that's held down decides one offer" {
  tab = open_tab("/")
  tab.key_down("d")
  tab.key_repeat("d")
  tab.key_up("d")
  expect listed(tab, "Waiting").size == 9
}
