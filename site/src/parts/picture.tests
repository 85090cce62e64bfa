import test_tabs { css, open_tab }
import ../helpers { open_offer, paste_offers, set_guests }

with test_tabs

test "each picture shows its own side's terms" {
  tab = open_tab("/")
  expect tab.count(css("[aria-label='The offer'] [data-shows=half_board] .course")) == 2
  expect tab.count(css("[aria-label='The catalog room'] [data-shows=breakfast] .course")) == 1
  expect tab.texts(css("[data-shows^=free] text")) == ["FREE", "24 h", "FREE", "48 h"]
  tab.click("Garden Twin: Different")
  expect tab.count(css("[aria-label='The offer'] .bed")) == 1
  expect tab.count(css("[aria-label='The catalog room'] .bed")) == 2
  expect tab.count(css("[aria-label='The offer'] .star")) == 3
  expect tab.count(css("[aria-label='The catalog room'] .star")) == 2
}

test "a promise that the offer doesn't settle is a question mark, and isn't drawn" {
  tab = open_tab("/")
  expect tab.count(css(".doubt")) == 0
  open_offer(tab, "MATR SUP GV/SSV BB")
  expect tab.count(css(".doubt")) == 1
  expect tab.count(css("[aria-label='The offer'] [data-doubts=outlook]")) == 1
  expect tab.count(css("[aria-label='The offer'] [data-shows$=view]")) == 0
  expect tab.count(css("[aria-label='The catalog room'] [data-shows$=view]")) == 1
}

test "each picture draws the party that its side states, and none that only the beds suggest" {
  tab = open_tab("/")
  set_guests(tab, "Garden Twin", "Hotel Miramar", "2 adults and 1 child")
  paste_offers(tab, "DBL DLX SV BB 6AD+4CH")
  expect tab.count(css("[aria-label='The offer'] .adult")) == 6
  expect tab.count(css("[aria-label='The offer'] .child")) == 4
  expect tab.count(css("[aria-label='The catalog room'] :is(.adult, .child)")) == 0
  tab.click("Garden Twin: Different")
  expect tab.count(css("[aria-label='The catalog room'] .adult")) == 2
  expect tab.count(css("[aria-label='The catalog room'] .child")) == 1
}
