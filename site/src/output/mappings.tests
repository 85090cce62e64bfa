import test_tabs { css, open_tab, wait }
import ../helpers { downloaded_lines, open_offer, open_screen, paste_offers, shown_offer, teach }

with test_tabs

test "the table and its totals show each verdict, and name a room only for a mapping" {
  tab = open_tab("/")
  tab.click("Better")
  open_offer(tab, "TWN SUP POOL VIEW AD")
  tab.click("Different")
  open_screen(tab, "Mapping table")
  expect tab.texts(css(".tally dd")) == ["1", "2", "1", "2", "8"]
  expect tab.texts(css(".sold-as")) == ["Alpine Single", "Deluxe Sea Flex", "Deluxe Sea View"]
  expect tab.texts(css(".upgrades"))
    == ["The guest gets half board", "The guest gets half board, free until 24 hours before"]
  tab.click("DBL DLX VM AD")
  expect shown_offer(tab) == "DBL DLX VM AD"
}

test "the download has every row, and a withdrawn mapping has no room" {
  tab = open_tab("/")
  teach(tab, "SV: Sea view", "Side sea view")
  tab.type("Note", "=1+1")
  tab.click("Better")
  lines = downloaded_lines(tab)
  expect lines.size == 15
  expect lines[0] == "Supplier,Hotel,Code,Description,Verdict,Sell as,Upgrades,Note"
  expect lines[2]
    == `"Bedbridge","Hotel Miramar","BR-101","DBL DLX SV BALC HB FC24","Better",`
      + `"Superior Side Sea","deluxe, balcony, half board, free until 24 hours before","'=1+1"`
  expect lines[3] == "Bedbridge,Hotel Miramar,BR-102,DBL DLX SV BB,Reopened,,,"
}

test "a search narrows the download too" {
  tab = open_tab("/")
  open_screen(tab, "Mapping table")
  tab.type(css("input[type=search]"), "alpenhof")
  expect downloaded_lines(tab, rows: 3).size == 4
}

test "commas and quotation marks in a cell don't put anything under Sell as" {
  tab = open_tab("/")
  paste_offers(tab, `X","Y` + "\t" + `DBL","Equal","Seafront Suite`, supplier: "Sol, S.A.")
  tab.click("Add anyway")
  expect downloaded_lines(tab, rows: 15)
    .has(`"Sol, S.A.",Hotel Miramar,"X"",""Y","DBL"",""Equal"",""Seafront Suite",To review,,,`)
}

test "a table that's already open doesn't download a mapping that another tab has withdrawn" {
  (seller, teacher) = (open_tab("/"), open_tab("/"))
  open_screen(seller, "Mapping table")
  offer = "Bedbridge,Hotel Miramar,BR-102,DBL DLX SV BB"
  expect downloaded_lines(seller).has("{offer},Equal,Deluxe Sea View,,")
  teach(teacher, "SV: Sea view", "Side sea view")
  wait(1s)
  expect downloaded_lines(seller).filter(line => line.starts_with(offer)) == ["{offer},Reopened,,,"]
}

test "the file says that it's UTF-8, so that Excel doesn't garble a name" {
  tab = open_tab("/")
  paste_offers(tab, "DBL", supplier: "Peña", hotel: "Hôtel Côte")
  expect downloaded_lines(tab, rows: 15).has("Peña,Hôtel Côte,,DBL,To review,,,")
  expect tab.downloads()[0].body.starts_with([0xef, 0xbb, 0xbf])
}
