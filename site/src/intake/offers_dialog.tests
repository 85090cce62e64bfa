import test_tabs { BrowserTab, css, open_tab }
import ../helpers { downloaded_lines, listed, open_screen, paste_offers, shown_offer }

with test_tabs

test "pasted offers join the queue, and are read with their own supplier's lessons" {
  tab = open_tab("/")
  paste_offers(
    tab,
    "TWN SUP GV AD\nCC-21\tDBL DLX VM AD",
    supplier: "costa camas",
    hotel: "hotel miramar",
  )
  expect tab.is_visible("Added 1 offer. Skipped 1 that you already had.")
  expect shown_offer(tab) == "TWN SUP GV AD" and not tab.is_disabled("Equal")
  paste_offers(tab, "TWN SUP GV AD", supplier: "Newcomer")
  expect tab.is_visible("AD: Teach this") and tab.is_disabled("Equal")
}

test "a sheet that's refused adds nothing, and stays to be mended" {
  tab = open_tab("/")
  paste_offers(tab, "A1\tDBL RO\nA1\tDBL BB", supplier: "Ana")
  expect tab.is_visible("The code A1 is given to two different descriptions.")
  expect tab.value("Descriptions") == "A1\tDBL RO\nA1\tDBL BB"
  tab.click("Cancel")
  expect listed(tab, "Waiting").size == 10 and tab.is_disabled("Undo")
}

test "columns that would be left out are named first, and the agent chooses whether to go on" {
  tab = open_tab("/")
  sheet = "Code,Description,Remarks,Price,Extra\nA1,DBL DLX SV BB,Sea view on request,120,"
  paste_offers(tab, sheet)
  expect tab.is_visible("Leave out 2 columns?")
  expect tab.screen().contains("“Remarks” (column 3) and “Price” (column 4).")
  expect not tab.screen().contains("“Extra”") and listed(tab, "Waiting").size == 10
  tab.click("Go back")
  expect tab.value("Descriptions") == sheet and listed(tab, "Waiting").size == 10
  tab.click("Add to the queue")
  tab.click("Add anyway")
  expect listed(tab, "Waiting").size == 11 and shown_offer(tab) == "DBL DLX SV BB"
}

test "a second Enter or an Escape doesn't agree to leave a column out" {
  key = each("enter", "escape")
  tab = open_tab("/")
  sheet = "Description,Remarks\nDBL DLX SV BB,On request"
  paste_offers(tab, sheet)
  expect tab.is_visible("Leave out 1 column?")
  tab.press(key)
  expect not tab.is_visible("Leave out 1 column?")
  expect tab.value("Descriptions") == sheet and listed(tab, "Waiting").size == 10
}

test "a column that has nothing in it takes no extra step" {
  tab = open_tab("/")
  paste_offers(tab, "Code,Description,Remarks\nA2,DBL DLX SV BB,")
  expect tab.is_visible("Added 1 offer.") and listed(tab, "Waiting").size == 11
}

test "a CSV file with new wording for a mapped offer unmaps it" {
  tab = open_tab("/")
  sheet = "Supplier,Hotel,Code,Description\nBedbridge,Hotel Miramar,BR-102,DBL DLX GV BB\n"
  tab.add_file("rooms.csv", "text/csv", sheet.bytes)
  tab.add_file("photo.csv", "text/csv", [0xff, 0xfe, 0x80])
  tab.click("Add offers")
  tab.drop_files("Descriptions", ["photo.csv"])
  expect tab.has_text(css("dialog .alert"), "That file isn't UTF-8 text.")
  tab.drop_files("Descriptions", ["rooms.csv"])
  tab.click("Add to the queue")
  expect tab.is_visible("Added 0 offers. 1 had new wording, and went back to the queue.")
  open_screen(tab, "Mapping table")
  expect tab.texts(css(".sold-as")) == ["Alpine Single"]
}

test "an offer can be removed, and brought back" {
  tab = open_tab("/")
  tab.double_click("Remove this offer")
  expect listed(tab, "Waiting").size == 9 and shown_offer(tab) == "DBL DLX VM AD"
  tab.click("Undo")
  expect shown_offer(tab) == "DBL DLX SV BALC HB FC24"
}

test "from an empty desk to a first mapping" {
  tab = open_tab("/")
  tab.click("More")
  tab.click("Start with an empty desk")
  tab.click("Replace everything")
  for screen in ["Mapping table", "Questions", "Abbreviations", "Catalog", "Queue"] {
    open_screen(tab, screen)
  }

  expect tab.is_visible("No offers yet")
  paste_offers(tab, "DBL GV BB", supplier: "Ana", hotel: "Alpina")
  expect tab.is_visible("The catalog has no rooms at Alpina to compare this with.")
  tab.click("Add a room like this offer")
  tab.type("Room name", "Garden Double")
  tab.click("Save")
  tab.click("Equal")
  tab.click("See the mapping table")
  expect tab.texts(css(".sold-as")) == ["Garden Double"]
}

test "each cell is kept, or else its column is named before anything is added" {
  tab = open_tab("/")
  sheet = "Description,Supplier,Supplier,,Remarks,Description\nDBL,Ana,,,,\nTWN,C2,C3,C4,C5,C6"
  paste_offers(tab, sheet)
  told = tab.screen()
  expect tab.stored(:unsent, "desk") is none
  tab.click("Add anyway")
  saved = tab.stored(:unsent, "desk") else panic("nothing was added")
  for number in 2..=6 {
    expect saved.contains("\"C{number}\"") != told.contains("column {number}")
  }
}

test "a row whose code is blank doesn't lose its first remark" {
  tab = open_tab("/")
  paste_offers(tab, "\tSea view on request\tDBL DLX SV BB")
  expect shown_offer(tab) == "Sea view on request | DBL DLX SV BB" and tab.is_disabled("Equal")
}

test "a number or a NO isn't joined to the next cell, or to the next line of its own" {
  sheet = each(
    "Hotel,Description\nHotel Miramar,\"DBL DLX BB\nSea view: no\nBalcony\"",
    "A1\t2\tDBL STD BB CXL 7D",
  )
  tab = open_tab("/")
  paste_offers(tab, sheet, hotel: "Alpenhof Zell")
  expect tab.is_disabled("Equal") and tab.is_disabled("Better")
}

test "a file has an offer for each line that the field shows, however its lines end" {
  tab = open_tab("/")
  tab.add_file("rooms.txt", "text/plain", "DBL DLX BB\rSV\r\nTWN\nSGL".bytes)
  tab.click("Add offers")
  tab.type("Supplier", "Sunbeds")
  tab.type("Hotel", "Hotel Miramar")
  tab.drop_files("Descriptions", ["rooms.txt"])
  tab.click("Add to the queue")
  expect listed(tab, "Waiting")[10..] == ["DBL DLX BB", "SV", "TWN", "SGL"]
}

test "a first cell that may be a remark is quoted, and the agent chooses whether to go on" {
  cell = each("Sea view on request", "DLXSV")
  tab = open_tab("/")
  paste_offers(tab, "{cell}\tDBL DLX SV BB")
  expect tab.screen().contains("“{cell}”") and tab.screen().contains("Codes aren't read")
  expect listed(tab, "Waiting").size == 10
  tab.click("Go back")
  expect tab.value("Descriptions") == "{cell}\tDBL DLX SV BB"
  expect listed(tab, "Waiting").size == 10 and tab.stored(:unsent, "desk") is none
  tab.click("Add to the queue")
  tab.click("Add anyway")
  expect listed(tab, "Waiting").size == 11 and shown_offer(tab) == "DBL DLX SV BB"
}

test "a first cell that's blank, looks like a code or is headed Code takes no extra step" {
  front = each("BR-201", " BR-201 ", "", " \u{a0}", "Code\tDescription\nDLXSV")
  tab = open_tab("/")
  paste_offers(tab, "{front}\tDBL DLX SV BB")
  expect tab.is_visible("Added 1 offer.") and listed(tab, "Waiting").size == 11
}

// A sheet of four offers, whose first column has these cells.
fn sheet_under(heading: Str, cells: [Str]) -> Text {
  """
    {heading},Code,Description
    {cells[0]},A1,DBL STD RO
    {cells[1]},A2,DBL DLX SV HB
    {cells[2]},B1,DBL STD RO
    {cells[3]},B2,DBL DLX SV BB
    """
}

// The supplier and the hotel of each offer that's been added to the sample.
fn origins(tab: BrowserTab) -> List<Text> {
  tab.texts(css("ul[aria-label=Waiting] .offer small"))[10..]
}

fn expect_refusal(tab: BrowserTab, sheet: Str, reason: Str) {
  expect tab.texts(css("dialog .alert")).map(it => it.first_bytes(reason.size)) == [reason]
  expect tab.value("Descriptions") == sheet and tab.stored(:unsent, "desk") is none
  expect listed(tab, "Waiting").size == 10 and listed(tab, "Decided").size == 4
}

test "a sheet that names a hotel or a supplier in only some rows is refused" {
  heading = each("Hotel", "Supplier")
  tab = open_tab("/")
  sheet = sheet_under(heading, ["Hotel Miramar", "", "Hotel Playa", ""])
  paste_offers(tab, sheet, hotel: each("Hotel Miramar", ""))
  expect_refusal(tab, sheet, "Offer 2 has no {heading.lower_ascii()}")
}

test "a Hotel column that's filled in is followed, and one that's blank takes the dialog's name" {
  (miramar, playa) = ("Hotel Miramar", "Hotel Playa")
  cells = each([miramar, miramar, playa, playa], ["", "", "", ""])
  tab = open_tab("/")
  paste_offers(tab, sheet_under("Hotel", cells))
  expect origins(tab) == cells.map(cell => "Sunbeds · {if cell == "" { miramar } else { cell }}")
}

fn sheet_with_prices(second: Str, fourth: Str) -> Text {
  """
    Code\tDescription\tPrice
    A1\tDBL DLX SV BB\t120
    A2\tDBL DLX SV HB\t{second}
    BR-102\tDBL DLX GV BB\t90
    A4\tDBL STD RO\t{fourth}
    """
}

test "a sheet with ditto marks is refused, and all its rows arrive once they're written out" {
  tab = open_tab("/")
  sheet = sheet_with_prices(`"`, `"`)
  paste_offers(tab, sheet, supplier: "Bedbridge")
  expect_refusal(tab, sheet, "Line 3 ")
  tab.type("Descriptions", sheet_with_prices("120", "90"))
  for step in ["Add to the queue", "Add anyway"] { tab.click(step) }
  expect tab.is_visible("Added 3 offers. 1 had new wording, and went back to the queue.")
  expect listed(tab, "Waiting").has("DBL DLX GV BB")
}

test "a zero-width space at the end of a supplier's name doesn't start another supplier" {
  tab = open_tab("/")
  paste_offers(tab, "DBL DLX SV AD", supplier: "Costa Camas\u{200b}")
  expect tab.is_visible("AD: Breakfast") and origins(tab) == ["Costa Camas · Hotel Miramar"]
  for step in ["More", "Rename a supplier"] { tab.click(step) }
  expect tab.texts(css("dialog option")) == ["Bedbridge", "Costa Camas", "Viaggi Nord"]
}

test "a sheet with many faults is refused for one at a time, in a fixed order" {
  var sheet = """
    Hotel,Code,Description
    Hotel Miramar,A1,---
    ,A2,DBL BB
    Hotel Miramar,A3,DBL, SV
    Hotel Miramar,A1,"
    """
  tab = open_tab("/")
  paste_offers(tab, sheet, supplier: "", hotel: "")
  for (reason, fault, mended) in [
    ("Line 5 has a quotation mark", `"`, "TWN"),
    ("Offer 3 has more cells", "DBL, SV", "DBL SV"),
    ("Offer 2 has no hotel", ",A2", "Hotel Miramar,A2"),
    ("Offer 1 has no description", "---", "SGL"),
  ] {
    expect_refusal(tab, sheet, reason)
    sheet = sheet.replace(fault, mended)
    tab.type("Descriptions", sheet)
    tab.click("Add to the queue")
  }

  expect_refusal(tab, sheet, "Say which supplier")
  tab.type("Supplier", "Sunbeds")
  tab.click("Add to the queue")
  expect_refusal(tab, sheet, "The code A1 ")
  tab.type("Descriptions", sheet.replace("A1,TWN", "A4,TWN"))
  tab.click("Add to the queue")
  expect tab.texts(css("aside h2")) == ["Waiting 14", "Decided 4"]
}

test "a new supplier keeps its first spelling, with a soft hyphen but no byte-order mark" {
  sheet = """
    Supplier\u{200b},Code,Description
    Sun\u{ad}beds,A1,DBL
    SUNBEDS,A2,TWN
    Bed\u{feff}link,A3,SGL
    """
  tab = open_tab("/")
  paste_offers(tab, sheet)
  expect tab.is_visible("Added 3 offers.")
  expect downloaded_lines(tab, rows: 17).filter(line => line.contains("Miramar,A")).sorted() == [
    "Bedlink,Hotel Miramar,A3,SGL,To review,,,",
    "Sun\u{ad}beds,Hotel Miramar,A1,DBL,To review,,,",
    "Sun\u{ad}beds,Hotel Miramar,A2,TWN,To review,,,",
  ]
}
