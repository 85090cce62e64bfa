import test_tabs { css, open_tab }
import ./helpers {
  choose_meaning, copied_questions, downloaded_lines, listed, open_offer, open_saved, open_screen,
  paste_offers, teach,
}

with test_tabs

test "every screen fits a phone" {
  tab = open_tab("/")
  tab.resize(360, 740)
  for screen in Screen.all {
    open_screen(tab, screen.label)
    expect not tab.overflows_horizontally(css("html"))
  }
}

test "a laptop shows the whole comparison above the verdict's buttons" {
  tab = open_tab("/")
  tab.resize(1366, 700)
  last_row = tab.bounding_box(css(".comparison li:last-child"))
  expect last_row.y + last_row.height <= tab.bounding_box(css(".reason")).y
}

test "a saved mapping that the offer doesn't support isn't believed" {
  tab = open_tab("/")
  tab.click("Better")
  saved = tab.stored(:unsent, "desk") else panic("nothing was saved")
  tab.store(:unsent, "desk", saved.replace("DBL DLX SV BB", "DBL DLX SV RO"))
  tab.reload()
  expect listed(tab, "Waiting")[0] == "DBL DLX SV RO"
  open_screen(tab, "Mapping table")
  expect tab.texts(css(".sold-as")) == ["Alpine Single", "Deluxe Sea Flex"]
}

// An earlier page saved this: the sample, and two offers with slashes that were marked Equal.
const desk_with_slashes: [u8] = embed "fixtures/desk_with_slashes.json"

test "saved work opens with its lessons, and a mapping that rested on a slash is withdrawn" {
  tab = open_saved(desk_with_slashes)
  expect listed(tab, "Waiting").size == 12 and listed(tab, "Decided").size == 4
  for text in ["DBL DLX BB WITHOUT BALCONY/SEA VIEW", "JSTE DBL/KING SEAFRONT TERR HB"] {
    open_offer(tab, text)
    expect tab.texts(css(".standing .badge")) == ["Reopened"]
  }

  open_offer(tab, "DBL DLX VM AD")
  expect tab.is_visible("AD: Breakfast") and tab.has_text(css(".tour p"), "Costa Camas writes")
  open_screen(tab, "Mapping table")
  expect tab.texts(css(".sold-as")) == ["Alpine Single", "Deluxe Sea View"]
}

// An earlier page saved this: the sample, and an offer that's Equal by a lesson for NO BALC/SV.
const desk_with_unmarked_lesson: [u8] = embed "fixtures/desk_with_unmarked_lesson.json"

test "a saved lesson has no slashes, and its mapping is back once it's taught with them" {
  tab = open_saved(desk_with_unmarked_lesson)
  open_offer(tab, "DBL DLX NO BALC/SV BB")
  expect tab.texts(css(".standing .badge")) == ["Reopened"]
  open_screen(tab, "Mapping table")
  expect tab.texts(css(".sold-as")) == ["Alpine Single", "Deluxe Sea View"]
  open_screen(tab, "Queue")
  tab.click("NO BALC/SV: Teach this")
  for label in ["No balcony", "Sea view"] { choose_meaning(tab, label) }
  tab.click("Teach")
  expect tab.texts(css(".said")) == ["It's sold as Deluxe Sea View."]
  open_screen(tab, "Mapping table")
  expect tab.texts(css(".sold-as")) == ["Alpine Single", "Deluxe Sea View", "Deluxe Sea View"]
}

// An earlier page saved this: the sample, three mappings that rested on a caveat's colon, a
// single's queen bed and a heading, and a second Costa Camas, with a zero-width space, whose AD is
// room only.
const desk_with_wrong_sales: [u8] = embed "fixtures/desk_with_wrong_sales.json"

test "saved mappings that are in doubt today are reopened, and keep their answers and notes" {
  tab = open_saved(desk_with_wrong_sales)
  reopened = listed(tab, "Waiting")[10..13]
  expect reopened == [
    "Standard double, non-refundable. Included: breakfast. Not included: sea view",
    "Deluxe single room, queen bed, sea view, breakfast",
    "Single use: - Deluxe double - Sea view - Breakfast",
  ]
  for at, text in reopened {
    open_offer(tab, text)
    expect tab.texts(css(".standing .badge")) == ["Reopened"]
    expect tab.is_visible("Remove the answer: Beds") == (at == 1)
    expect tab.value("Note") == if at == 2 { "by phone" } else { "" }
  }

  open_screen(tab, "Mapping table")
  expect tab.texts(css("tr:has(.sold-as) > :first-child small")) == ["VN-74", "BR-102"]
  expect tab.texts(css(".sold-as")) == ["Alpine Single", "Deluxe Sea View"]
}

test "saved suppliers that look alike keep their own lessons, and get their own sheets" {
  tab = open_saved(desk_with_wrong_sales)
  for (name, saved, sent, meaning) in [
    ("Costa Camas", "DBL DLX VM AD", "TWN AD", "Breakfast"),
    ("Costa Camas\u{200b}", "DBL DLX SV AD", "SGL AD", "Room only"),
  ] {
    open_offer(tab, saved)
    expect tab.is_visible("AD: {meaning}")
    paste_offers(tab, sent, supplier: name)
    expect tab.texts(css(".source code")) == [sent] and tab.is_visible("AD: {meaning}")
  }
}

test "the page says so if the saved work is damaged" {
  tab = open_tab("/")
  tab.store(:unsent, "desk", "\{")
  tab.reload()
  expect tab.is_visible("Your saved work couldn't be read, so this is the sample.")
}

test "nothing that's done at random breaks the page" {
  set_time_limit(180s)
  tab = open_tab("/")
  tab.run_random_steps(80)
}

test "saved work in which a lesson says two things about one aspect isn't opened" {
  tab = open_tab("/")
  tab.click("Better")
  saved = tab.stored(:unsent, "desk") else panic("nothing was saved")
  tab.store(:unsent, "desk", saved.replace(`"AD":["breakfast"]`, `"AD":["breakfast","room_only"]`))
  tab.reload()
  expect tab.is_visible("Your saved work couldn't be read, so this is the sample.")
}

test "the example in README.md runs as it's shown" {
  tab = open_tab("/")
  for step in ["More", "Start with an empty desk", "Replace everything"] { tab.click(step) }
  sheet = "Code,Description\nA1,DBL VM BB\nA2,DBL VM HB\nA3,DBL BB\nA4,DBL VM RO"
  paste_offers(tab, sheet, hotel: "Hotel Playa")
  teach(tab, "VM: Teach this", "Sea view")
  tab.click("Add a room like this offer")
  tab.type("Room name", "Sea Double")
  tab.click("Save")
  for verdict in ["Equal", "Better", "Unclear", "Different"] {
    expect tab.is_visible("Looks {verdict.lower_ascii()}")
    tab.click(verdict)
  }

  expect copied_questions(tab) == ["Which view is guaranteed, if any?"]
  expect (tab.copied() else "").contains("Hotel Playa, “DBL BB” (A3)\n")
  expect downloaded_lines(tab, rows: 4) == [
    "Supplier,Hotel,Code,Description,Verdict,Sell as,Upgrades,Note",
    "Sunbeds,Hotel Playa,A1,DBL VM BB,Equal,Sea Double,,",
    "Sunbeds,Hotel Playa,A2,DBL VM HB,Better,Sea Double,half board,",
    "Sunbeds,Hotel Playa,A3,DBL BB,Unclear,,,",
    "Sunbeds,Hotel Playa,A4,DBL VM RO,Different,,,",
  ]
}
