import test_tabs { BrowserTab, css, open_tab, role }
import ./rules/terms { Aspect }

// Opens the page on a desk that an earlier page saved.
pub fn open_saved(desk: [u8]) -> BrowserTab {
  tab = open_tab("/")
  tab.store(:unsent, "desk", desk.utf8_lossy())
  tab.reload()
  tab
}

// Opens the offer that has this text.
pub fn open_offer(tab: BrowserTab, text: Str) { tab.click(css(".offer code", text: text)) }

// The descriptions in the queue's list "Waiting" or "Decided".
pub fn listed(tab: BrowserTab, list: Str) -> List<Text> {
  tab.texts(css("ul[aria-label={list}] code"))
}

pub fn shown_offer(tab: BrowserTab) -> Text { tab.texts(css(".source code")).join("") }

pub fn shown_room(tab: BrowserTab) -> Text { tab.texts(css(".rooms [aria-pressed=true]")).join("") }

// One row of the comparison: the offer's side, how that compares, and the room's side.
pub fn row(tab: BrowserTab, aspect: Aspect) -> List<Text> {
  tab.texts(css("li[data-aspect={aspect.name}] :is(.offered, .outcome, .promised)"))
}

// Under Questions, `about` is the offer's description.
pub fn choose_answer(tab: BrowserTab, aspect: Str, label: Str, about: Str = "this offer") {
  tab.click("Record the answer: {aspect} of {about}")
  tab.click(role(:menuitem, label))
}

// Picks a term in the open lesson's field.
pub fn choose_meaning(tab: BrowserTab, label: Str) {
  tab.type("It means", label)
  tab.click(role(:option, label))
}

// `word` is the label of a word in the offer that's shown, such as "VM: Teach this".
pub fn teach(tab: BrowserTab, word: Str, label: Str) {
  tab.click(word)
  choose_meaning(tab, label)
  tab.click("Teach")
}

pub fn open_screen(tab: BrowserTab, name: Str) { tab.click(css("[role=tab] .name", text: name)) }

// The questions in the message for Sunbeds, as it's copied from Questions.
pub fn copied_questions(tab: BrowserTab) -> List<Text> {
  open_screen(tab, "Questions")
  tab.click("Copy the message for Sunbeds")
  (tab.copied() else "").lines().filter_map(line => Text(try line.strip_prefix("- ")))
}

// Downloads the mapping table, which has to have this many rows. If it's open, it's left as it is.
pub fn downloaded_lines(tab: BrowserTab, rows: Int = 14) -> List<Text> {
  button = "Download {rows} rows"
  if not tab.is_visible(button) { open_screen(tab, "Mapping table") }
  tab.click(button)
  file = tab.downloads().last() else panic("nothing was downloaded")
  file.text().lines().map(line => Text(line))
}

// Changes what one of the catalog's rooms promises, and goes back to the queue.
pub fn set_guests(tab: BrowserTab, room: Str, hotel: Str, label: Str) {
  open_screen(tab, "Catalog")
  tab.click("Change {room} at {hotel}")
  tab.type(role(:field, "Guests"), label)
  tab.click("Save")
  open_screen(tab, "Queue")
}

pub fn paste_offers(
  tab: BrowserTab,
  text: Str,
  supplier: Str = "Sunbeds",
  hotel: Str = "Hotel Miramar",
) {
  tab.click("Add offers")
  tab.type("Supplier", supplier)
  tab.type("Hotel", hotel)
  tab.type("Descriptions", text)
  tab.click("Add to the queue")
}

pub fn begin_rename(tab: BrowserTab, supplier: Str, name: Str) {
  for step in ["More", "Rename a supplier"] { tab.click(step) }
  tab.type(role(:field, "Supplier"), supplier)
  tab.type("New name", name)
}

pub fn rename(tab: BrowserTab, supplier: Str, name: Str) {
  begin_rename(tab, supplier, name)
  tab.click("Rename")
}

// For an offer at the sample's Hotel Miramar.
pub fn can_map_to_any_room(tab: BrowserTab) -> Bool {
  rooms = tab.texts(css(".rooms [data-verdict]"))
  expect rooms.size == 6
  for room in rooms {
    tab.click(css(".rooms button", text: room))
    if not (tab.is_disabled("Equal") and tab.is_disabled("Better")) { return true }
  }

  false
}
