import test_tabs { css, open_tab, role, wait }
import ../helpers {
  choose_answer, choose_meaning, listed, open_offer, open_screen, paste_offers, shown_offer,
  shown_room,
}

with test_tabs

test "each supplier's message has their own questions, and nobody else's" {
  tab = open_tab("/")
  tab.type("Note", "Is it in the annex?")
  tab.click("Unclear")
  open_screen(tab, "Questions")
  expect tab.texts(css("article h3")) == ["Bedbridge 3 questions", "Costa Camas 2 questions"]
  expect tab.texts(css(".count")) == ["9", "5"]
  tab.click("Copy the message for Bedbridge")
  message = """
    Hello Bedbridge,

    Before we can sell these rooms, could you tell us the following?

    Hotel Miramar, “DBL DLX SV BALC HB FC24” (BR-101)
    - Is it in the annex?

    Hotel Miramar, “SUP DBL/TWN GV” (BR-104)
    - We read it as double or twin. Which beds are guaranteed?
    - Which meals are included, if any?

    Thank you.

    """
  expect tab.copied() == message
  tab.click("Download the message for Bedbridge")
  expect tab.downloads()[0].text() == message
}

test "answers and lessons settle the questions, and send the offers back to the queue" {
  tab = open_tab("/")
  open_screen(tab, "Questions")
  choose_answer(tab, "Beds", "Twin beds", about: "SUP DBL/TWN GV")
  expect tab.texts(css(".question"))[0] == "Which meals are included, if any?"
  choose_answer(tab, "Meals", "Breakfast", about: "SUP DBL/TWN GV")
  expect tab.is_visible("Recorded: Breakfast. The offer is back in the queue.")
  tab.click("Teach it")
  choose_meaning(tab, "Sea view")
  tab.click("Teach")
  expect tab.is_visible(
    "There's nothing to ask. Mark an offer Unclear, and its questions appear here."
  )
  expect tab.texts(css(".count")) == ["12"]
}

test "an answer can be recorded beside the room, and removing it withdraws the mapping" {
  tab = open_tab("/")
  open_offer(tab, "MATR SUP GV/SSV BB")
  choose_answer(tab, "View", "Side sea view")
  tab.click("Equal")
  open_offer(tab, "MATR SUP GV/SSV BB")
  expect tab.texts(css(".standing .badge")) == ["Equal"]
  tab.click("Remove the answer: View")
  expect tab.texts(css(".standing .badge")) == ["Reopened"] and tab.is_disabled("Equal")
}

test "DBL/KING leaves the beds to ask about, and the supplier's answer settles them" {
  text = "JSTE DBL/KING SEAFRONT TERR HB"
  tab = open_tab("/")
  paste_offers(tab, text)
  expect shown_room(tab) == "Seafront Suite" and tab.is_visible("Seafront Suite: Unclear")
  tab.click("Unclear")
  open_screen(tab, "Questions")
  expect tab.texts(css(".question")).last()
    == "It says both double bed and king bed. Which beds are guaranteed?"
  choose_answer(tab, "Beds", "King bed", about: text)
  open_screen(tab, "Queue")
  expect listed(tab, "Waiting").has(text)
  open_offer(tab, text)
  expect shown_room(tab) == "Seafront Suite" and not tab.is_disabled("Equal")
}

test "an open menu doesn't record an answer for words that another tab has put there since" {
  (first, second) = (open_tab("/"), open_tab("/"))
  open_offer(first, "DBL DLX VM AD")
  first.click("Record the answer: View of this offer")
  paste_offers(second, "CC-21\tDBL DLX AD", supplier: "Costa Camas")
  wait(1s)
  expect not first.is_visible(role(:menuitem, "Sea view"))
}

type Elsewhere = decided | removed | started_over

// The offer that comes up in its place has an open question about its view too.
test "an open menu doesn't record an answer for another offer that has come up in its place" {
  (first, second) = (open_tab("/"), open_tab("/"))
  for step in ["More", "Start with an empty desk", "Replace everything"] { first.click(step) }
  paste_offers(first, "DBL SV\nDBL\nDBL BB", supplier: "Ana", hotel: "Alpina")
  first.click("Add a room like this offer")
  first.type("Room name", "Sea Double")
  for step in ["Save", "Remove this offer"] { first.click(step) }
  first.reload()
  first.click("Record the answer: View of this offer")
  wait(1s)
  match each(Elsewhere.all) {
    :decided => second.click("Different")
    :removed => second.click("Remove this offer")
    :started_over => for step in ["More", "Load the sample", "Replace everything"] {
      second.click(step)
    }
  }

  wait(1s)
  expect shown_offer(first) != "DBL" and not first.is_visible(role(:menuitem, "Sea view"))
}
