import test_tabs { css, open_tab }
import ../helpers { choose_meaning }

with test_tabs

test "the hints lead through two meanings of VM to a mapping that's withdrawn" {
  tab = open_tab("/")
  for (button, meaning) in [
    ("Teach VM", "Sea view"), ("Teach VM", "Mountain view"), ("Teach SV", "Side sea view"),
  ] {
    expect tab.has_text(css(".tour p"), "a {meaning.lower_ascii()}.")
    tab.click(button)
    choose_meaning(tab, meaning)
    tab.click("Teach")
  }

  expect tab.texts(css(".standing .badge")) == ["Reopened"] and tab.count(css(".tour")) == 0
}

test "the hints can be hidden for good" {
  tab = open_tab("/")
  tab.click("Hide these hints")
  tab.reload()
  expect tab.count(css(".tour")) == 0
}
