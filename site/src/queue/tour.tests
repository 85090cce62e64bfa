import test_tabs { css, open_tab }
import ../helpers { choose_meaning, paste_offers, rename }

with test_tabs

test "the hints lead through two meanings of VM to a mapping that's withdrawn" {
  tab = open_tab("/")
  for (button, meaning) in [
    ("Teach VM", "Sea view"), ("Teach VM", "Mountain view"), ("Teach SV", "Side sea view"),
  ] {
    expect tab.has_text(css(".tour p"), "a {meaning.lower_ascii()}.")
    tab.click(button)
    choose_meaning(tab, meaning)
    tab.click("Teach")
  }

  expect tab.texts(css(".standing .badge")) == ["Reopened"] and tab.count(css(".tour")) == 0
}

test "the hints can be hidden for good" {
  tab = open_tab("/")
  tab.click("Hide these hints")
  tab.reload()
  expect tab.count(css(".tour")) == 0
}

test "a hint follows its supplier to a new name, and isn't given to whoever takes the old one" {
  tab = open_tab("/")
  rename(tab, "Costa Camas", "Camas del Sol")
  paste_offers(tab, "CC-21\tDBL DLX VM AD", supplier: "Costa Camas")
  expect tab.has_text(css(".tour p"), "Camas del Sol writes: “Our VM is vista mar")
  tab.click("VM: Teach this")
  expect tab.count(css("dialog .alert")) == 0
  for step in ["Cancel", "Teach VM"] { tab.click(step) }
  expect tab.has_text(css("dialog h2"), "What does Camas del Sol mean")
  expect tab.has_text(css("dialog .alert"), "Our VM is vista mar")
  choose_meaning(tab, "Sea view")
  tab.click("Teach")
  expect tab.has_text(css(".tour p"), "Viaggi Nord writes")
}
