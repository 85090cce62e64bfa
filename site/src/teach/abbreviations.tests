import test_tabs { BrowserTab, css, open_tab }
import ../helpers { choose_meaning, open_screen }

with test_tabs

fn column(tab: BrowserTab, number: Int) -> List<Text> {
  tab.texts(css("tbody tr > :nth-child({number})"))[..6]
}

test "unread words come first, then the lessons, each with its supplier and its count" {
  tab = open_tab("/")
  open_screen(tab, "Abbreviations")
  expect column(tab, 1) == ["VM", "VM", "ON", "REQUEST", "AD", "MATR"]
  expect column(tab, 2)
    == ["Costa Camas", "Viaggi Nord", "Bedbridge", "Bedbridge", "Costa Camas", "Viaggi Nord"]
  expect column(tab, 4) == ["2", "1", "1", "1", "4", "3"]
}

test "a word can be taught from the list, and a lesson forgotten" {
  tab = open_tab("/")
  open_screen(tab, "Abbreviations")
  tab.click("Teach VM for Viaggi Nord")
  choose_meaning(tab, "Mountain view")
  tab.click("Teach")
  tab.click("Change MATR for Viaggi Nord")
  expect tab.is_visible("You taught it as: Double bed.")
  tab.click("Forget it")
  expect column(tab, 1) == ["MATR", "VM", "ON", "REQUEST", "AD", "VM"]
  expect column(tab, 3)[3..] == ["Not understood", "Breakfast", "Mountain view"]
}
