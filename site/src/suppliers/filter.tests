import test_tabs { BrowserTab, css, open_tab, role, wait }
import ../helpers { open_screen, rename }

with test_tabs

fn suppliers_shown(tab: BrowserTab) -> List<Text> { tab.texts(css("tbody tr > :nth-child(2)")) }

test "a table that's filtered by a supplier keeps its rows through a rename, Undo and another tab" {
  (screen, rows) = each(("Mapping table", 4), ("Abbreviations", 2))
  (tab, other) = (open_tab("/"), open_tab("/"))
  open_screen(tab, screen)
  tab.click("Filter by Supplier")
  tab.click(role(:checkbox, "Costa Camas"))
  tab.press("escape")
  rename(tab, "Bedbridge", "Bedlink")
  expect suppliers_shown(tab) == List.filled(rows, "Costa Camas")
  rename(tab, "Costa Camas", "Sol, S.A.")
  expect suppliers_shown(tab) == List.filled(rows, "Sol, S.A.")
  tab.click("Undo")
  expect suppliers_shown(tab) == List.filled(rows, "Costa Camas")
  wait(1s)
  rename(other, "Costa Camas", "Camas del Sol")
  wait(1s)
  expect suppliers_shown(tab) == List.filled(rows, "Camas del Sol")
}
