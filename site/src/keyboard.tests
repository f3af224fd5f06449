import test_tabs { css, open_tab }
import ./volunteer { answer, keys }

with test_tabs

test "a number in place of a name is the same maker's next size" {
  tab = open_tab("/")
  keys(tab, "Ann\n13\n13\n10 4")
  expect tab.value("Maker") == "" and tab.value("Width") == "10 4"
  keys(tab, "\n10 5\n")
  expect answer(tab)[0] == "No. 2 Ann, 10½ × 10⅝”"
  keys(tab, " 4-H Club\n12\n12\n")
  expect answer(tab)[0] == "No. 3 4-H Club, 12 × 12”"
}

test "Escape clears a half-typed block" {
  tab = open_tab("/")
  keys(tab, "Ann\n13+")
  tab.press("escape")
  expect tab.value("Maker") == "" and tab.value("Width") == ""
  expect tab.is_focused("Maker") and not tab.is_checked("Has points")
}

test "the help card takes no keys for the table, and gives the cursor back" {
  tab = open_tab("/")
  keys(tab, "Ann\n13\n13\n")
  if each(true, false) { keys(tab, "?") } else { tab.press_in("Help", "enter") }
  expect tab.is_visible("Back to the table")
  keys(tab, "+\n")
  expect answer(tab)[0] == "No. 1 Ann, 13 × 13”" and not tab.is_checked("Has points")
  expect tab.is_focused("Maker")
}
