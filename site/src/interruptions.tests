// A stray click, or a look at another screen, in the middle of typing.
import test_tabs { BrowserTab, css, open_tab }
import ./volunteer { answer, clicks, keys }

with test_tabs

// Presses each of these keys, which have spaces between them.
fn presses(tab: BrowserTab, names: Str) {
  for name in names.words() { tab.press(name) }
}

test "Backspace, the caret and Tab all work on after a click on the answer" {
  tab = open_tab("/")
  keys(tab, "Ann\n12 4\n12 4")
  tab.click(css(".answer"))
  presses(tab, "backspace backspace enter")
  expect answer(tab)[..3] == ["No. 1 Ann, 12½ × 12”", "Marigold", "Trim ½” off width"]

  keys(tab, "Bea\n12 4\n1 4")
  presses(tab, "left left")
  tab.click(css(".answer"))
  keys(tab, "2\n")
  expect answer(tab)[..3] == ["No. 2 Bea, 12½ × 12½”", "Indigo", "No trimming"]

  keys(tab, "Cy\n10 4")
  tab.click(css(".answer"))
  tab.press("tab")
  keys(tab, "11\n")
  expect answer(tab)[..3] == ["No. 3 Cy, 10½ × 11”", "Poppy", "Trim ½” off height"]
}

test "a half-typed height is finished after a look at another screen" {
  tab = open_tab("/")
  keys(tab, "Bea\n12 4\n12")
  if each(true, false) {
    tab.click("Spares (0)")
    tab.press("escape")
  } else {
    clicks(tab, "All blocks,Sort")
  }

  keys(tab, " 4\n")
  expect answer(tab)[..3] == ["No. 1 Bea, 12½ × 12½”", "Indigo", "No trimming"]
  tab.click("Spares (0)")
  tab.press("escape")
  expect tab.is_focused("Maker")
}
