import test_tabs { BrowserTab, css, open_tab }
import ./volunteer { answer, keys }

with test_tabs

fn needs(tab: BrowserTab) -> List<Text> { tab.texts(css(".needs strong")) }

test "each undo removes one block, even if the keys are held" {
  tab = open_tab("/")
  expect tab.is_disabled("Undo")
  keys(tab, "Ann\n13\n13\n\nBea\n12\n12\n")
  tab.key_down("ctrl")
  tab.key_down("z")
  tab.key_repeat("z")
  tab.key_up("z")
  tab.key_up("ctrl")
  expect answer(tab)[..3] == ["No. 3 Bea, 12 × 12”", "Undone", "Take it back out of Marigold"]
  expect needs(tab) == ["18", "20", "20", "16", "30"]
  expect tab.texts(css(".latest h3")) == ["Marigold"]
  tab.click("Undo")
  expect tab.is_focused("Maker")
  tab.reload()
  expect answer(tab)[0] == "No. 1 Ann, 13 × 13”" and needs(tab)[0] == "19"
}

test "an undone block can be put back, given points or remeasured, and keeps its maker" {
  tab = open_tab("/")
  keys(tab, "Ann\n13\n13\nBea\n12\n12\n")
  for (typed, size) in [
    ("\n", "12 × 12”"),
    ("+\n", "12 × 12”, with points"),
    ("7\n7\n", "7 × 7”"),
  ] {
    tab.press("ctrl+z")
    keys(tab, typed)
    expect answer(tab)[0] == "No. 2 Bea, {size}"
  }
}

test "Ctrl+Z in the middle of typing removes no block" {
  tab = open_tab("/")
  keys(tab, "Ann\n13\n13\nBe")
  tab.press("ctrl+z")
  expect needs(tab)[0] == "19"
}

test "two tabs share one day" {
  (first, second) = (open_tab("/"), open_tab("/"))
  keys(first, "Ann\n13\n13\n\n")
  first.click("Undo")
  keys(first, "Cy\n7\n")
  keys(second, "Bea\n12\n12\n")
  expect answer(first)[0] == "No. 2 Bea, 12 × 12”"
  keys(first, "7\n")
  expect needs(second) == ["19", "19", "20", "16", "29"]
}

test "a tab that has fallen behind doesn't undo a block that it hasn't shown" {
  tab = open_tab("/")
  keys(tab, "Ann\n13\n13\n\n")
  two_blocks = tab.stored(:unsent, "day") else panic("the day is saved")
  tab.click("Undo")
  tab.store(:unsent, "day", two_blocks, is_heard: false)
  tab.click("Undo")
  expect needs(tab)[0] == "18"
}

test "points that are tapped too late can still be given to the last block" {
  tab = open_tab("/")
  keys(tab, "Ann\n13\n13\n+")
  expect tab.has_text(css(".hint"), "For the one above, Undo and then press Enter.")
  tab.press("ctrl+z")
  keys(tab, "\n")
  expect answer(tab)[..2] == ["No. 1 Ann, 13 × 13”, with points", "Spare basket"]
}

test "a saved day that would trim points isn't loaded, and the page says so" {
  tab = open_tab("/")
  keys(tab, "Ann\n13\n13\n")
  saved_text = tab.stored(:unsent, "day") else panic("the day is saved")
  tab.store(:unsent, "day", saved_text.replace("false", "true"))
  tab.reload()
  expect tab.has_text(css("main .alert"), "couldn’t be read") and needs(tab)[0] == "20"
}

test "sorting goes on, with a warning, if the browser can't save" {
  tab = open_tab("/")
  tab.set_storage_full(true)
  keys(tab, "Ann\n13\n13\n\n\n")
  tab.press("ctrl+z")
  expect needs(tab)[0] == "18" and tab.has_text(css("body"), "save")
}
