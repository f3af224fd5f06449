import test_tabs { css, open_tab }
import ./volunteer { answer, keys }

with test_tabs

test "new limits are kept, and apply only to later blocks" {
  tab = open_tab("/")
  keys(tab, "Ann\n12 6\n12 6\n")
  tab.click("Set up")
  tab.click(css("fieldset:first-of-type button", text: "¼”"))
  tab.click("2”")
  expect tab.texts(css("[aria-pressed=true]")) == ["¼”", "2”"]
  tab.reload()
  expect answer(tab)[2] == "Trim ¼” off width, ¼” off height"
  keys(tab, "+\n")
  expect answer(tab)[1..3] == ["Indigo", "No trimming"]
  keys(tab, "14 4\n12 4\n")
  expect answer(tab)[1..3] == ["Indigo", "Trim 2” off width"]
}

test "each tolerance lets in a star that's over by that much, and no more" {
  tab = open_tab("/")
  for eighths, label in ["0”", "⅛”", "¼”", "⅜”", "½”"] {
    tab.click("Set up")
    expect tab.count(css("fieldset:first-of-type button")) == 5
    tab.click(css("fieldset:first-of-type button", text: label))
    tab.click("Sort")
    for (side, pile_name) in [(100 + eighths, "Indigo"), (101 + eighths, "Spare basket")] {
      keys(tab, "Ann\n12 4\n{side / 8} {side % 8}+\n")
      expect answer(tab)[1] == pile_name
    }
  }
}

test "the sorting keys do nothing on another screen, and a half-typed block waits" {
  tab = open_tab("/")
  keys(tab, "Ann\n13\n13\nBea\n7")
  tab.click("Set up")
  keys(tab, "+\n")
  tab.press("escape")
  keys(tab, "\n7\n")
  expect answer(tab)[0] == "No. 2 Bea, 7 × 7”"
}

test "the blocks are cleared only after a yes, and the piles stay" {
  tab = open_tab("/")
  keys(tab, "Ann\n13\n13\n\n")
  tab.click("Set up")
  for reply in ["Cancel", "Clear"] {
    tab.click("Clear all blocks…")
    expect tab.is_visible("Clear 2 blocks?")
    tab.click(reply)
  }

  tab.click("Sort")
  expect answer(tab)[1] == "First block, please" and tab.is_focused("Maker")
  expect tab.texts(css(".needs strong")) == ["20", "20", "20", "16", "30"]
}

test "with every pile removed, a block goes to the spare basket" {
  tab = open_tab("/")
  tab.click("Set up")
  for name in ["Indigo", "Marigold", "Poppy", "Fern", "Plum"] {
    tab.click("Remove {name}")
    tab.click("Remove it")
  }

  expect tab.is_visible("Until there’s a pile, every block goes to the spare basket.")
  tab.reload()
  keys(tab, "Ann\n12\n12\n")
  expect answer(tab)[1..] == ["Spare basket", "There are no piles yet"]
}
