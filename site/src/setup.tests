import test_tabs { css, open_tab, role }
import ./volunteer {
  answer, bag, clicks, counts_needed, keys, make_pile_of_two, needs, numbered, on_sheet, presses,
  saved_text, stack,
}

with test_tabs

test "new limits are kept, and apply only to later blocks" {
  tab = open_tab("/")
  keys(tab, "Ann\n12 6\n12 6\n")
  tab.click("Set up")
  tab.click(css("fieldset:first-of-type button", text: "¼”"))
  tab.click("2”")
  expect tab.texts(css("[aria-pressed=true]")) == ["¼”", "2”"]
  tab.reload()
  expect answer(tab)[2] == "Trim ¼” off width, ¼” off height"
  keys(tab, "+\n")
  expect answer(tab)[1..3] == ["Indigo", "No trimming"]
  keys(tab, "14 4\n12 4\n")
  expect answer(tab)[1..3] == ["Indigo", "Trim 2” off width"]
}

test "each tolerance lets in a star that's over by that much, and no more" {
  tab = open_tab("/")
  for eighths, label in ["0”", "⅛”", "¼”", "⅜”", "½”"] {
    tab.click("Set up")
    expect tab.count(css("fieldset:first-of-type button")) == 5
    tab.click(css("fieldset:first-of-type button", text: label))
    tab.click("Sort")
    for (side, pile_name) in [(100 + eighths, "Indigo"), (101 + eighths, "Spare basket")] {
      keys(tab, "Ann\n12 4\n{side / 8} {side % 8}+\n")
      expect answer(tab)[1] == pile_name
    }
  }
}

test "the sorting keys do nothing on another screen, and a half-typed block waits" {
  tab = open_tab("/")
  keys(tab, "Ann\n13\n13\nBea\n7")
  tab.click("Set up")
  keys(tab, "+\n")
  tab.press("escape")
  keys(tab, "\n7\n")
  expect answer(tab)[0] == "No. 2 Bea, 7 × 7”"
}

test "the blocks are cleared only after a yes, and the piles stay" {
  tab = open_tab("/")
  keys(tab, "Ann\n13\n13\n\n")
  tab.click("Set up")
  for reply in ["Cancel", "Clear"] {
    tab.click("Clear all blocks…")
    expect tab.is_visible("Clear 2 blocks?")
    tab.click(reply)
  }

  tab.click("Sort")
  expect answer(tab)[1] == "First block, please" and tab.is_focused("Maker")
  expect counts_needed(tab) == ["20", "20", "20", "16", "30"]
}

test "with every pile removed, a block goes to the spare basket" {
  tab = open_tab("/")
  tab.click("Set up")
  for name in ["Indigo", "Marigold", "Poppy", "Fern", "Plum"] {
    clicks(tab, "Remove {name},Remove it")
  }

  expect tab.is_visible("Until there’s a pile, every block goes to the spare basket.")
  tab.reload()
  keys(tab, "Ann\n12\n12\n")
  expect answer(tab)[1..] == ["Spare basket", "There are no piles yet"]
}

test "the next day carries the unbagged blocks, and numbers on from those that went home" {
  set_time_limit(120s)
  tab = open_tab("/")
  keys(tab, "Ann\n12 4\n12 4\n11\n10 4\n5\n5\n")
  stack(tab, "12 4", 19)
  bag(tab)
  before = saved_text(tab)
  clicks(tab, "Set up,Start the next day…")
  expect tab.has_text(css("dialog"), "The sheet for Bag 1 (Indigo) will go, so print it first.")
  tab.click("Cancel")
  expect saved_text(tab) == before
  clicks(tab, "Start the next day…,Start it")
  expect tab.is_visible("The next day has begun. The next block will be No. 23.")
  tab.click("All blocks")
  expect tab.texts(css("tbody tr")) == [
    "3 Ann 5 × 5” No Spare basket 1½” too small for Plum Hand back",
    "2 Ann 11 × 10½” No Poppy Trim ½” off width Hand back",
  ]

  if each(true, false) { tab.reload() } else { tab.click("Sort") }
  carried = saved_text(tab)
  presses(tab, "enter ctrl+z")
  expect answer(tab)[1] == "First block, please" and tab.is_disabled("Undo")
  expect saved_text(tab) == carried
  keys(tab, "Bea\n10 4\n10 4\n")
  expect answer(tab)[0] == "No. 23 Bea, 10½ × 10½”"
  expect needs(tab, "poppy") == ["needs 18 of 20"]
  presses(tab, "ctrl+z ctrl+z")
  expect saved_text(tab) == carried

  for (title, first) in [("Bag 2 (Indigo)", 23), ("Bag 1 (Indigo)", 1)] {
    stack(tab, "12 4", 20)
    bag(tab)
    tab.click("Take home")
    expect tab.texts(css("article h2"))[0] == title
      and on_sheet(tab, 1) == numbered(first, first + 19)
    clicks(tab, "Set up,Clear all blocks…,Clear,Sort")
  }
}

test "a full pile is carried, and carried spares are fetched and moved under their own numbers" {
  set_time_limit(120s)
  tab = open_tab("/")
  make_pile_of_two(tab, "Plum")
  stack(tab, "6 4", 5)
  stack(tab, "14", 1)
  bag(tab)
  clicks(tab, "Set up,Start the next day…,Start it,2”,Spares (2),Move No. 6")
  expect tab.texts(css(".spare")) == [
    "No. 5 Ann, 6½ × 6½” Plum is full",
    "No. 6 Ann, 14 × 14” ✓ Moved to Indigo. Trim 1½” off width, 1½” off height",
  ]
  tab.click("Sort")
  bag(tab)
  tab.press("ctrl+z")
  expect answer(tab)
    == ["Bag 2", "Plum goes into it", "Fetch No. 5 from the spare basket, for the next quilt."]
  keys(tab, "\n")
  expect tab.texts(role(:alert)) == ["Type the maker’s name first."]
  tab.click("Take home")
  expect on_sheet(tab, 1) == numbered(3, 4)
}

test "an undone block isn't repeated on the next day, whichever tab began it" {
  (first, second) = (open_tab("/"), open_tab("/"))
  stack(first, "13", each(1, 2))
  first.click("Undo")
  clicks(if each(true, false) { first } else { second }, "Set up,Start the next day…,Start it,Sort")
  keys(first, "\n")
  expect answer(first)[1] == "First block, please"
}

test "the next day asks again if another tab has made a bag that it didn't name" {
  set_time_limit(120s)
  (first, second) = (open_tab("/"), open_tab("/"))
  make_pile_of_two(first, "Plum")
  stack(first, "6 4", 4)
  bag(first)
  clicks(first, "Set up,Start the next day…")
  bag(second)
  first.click("Start it")
  expect first.has_text(css("dialog"), "The sheets for Bag 1 (Plum) and Bag 2 (Plum) will go")
  expect answer(second)[0] == "Bag 2"
  first.click("Start it")
  expect answer(second)[1] == "First block, please"
}

test "the numbering can be cleared once every block has gone home" {
  tab = open_tab("/")
  make_pile_of_two(tab, "Plum")
  stack(tab, "6 4", 2)
  bag(tab)
  clicks(tab, "Set up,Start the next day…,Start it,Clear all blocks…")
  expect tab.is_visible("Clear the numbering?")
  tab.click("Clear")
  expect tab.is_disabled("Clear all blocks…") and tab.count(css(".alert")) == 0
  tab.click("Sort")
  stack(tab, "6 4", 1)
  expect answer(tab)[0] == "No. 1 Ann, 6½ × 6½”"
}
