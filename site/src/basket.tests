import test_tabs { css, open_tab }
import ./volunteer { answer, clicks, hand_back, keys, needs, stack }

with test_tabs

test "the basket lists each spare with its reason, and no other block" {
  tab = open_tab("/")
  tab.click("Spares (0)")
  expect tab.has_text(css(".sheet"), "The basket is empty.")
  tab.click("Sort")
  keys(tab, "Ann\n6\n6 2\nBea\n12\n12\nCy\n13\n13+\nDi\n15\n14\n")
  tab.click("Spares (3)")
  expect tab.texts(css(".spare")) == [
    "No. 1 Ann, 6 × 6¼” ½” too small for Plum",
    "No. 3 Cy, 13 × 13”, with points ½” too big for Indigo, and trimming would cut its points",
    "No. 4 Di, 15 × 14” 2½” too big for Indigo, which is too much to trim",
  ]
  expect tab.texts(css(".sheet button")) == ["Hand back", "Hand back", "Hand back"]
}

test "spares can start a pile of their own, and Undo still takes only the last block handed in" {
  tab = open_tab("/")
  keys(tab, "Ann\n8 4\n8 5\nBea\n8 2\n8 2+\nCy\n3\n3\nDi\n12\n12\n")
  tab.click("Spares (3)")
  expect tab.texts(css(".idea p")) == ["2 of these would suit a new pile of 8¼” blocks."]
  tab.click("Start that pile")
  tab.click("Save pile")
  expect tab.count(css(".idea")) == 0
  tab.click("Move No. 1")
  expect tab.texts(css(".why")) == [
    "✓ Moved to Teal. Trim ¼” off width, ⅜” off height",
    "Now fits Teal",
    "3½” too small for Plum",
  ]
  expect tab.count(css(".idea")) == 0 and tab.is_visible("Spares (2)")
  tab.click("Sort")
  tab.click("Undo")
  expect answer(tab)[0] == "No. 4 Di, 12 × 12”"
  expect needs(tab, "teal") == ["needs 19 of 20"]
}

test "when a full pile overflows, another of its size is suggested" {
  tab = open_tab("/")
  stack(tab, "9 6", 19)
  tab.click("Spares (3)")
  expect tab.texts(css(".idea p")) == ["3 of these would suit a new pile of 9½” blocks."]
}

test "a stack of oblongs is offered a pile ahead of a smaller stack of squares" {
  tab = open_tab("/")
  keys(tab, "Ann\n6 4\n12 4\n\n\n\n\nBea\n8\n8\n\n")
  tab.click("Spares (7)")
  expect tab.texts(css(".idea p")) == ["5 of these would suit a new pile of 6½ × 12½” blocks."]
}

test "a block that a full pile would take as it is waits for another such pile, uncut" {
  set_time_limit(120s)
  tab = open_tab("/")
  stack(tab, "12 4", 21)
  expect answer(tab) == ["No. 21 Ann, 12½ × 12½”", "Spare basket", "Indigo is full"]
  keys(tab, "12 5\n12 4\n")
  expect answer(tab) == ["No. 22 Ann, 12⅝ × 12½”", "Spare basket", "Indigo is full"]
  keys(tab, "12 6\n12 6\n")
  expect answer(tab)[1..3] == ["Marigold", "Trim ¾” off width, ¾” off height"]

  tab.click("Spares (2)")
  expect tab.texts(css(".sheet button")) == ["Start that pile", "Hand back", "Hand back"]
  expect tab.texts(css(".idea p")) == ["2 of these would suit a new pile of 12½” blocks."]
  clicks(tab, "Start that pile,Save pile,Move No. 21,Move No. 22")
  expect tab.texts(css(".why")) == ["✓ Moved to Teal. No trimming", "✓ Moved to Teal. No trimming"]
}

test "a block whose pile is full joins another that takes it as it is" {
  set_time_limit(120s)
  tab = open_tab("/")
  stack(tab, "12 4", 21)
  tab.click("Set up")
  tab.click(css("fieldset:first-of-type button", text: "½”"))
  tab.click("Spares (1)")
  expect tab.texts(css(".why")) == ["Now fits Marigold"]
  tab.click("Move No. 21")
  expect tab.texts(css(".why")) == ["✓ Moved to Marigold. No trimming"]
  tab.click("Sort")
  keys(tab, "\n")
  expect answer(tab)[..3] == ["No. 22 Ann, 12½ × 12½”", "Marigold", "No trimming"]
}

test "squares that came out uneven are offered a pile of squares" {
  tab = open_tab("/")
  keys(tab, "Ann\n12 2\n12 3+\n12 3\n12 3+\n12 3\n12 4+\n\n")
  tab.click("Spares (4)")
  expect tab.texts(css(".idea p")) == ["3 of these would suit a new pile of 12⅜” blocks."]
}

test "an oblong is only suggested if its sides differ by an inch" {
  tab = open_tab("/")
  keys(tab, "Ann\n8\n8 4+\n\n")
  tab.click("Spares (2)")
  expect tab.count(css(".idea")) == 0
  tab.click("Sort")
  keys(tab, "8\n9+\n\n")
  tab.click("Spares (4)")
  expect tab.texts(css(".idea p")) == ["2 of these would suit a new pile of 8 × 9” blocks."]
}

test "Move takes the spare with its number, though earlier numbers have gone" {
  set_time_limit(120s)
  tab = open_tab("/")
  stack(tab, "14", 4)
  tab.click("Spares (4)")
  for number in [1, 3] { hand_back(tab, number) }
  clicks(tab, "Set up,2”,Spares (2),Move No. 4")
  trim = "Trim 1½” off width, 1½” off height"
  waiting = "No. 2 Ann, 14 × 14” Now fits Indigo"
  expect tab.texts(css(".spare")) == [waiting, "No. 4 Ann, 14 × 14” ✓ Moved to Indigo. {trim}"]
  tab.click("Sort")
  expect answer(tab)[..3] == ["No. 4 Ann, 14 × 14”", "Indigo", trim]
  tab.click("Spares (1)")
  expect tab.texts(css(".spare")) == [waiting]
}
