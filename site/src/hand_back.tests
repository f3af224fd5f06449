import test_tabs { BrowserTab, css, open_tab, role }
import ./volunteer {
  answer, bag, clicks, hand_back, hand_back_from_sort, hold, keys, make_pile_of_two, needs,
  numbered, on_sheet, presses, saved_text, say_yes, stack,
}

with test_tabs

fn listed(tab: BrowserTab) -> List<Text> { tab.texts(css("tbody tr > :first-child")) }

test "a block is handed back after a yes, and every screen agrees, also after a reload" {
  set_time_limit(120s)
  tab = open_tab("/")
  keys(tab, "Ann\n12 4\n12 4\nBea\n12 4\n12 4\nAnn\n13\n12 4\n")
  before = saved_text(tab)
  clicks(tab, "All blocks,Hand back No. 2")
  expect tab.is_visible("Hand back No. 2 to Bea?") and tab.is_focused("Cancel")
  expect tab.is_visible("It measured 12½ × 12½”. Take it out of Indigo. This can’t be undone.")
  tab.press(each("enter", "escape"))
  expect tab.texts(css("h2")) == ["3 blocks from 2 makers"]
  expect saved_text(tab) == before

  clicks(tab, "Hand back No. 2,Cancel")
  expect saved_text(tab) == before
  hand_back(tab, 2)
  if each(true, false) {
    tab.reload()
    tab.click("All blocks")
  }

  expect tab.texts(css("h2")) == ["2 blocks from 1 maker"] and listed(tab) == ["3", "1"]
  tab.click("Download a spreadsheet")
  expect tab.downloads()[0].text().lines()[1..] == [
    "1,Ann,12.500,12.500,No,Indigo,No trimming",
    "3,Ann,13.000,12.500,No,Indigo,Trim ½” off width",
  ]
  tab.click("Take home")
  expect tab.texts(css(".credit")) == ["Pieced by Ann"]
  expect tab.texts(css("article li"))
    == ["No. 1 Ann, 12½ × 12½” No trimming", "No. 3 Ann, 13 × 12½” Trim ½” off width"]

  tab.click("Sort")
  expect needs(tab, "indigo") == ["needs 18 of 20"]
  expect tab.count(css(".pile .patch")) == 2 and tab.count(css(".dye-indigo .gap")) == 18
  keys(tab, "\n")
  expect answer(tab)[0] == "No. 4 Ann, 13 × 12½”"
  tab.click("Undo")
  expect answer(tab)[..2] == ["No. 4 Ann, 13 × 12½”", "Undone"]
  expect needs(tab, "indigo") == ["needs 18 of 20"]
}

test "the empty place waits for a spare to be moved, and the quilt is then bagged" {
  set_time_limit(120s)
  tab = open_tab("/")
  stack(tab, "12 4", 21)
  tab.click("All blocks")
  hand_back(tab, 7)
  tab.click("Sort")
  expect needs(tab, "indigo") == ["needs 1 of 20"] and not tab.is_visible("Bag it")
  tab.click("Spares (1)")
  expect tab.texts(css(".spare")) == ["No. 21 Ann, 12½ × 12½” Now fits Indigo"]
  clicks(tab, "Move No. 21,Sort")
  bag(tab)
  tab.click("Take home")
  expect tab.texts(css("article h2")) == ["Bag 1 (Indigo)"]
  expect on_sheet(tab, 1) == numbered(1, 6) + numbered(8, 21)
}

// Presses Tab until this has the focus.
fn tab_to(tab: BrowserTab, target: Str) {
  for _ in 0..20 {
    if not tab.is_focused(target) { tab.press("tab") }
  }

  expect tab.is_focused(target)
}

test "spares are handed back by keyboard or by a double click, and the suggestion follows" {
  set_time_limit(120s)
  tab = open_tab("/")
  keys(tab, "Ann\n8\n8+\n\n\n12 4\n12 4\n")
  tab.click("Spares (3)")
  expect tab.texts(css(".idea p")) == ["3 of these would suit a new pile of 8” blocks."]
  tab_to(tab, "Hand back No. 1")
  tab.press(each("enter", "space"))
  expect tab.has_text(css("dialog"), "It measured 8 × 8”. Take it out of the spare basket.")
  say_yes(tab)
  expect tab.is_visible("Spares (2)")
  expect tab.texts(css(".idea p")) == ["2 of these would suit a new pile of 8” blocks."]

  tab.press("tab")
  expect tab.is_focused("Hand back No. 2")
  tab.press("enter")
  tab.double_click("Yes, hand it back")
  expect tab.texts(css(".spare")) == ["No. 3 Ann, 8 × 8”, with points 1½” too small for Fern"]
  expect tab.count(css(".idea")) == 0 and tab.count(css("dialog")) == 0
}

test "an Enter that's held or pressed twice doesn't say yes, and a held yes counts once" {
  set_time_limit(120s)
  tab = open_tab("/")
  stack(tab, "5", 3)
  before = saved_text(tab)
  tab.click(each("Spares (3)", "All blocks"))
  tab_to(tab, "Hand back No. 2")
  hold(tab, "enter")
  expect tab.is_visible("Hand back No. 2 to Ann?")
  tab.press("enter")
  expect saved_text(tab) == before and tab.is_focused("Hand back No. 2")

  presses(tab, "enter tab")
  hold(tab, "enter")
  expect tab.is_visible("Spares (2)") and tab.count(css("dialog")) == 0
  tab_to(tab, "Hand back No. 1")
}

test "on a phone, a spare that has just been moved is handed back from its new pile" {
  set_time_limit(120s)
  tab = open_tab("/")
  tab.resize(360, 740)
  stack(tab, "14", 2)
  clicks(tab, "Set up,2”,Spares (2)")
  left = tab.bounding_box("Hand back No. 1").x
  expect not tab.overflows_horizontally(css("html"))
  tab.double_click("Move No. 1")
  expect tab.bounding_box("Hand back No. 1").x == left and tab.count(css("dialog")) == 0
  tab.click("Hand back No. 1")
  expect tab.has_text(css("dialog"), "Take it out of Indigo.")
  tab.click("Yes, hand it back")
  expect tab.texts(css(".spare b")) == ["No. 2"]
  tab.click("Move No. 2")
  expect tab.texts(css(".why")) == ["✓ Moved to Indigo. Trim 1½” off width, 1½” off height"]
}

test "a bag's answer no longer lists a spare that has been handed back" {
  set_time_limit(120s)
  tab = open_tab("/")
  stack(tab, "12 4", 23)
  bag(tab)
  tab.click("All blocks")
  hand_back(tab, 22)
  if each(true, false) { tab.reload() } else { tab.click("Sort") }
  expect answer(tab) == [
    "Bag 1",
    "Indigo goes into it",
    "Fetch Nos. 21 and 23 from the spare basket, for the next quilt.",
  ]
  expect needs(tab, "indigo") == ["needs 18 of 20"]
}

test "blocks that were carried from an earlier day can be handed back" {
  tab = open_tab("/")
  keys(tab, "Ann\n11\n10 4\n5\n5\n12 4\n12 4\n")
  clicks(tab, "Set up,Start the next day…,Start it,All blocks")
  for (number, place) in [(1, "Poppy"), (2, "the spare basket")] {
    tab.click("Hand back No. {number}")
    expect tab.has_text(css("dialog"), "Take it out of {place}.")
    tab.click("Yes, hand it back")
  }

  expect listed(tab) == ["3"]
  tab.click("Sort")
  expect needs(tab, "poppy") == ["needs 20 of 20"] and answer(tab)[1] == "First block, please"
  keys(tab, "Bea\n10 4\n10 4\n")
  expect answer(tab)[..2] == ["No. 4 Bea, 10½ × 10½”", "Poppy"]
}

test "on a phone, a block that was searched for is handed back, and the search stays" {
  set_time_limit(120s)
  tab = open_tab("/")
  tab.resize(360, 740)
  keys(tab, "Bea\n10 4\n10 4\n\n\nAnn\n12 4\n12 4\n")
  tab.click("All blocks")
  search = css("input[type=search]")
  tab.type(search, "Bea")
  button = tab.bounding_box("Hand back No. 2")
  expect button.x >= 0.0 and button.x + button.width <= 360.0
  hand_back(tab, 2)
  expect tab.value(search) == "Bea" and listed(tab) == ["3", "1"]
  tab.click("Sort")
  expect needs(tab, "poppy") == ["needs 18 of 20"]
}

test "on a phone held either way, a very long name hides neither the button nor the question" {
  set_time_limit(120s)
  tab = open_tab("/")
  tab.type("Maker", "Wolfeschlegelsteinhausenbergerdorff")
  keys(tab, "\n13\n13+\n")
  tab.click("All blocks")
  for (width, height) in [(360, 740), (844, 390)] {
    tab.resize(width, height)
    button = tab.bounding_box("Hand back No. 1")
    expect button.x >= 0.0 and button.x + button.width <= F64(width) and button.height >= 44.0
    tab.click("Hand back No. 1")
    expect not tab.overflows_horizontally(css("dialog"))
    tab.press("escape")
  }
}

test "a bagged block's row says that it stays, in place of the button" {
  tab = open_tab("/")
  make_pile_of_two(tab, "Plum")
  stack(tab, "6 4", 3)
  bag(tab)
  tab.click("All blocks")
  expect tab.texts(css("tbody td:last-child"))
    == ["Hand back", "Stays in its bag", "Stays in its bag"]
  expect tab.count(css("tbody button")) == 1
}

fn handed_back(number: Int) -> List<Text> {
  ["No. {number}", "Handed back", "There’s nothing to repeat, so type the next maker’s name."]
}

fn expect_nothing_to_repeat(tab: BrowserTab) {
  before = saved_text(tab)
  keys(tab, "\n")
  for field in ["Width", "Height"] { tab.type(field, "12") }
  tab.click("Sort it")
  expect tab.texts(role(:alert)) == ["Type the maker’s name first."]
  expect saved_text(tab) == before
  tab.press("escape")
}

test "once the last block is handed back, the answer says so and Enter sorts nothing" {
  tab = open_tab("/")
  keys(tab, "Ann\n12 4\n12 4\nBea\n5\n5\n")
  hand_back_from_sort(tab, 2)
  if each(true, false) { tab.reload() }
  expect_nothing_to_repeat(tab)
  expect answer(tab) == handed_back(2) and needs(tab, "indigo") == ["needs 19 of 20"]
  keys(tab, "Cy\n12\n12\n\n")
  expect answer(tab)[..2] == ["No. 4 Cy, 12 × 12”", "Marigold"]
}

test "the answer stays about the last block, whichever others follow it back" {
  tab = open_tab("/")
  stack(tab, "12 4", 3)
  for number in [3, 2, 1] {
    hand_back_from_sort(tab, number)
    expect_nothing_to_repeat(tab)
    expect answer(tab) == handed_back(3)
  }

  expect_undo_to_stop_at(tab, 3, by_key: false)
  clicks(
    tab,
    each("Set up,Start the next day…,Start it,Sort", "Set up,Clear all blocks…,Clear,Sort"),
  )
  expect answer(tab)[1] == "First block, please" and tab.is_disabled("Undo")
}

fn expect_undo_to_stop_at(tab: BrowserTab, number: Int, by_key: Bool) {
  before = saved_text(tab)
  if by_key { tab.press("ctrl+z") } else { tab.click("Undo") }
  expect answer(tab)
    == ["No. {number} was handed back, and can’t be undone", "Nothing has changed."]
  expect saved_text(tab) == before
}

test "once the last block is handed back, Undo changes nothing until another is sorted" {
  tab = open_tab("/")
  keys(tab, "Ann\n12 4\n12 4\nBea\n5\n5\n")
  hand_back_from_sort(tab, 2)
  expect_undo_to_stop_at(tab, 2, by_key: true)
  expect needs(tab, "indigo") == ["needs 19 of 20"]
  expect_nothing_to_repeat(tab)
  tab.reload()
  expect_undo_to_stop_at(tab, 2, by_key: false)
  keys(tab, "Cy\n10 4\n10 4\n")
  expect answer(tab)[..2] == ["No. 3 Cy, 10½ × 10½”", "Poppy"]
  tab.click("Undo")
  expect answer(tab)[..2] == ["No. 3 Cy, 10½ × 10½”", "Undone"]
}

test "a bag doesn't let Undo past a block that was handed back" {
  set_time_limit(120s)
  tab = open_tab("/")
  stack(tab, "12 4", 20)
  keys(tab, "Bea\n5\n5\nCy\n5\n5\n")
  hand_back_from_sort(tab, 22)
  bag(tab)
  expect_undo_to_stop_at(tab, 22, by_key: true)
  tab.click("Spares (1)")
  expect tab.texts(css(".spare b")) == ["No. 21"]
}

test "handing back any other block leaves Undo as it is" {
  tab = open_tab("/")
  stack(tab, "12 4", 3)
  hand_back_from_sort(tab, 2)
  for number in [3, 1] {
    tab.click("Undo")
    expect answer(tab)[..2] == ["No. {number} Ann, 12½ × 12½”", "Undone"]
  }
}

test "when Undo has gone back past a handed-back block, its number is skipped" {
  tab = open_tab("/")
  keys(tab, "Ann\n12 4\n12 4\nBea\n5\n5\n\n")
  hand_back_from_sort(tab, 2)
  clicks(tab, "Undo,Undo")
  expect answer(tab)[..3] == ["No. 1 Ann, 12½ × 12½”", "Undone", "Take it back out of Indigo"]
  clears = each(true, false)
  if clears { clicks(tab, "Set up,Clear all blocks…,Clear,Sort") }
  for number in [1, if clears { 2 } else { 3 }] {
    if clears { stack(tab, "12 4", 1) } else { keys(tab, "\n") }
    expect answer(tab)[0] == "No. {number} Ann, 12½ × 12½”"
  }
}

test "a bag or a refused Undo takes the answer, but gives Enter nothing to repeat" {
  set_time_limit(120s)
  tab = open_tab("/")
  make_pile_of_two(tab, "Plum")
  keys(tab, "Ann\n6 4\n6 4\n\nBea\n6 4\n6 4\n")
  is_bagged_first = each(true, false)
  if is_bagged_first { bag(tab) }
  hand_back_from_sort(tab, 3)
  if not is_bagged_first { bag(tab) }
  if each(true, false) { tab.reload() }
  expect_nothing_to_repeat(tab)
  expect answer(tab) == ["Bag 1", "Plum goes into it", "There are no spares to fetch."]
  tab.click("Undo")
  expect_nothing_to_repeat(tab)
  expect answer(tab)[0] == "No. 3 was handed back, and can’t be undone"
}

test "an Undo that stops at a handed-back block keeps an undone star, whichever tab handed it back" {
  set_time_limit(120s)
  (first, second) = (open_tab("/"), open_tab("/"))
  keys(first, "Ann\n12\n12\nBea\n12\n12\nCy\n13\n13+\n")
  first.click("Undo")
  hand_back_from_sort(if each(true, false) { first } else { second }, 2)
  expect_undo_to_stop_at(first, 2, by_key: true)
  clicks(second, "Set up,2”,Sort")
  expect answer(first)[0] == "No. 2 was handed back, and can’t be undone"
  keys(first, "\n")
  expect answer(first)[0] == "No. 3 Cy, 13 × 13”, with points"
}

test "a refusal about a handed-back block gives way to another tab's block" {
  (first, second) = (open_tab("/"), open_tab("/"))
  stack(first, "12", 2)
  hand_back_from_sort(first, 2)
  expect_undo_to_stop_at(first, 2, by_key: true)
  stack(second, "13", 1)
  expect answer(first)[0] == "No. 3 Ann, 13 × 13”"
}

test "an undone star is still the one to repeat, whichever tab hands back the block before it" {
  set_time_limit(120s)
  (first, second) = (open_tab("/"), open_tab("/"))
  keys(first, "Ann\n12\n12\nBea\n12\n12\nCy\n13\n13+\n")
  first.click("Undo")
  hand_back_from_sort(if each(true, false) { first } else { second }, each(1, 2))
  clicks(second, "Set up,2”")
  expect answer(first)[..2] == ["No. 3 Cy, 13 × 13”, with points", "Undone"]
  keys(first, "\n")
  expect answer(first)[0] == "No. 3 Cy, 13 × 13”, with points"
}

test "a yes removes nothing if another tab has bagged, replaced or handed back that block" {
  set_time_limit(120s)
  (first, second) = (open_tab("/"), open_tab("/"))
  make_pile_of_two(first, "Plum")
  stack(first, "6 4", 2)
  clicks(first, "All blocks,Hand back No. 2")
  match each("bagged", "replaced", "handed back") {
    "bagged" => bag(second)
    "replaced" => {
      second.click("Undo")
      keys(second, "Bea\n6 4\n6 4\n")
    }
    else => {
      hand_back_from_sort(second, 2)
      stack(second, "6 4", 1)
    }
  }

  before = saved_text(second)
  first.click("Yes, hand it back")
  expect saved_text(first) == before and first.count(css("dialog")) == 0
}

test "the question is asked again if another tab has moved the block" {
  (first, second) = (open_tab("/"), open_tab("/"))
  stack(first, "14", 2)
  clicks(first, "Set up,2”,Spares (2),Hand back No. 1")
  clicks(second, "Spares (2),Move No. 1,All blocks")
  first.click("Yes, hand it back")
  expect first.has_text(css("dialog"), "Take it out of Indigo.") and listed(second) == ["2", "1"]
  first.click("Yes, hand it back")
  expect listed(second) == ["2"]
}
