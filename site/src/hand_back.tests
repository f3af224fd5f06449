import test_tabs { BrowserTab, css, open_tab }
import ./volunteer {
  answer, bag, clicks, hand_back, keys, make_pile_of_two, numbered, on_sheet, stack,
}

with test_tabs

fn needs(tab: BrowserTab, dye: Str) -> List<Text> { tab.texts(css(".dye-{dye} .needs")) }

fn listed(tab: BrowserTab) -> List<Text> { tab.texts(css("tbody tr > :first-child")) }

test "a block is handed back after a yes, and every screen agrees, also after a reload" {
  set_time_limit(120s)
  tab = open_tab("/")
  keys(tab, "Ann\n12 4\n12 4\nBea\n12 4\n12 4\nAnn\n13\n12 4\n")
  before = tab.stored(:unsent, "day")
  clicks(tab, "All blocks,Hand back No. 2")
  expect tab.is_visible("Hand back No. 2 to Bea?") and tab.is_focused("Cancel")
  expect tab.is_visible("It measured 12½ × 12½”. Take it out of Indigo. This can’t be undone.")
  tab.press(each("enter", "escape"))
  expect tab.texts(css("h2")) == ["3 blocks from 2 makers"]
  expect tab.stored(:unsent, "day") == before

  clicks(tab, "Hand back No. 2,Cancel")
  expect tab.stored(:unsent, "day") == before
  hand_back(tab, 2)
  if each(true, false) {
    tab.reload()
    tab.click("All blocks")
  }

  expect tab.texts(css("h2")) == ["2 blocks from 1 maker"] and listed(tab) == ["3", "1"]
  tab.click("Download a spreadsheet")
  expect tab.downloads()[0].text().lines()[1..] == [
    "1,Ann,12.500,12.500,No,Indigo,No trimming",
    "3,Ann,13.000,12.500,No,Indigo,Trim ½” off width",
  ]
  tab.click("Take home")
  expect tab.texts(css(".credit")) == ["Pieced by Ann"]
  expect tab.texts(css("article li"))
    == ["No. 1 Ann, 12½ × 12½” No trimming", "No. 3 Ann, 13 × 12½” Trim ½” off width"]

  tab.click("Sort")
  expect needs(tab, "indigo") == ["needs 18 of 20"]
  expect tab.count(css(".pile .patch")) == 2 and tab.count(css(".dye-indigo .gap")) == 18
  keys(tab, "\n")
  expect answer(tab)[0] == "No. 4 Ann, 13 × 12½”"
  tab.click("Undo")
  expect answer(tab)[..2] == ["No. 4 Ann, 13 × 12½”", "Undone"]
  expect needs(tab, "indigo") == ["needs 18 of 20"]
}

test "the empty place waits for a spare to be moved, and the quilt is then bagged" {
  set_time_limit(120s)
  tab = open_tab("/")
  stack(tab, "12 4", 21)
  tab.click("All blocks")
  hand_back(tab, 7)
  tab.click("Sort")
  expect needs(tab, "indigo") == ["needs 1 of 20"] and not tab.is_visible("Bag it")
  tab.click("Spares (1)")
  expect tab.texts(css(".spare")) == ["No. 21 Ann, 12½ × 12½” Now fits Indigo"]
  clicks(tab, "Move No. 21,Sort")
  bag(tab)
  tab.click("Take home")
  expect tab.texts(css("article h2")) == ["Bag 1 (Indigo)"]
  expect on_sheet(tab, 1) == numbered(1, 6) + numbered(8, 21)
}

test "a bag's answer no longer lists a spare that has been handed back" {
  set_time_limit(120s)
  tab = open_tab("/")
  stack(tab, "12 4", 23)
  bag(tab)
  tab.click("All blocks")
  hand_back(tab, 22)
  if each(true, false) { tab.reload() } else { tab.click("Sort") }
  expect answer(tab) == [
    "Bag 1",
    "Indigo goes into it",
    "Fetch Nos. 21 and 23 from the spare basket, for the next quilt.",
  ]
  expect needs(tab, "indigo") == ["needs 18 of 20"]
}

test "blocks that were carried from an earlier day can be handed back" {
  tab = open_tab("/")
  keys(tab, "Ann\n11\n10 4\n5\n5\n12 4\n12 4\n")
  clicks(tab, "Set up,Start the next day…,Start it,All blocks")
  for (number, place) in [(1, "Poppy"), (2, "the spare basket")] {
    tab.click("Hand back No. {number}")
    expect tab.has_text(css("dialog"), "Take it out of {place}.")
    tab.click("Yes, hand it back")
  }

  expect listed(tab) == ["3"]
  tab.click("Sort")
  expect needs(tab, "poppy") == ["needs 20 of 20"] and answer(tab)[1] == "First block, please"
  keys(tab, "Bea\n10 4\n10 4\n")
  expect answer(tab)[..2] == ["No. 4 Bea, 10½ × 10½”", "Poppy"]
}

test "on a phone, a block that was searched for is handed back, and the search stays" {
  set_time_limit(120s)
  tab = open_tab("/")
  tab.resize(360, 740)
  keys(tab, "Bea\n10 4\n10 4\n\n\nAnn\n12 4\n12 4\n")
  tab.click("All blocks")
  search = css("input[type=search]")
  tab.type(search, "Bea")
  button = tab.bounding_box("Hand back No. 2")
  expect button.x >= 0.0 and button.x + button.width <= 360.0
  hand_back(tab, 2)
  expect tab.value(search) == "Bea" and listed(tab) == ["3", "1"]
  tab.click("Sort")
  expect needs(tab, "poppy") == ["needs 18 of 20"]
}

test "on a phone held either way, a very long name hides neither the button nor the question" {
  set_time_limit(120s)
  tab = open_tab("/")
  tab.type("Maker", "Wolfeschlegelsteinhausenbergerdorff")
  keys(tab, "\n13\n13+\n")
  tab.click("All blocks")
  for (width, height) in [(360, 740), (844, 390)] {
    tab.resize(width, height)
    button = tab.bounding_box("Hand back No. 1")
    expect button.x >= 0.0 and button.x + button.width <= F64(width) and button.height >= 44.0
    tab.click("Hand back No. 1")
    expect not tab.overflows_horizontally(css("dialog"))
    tab.press("escape")
  }
}

test "a bagged block's row says that it stays, in place of the button" {
  tab = open_tab("/")
  make_pile_of_two(tab, "Plum")
  stack(tab, "6 4", 3)
  bag(tab)
  tab.click("All blocks")
  expect tab.texts(css("tbody td:last-child"))
    == ["Hand back", "Stays in its bag", "Stays in its bag"]
  expect tab.count(css("tbody button")) == 1
}
