import test_tabs { BrowserTab, css, open_tab }
import ./volunteer {
  answer, bag, bag_by_keys, clicks, hand_back_from_sort, hold, keys, let_go_late, make_pile_of_two,
  needs, numbered, on_sheet, saved_text, stack,
}

with test_tabs

test "a full pile is bagged after a yes, and every screen agrees, also after a reload" {
  set_time_limit(120s)
  tab = open_tab("/")
  stack(tab, "12 4", 19)
  expect not tab.is_visible("Bag it")
  tab.press("ctrl+enter")
  expect answer(tab)[0] == "No. 19 Ann, 12½ × 12½”" and not tab.is_visible("Bag Indigo?")
  keys(tab, "\n12 5\n12 4\n5\n5\n")
  before = saved_text(tab)
  tab.click("Bag it")
  expect tab.is_visible("Bag Indigo?")
  tab.click("Cancel")
  expect saved_text(tab) == before and answer(tab)[0] == "No. 22 Ann, 5 × 5”"

  bag(tab)
  if each(true, false) { tab.reload() }
  expect answer(tab)
    == ["Bag 1", "Indigo goes into it", "Fetch No. 21 from the spare basket, for the next quilt."]
  expect tab.texts(css(".pile"))[0] == "Indigo 12½” needs 19 of 20"
  expect tab.texts(css(".latest h3")) == ["Indigo"]
  tab.click("Spares (1)")
  expect tab.texts(css(".spare b")) == ["No. 22"]

  tab.click("Take home")
  expect tab.texts(css("article h2")) == ["Bag 1 (Indigo)", "Indigo"]
  expect on_sheet(tab, 1) == numbered(1, 20)
  expect tab.texts(css("article:nth-of-type(2) li")) == ["No. 21 Ann, 12⅝ × 12½” No trimming"]

  clicks(tab, "All blocks,Download a spreadsheet")
  expect tab.texts(css("tbody tr"))[..3] == [
    "22 Ann 5 × 5” No Spare basket 1½” too small for Plum Hand back",
    "21 Ann 12⅝ × 12½” No Indigo No trimming Hand back",
    "20 Ann 12½ × 12½” No Bag 1 (Indigo) No trimming Stays in its bag",
  ]
  rows = tab.downloads()[0].text().lines()
  for number in 1..=20 {
    expect rows[number] == "{number},Ann,12.500,12.500,No,Bag 1 (Indigo),No trimming"
  }

  expect rows[21] == "21,Ann,12.625,12.500,No,Indigo,No trimming"
}

test "spares that need no trimming are fetched first, and a star never is for trimming" {
  set_time_limit(120s)
  tab = open_tab("/")
  make_pile_of_two(tab, "Plum")
  keys(tab, "Ann\n6 4\n6 4\n\n7\n7\n7\n6 4\n6 6\n6 4+\n6 5\n6 4\n")
  star = "¼” too big for Plum, and trimming would cut its points"
  bag(tab)
  expect answer(tab)[2] == "Fetch Nos. 3 and 6 from the spare basket, for the next quilt."
  tab.click("Spares (2)")
  expect tab.texts(css(".why")) == ["Plum is full", star]

  tab.click("Sort")
  bag(tab)
  expect answer(tab)
    == ["Bag 2", "Plum goes into it", "Fetch No. 4 from the spare basket, for the next quilt."]
  expect needs(tab, "plum") == ["needs 1 of 2"]
  tab.click("Take home")
  expect tab.texts(css("article h2")) == ["Bag 1 (Plum)", "Bag 2 (Plum)", "Plum"]
  expect tab.texts(css("article li"))[2..] == [
    "No. 3 Ann, 7 × 7” Trim ½” off width, ½” off height",
    "No. 6 Ann, 6⅝ × 6½” No trimming",
    "No. 4 Ann, 7 × 6½” Trim ½” off width",
  ]
  tab.click("Spares (1)")
  expect tab.texts(css(".why")) == [star]
}

test "a bag's sheet stays the same when its pile is changed or removed" {
  set_time_limit(120s)
  tab = open_tab("/")
  stack(tab, "12 4", 20)
  bag(tab)
  expect answer(tab)[2] == "There are no spares to fetch."
  tab.click("Take home")
  expect not tab.is_disabled("Print the sheets")
  sheet = tab.texts(css("article.dye-indigo"))
  expect sheet[0].starts_with("Bag 1 (Indigo) 12½” blocks, 4 across and 5 down")

  clicks(tab, "Set up,Change Indigo,Teal")
  tab.type("Name", "Sky")
  for field in ["Block width", "Block height"] { tab.type(field, "14 4") }
  for field in ["Blocks across", "Blocks down"] { tab.type(field, "3") }
  clicks(tab, "Save pile,Take home")
  expect tab.texts(css("article.dye-indigo")) == sheet

  tab.click("Sort")
  keys(tab, "\n")
  expect answer(tab)[..3]
    == ["No. 21 Ann, 12½ × 12½”", "Marigold", "Trim ½” off width, ½” off height"]
  clicks(tab, "Set up,Remove Sky,Remove it")
  tab.reload()
  tab.click("Take home")
  expect tab.texts(css("article.dye-indigo")) == sheet
}

test "a yes bags nothing if another tab has bagged that quilt, and the pile has filled again" {
  (first, second) = (open_tab("/"), open_tab("/"))
  make_pile_of_two(first, "Plum")
  stack(first, "6 4", 4)
  first.click("Bag it")
  bag(second)
  first.click("Yes, bag it")
  expect answer(first)[0] == "Bag 1" and first.is_visible("Bag it")
}

test "twenty spares to fetch are all in view, on a laptop and on a phone" {
  set_time_limit(120s)
  tab = open_tab("/")
  (width, height) = each((1280, 800), (360, 500))
  tab.resize(width, height)
  stack(tab, "12 4", 40)
  top = tab.bounding_box("Width").y
  bag(tab)
  (card, list) = (tab.bounding_box(css(".answer")), tab.bounding_box(css(".answer .more")))
  expect card.y > -1.0 and card.y + card.height <= F64(height)
  expect list.y + list.height < card.y + card.height
  for part in ["html", ".words", ".full button"] {
    expect not tab.overflows_horizontally(css(part))
  }

  if width == 1280 {
    expect tab.bounding_box("Width").y == top
    expect tab.bounding_boxes(css(".pile")).all(box => box.y + box.height <= 800.0)
  }
}

test "a double click on either button bags one quilt, and leaves the cursor where it was" {
  set_time_limit(120s)
  tab = open_tab("/")

  // Each window puts another control behind the question's yes.
  (width, height, control) =
    each((1280, 800, "#height"), (1100, 700, ".points"), (900, 1050, ".entry .primary"))
  tab.resize(width, height)
  make_pile_of_two(tab, "Plum")
  stack(tab, "6 4", 4)
  keys(tab, "Bea\n13")
  tab.press("left")
  tab.double_click("Bag it")
  (yes, behind) = (tab.bounding_box("Yes, bag it"), tab.bounding_box(css(control)))
  expect 0.0 < yes.x + yes.width / 2.0 - behind.x < behind.width
  expect 0.0 < yes.y + yes.height / 2.0 - behind.y < behind.height
  tab.double_click("Yes, bag it")
  expect answer(tab)[0] == "Bag 1" and tab.is_focused("Width")
  keys(tab, "0")
  expect tab.value("Width") == "103" and not tab.is_checked("Has points")
}

test "Ctrl+Enter bags the pile in the answer, and then the first that's full" {
  set_time_limit(120s)
  tab = open_tab("/")
  stack(tab, "12 4", 45)
  stack(tab, "12", 20)
  bag_by_keys(tab)
  expect answer(tab) == ["Bag 1", "Marigold goes into it", "There are no spares to fetch."]
  bag_by_keys(tab)
  expect answer(tab) == [
    "Bag 2",
    "Indigo goes into it",
    "Fetch Nos. 21, 22, 23, 24, 25, 26, 27, 28, 29, 30, 31, 32, 33, 34, 35, 36, 37, 38, 39 and 40"
      + " from the spare basket, for the next quilt.",
  ]
  tab.click("Spares (5)")
  expect tab.texts(css(".spare b")) == numbered(41, 45)
  expect tab.texts(css(".why")).all(why => why == "Indigo is full")
  tab.click("All blocks")
  expect tab.texts(css("h2")) == ["65 blocks from 1 maker"]
}

test "a pile is named by a spare's reason or by a bag's answer too" {
  set_time_limit(120s)
  tab = open_tab("/")
  for name in ["Poppy", "Plum"] { make_pile_of_two(tab, name) }
  stack(tab, "10 4", 2)
  stack(tab, "6 4", 4)
  for (typed, name) in [
    ("", "Plum"), ("6\n6\n", "Plum"), ("12\n12\n", "Poppy"), ("15\n15\n", "Poppy"),
    ("7\n7\n", "Plum"),
  ] {
    keys(tab, typed)
    tab.press("meta+enter")
    expect tab.is_visible("Bag {name}?")
    tab.press("escape")
  }

  for (number, name) in [(1, "Plum"), (2, "Plum"), (3, "Poppy")] {
    bag_by_keys(tab)
    expect answer(tab)[..2] == ["Bag {number}", "{name} goes into it"]
  }
}

test "wherever the focus is, Ctrl+Enter sorts no block, and asks only if a pile is full" {
  set_time_limit(120s)
  tab = open_tab("/")
  make_pile_of_two(tab, "Plum")
  count = each(1, 2)
  stack(tab, "6 4", count)
  before = saved_text(tab)
  for target in ["Maker", "Width", "Height", "Has points", "Same again", "Undo", "Help", "Sort"] {
    tab.focus(target)
    tab.press("ctrl+enter")
    expect tab.is_visible("Bag Plum?") == (count == 2)
    if count == 2 { tab.press("escape") }
    expect saved_text(tab) == before and not tab.is_visible("Back to the table")
  }
}

test "Enter or Space works Bag it, and a key that's held or pressed twice doesn't say yes" {
  set_time_limit(120s)
  tab = open_tab("/")
  make_pile_of_two(tab, "Plum")
  stack(tab, "6 4", 2)
  before = saved_text(tab)
  tab.focus("Bag it")
  tab.key_down("enter")
  expect tab.is_visible("Bag Plum?")
  let_go_late(tab, "enter")
  expect tab.is_visible("Bag Plum?")
  tab.press("enter")
  expect saved_text(tab) == before

  tab.press_in("Bag it", "space")
  tab.press("tab")
  hold(tab, "enter")
  expect answer(tab)[0] == "Bag 1" and tab.is_focused("Maker")
}

test "bagging keeps a half-typed size, the cursor, and an undone star's maker and points" {
  set_time_limit(120s)
  tab = open_tab("/")
  stack(tab, "12 4", 20)
  keys(tab, "Bea\n12 4\n12 4+\n")
  tab.press("ctrl+z")
  keys(tab, "13\n")
  bag_by_keys(tab)
  expect answer(tab)[0] == "Bag 1" and tab.is_focused("Height")
  keys(tab, "13\n")
  expect answer(tab) == [
    "No. 21 Bea, 13 × 13”, with points",
    "Spare basket",
    "½” too big for Indigo, and trimming would cut its points",
  ]
}

test "marks outlast the question, and a tap on each side of it isn't two in a row" {
  set_time_limit(120s)
  tab = open_tab("/")
  make_pile_of_two(tab, "Plum")
  keys(tab, "Ann\n6 4\n6 4+\n\n")
  (before, after, points) =
    each(("+", "+", ", with points"), ("++", "", ""), ("", "", ", with points"))
  keys(tab, before)
  bag_by_keys(tab)
  keys(tab, "{after}\n")
  expect answer(tab)[0] == "No. 3 Ann, 6½ × 6½”{points}"
}

test "a half-typed name is kept, even while a suggestion is highlighted" {
  tab = open_tab("/")
  make_pile_of_two(tab, "Plum")
  stack(tab, "6 4", 2)
  keys(tab, "An")
  if each(true, false) { tab.press("down") }
  bag_by_keys(tab)
  expect answer(tab)[0] == "Bag 1" and tab.value("Maker") == "An" and tab.is_focused("Maker")
}

test "Undo takes back a fetched block, and then stops at the bag" {
  set_time_limit(120s)
  tab = open_tab("/")
  stack(tab, "12 4", 21)
  bag(tab)
  tab.click("Undo")
  expect answer(tab)[..3] == ["No. 21 Ann, 12½ × 12½”", "Undone", "Take it back out of Indigo"]
  before = saved_text(tab)
  for _ in 0..2 {
    tab.click("Undo")
    expect answer(tab)[0] == "No. 20 is in Bag 1, and can’t be undone"
    expect saved_text(tab) == before
  }

  if each(true, false) {
    tab.reload()
    expect answer(tab)[..2] == ["No. 20 Ann, 12½ × 12½”", "Bag 1 (Indigo)"]
  }

  keys(tab, "\n")
  expect answer(tab)[..2] == ["No. 21 Ann, 12½ × 12½”", "Indigo"]
  expect needs(tab, "indigo") == ["needs 19 of 20"]
}

test "an Undo that stops at a bag skips to no earlier block, and keeps the undone one as marked" {
  tab = open_tab("/")
  make_pile_of_two(tab, "Plum")
  keys(tab, "Ann\n12\n12\n6 4\n6 4\n\nBea\n13\n13+\n")
  bag(tab)
  tab.press("ctrl+z")
  (taps, points) = each(("", ", with points"), ("++", ""))
  keys(tab, taps)
  tab.press("ctrl+z")
  expect answer(tab)[0] == "No. 3 is in Bag 1, and can’t be undone"
  keys(tab, "\n")
  expect answer(tab)[0] == "No. 4 Bea, 13 × 13”{points}"
}

test "a refused Undo gives way to the next bag or block, from this tab or another" {
  set_time_limit(120s)
  (first, second) = (open_tab("/"), open_tab("/"))
  for name in ["Poppy", "Plum"] { make_pile_of_two(first, name) }
  for side in ["10 4", "6 4"] { stack(first, side, 2) }
  bag_by_keys(first)
  acting = if each(true, false) { first } else { second }
  first.click("Undo")
  clicks(acting, "Set up,2”,Sort")
  expect answer(first)[0] == "No. 4 is in Bag 1, and can’t be undone"
  bag(acting)
  expect answer(first)[0] == "Bag 2"
  first.click("Undo")
  stack(acting, "12", 1)
  expect answer(first)[0] == "No. 5 Ann, 12 × 12”"
}

test "a refused Undo outlasts a hand-back and a move, but not a reload, the next day or a clear" {
  set_time_limit(120s)
  tab = open_tab("/")
  keys(tab, "Bea\n14\n14\n\n")
  stack(tab, "9 4", 16)
  bag(tab)
  tab.press("ctrl+z")
  refusal: List<Text> = ["No. 18 is in Bag 1, and can’t be undone", "Nothing has changed."]
  expect answer(tab) == refusal
  hand_back_from_sort(tab, 1)
  clicks(tab, "Set up,2”,Spares (1),Move No. 2,Sort")
  expect answer(tab) == refusal

  elsewhere = each("", "Start the next day…,Start it", "Clear all blocks…,Clear")
  if elsewhere.is_empty() {
    tab.reload()
    expect answer(tab)[..2] == ["Bag 1", "Fern goes into it"]
  } else {
    clicks(open_tab("/"), "Set up,{elsewhere}")
    expect answer(tab)[1] == "First block, please"
  }
}

test "points that are tapped after a bag aren't offered to the block above" {
  tab = open_tab("/")
  make_pile_of_two(tab, "Plum")
  stack(tab, "6 4", 2)
  keys(tab, "+")
  expect tab.has_text(css(".hint"), "For the one above")
  bag(tab)
  expect not tab.has_text(css(".hint"), "For the one above")
}
