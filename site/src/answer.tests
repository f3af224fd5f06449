import random
import test_tabs { BrowserTab, css, open_tab }
import ./volunteer { answer, bag, bag_by_keys, clicks, keys, make_pile_of_two, stack }

with test_tabs

fn is_in_view(tab: BrowserTab, target: Str, height: Int) -> Bool {
  tab.bounding_boxes(target).all(box => box.y >= 0.0 and box.y + box.height <= F64(height))
}

fn scrolled(tab: BrowserTab) -> F64 { -tab.bounding_box(css("html")).y }

const words = ".answer .words > *"

test "in a short window the answer is in view after a block or an Undo, and so is the typing" {
  set_time_limit(120s)
  tab = open_tab("/")
  (width, height) = each((844, 390), (780, 371), (390, 400), (1280, 800))
  tab.resize(width, height)
  keys(tab, "Ann\n12 7\n12 6\n")
  expect answer(tab)[..3] == ["No. 1 Ann, 12⅞ × 12¾”", "Indigo", "Trim ⅜” off width, ¼” off height"]
  expect is_in_view(tab, css(words), height) and tab.is_focused("Maker")
  keys(tab, "13\n13+")
  expect is_in_view(tab, "Height", height)
  keys(tab, "\n")
  expect answer(tab)[..2] == ["No. 2 Ann, 13 × 13”, with points", "Spare basket"]
  expect is_in_view(tab, css(words), height)
  tab.press("ctrl+z")
  expect answer(tab)[..2] == ["No. 2 Ann, 13 × 13”, with points", "Undone"]
  expect is_in_view(tab, css(words), height) and tab.is_focused("Maker")
  if height == 800 { expect scrolled(tab) == 0.0 }
}

// Takes one step, and then what it's `about` has to be in view. If that and the cursor's field
// would both have been anyway, the page mustn't have moved.
fn expect_to_show(tab: BrowserTab, about: Str, field: Str, height: Int, step: fn()) {
  before = scrolled(tab)
  step()
  expect is_in_view(tab, about, height) and tab.is_focused(field)
  moved = scrolled(tab) - before
  boxes = tab.bounding_boxes(css(words)) + tab.bounding_boxes(field)
  if boxes.all(box => box.y + moved >= 1.0 and box.y + box.height + moved <= F64(height - 1)) {
    expect moved == 0.0
  }
}

test "wherever any window has been scrolled to, each step shows its answer or its field" {
  set_time_limit(120s)
  (width, height) = each((844, 390), (390, 400), (320, 330), (1280, 500))
  var rng = random.new(width)
  tab = open_tab("/")
  make_pile_of_two(tab, "Plum")
  tab.resize(width, height)
  for (key, about, field) in [
    ("A", "Maker", "Maker"), ("enter", "Width", "Width"), ("7", "Width", "Width"),
    ("enter", "Height", "Height"), ("7", "Height", "Height"), ("enter", "", "Maker"),
    ("enter", "", "Maker"), ("enter", "", "Maker"), ("ctrl+z", "", "Maker"),
    ("8", "Width", "Width"), ("tab", "Height", "Height"), ("bag", "", "Height"),
    ("+", "Height", "Height"), ("8", "Height", "Height"), ("backspace", "Height", "Height"),
    ("escape", "Maker", "Maker"), ("ctrl+z", "", "Maker"), ("+", "Maker", "Maker"),
    ("enter", "", "Maker"),
  ] {
    // Some of these cut off just the answer's frame.
    wanted = if rng.below(2) == 0 { 60 + rng.below(60) } else { rng.below(700) }
    tab.scroll_by(css("html"), 0.0, F64(wanted) - scrolled(tab))
    expect_to_show(
      tab,
      if about.is_empty() { css(words) } else { "{about}" },
      field,
      height,
      () => if key == "bag" { bag_by_keys(tab) } else { tab.press(key) },
    )
  }
}

test "a double click that scrolls to the answer counts once, and leaves the cursor in Maker" {
  set_time_limit(120s)
  tab = open_tab("/")
  (width, height) = each((844, 390), (390, 400))
  tab.resize(width, height)
  keys(tab, "Ann\n13\n13\nBea\n12\n12")
  for (button, about, pile) in [
    ("Sort it", "No. 2 Bea, 12 × 12”", "Marigold"),
    ("Undo", "No. 2 Bea, 12 × 12”", "Undone"),
    ("Undo", "No. 1 Ann, 13 × 13”", "Undone"),
  ] {
    tab.double_click(button)
    expect answer(tab)[..2] == [about, pile] and not tab.is_checked("Has points")
    expect is_in_view(tab, css(words), height) and tab.is_focused("Maker")
  }
}

fn has_color(tab: BrowserTab, selector: Str, color: Str) -> Bool {
  tab.count(css("{selector}.dye-{color}")) == 1
}

test "an answer and a spare's row are in their pile's color, or else in wicker" {
  set_time_limit(120s)
  tab = open_tab("/")
  stack(tab, "10 4", 1)
  expect has_color(tab, ".answer", "poppy")
  stack(tab, "14", 1)
  expect has_color(tab, ".answer", "wicker")
  clicks(tab, "Set up,2”,Spares (1)")
  expect has_color(tab, "li", "wicker")
  tab.click("Move No. 2")
  expect has_color(tab, "li", "indigo")
  tab.click("Sort")
  expect has_color(tab, ".answer", "indigo")
  tab.click("Undo")
  expect has_color(tab, ".answer", "wicker")
  stack(tab, "9 4", 16)
  bag(tab)
  expect answer(tab)[0] == "Bag 1" and has_color(tab, ".answer", "fern")
}
