// A stray click, or a look at another screen, in the middle of typing.
import random
import test_tabs { BrowserTab, css, open_tab }
import ./volunteer { answer, clicks, keys, make_pile_of_two, presses, saved_text, say_yes }

with test_tabs

test "typing carries on after a stray click" {
  tab = open_tab("/")
  target = css(each("h1", ".answer", ".piles", "[aria-selected=true]"))
  for typed in ["Ann\n12", " 4\n1", "3", "\n", "\n"] {
    tab.click(target)
    keys(tab, typed)
  }

  expect answer(tab)[0] == "No. 2 Ann, 12½ × 13”"
}

test "points are still marked after a stray click" {
  tab = open_tab("/")
  keys(tab, "Ann\n13\n13")
  tab.click(css("h1"))
  keys(tab, each("p\n", "+\n"))
  expect answer(tab)[..2] == ["No. 1 Ann, 13 × 13”, with points", "Spare basket"]
}

test "Backspace, the caret and Tab all work on after a click on the answer" {
  tab = open_tab("/")
  keys(tab, "Ann\n12 4\n12 4")
  tab.click(css(".answer"))
  presses(tab, "backspace backspace enter")
  expect answer(tab)[..3] == ["No. 1 Ann, 12½ × 12”", "Marigold", "Trim ½” off width"]

  keys(tab, "Bea\n12 4\n1 4")
  presses(tab, "left left")
  tab.click(css(".answer"))
  keys(tab, "2\n")
  expect answer(tab)[..3] == ["No. 2 Bea, 12½ × 12½”", "Indigo", "No trimming"]

  keys(tab, "Cy\n10 4")
  tab.click(css(".answer"))
  tab.press("tab")
  keys(tab, "11\n")
  expect answer(tab)[..3] == ["No. 3 Cy, 10½ × 11”", "Poppy", "Trim ½” off height"]
}

test "a half-typed height is finished after a look at another screen" {
  tab = open_tab("/")
  keys(tab, "Bea\n12 4\n12")
  if each(true, false) {
    tab.click("Spares (0)")
    tab.press("escape")
  } else {
    clicks(tab, "All blocks,Sort")
  }

  keys(tab, " 4\n")
  expect answer(tab)[..3] == ["No. 1 Bea, 12½ × 12½”", "Indigo", "No trimming"]
  tab.click("Spares (0)")
  tab.press("escape")
  expect tab.is_focused("Maker")
}

// Each is pressed at one go, and together they sort blocks as well as spoil and mend them.
const bursts: List<Text> = [
  "1 2", "1 3", "1 2 enter", "1 3 enter", "space 4", "enter", "enter", "A", "A down", "+", "p",
  "backspace", "delete", "left", "right", "home", "end", "shift+left", "ctrl+a", "escape",
]

fn random_keys(edit rng: random.Rng, tab: BrowserTab) -> Str {
  if rng.below(8) > 0 { return bursts[rng.below(bursts.size)] }
  if tab.is_focused("Maker") { "tab" } else { "shift+tab" }
}

const fields: List<Text> = ["Maker", "Width", "Height"]

fn expect_same_block(tab: BrowserTab, undisturbed: BrowserTab) {
  expect fields.map(field => tab.value(field)) == fields.map(field => undisturbed.value(field))
  expect tab.is_checked("Has points") == undisturbed.is_checked("Has points")
  expect saved_text(tab) == saved_text(undisturbed)
}

fn twin_tabs() -> (BrowserTab, BrowserTab) {
  twins = (open_tab("/"), open_tab("/", browser: "other"))
  for tab in [twins.0, twins.1] { keys(tab, "Annabel\n12\n12\n") }
  twins
}

test "any keys do the same with stray clicks between them as without" {
  set_time_limit(120s)
  var rng = random.new(each(1, 2))
  (tab, undisturbed) = twin_tabs()
  targets = ["h1", ".answer", ".hint", ".dye-plum .picture"]
  for _ in 0..30 {
    for key in random_keys(edit rng, undisturbed).words() {
      tab.click(css(targets[rng.below(targets.size)]))
      for twin in [tab, undisturbed] { twin.press(key) }
      expect_same_block(tab, undisturbed)
    }
  }
}

test "the cursor stays through a press on the margin, on a disabled Undo or on a question's words" {
  set_time_limit(120s)
  tab = open_tab("/")
  tab.resize(2400, 1400)
  keys(tab, "Ann\n6 4")
  (undo, page) = (tab.bounding_box("Undo"), tab.bounding_box(css("html")))
  for (x, y) in [(5.0, 5.0), (undo.x + 20.0, undo.y + 20.0)] {
    tab.point_at(css("html"), x - page.x, y - page.y)
    tab.pointer_down()
    tab.pointer_up()
    expect tab.is_focused("Width")
  }

  make_pile_of_two(tab, "Plum")
  keys(tab, "\n6 4\n\n")
  tab.press("ctrl+enter")
  tab.click(css("dialog h2"))
  say_yes(tab)
  expect answer(tab)[0] == "Bag 1"
}

test "after any look at another screen, any keys go on after the text of the field that was left" {
  set_time_limit(120s)
  var rng = random.new(each(1, 2))
  (tab, undisturbed) = twin_tabs()
  for _ in 0..25 {
    names = random_keys(edit rng, undisturbed)
    tab.click(["All blocks", "Take home", "Set up"][rng.below(3)])
    match rng.below(4) {
      0 => tab.press("escape")
      1 => tab.click("Sort")
      2 => clicks(tab, "Help,Back to the table")
      else => presses(tab, "left home")
    }

    // A suggestion that was highlighted isn't any longer.
    left = fields.first_where(field => undisturbed.is_focused(field)) else panic("a field has it")
    undisturbed.focus("Help")
    is_blank = fields.all(field => undisturbed.value(field).is_blank())
    undisturbed.press_in(if is_blank { "Maker" } else { left }, "end")

    // Arrows leave the focus on the tabs until a key types or erases.
    first = if tab.is_focused("Sort") { "backspace" } else { "" }
    for key in "{first} {names}".words() {
      for twin in [tab, undisturbed] { twin.press(key) }
      expect_same_block(tab, undisturbed)
    }
  }
}

test "the arrow keys go round the tabs, through Sort, and typing then goes on" {
  tab = open_tab("/")
  keys(tab, "Bea\n12 4\n12")
  tab.click("Spares (0)")
  for (key, screen) in [("left", "Sort"), ("left", "Set up"), ("right", "Sort")] {
    tab.press(key)
    expect tab.is_focused(screen) and tab.attribute(screen, "aria-selected") == "true"
  }

  (typed, block) =
    each((" 4\n", "12½ × 12½”"), ("\n", "12½ × 12”"), ("p\n", "12½ × 12”, with points"))
  keys(tab, typed)
  expect answer(tab)[0] == "No. 1 Bea, {block}"
}
