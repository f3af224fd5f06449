import test_tabs { BrowserTab, css, open_tab }
import ./volunteer { answer, keys }

with test_tabs

fn is_in_view(tab: BrowserTab, target: Str, height: Int) -> Bool {
  tab.bounding_boxes(target).all(box => box.y >= 0.0 and box.y + box.height <= F64(height))
}

fn scrolled(tab: BrowserTab) -> F64 { -tab.bounding_box(css("html")).y }

const words = ".answer .words > *"

test "in a short window the answer is in view after a block or an Undo, and so is the typing" {
  set_time_limit(120s)
  tab = open_tab("/")
  (width, height) = each((844, 390), (780, 371), (390, 400), (1280, 800))
  tab.resize(width, height)
  keys(tab, "Ann\n12 7\n12 6\n")
  expect answer(tab)[..3] == ["No. 1 Ann, 12⅞ × 12¾”", "Indigo", "Trim ⅜” off width, ¼” off height"]
  expect is_in_view(tab, css(words), height) and tab.is_focused("Maker")
  keys(tab, "13\n13+")
  expect is_in_view(tab, "Height", height)
  keys(tab, "\n")
  expect answer(tab)[..2] == ["No. 2 Ann, 13 × 13”, with points", "Spare basket"]
  expect is_in_view(tab, css(words), height)
  tab.press("ctrl+z")
  expect answer(tab)[..2] == ["No. 2 Ann, 13 × 13”, with points", "Undone"]
  expect is_in_view(tab, css(words), height) and tab.is_focused("Maker")
  if height == 800 { expect scrolled(tab) == 0.0 }
}
