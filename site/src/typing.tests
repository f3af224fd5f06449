import test_tabs { BrowserTab, open_tab }
import ./volunteer { answer, clicks, keys }

with test_tabs

const spared_star: List<Text> = [
  "No. 1 Ann, 13 × 13”, with points",
  "Spare basket",
  "½” too big for Indigo, and trimming would cut its points",
]

fn with_undone_star() -> BrowserTab {
  tab = open_tab("/")
  keys(tab, "Ann\n12 4\n12 4+\n")
  tab.click("Undo")
  tab
}

test "a star that's undone and remeasured keeps its points, and the next new size has none" {
  tab = with_undone_star()
  keys(tab, each("13\n13\n", "13\n13+\n"))
  expect answer(tab) == spared_star
  keys(tab, "13\n13\n")
  expect answer(tab)[..3] == ["No. 2 Ann, 13 × 13”", "Indigo", "Trim ½” off width, ½” off height"]
}

test "an undone star's points are dropped by two taps, or by a typed name" {
  tab = with_undone_star()
  (typed, maker) = each(
    ("++13\n13\n", "Ann"),
    ("13\n13++\n", "Ann"),
    ("Bea\n13\n13\n", "Bea"),
    ("Ann\n13\n13\n", "Ann"),
  )
  keys(tab, typed)
  expect answer(tab)[..3]
    == ["No. 1 {maker}, 13 × 13”", "Indigo", "Trim ½” off width, ½” off height"]
}

test "an undone star keeps its points, however the form was left and the size is given" {
  set_time_limit(120s)
  tab = open_tab("/")
  keys(tab, "Ann\n12 4\n12 4+\n" + each("", "++"))
  tab.click("Undo")
  match each("escape", "erased name", "space", "other screen") {
    "escape" => {
      keys(tab, "7++")
      tab.press("escape")
    }
    "erased name" => {
      keys(tab, each("B", "C++"))
      tab.press("backspace")
    }
    "space" => keys(tab, " ")
    else => clicks(tab, "Set up,Sort")
  }

  for field in ["Height", "Width"] { tab.type(field, "13") }
  tab.click("Sort it")
  expect answer(tab) == spared_star
}

test "a size that was begun before the undo keeps the star's points too" {
  tab = open_tab("/")
  typed = "13\n13\n"
  at = each(1..typed.size)
  keys(tab, "Ann\n12 4\n12 4+\n{typed[..at]}")
  tab.click("Undo")
  keys(tab, typed[at..])
  expect answer(tab) == spared_star
}

test "at any moment of a remeasuring, one tap keeps points, and two taps or a click unmark them" {
  set_time_limit(120s)
  tab = with_undone_star()
  typed = "13\n13\n"
  at = each(0..typed.size)
  keys(tab, typed[..at])
  expect tab.is_checked("Has points")

  gesture = each("+", "++", "click")
  has_points = gesture == "+"
  if gesture == "click" { tab.click("Has points") } else { keys(tab, gesture) }
  for key in typed[at..].chars {
    expect tab.is_checked("Has points") == has_points
    keys(tab, "{key}")
  }

  expect answer(tab)[0] == if has_points { spared_star[0] } else { "No. 1 Ann, 13 × 13”" }
}

test "the answer and the form say that points are kept, just while they are" {
  tab = with_undone_star()
  expect answer(tab)[3] == "It keeps its points. Press Enter to sort it again, or retype its size."
  keys(tab, "13")
  expect answer(tab)[3]
    == "It keeps its points. To sort it again as it was, press Esc and then Enter."
  if each(true, false) { keys(tab, "++") } else { tab.type("Maker", "Bea") }
  expect answer(tab)[3] == "To sort it again as it was, press Esc and then Enter."
  expect not tab.is_checked("Has points")
}

test "a second undo or a reload forgets an undone star, and its points" {
  tab = open_tab("/")
  keys(tab, "Bea\n12\n12\nAnn\n12 4\n12 4+\n")
  tab.click("Undo")
  if each(true, false) { tab.click("Undo") } else { tab.reload() }
  keys(tab, "13\n13\n")
  expect answer(tab)[0].ends_with("Bea, 13 × 13”")
}

test "unmarking one undone star doesn't unmark the next that's undone" {
  tab = open_tab("/")
  keys(tab, "Ann\n12 4\n12 4+\n\n")
  tab.click("Undo")
  keys(tab, "++13")
  tab.click("Undo")
  keys(tab, "\n13\n")
  expect answer(tab) == spared_star
}

test "one tap after ticking Has points doesn't send the star for trimming" {
  tab = open_tab("/")
  keys(tab, "Ann\n13\n13")
  tab.click("Has points")
  keys(tab, "+\n")
  expect answer(tab) == spared_star
}
