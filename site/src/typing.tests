import test_tabs { BrowserTab, open_tab }
import ./volunteer { answer, keys }

with test_tabs

const spared_star: List<Text> = [
  "No. 1 Ann, 13 × 13”, with points",
  "Spare basket",
  "½” too big for Indigo, and trimming would cut its points",
]

fn with_undone_star() -> BrowserTab {
  tab = open_tab("/")
  keys(tab, "Ann\n12 4\n12 4+\n")
  tab.click("Undo")
  tab
}

test "a star that's undone and remeasured keeps its points, and the next new size has none" {
  tab = with_undone_star()
  keys(tab, each("13\n13\n", "13\n13+\n"))
  expect answer(tab) == spared_star
  keys(tab, "13\n13\n")
  expect answer(tab)[..3] == ["No. 2 Ann, 13 × 13”", "Indigo", "Trim ½” off width, ½” off height"]
}

test "an undone star's points are dropped by two taps, or by a typed name" {
  tab = with_undone_star()
  (typed, maker) = each(
    ("++13\n13\n", "Ann"),
    ("13\n13++\n", "Ann"),
    ("Bea\n13\n13\n", "Bea"),
    ("Ann\n13\n13\n", "Ann"),
  )
  keys(tab, typed)
  expect answer(tab)[..3]
    == ["No. 1 {maker}, 13 × 13”", "Indigo", "Trim ½” off width, ½” off height"]
}
