import test_tabs { css, open_tab }
import ./volunteer { answer, hold, keys, presses }

with test_tabs

test "one key marks points, and isn't typed into the field" {
  tab = open_tab("/")
  key = each("+", "=", "p")
  keys(tab, "Pippa\n13\n13{key}")
  expect tab.is_checked("Has points") and tab.value("Height") == "13"
  keys(tab, "\n")
  expect answer(tab)[..2] == ["No. 1 Pippa, 13 × 13”, with points", "Spare basket"]
}

test "a points key that's held down is one tap" {
  tab = open_tab("/")
  keys(tab, "Ann\n13\n13")
  hold(tab, each("+", "=", "p"))
  keys(tab, "\n")
  expect answer(tab)[..2] == ["No. 1 Ann, 13 × 13”, with points", "Spare basket"]
}

test "a points key with Ctrl is no tap" {
  tab = open_tab("/")
  keys(tab, "Ann\n13\n13")
  presses(tab, each("ctrl+p ctrl+=", "ctrl+p", "ctrl+="))
  keys(tab, "\n")
  expect answer(tab)[..3] == ["No. 1 Ann, 13 × 13”", "Indigo", "Trim ½” off width, ½” off height"]
}

test "a tap counts once while Has points or Sort it has the focus" {
  tab = open_tab("/")
  keys(tab, "Ann\n13\n13")
  (tabs, control) = each(("tab", "Has points"), ("tab tab", "Sort it"))
  presses(tab, tabs)
  for is_ticked in [true, false] {
    keys(tab, "+")
    expect tab.is_checked("Has points") == is_ticked and tab.is_focused(control)
  }

  keys(tab, "=\n")
  expect answer(tab)[..2] == ["No. 1 Ann, 13 × 13”, with points", "Spare basket"]
}

test "pasted text counts as if it had been typed" {
  tab = open_tab("/")
  (maker, height, block) = each(
    ("Pip=", "13", "Pip, 13 × 13”, with points"),
    ("Pip", "1P3", "Pip, 13 × 13”, with points"),
    ("+Pip", "13+", "Pip, 13 × 13”, with points"),
    ("Pip＋", "13", "Pip, 13 × 13”, with points"),
    ("Pip", "13+p", "Pip, 13 × 13”"),
  )
  for (field, text) in [("Maker", maker), ("Width", "13"), ("Height", height)] {
    tab.paste(field, text)
  }

  keys(tab, "\n")
  expect answer(tab)[0] == "No. 1 {block}"
}

test "a marked size that's pasted over with a plus is still marked" {
  tab = open_tab("/")
  keys(tab, "Ann\n13\n13 4+")
  tab.press("ctrl+a")
  tab.paste("Height", "13+")
  keys(tab, "\n")
  expect answer(tab)[0] == "No. 1 Ann, 13 × 13”, with points"
}

test "a stack of stars keeps its points, whether or not the key is tapped for each" {
  tab = open_tab("/")
  keys(tab, "Ann\n13\n13+\n\n+\n")
  expect answer(tab)[0] == "No. 3 Ann, 13 × 13”, with points"
  expect tab.count(css(".pile .patch")) == 0 and tab.is_visible("Points again")
  keys(tab, "++\n")
  expect answer(tab)[..2] == ["No. 4 Ann, 13 × 13”", "Indigo"]
}

test "a star isn't trimmed because of a plus in its maker's name, or a late tap before it" {
  tab = open_tab("/")
  keys(tab, each("Ann + Bea", "Ann\n12\n12\n+Bea"))
  keys(tab, "\n13\n13+\n")
  expect answer(tab)[1..]
    == ["Spare basket", "½” too big for Indigo, and trimming would cut its points"]
}

test "a single tap marks points, whatever was tapped before the last typing or undo" {
  tab = open_tab("/")
  keys(tab, "Ann\n13\n13\n")
  for earlier in ["", "+", "++", "+++"] {
    for typed in ["{earlier}Bea\n13\n13", "B{earlier}ea\n13\n13", "13\n1{earlier}3"] {
      keys(tab, "{typed}+\n")
      expect answer(tab)[0].ends_with("with points")
    }

    keys(tab, "13\n13\n{earlier}")
    tab.press("ctrl+z")
    keys(tab, "+\n")
    expect answer(tab)[0].ends_with("with points")
  }
}

test "an undone star is put back with its points, whatever was tapped before the undo" {
  tab = open_tab("/")
  keys(tab, "Ann\n13\n13+\n" + "+".repeat(each(0..4)))
  tab.press("ctrl+z")
  keys(tab, "\n")
  expect answer(tab)[0] == "No. 1 Ann, 13 × 13”, with points"
}

test "points that were marked earlier are unmarked by two taps, or by one click" {
  tab = open_tab("/")
  keys(tab, "+Ann\n13\n13")
  if each(true, false) { keys(tab, "++") } else { tab.click("Has points") }
  keys(tab, "\n")
  expect answer(tab)[..2] == ["No. 1 Ann, 13 × 13”", "Indigo"]
}

test "a space that's typed after a click on Has points doesn't untick it" {
  tab = open_tab("/")
  keys(tab, "Mary")
  tab.click("Has points")
  keys(tab, " Lee\n13\n13\n")
  expect answer(tab)[..2] == ["No. 1 Mary Lee, 13 × 13”, with points", "Spare basket"]
}

test "Has points can be clicked at any moment while a block is typed" {
  set_time_limit(120s)
  tab = open_tab("/")
  target = css(each(".points input", ".points kbd"))
  typed = "Jo Li\n6 6\n6 7\n"
  for at in 0..typed.size {
    keys(tab, typed[..at])
    tab.click(target)
    keys(tab, typed[at..])
    expect answer(tab)[0] == "No. {at + 1} Jo Li, 6¾ × 6⅞”, with points"
  }
}

test "someone who tabs to Has points can still tick and untick it with Space" {
  tab = open_tab("/")
  keys(tab, "Ann\n13\n13")
  for is_ticked in [true, false] {
    tab.press("tab")
    keys(tab, " ")
    expect tab.is_checked("Has points") == is_ticked and tab.is_focused("Height")
  }
}
