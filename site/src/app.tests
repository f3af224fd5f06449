import test_tabs { css, open_tab }
import ./volunteer { answer, keys }

with test_tabs

test "the example in README.md runs as it's shown" {
  tab = open_tab("/")
  trim = "Trim ⅜” off width, ¼” off height"
  star = "No. 3 Bea, 13 × 13”, with points"
  keys(tab, "Ann\n12 7\n12 6\n")
  expect answer(tab)[..3] == ["No. 1 Ann, 12⅞ × 12¾”", "Indigo", trim]
  keys(tab, "\n")
  expect answer(tab)[..3] == ["No. 2 Ann, 12⅞ × 12¾”", "Indigo", trim]
  keys(tab, "Bea\n13\n13+\n")
  expect answer(tab)
    == [star, "Spare basket", "½” too big for Indigo, and trimming would cut its points"]
  tab.press("ctrl+z")
  expect answer(tab)[..3] == [star, "Undone", "Take it back out of the spare basket"]
  keys(tab, "12 4\n12 4\n")
  expect answer(tab)[..3] == ["No. 3 Bea, 12½ × 12½”, with points", "Indigo", "No trimming"]
}

test "on a laptop every pile is in view, and the fields stay put whatever the answer" {
  set_time_limit(120s)
  tab = open_tab("/")
  top = tab.bounding_box("Width").y
  for typed in ["Ann\n12 7\n12 6\n", "+\n", "30\n30\n", "11 7\n13 1\n"] {
    keys(tab, typed)
    expect tab.bounding_box("Width").y == top
  }

  expect tab.bounding_boxes(css(".pile")).all(box => box.y + box.height <= 800.0)
}

test "every screen fits a phone, even with a very long name" {
  set_time_limit(120s)
  tab = open_tab("/")
  tab.resize(360, 740)
  tab.type("Maker", "Wolfeschlegelsteinhausenbergerdorff")
  keys(tab, "\n12 7\n12 6\n+\n")
  for screen in ["Sort", "Spares (1)", "All blocks", "Take home", "Set up"] {
    tab.click(screen)
    expect not tab.overflows_horizontally(css("html"))
  }
}

test "random use never breaks the page" {
  set_time_limit(120s)
  tab = open_tab("/")
  keys(tab, "Ann\n13\n13\n8\n8\n\n")
  tab.run_random_steps(120)
}

test "the help card opens at its top, and explains bagging, handing back and the next day" {
  set_time_limit(120s)
  tab = open_tab("/")
  tab.resize(each(1280, 360), 740)
  tab.click("Help")
  expect tab.bounding_box(css("dialog h2")).y > tab.bounding_box(css("dialog.help")).y
  for words in ["Bag it", "Hand back", "Start the next day…"] {
    expect tab.has_text(css("dialog.help"), words)
  }
}
