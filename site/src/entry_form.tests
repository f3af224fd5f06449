import test_tabs { css, open_tab, role }
import ./volunteer { answer, hold, keys }

with test_tabs

test "a block is typed and sorted without touching the mouse" {
  tab = open_tab("/")
  keys(tab, "Ann\n12 7\n12 6")
  expect tab.texts(css(".reading")) == ["12⅞”", "12¾”"]
  expect tab.count(role(:alert)) == 0
  keys(tab, "\n")
  expect answer(tab) == [
    "No. 1 Ann, 12⅞ × 12¾”",
    "Indigo",
    "Trim ⅜” off width, ¼” off height",
    "Cut it to 12½ × 12½”. This quilt needs 19 more.",
  ]
  expect tab.is_focused("Maker") and tab.value("Maker") == "" and tab.value("Width") == ""
}

test "Enter repeats the block that the empty fields show, even after a reload" {
  tab = open_tab("/")
  keys(tab, "Ann\n12\n12 1\n\n")
  tab.reload()
  expect ["Maker", "Width", "Height"].map(name => tab.attribute(name, "placeholder") else "")
    == ["Ann", "12", "12⅛"]
  keys(tab, "\n")
  tab.click("Same again")
  expect answer(tab) == [
    "No. 4 Ann, 12 × 12⅛”",
    "Marigold",
    "No trimming",
    "Sews in as 12 × 12”. This quilt needs 16 more.",
  ]
}

test "holding Enter down hands in just one block" {
  tab = open_tab("/")
  keys(tab, "Ann\n12\n12")
  hold(tab, "enter")
  expect answer(tab)[0] == "No. 1 Ann, 12 × 12”"
}

test "a misfit goes to the spare basket, with its reason" {
  tab = open_tab("/")
  keys(tab, "Ann\n11 7\n12\n")
  expect answer(tab)[1..] == ["Spare basket", "⅛” too small for Marigold"]
  keys(tab, "Bea\n13\n13")
  tab.click("Has points")
  keys(tab, "\n")
  expect answer(tab) == [
    "No. 2 Bea, 13 × 13”, with points",
    "Spare basket",
    "½” too big for Indigo, and trimming would cut its points",
  ]
}

test "a field that's missing or unreadable stops the block, and takes the cursor" {
  tab = open_tab("/")
  keys(tab, "\n")
  expect tab.texts(role(:alert)) == ["Type the maker’s name first."]
  keys(tab, "Ann\n12 9\n")
  expect tab.has_text(role(:alert), "Type the width") and tab.is_focused("Width")
  tab.type("Width", "12")
  expect tab.count(role(:alert)) == 0
  keys(tab, "\n\n")
  expect tab.has_text(role(:alert), "Type the height") and tab.is_focused("Height")
  expect answer(tab)[1] == "First block, please"
}

test "an earlier maker is suggested once, and is only taken if they're picked" {
  tab = open_tab("/")
  keys(tab, "Annabel\n12\n12\nANNABEL\n12\n12\nJoan\n12\n12\nan")
  expect tab.texts(role(:option)) == ["Annabel"]
  tab.press("down")
  keys(tab, "\n7\n7\n")
  expect answer(tab)[0] == "No. 4 Annabel, 7 × 7”"
  keys(tab, "Ann\n7\n7\n")
  expect answer(tab)[0] == "No. 5 Ann, 7 × 7”"
}

test "a double click on Sort it hands in one block, and one on Undo removes one" {
  tab = open_tab("/")
  keys(tab, "Ann\n13\n13\nBea\n12\n12\nCy\n7\n7")
  (button, about) = each(("Sort it", "No. 3 Cy, 7 × 7”"), ("Undo", "No. 2 Bea, 12 × 12”"))
  tab.double_click(button)
  expect answer(tab)[0] == about and not tab.is_focused(css(".entry .primary"))
  expect not tab.is_focused("Undo")
}

test "each quick click on Same again is another block" {
  tab = open_tab("/")
  keys(tab, "Ann\n13\n13\n")
  tab.double_click("Same again")
  expect answer(tab)[0] == "No. 3 Ann, 13 × 13”"
}

test "a block of the wrong shape is told about both of its sides" {
  tab = open_tab("/")
  for (typed, reason) in [
    ("12 6\n6 1", "⅜” too small for Plum one way, and 6¼” too big the other"),
    ("11 7\n13 1", "⅛” too small for Marigold one way, and 1⅛” too big the other"),
    ("11 7\n13", "⅛” too small for Marigold"),
  ] {
    keys(tab, "Ann\n{typed}\n")
    expect answer(tab)[1..] == ["Spare basket", reason]
  }
}

test "a first name may start with a digit, and a side may be from ⅛” to 99⅞”" {
  tab = open_tab("/")
  keys(tab, "4-H Club\n12 4\n12 4\n")
  expect answer(tab)[..2] == ["No. 1 4-H Club, 12½ × 12½”", "Indigo"]
  keys(tab, "100\n")
  expect tab.is_focused("Width") and tab.texts(css(".hint"))[0].starts_with("Type the width")
  tab.press("escape")
  keys(tab, "99 7\n0 1\n")
  expect answer(tab) == [
    "No. 2 4-H Club, 99⅞ × ⅛”",
    "Spare basket",
    "6⅜” too small for Plum one way, and 93⅜” too big the other",
  ]
  tab.click("Undo")
  expect answer(tab)[1..3] == ["Undone", "Take it back out of the spare basket"]
}

test "with nothing to repeat, a size that's typed in Maker is taken as the name" {
  tab = open_tab("/")
  keys(tab, "12 4\n13\n13\n")
  expect answer(tab)[0] == "No. 1 12 4, 13 × 13”"
}
