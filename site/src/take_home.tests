import test_tabs { css, open_tab }
import ./volunteer { keys, stack }

with test_tabs

test "a pile's sheet has its own blocks, under the numbers that they were given" {
  tab = open_tab("/")
  keys(tab, "Ann\n12 7\n12 6\nBea\n7\n7\nCy\n3\n3\nDi\n12 4\n12 5+\n\n")
  tab.click("Take home")
  expect tab.texts(css("article h2")) == ["Indigo", "Plum"]
  expect tab.texts(css(".dye-indigo .facts p")) == [
    "12½” blocks, 4 across and 5 down",
    "Finishes at 48 × 60”, with ¼” seams",
    "Has 3 blocks, and needs 17 more",
    "Pieced by Ann, Di",
  ]
  expect tab.texts(css(".dye-indigo li")) == [
    "No. 1 Ann, 12⅞ × 12¾” Trim ⅜” off width, ¼” off height",
    "No. 4 Di, 12½ × 12⅝”, with points No trimming",
    "No. 5 Di, 12½ × 12⅝”, with points No trimming",
  ]
  expect tab.count(css(".dye-indigo .to-trim")) == 1
}

test "there's nothing to print while every pile is empty" {
  tab = open_tab("/")
  tab.click("Take home")
  expect tab.is_disabled("Print the sheets") and tab.count(css("article")) == 0
}

test "a full pile's sheet says that it's ready, and leaves out the block that didn't get in" {
  tab = open_tab("/")
  stack(tab, "9 4", 17)
  tab.click("Take home")
  expect tab.texts(css(".dye-fern .facts b")) == ["Has 16 blocks, and is ready to sew"]
  expect tab.count(css(".dye-fern li")) == 16
}

test "a maker is credited once, even if their name was typed with a doubled space" {
  tab = open_tab("/")
  keys(tab, "Mary Lee\n13\n13\nMary  Lee\n13\n13\n")
  tab.click("Take home")
  expect tab.texts(css(".credit")) == ["Pieced by Mary Lee"]
}
