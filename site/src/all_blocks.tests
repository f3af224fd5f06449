import test_tabs { css, open_tab }
import ./volunteer { hand_back, keys }

with test_tabs

test "every block is listed, newest first, and downloaded in order" {
  tab = open_tab("/")
  keys(tab, "Ann\n12 7\n12 4\nann\n12\n12 1+\n@Bea, Jr\n6\n6 2\n")
  tab.click("All blocks")
  expect tab.texts(css("h2")) == ["3 blocks from 2 makers"]
  expect tab.texts(css("tbody tr")) == [
    "3 @Bea, Jr 6 × 6¼” No Spare basket ½” too small for Plum Hand back",
    "2 ann 12 × 12⅛” Yes Marigold No trimming Hand back",
    "1 Ann 12⅞ × 12½” No Indigo Trim ⅜” off width Hand back",
  ]
  tab.click("Download a spreadsheet")
  expect tab.downloads()[0].text().lines()[1..] == [
    "1,Ann,12.875,12.500,No,Indigo,Trim ⅜” off width",
    "2,ann,12.000,12.125,Yes,Marigold,No trimming",
    `"3","'@Bea, Jr","6.000","6.250","No","Spare basket","½” too small for Plum"`,
  ]
}

test "a name that's written from right to left is searched and downloaded as it was typed" {
  tab = open_tab("/")
  keys(tab, "مريم\n13\n12 4\nשרה\n8 4\n5\n")
  tab.click("All blocks")
  tab.type(css("input[type=search]"), "مريم")
  expect tab.texts(css("tbody tr")) == ["1 مريم 13 × 12½” No Indigo Trim ½” off width Hand back"]
  tab.click("Download a spreadsheet")
  expect tab.downloads()[0].text().lines()[1..].map(row => row.split(',').list()[1])
    == ["مريم", "שרה"]
}

test "the spreadsheet has each block's own size after a hand-back, whatever is searched for" {
  tab = open_tab("/")
  keys(tab, "Ann\n12 4\n12 4\nBea\n5\n5\nCy\n10 4\n11\n")
  tab.click("All blocks")
  hand_back(tab, 1)
  tab.type(css("input[type=search]"), "Cy")
  expect tab.count(css("tbody tr")) == 1
  tab.click("Download a spreadsheet")
  file = tab.downloads()[0]
  expect file.name == "quilt-blocks.csv" and file.body.starts_with("\u{feff}")
  expect file.text().lines() == [
    "No.,Maker,Width,Height,Points,Pile,Trim or reason",
    "2,Bea,5.000,5.000,No,Spare basket,1½” too small for Plum",
    "3,Cy,10.500,11.000,No,Poppy,Trim ½” off height",
  ]
}

test "there's nothing to download before the first block" {
  tab = open_tab("/")
  tab.click("All blocks")
  expect tab.is_disabled("Download a spreadsheet")
}

test "a block that's undone in another tab leaves the list" {
  (listing, sorting) = (open_tab("/"), open_tab("/"))
  keys(sorting, "Ann\n12 7\n12 4\nBea\n12\n12\n")
  listing.click("All blocks")
  sorting.click("Undo")
  expect listing.texts(css("tbody tr"))
    == ["1 Ann 12⅞ × 12½” No Indigo Trim ⅜” off width Hand back"]
}
