import test_tabs { css, open_tab }
import ./volunteer { clicks, keys }

with test_tabs

test "on a phone, each screen keeps a trim's amount on one line with its side" {
  set_time_limit(120s)
  tab = open_tab("/")
  tab.resize(each(390, 320), 800)
  keys(tab, "Ann\n8\n8\n8 2\n8 2\n12 6\n12 6\n")
  for buttons in [
    "Sort",
    "Take home",
    "All blocks",
    "Spares (2),Start that pile,Save pile,Move No. 2",
  ] {
    clicks(tab, buttons)
    expect tab.texts(css(".phrase")) == ["Trim ¼” off width,", "¼” off height"]

    // A phrase that ran on to a second line would be taller than the other.
    boxes = tab.bounding_boxes(css(".phrase"))
    expect (boxes[0].height - boxes[1].height).abs() < 1.0
    expect not tab.overflows_horizontally(css("html"))
  }
}

test "a reason that gives both sides is shown whole, on a laptop and on a phone" {
  set_time_limit(120s)
  tab = open_tab("/")
  tab.resize(each(1280, 390), 800)
  for typed in ["12 6\n6 1", "11 7\n13 1", "11 7\n13"] {
    keys(tab, "Ann\n{typed}\n")
    (card, reason) = (tab.bounding_box(css(".answer")), tab.bounding_box(css(".reason")))
    expect reason.x + reason.width < card.x + card.width
    expect reason.y + reason.height < card.y + card.height
    expect not tab.overflows_horizontally(css(".reason"))
  }
}
