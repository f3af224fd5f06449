import test_tabs { css, open_tab }
import ./volunteer { answer, keys, needs, stack }

with test_tabs

test "each pile counts and draws its own blocks, and no spares" {
  tab = open_tab("/")
  keys(tab, "Ann\n12 4\n12 4\n\n\nBea\n3\n3\nCy\n6 4\n6 4")
  tab.click("Has points")
  keys(tab, "\n")
  expect tab.texts(css(".pile")) == [
    "Indigo 12½” needs 17 of 20",
    "Marigold 12” needs 20 of 20",
    "Poppy 10½” needs 20 of 20",
    "Fern 9½” needs 16 of 16",
    "Plum 6½” needs 29 of 30",
  ]
  expect tab.count(css(".pile.dye-indigo .patch")) == 3
  expect tab.count(css(".pile.dye-indigo .gap")) == 17
  expect tab.count(css(".pile .pointed")) == 1 and tab.count(css(".pile.dye-plum .pointed")) == 1
  expect tab.texts(css(".latest h3")) == ["Plum"]
}

test "a quilt is completed by its last block, and the next is a spare" {
  tab = open_tab("/")
  stack(tab, "9 4", 16)
  expect answer(tab)[3] == "Sews in as 9½ × 9½”. That completes the quilt!"
  expect needs(tab, "fern") == ["✓ Ready to sew"]
  keys(tab, "\n")
  expect answer(tab)[1..] == ["Spare basket", "Fern is full"]
}

test "the picture gives the total for each side that's trimmed" {
  tab = open_tab("/")
  keys(tab, "Ann\n12 7\n12 6\n")
  expect tab.texts(css(".off-width")) == ["⅜” total"]
  expect tab.texts(css(".off-height")) == ["¼” total"]
  keys(tab, "Ann\n12 4\n13\n")
  expect tab.count(css(".off-width")) == 0 and tab.texts(css(".off-height")) == ["½” total"]
}

test "the picture shares a trim between opposite edges" {
  set_time_limit(120s)
  tab = open_tab("/")
  for (typed, edges) in [
    ("13 4\n13", "left right top bottom"),
    ("13\n12 4", "left right"),
    ("12 4\n13", "top bottom"),
  ] {
    keys(tab, "Ann\n{typed}\n")
    block = tab.bounding_box(css(".answer .ground"))
    strips = tab.bounding_boxes(css(".off-width rect, .off-height rect"))
    drawn = strips.map(strip => {
      if strip.x + strip.width < block.x { return "left" }
      if strip.x > block.x + block.width { return "right" }
      if strip.y + strip.height < block.y { return "top" }
      if strip.y > block.y + block.height { "bottom" } else { "over the block" }
    })

    expect drawn.join(" ") == edges
    if strips.size == 4 { expect answer(tab)[2] == "Trim 1” off width, ½” off height" }
  }

  keys(tab, "12 4\n12 4\n")
  expect tab.count(css(".off-width, .off-height")) == 0
}

test "a quilt of four across and five down is drawn that way" {
  tab = open_tab("/")
  quilt = ".pile.dye-indigo .quilt"
  expect tab.attribute(css(quilt), "viewBox") == "0 0 53 66"
  expect tab.attribute(css("{quilt} > g:nth-child(5)"), "transform") == "translate(1 14)"
  expect tab.attribute(css("{quilt} > g:nth-child(20)"), "transform") == "translate(40 53)"
}
