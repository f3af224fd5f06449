import test_tabs { BrowserTab, css, open_tab, role }
import ./volunteer { answer, clicks, keys, needs }

with test_tabs

fn save_with(tab: BrowserTab, fields: [(Str, Str)]) {
  for (label, text) in fields { tab.type(label, text) }
  tab.click("Save pile")
}

test "a new pile of oblongs takes a block either way round" {
  tab = open_tab("/")
  tab.click("Set up")
  tab.click("Add a pile")
  save_with(tab, [("Block width", "6 4"), ("Blocks across", "6"), ("Blocks down", "3")])
  expect tab.texts(css(".summary")).last() == "Teal 6½ × 12½” blocks, 6 across and 3 down"
  tab.click("Sort")
  keys(tab, "Ann\n13\n6 6\n")
  expect answer(tab)[1..] == [
    "Teal",
    "Trim ½” off width, ¼” off height",
    "Cut it to 12½ × 6½”. This quilt needs 17 more.",
  ]
}

test "each mistake in a pile is explained, and Cancel saves nothing" {
  tab = open_tab("/")
  tab.click("Set up")
  tab.click("Add a pile")
  save_with(tab, [("Name", " ")])
  expect tab.texts(role(:alert)) == ["Give the pile a name."]
  save_with(tab, [("Name", "FERN")])
  expect tab.texts(role(:alert)) == ["The name FERN is already in use."]
  save_with(tab, [("Name", "Stars"), ("Block height", "12.3")])
  expect tab.has_text(role(:alert), "Type each side")
  save_with(tab, [("Block height", "12"), ("Blocks down", "")])
  expect tab.texts(role(:alert)) == ["A quilt has from 1 to 20 blocks each way."]
  save_with(tab, [("Blocks down", "25")])
  tab.click("Cancel")
  expect tab.count(css(".summary")) == 5
}

test "a pile with blocks can be renamed and reshaped, but keeps its size and its blocks" {
  tab = open_tab("/")
  keys(tab, "Ann\n13\n13\n\n\n")
  tab.click("Set up")
  expect tab.count("Remove Indigo") == 0
  tab.click("Remove Poppy")
  tab.click("Remove it")
  tab.click("Change Indigo")
  expect tab.is_disabled("Block width") and tab.is_disabled("Block height")
  save_with(tab, [("Name", "Hospice"), ("Blocks across", "1"), ("Blocks down", "2")])
  expect tab.texts(role(:alert)) == ["The quilt needs room for the 3 blocks that it already has."]
  tab.click("Rose")
  save_with(tab, [("Blocks across", "2")])
  tab.click("Sort")
  expect tab.texts(css(".pile h3")) == ["Hospice", "Marigold", "Fern", "Plum"]
  expect needs(tab, "rose") == ["needs 1 of 4"]
}

test "a pile isn't resized if another tab has just put a block in it" {
  (first, second) = (open_tab("/"), open_tab("/"))
  first.click("Set up")
  first.click("Change Indigo")
  first.type("Block width", "14")
  keys(second, "Ann\n13\n13\n")
  first.click("Save pile")
  expect first.texts(role(:alert)) == ["A pile’s size can’t change once it has blocks."]
}

test "the pile of a block that was just undone can be removed" {
  tab = open_tab("/")
  keys(tab, "Ann\n13\n13\n")
  clicks(tab, "Undo,Set up,Remove Indigo,Remove it,Sort")
  expect answer(tab)[1..3] == ["Undone", "Take it back out of Indigo"]
  expect tab.texts(css(".pile h3")) == ["Marigold", "Poppy", "Fern", "Plum"]
}

test "a pile that another tab has removed isn't brought back by saving it" {
  (first, second) = (open_tab("/"), open_tab("/"))
  clicks(first, "Set up,Change Indigo")
  clicks(second, "Set up,Remove Indigo,Remove it")
  first.click("Save pile")
  expect first.texts(role(:alert)) == ["This pile has been removed in another tab."]
  expect second.count(css(".summary")) == 4
}
