// The steps that the page tests share.
import test_tabs { BrowserTab, css }

// Presses a key for each character, wherever the focus is. A line break stands for Enter.
pub fn keys(tab: BrowserTab, typed: Str) {
  for key in typed.chars {
    tab.press(match key {
      '\n' => "enter"
      ' ' => "space"
      else => "{key}"
    })
  }
}

// Presses each of these keys, whose names have spaces between them.
pub fn presses(tab: BrowserTab, names: Str) {
  for name in names.words() { tab.press(name) }
}

// Holds a key down until it has repeated three times.
pub fn hold(tab: BrowserTab, key: Str) {
  tab.key_down(key)
  let_go_late(tab, key)
}

// The rest of `hold`, for a key that's already down.
pub fn let_go_late(tab: BrowserTab, key: Str) {
  for _ in 0..3 { tab.key_repeat(key) }
  tab.key_up(key)
}

// A question that's final starts on Cancel, and its yes comes next.
pub fn say_yes(tab: BrowserTab) { presses(tab, "tab enter") }

// The lines of the large answer.
pub fn answer(tab: BrowserTab) -> List<Text> { tab.texts(css(".answer .words > *")) }

// The line under the pile of this color, such as "needs 18 of 20".
pub fn needs(tab: BrowserTab, dye: Str) -> List<Text> { tab.texts(css(".dye-{dye} .needs")) }

// Just the number in that line, for each pile in turn.
pub fn counts_needed(tab: BrowserTab) -> List<Text> { tab.texts(css(".needs strong")) }

// The day as the browser has saved it. It's none until something has changed.
pub fn saved_text(tab: BrowserTab) -> Text? { tab.stored(:unsent, "day") }

// Sorts a stack of Ann's squares, whose side is given as it's typed.
pub fn stack(tab: BrowserTab, side: Str, count: Int) {
  keys(tab, "Ann\n{side}\n{side}" + "\n".repeat(count))
}

// Clicks each of these, which have commas between them.
pub fn clicks(tab: BrowserTab, buttons: Str) {
  for button in buttons.split(',') { tab.click(button) }
}

// Bags the only pile that's full.
pub fn bag(tab: BrowserTab) {
  tab.click("Bag it")
  tab.click("Yes, bag it")
}

// Bags the pile that Ctrl+Enter asks about.
pub fn bag_by_keys(tab: BrowserTab) {
  tab.press("ctrl+enter")
  say_yes(tab)
}

// Hands a block back, from All blocks or from Spares.
pub fn hand_back(tab: BrowserTab, number: Int) {
  tab.click("Hand back No. {number}")
  tab.click("Yes, hand it back")
}

// The same, starting and ending on Sort.
pub fn hand_back_from_sort(tab: BrowserTab, number: Int) {
  tab.click("All blocks")
  hand_back(tab, number)
  tab.click("Sort")
}

// Changes the layout of one of the starting piles, so that it takes few blocks to fill.
pub fn make_pile_of_two(tab: BrowserTab, name: Str) {
  clicks(tab, "Set up,Change {name}")
  tab.type("Blocks across", "2")
  tab.type("Blocks down", "1")
  clicks(tab, "Save pile,Sort")
}

// The numbers on the Take home sheet that's at this place, counting from 1.
pub fn on_sheet(tab: BrowserTab, place: Int) -> List<Text> {
  tab.texts(css("article:nth-of-type({place}) li b"))
}

pub fn numbered(first: Int, last: Int) -> List<Text> {
  List.filled_by(last - first + 1, at => "No. {first + at}")
}
