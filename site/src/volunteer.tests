// The steps that the page tests share.
import test_tabs { BrowserTab, css }

// Presses a key for each character, wherever the focus is. A line break stands for Enter.
pub fn keys(tab: BrowserTab, typed: Str) {
  for key in typed.chars {
    tab.press(match key {
      '\n' => "enter"
      ' ' => "space"
      else => "{key}"
    })
  }
}

// The lines of the large answer.
pub fn answer(tab: BrowserTab) -> List<Text> { tab.texts(css(".answer .words > *")) }
