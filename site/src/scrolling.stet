// A short window may have no room for both the answer and a field, so it follows whichever has just
// changed. These scroll no further than they have to.
import browser
import page
import ./rules/draft { Field }

// answer.stet gives these ids to the whole answer, and to the words in it.
pub const answer_id = "answer"
pub const words_id = "words"

pub fn show_field(field: Field) { Window.scroll_into_view(field.name) }

pub action show_answer() {
  restart if running

  // If the page has to move for the words, it shows their frame too. A page that isn't scrolled
  // isn't measured, since that would move every page test to Chromium.
  await next_draw()
  if window.scroll_y > 0.0 and page.rect("#{words_id}") is some(words) and words.y < 0.0 {
    Window.scroll_into_view(answer_id)
  }

  Window.scroll_into_view(words_id)
}
