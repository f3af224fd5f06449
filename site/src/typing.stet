// The block that's being typed, and what each step of the typing does to it.
import ./cursor
import ./rules/draft { Draft, Field, keys_added }
import ./scrolling
import ./store

pub var draft = Draft {}

live follows_undo = store.undone is not none
pub live is_correction = @draft.is_correction(@follows_undo)
pub live is_marked = @draft.is_marked(store.last_block, @follows_undo)

// The field that stopped the last Enter, until something more is typed.
pub var stuck_at: Field? = none

// Called on going to another screen. With nothing typed, there's no place to come back to.
pub fn leave() {
  end_composing()
  if @draft.is_blank() { cursor.note(:maker) }
}

// An input method sends its whole word again at each key, so a points key that's in the word stays
// in the field until that's finished. It's never in the draft.
data Composed { field: Field, text: Text }
var composed: Composed? = none

pub fn text_in(field: Field) -> Text {
  if @composed is some(word) and word.field == field { word.text } else { @draft.text(field) }
}

pub fn start_composing(field: Field) { @composed = Composed { field, text: text_in(field) } }

pub fn end_composing() { @composed = none }

// Takes a field's new text, however it was sent or pasted, as if each new key had been pressed.
pub fn take_text(field: Field, text: Str) {
  before = text_in(field)
  if edit @composed is some(word) {
    if word.text == text { return }
    word.text = text
  }

  // Points keys alone don't replace a field's text, which Tab leaves selected.
  kept = field.without_points_keys(text)
  is_only_taps = kept.is_empty() and not text.is_empty()
  added = keys_added(before, text)
  has_erased = added.is_empty() or text.char_count() < before.char_count() + added.size
  if has_erased and not is_only_taps { end_taps() }
  for key in added {
    if field.is_points_key(key) { tap_points() } else { end_taps() }
  }

  if not is_only_taps { set_text(field, kept) }
}

fn set_text(field: Field, text: Str) {
  @stuck_at = none
  scrolling.show_field(field)
  match field {
    :maker if begins_new_size(text) => {
      @draft.width = text
      cursor.move_to(:width)
    }
    :maker => @draft.maker = text
    :width => @draft.width = text
    :height => @draft.height = text
  }
}

pub fn pick_maker(name: Str) {
  end_taps()
  @draft.maker = name
  cursor.move_to(:width)
}

// A digit in place of a name begins the width of another block from the last maker.
fn begins_new_size(text: Str) -> Bool {
  text.size == 1 and text[0].is_digit() and @draft.is_blank() and store.last_block is not none
}

pub fn undo() {
  store.undo()

  // An unmarking was meant for some other block than the one that's now undone, if one is.
  @draft.end_taps(keeps_unmarking: store.news is :not_undone(_))
  cursor.restore()
  scrolling.show_answer()
}

// Taps before and after an interruption aren't in a row, but all that's typed or marked stays.
pub fn interrupt() { @draft.end_taps(keeps_unmarking: true) }

pub fn tap_points() {
  @draft.tap_points()
  scrolling.show_field(cursor.field)
}

// A correction stays unmarked while its size is typed, or it would get its points back.
fn end_taps() { @draft.end_taps(keeps_unmarking: @is_correction) }

// The checkbox gives the cursor back, or the next space that's typed would untick it.
pub fn set_points(has_points: Bool) {
  @draft.set_points(has_points)
  cursor.restore()
}

pub fn start_over() {
  @draft = Draft {}
  @stuck_at = none
  cursor.move_to(:maker)
}

// Sorts the block if it's complete, and otherwise goes to what it lacks. That's no mistake if Enter
// was pressed in an earlier field, and is just on its way through the form.
pub fn enter(pressed_in: Field?) {
  block = @draft.to_block(store.last_block, @follows_undo) catch lack {
    end_taps()
    is_moving_on = pressed_in is some(field) and Int(field) < Int(lack.field)
    @stuck_at = if is_moving_on { none } else { lack.field }
    return cursor.move_to(lack.field)
  }

  store.hand_in(block)
  start_over()
  scrolling.show_answer()
}
