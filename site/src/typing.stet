// The block that's being typed, and what each step of the typing does to it.
import ./cursor
import ./rules/draft { Draft, Field }
import ./scrolling
import ./store

pub var draft = Draft {}

live follows_undo = store.undone is not none
pub live is_correction = @draft.is_correction(@follows_undo)
pub live is_marked = @draft.is_marked(store.last_block, @follows_undo)

// The field that stopped the last Enter, until something more is typed.
pub var stuck_at: Field? = none

pub fn set_text(field: Field, text: Str) {
  @stuck_at = none
  scrolling.show_field(field)
  match field {
    :maker if begins_new_size(text) => {
      @draft.width = text
      cursor.move_to(:width)
    }
    :maker => @draft.maker = text
    :width => @draft.width = text
    :height => @draft.height = text
  }
}

pub fn pick_maker(name: Str) {
  end_taps(:typing)
  @draft.maker = name
  cursor.move_to(:width)
}

// A digit in place of a name begins the width of another block from the last maker.
fn begins_new_size(text: Str) -> Bool {
  text.size == 1 and text[0].is_digit() and @draft.is_blank() and store.last_block is not none
}

pub fn undo() {
  store.undo()
  end_taps(:undo)
  cursor.restore()
  scrolling.show_answer()
}

pub fn tap_points() {
  @draft.tap_points()
  scrolling.show_field(cursor.field)
}

// What can come between two taps, so that they aren't in a row.
pub type Interruption = typing | undo | question

// A mark outlasts any of them. An unmarking lasts only while it's still about the same block.
pub fn end_taps(by: Interruption) {
  keeps_unmarking = match by {
    // Typing begins a new block, unless it corrects one, which mustn't get its points back.
    :typing => @is_correction
    // Enter now stands for another block, unless the Undo was refused.
    :undo => store.news is :not_undone(_)
    // The question about bagging leaves the block as it was.
    :question => true
  }

  @draft.end_taps(keeps_unmarking)
}

// The checkbox gives the cursor back, or the next space that's typed would untick it.
pub fn set_points(has_points: Bool) {
  @draft.set_points(has_points)
  cursor.restore()
}

pub fn start_over() {
  @draft = Draft {}
  @stuck_at = none
  cursor.move_to(:maker)
}

// Sorts the block if it's complete, and otherwise goes to what it lacks. That's no mistake if Enter
// was pressed in an earlier field, and is just on its way through the form.
pub fn enter(pressed_in: Field?) {
  block = @draft.to_block(store.last_block, @follows_undo) catch lack {
    end_taps(:typing)
    is_moving_on = pressed_in is some(field) and Int(field) < Int(lack.field)
    @stuck_at = if is_moving_on { none } else { lack.field }
    return cursor.move_to(lack.field)
  }

  store.hand_in(block)
  start_over()
  scrolling.show_answer()
}
