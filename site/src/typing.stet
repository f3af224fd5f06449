// The block that's being typed, and where the cursor goes next.
import ./rules/draft { Draft, Field }
import ./store

pub var draft = Draft {}

// The field that stopped the last Enter, until something more is typed.
pub var stuck_at: Field? = none

pub fn focus(field: Field) { Window.focus(field.name) }

pub fn set_text(field: Field, text: Str) {
  @stuck_at = none
  match field {
    :maker => @draft.maker = text
    :width => @draft.width = text
    :height => @draft.height = text
  }
}

pub fn tap_points() { @draft.tap_points() }

pub fn start_over() {
  @draft = Draft {}
  @stuck_at = none
  focus(:maker)
}

// Sorts the block if it's complete, and otherwise goes to what it lacks. That's no mistake if Enter
// was pressed in an earlier field, and is just on its way through the form.
pub fn enter(pressed_in: Field?) {
  block = @draft.to_block(store.last_block) catch lack {
    is_moving_on = pressed_in is some(field) and Int(field) < Int(lack.field)
    @stuck_at = if is_moving_on { none } else { lack.field }
    return focus(lack.field)
  }

  store.hand_in(block)
  start_over()
}
