// Which field has the cursor, so that it can be kept there or brought back.
import browser
import ./rules/draft { Field }
import ./scrolling

// It stays set while a button, a question or another screen has the focus.
pub var field = Field.maker

// Records where the cursor is, or is to come back to, without moving the focus.
pub fn note(noted: Field) { @field = noted }

pub fn move_to(next: Field) {
  Window.focus(next.name)
  scrolling.show_field(next)
}

pub fn restore() { move_to(@field) }

// The control that the last single click was on.
var clicked: Element? = none

// A brush of the trackpad mustn't take the cursor out of its field, since a volunteer who's looking
// at the ruler won't notice. Nor may the rest of a double click whose first half closed a question
// or scrolled the page. Stet drops that click, but its press would still move the cursor.
pub fn ignore_stray_press(press: MouseEvent) {
  control = press.target?.as<Element>()?.closest("input, button")
  if press.detail < 2 { @clicked = control }
  if control is none or control != @clicked { press.prevent_default() }
}
