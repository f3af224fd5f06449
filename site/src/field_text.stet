// The text that each field shows. It's the draft's, except while an input method composes a word.
import ./points_key
import ./rules/draft { Field }
import ./typing

// An input method sends its whole word again at each key, so a points key that's in the word stays
// in the field until that's finished. It's never in the draft.
data Composed { field: Field, text: Text }
var composed: Composed? = none

pub fn shown(field: Field) -> Text {
  if @composed is some(word) and word.field == field { word.text } else { typing.draft.text(field) }
}

pub fn start_composing(field: Field) { @composed = Composed { field, text: shown(field) } }

pub fn end_composing() { @composed = none }

// Takes a field's new text, however it was sent or pasted.
pub fn change(field: Field, text: Str) {
  before = shown(field)
  if edit @composed is some(word) {
    if word.text == text { return }
    word.text = text
  }

  if points_key.take_from(field, before, text) is some(kept) { typing.set_text(field, kept) }
}
