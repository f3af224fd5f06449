// How a tap of the points key is heard on any keyboard. The browser offers a key up to three times,
// in this order, and the first offer that shows it to be a points key takes it:
//
// 1. As a named key, from a laptop's keyboard. `keyboard.press` takes it as a shortcut, and asks
//    `is_pressed_in_field` about the keys that count only in a field.
// 2. As text that's about to go into a field, from a keyboard that doesn't name its keys, such as
//    Android's. `catch_text` takes it if it comes alone.
// 3. As text that has gone in, because it came with other text, as in a paste, or couldn't be
//    stopped, as in a word that's being composed. `take_from` finds it there.
//
// A tap counts only once because the first two cancel their event, so that no later offer is made,
// and the third looks only at what's new in the field.
import browser
import ./cursor
import ./rules/draft { Field, keys_added }
import ./typing

pub fn is_pressed_in_field(event: KeyEvent) -> Bool {
  event.in_text_field and cursor.field.is_points_key(event.key) and not (event.ctrl or event.meta)
}

// If it were left to `take_from`, the key would first replace what's selected.
pub fn catch_text(field: Field, event: TextEvent) {
  if not field.is_points_key(event.text) or browser.event_of(event.handle)?.cancelable != true {
    return
  }

  event.prevent_default()
  typing.tap_points()
}

// Counts the taps in a change to a field's text, as if each new key had been pressed, and returns
// the text without them. That's none if they're all there is, since points keys alone don't replace
// a field's text, which Tab leaves selected.
pub fn take_from(field: Field, before: Str, text: Str) -> Text? {
  kept = field.without_points_keys(text)
  is_only_taps = kept.is_empty() and not text.is_empty()
  added = keys_added(before, text)
  has_erased = added.is_empty() or text.char_count() < before.char_count() + added.size
  if has_erased and not is_only_taps { typing.end_taps(:typing) }
  for key in added {
    if field.is_points_key(key) { typing.tap_points() } else { typing.end_taps(:typing) }
  }

  if is_only_taps { none } else { kept }
}
