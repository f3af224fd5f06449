// The keys of the sorting screen: its shortcuts, Enter, and typing that has missed its field.
import widgets/shortcuts { Command }
import ./bagging
import ./cursor
import ./help
import ./points_key
import ./rules/draft { Field }
import ./typing

pub type Shortcut = points | undo | bag | clear | help

pub live commands: List<Command<Shortcut>> = [
  Command { id: Shortcut.points, label: "Mark points. Twice in a row unmarks them", keys: "plus" },
  Command { id: Shortcut.points, label: "The same, without Shift", keys: "=" },
  Command {
    id: Shortcut.undo,
    label: "Undo the last block, while nothing is typed",
    keys: "mod+z",
  },
  Command {
    id: Shortcut.bag,
    label: "Bag the full pile in the answer, or else the first",
    keys: "mod+enter",
  },
  Command { id: Shortcut.clear, label: "Clear what’s typed", keys: "escape" },
  Command { id: Shortcut.help, label: "Show this card", keys: "?" },
]

// While something is typed, Ctrl+Z is left to undo the typing.
live available = @commands.filter(command => command.id != :undo or typing.draft.is_blank())

var listener = shortcuts.Listener()

// Hears every key that no control has kept for itself. A shortcut that's held down counts once.
pub fn press(event: KeyEvent) {
  shortcut = take_shortcut(event) else return catch_stray(event)
  if event.repeat { return }

  match shortcut {
    :points => typing.tap_points()
    :undo => typing.undo()
    :bag => bagging.offer_full_pile()
    :clear => typing.start_over()
    :help => help.open()
  }
}

// A key that's taken as a shortcut is cancelled, so it isn't typed too.
fn take_shortcut(event: KeyEvent) -> Shortcut? {
  if points_key.is_pressed_in_field(event) {
    event.prevent_default()
    return :points
  }

  // The cursor is nearly always in a field, so the commands work there too. A plus sign is the same
  // key whether or not this keyboard needs Shift for it.
  key = KeyEvent { ..event, in_text_field: false, shift: event.shift and event.key != "+" }
  @listener.press(key, @available)
}

// The focus may still be on a control, such as the tabs. A key that types or erases is then sent to
// the field that had the cursor, which takes it because it has the focus before the browser acts.
fn catch_stray(event: KeyEvent) {
  if event.in_text_field or event.ctrl or event.meta or event.alt or event.repeat { return }

  if event.key == "Enter" {
    event.prevent_default()
    typing.enter(cursor.field)
  } else if event.key.char_count() == 1 or event.key is "Backspace" | "Delete" {
    cursor.restore()
  }
}

// Each field calls this, and so does Has points, for which `pressed_in` is none.
pub fn catch_enter(pressed_in: Field?, event: KeyEvent) {
  if event.key != "Enter" or is_bag_key(event) { return }
  event.prevent_default()
  event.stop_propagation()

  // A key that's held down would otherwise hand in a stack of blocks that don't exist.
  if not event.repeat { typing.enter(pressed_in) }
}

// Enter and Space work a button, which calls this so that they aren't taken for stray typing.
pub fn keep_own_keys(event: KeyEvent) {
  if event.key is "Enter" | " " and not is_bag_key(event) { event.stop_propagation() }
}

// Whatever takes Enter for itself has to let this one by.
fn is_bag_key(event: KeyEvent) -> Bool { shortcuts.keys_of(event) == "mod+enter" }
