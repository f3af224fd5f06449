// A card of instructions, for whoever takes over the ruler.
import widgets/dialog
import widgets/shortcuts { Command }
import ./cursor
import ./keyboard

pub var is_open = false

pub fn open() { @is_open = true }

pub fn close() {
  @is_open = false
  cursor.restore()
}

// These keys depend on the field, so they aren't commands, and are listed here only to be shown.
const field_keys: List<Command<Int>> = [
  Command {
    id: 1,
    label: "Go to the next field, sort the block, or repeat the last",
    keys: "enter",
  },
  Command { id: 2, label: "Pick an earlier maker from the suggestions", keys: "down" },
  Command { id: 3, label: "Mark points, while in Width or Height", keys: "p" },
]

pub view Help(on.close) {
  <dialog.Dialog class="help" aria-label="How to sort" on.close={on.close()}>
    <div class="stack">
      // The button takes the focus, so at the bottom it would scroll the card's top out of view.
      <header>
        <h2>"How to sort"</h2>
        <button class="primary" on.click={on.close()}>"Back to the table"</button>
      </header>
      <p>
        "Measure from raw edge to raw edge. Type inches, a space, then eighths, so that "
        <b>"12 3"</b>
        " is 12⅜”. Mark a block that has points which trimming would cut off. Then pin its number to it, and put it on its pile."
      </p>
      <p>
        "When a pile is full, press " <b>"Bag it"</b>
        ". That’s final, so it asks first, and Tab then Enter says yes. The answer gives the bag’s number, and the spares to fetch for that pile’s next quilt."
      </p>
      <p>
        "If a maker wants a block again, press " <b>"Hand back"</b>
        " in its row of All blocks or Spares. That’s final too, and the question says where to find the block. Its number isn’t used again. A block in a bag stays there."
      </p>
      <p>
        "On the next sewing day, choose " <b>"Start the next day…"</b>
        " in Set up. It forgets the bags, so print their sheets first. The piles and the spares stay, with their numbers."
      </p>
      <shortcuts.Sheet commands={field_keys}/>
      <shortcuts.Sheet commands={keyboard.commands}/>
    </div>
  </dialog.Dialog>
}
