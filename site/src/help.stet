// A card of instructions, for whoever takes over the ruler.
import widgets/dialog
import widgets/shortcuts { Command }
import ./keyboard

// The fields handle these keys themselves, so they're listed here only to be shown.
const field_keys: List<Command<Int>> = [
  Command {
    id: 1,
    label: "Go to the next field, sort the block, or repeat the last",
    keys: "enter",
  },
  Command { id: 2, label: "Pick an earlier maker from the suggestions", keys: "down" },
  Command { id: 3, label: "Mark points, while in Width or Height", keys: "p" },
]

pub view Help(on.close) {
  <dialog.Dialog aria-label="How to sort" on.close={on.close()}>
    <div class="stack">
      <h2>"How to sort"</h2>
      <p>
        "Measure from raw edge to raw edge. Type inches, a space, then eighths, so that "
        <b>"12 3"</b>
        " is 12⅜”. Mark a block that has points which trimming would cut off. Then pin its number to it, and put it on its pile."
      </p>
      <p>
        "When a pile is full, press " <b>"Bag it"</b>
        ". That’s final, so it asks first, and Tab then Enter says yes. Put the pile in a bag with that number on it, and fetch the spares that the answer lists."
      </p>
      <p>
        "On the next sewing day, choose " <b>"Start the next day…"</b>
        " in Set up. It forgets the bags, so print their sheets first. The piles and the spares stay, with their numbers."
      </p>
      <shortcuts.Sheet commands={field_keys}/>
      <shortcuts.Sheet commands={keyboard.commands}/>
      <button class="primary" on.click={on.close()}>"Back to the table"</button>
    </div>
  </dialog.Dialog>
}
