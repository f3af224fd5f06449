// The button that hands a block back to its maker, and the question that comes first.
import widgets/dialog
import ./rules/day { Entry }
import ./rules/wording
import ./store

pub view HandBack(entry: Entry) {
  if entry.bag is none {
    <button aria-label="Hand back No. {entry.number}" on.click={ask_to_hand_back(entry)}>
      "Hand back"
    </button>
  } else {
    <small>"Stays in its bag"</small>
  }
}

action ask_to_hand_back(entry: Entry) {
  skip if running

  // It asks again if another tab has moved the block from where the question said it was.
  var shown = entry
  while await is_agreed(shown) {
    if store.hand_back(shown) { return }
    shown = store.day.entries.first_where(other => {
      other.number == entry.number and other.block == entry.block and other.bag is none
    }) else return
  }
}

fn is_agreed(entry: Entry) -> Bool {
  claim if result { dialog.confirm returned true }

  place = wording.place(store.day, entry)
  size = wording.dimensions(entry.block.size)
  await dialog.confirm(
    "Hand back No. {entry.number} to {entry.block.maker}?",
    detail: "It measured {size}. Take it out of {place}. This can’t be undone.",
    accept: "Yes, hand it back",
    is_destructive: true,
  )
}
