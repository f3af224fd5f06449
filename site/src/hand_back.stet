// The button that hands a block back to its maker, and the question that comes first.
import widgets/dialog
import ./rules/day { Entry }
import ./rules/wording
import ./store

pub view HandBack(entry: Entry) {
  if entry.bag is none {
    <button aria-label="Hand back No. {entry.number}" on.click={ask_to_hand_back(entry)}>
      "Hand back"
    </button>
  } else {
    <small>"Stays in its bag"</small>
  }
}

action ask_to_hand_back(entry: Entry) {
  skip if running

  if await is_agreed(entry) { _ = store.hand_back(entry) }
}

fn is_agreed(entry: Entry) -> Bool {
  place = store.day.pile_of(entry)?.name else "the spare basket"
  size = wording.dimensions(entry.block.size)
  await dialog.confirm(
    "Hand back No. {entry.number} to {entry.block.maker}?",
    detail: "It measured {size}. Take it out of {place}. This can’t be undone.",
    accept: "Yes, hand it back",
    is_destructive: true,
  )
}
