// The question that comes before a pile is bagged.
import widgets/dialog
import ./cursor
import ./rules/spares
import ./scrolling
import ./store
import ./typing

// Asks about the pile that the answer names, if that's full, or else about the first that is.
pub fn offer_full_pile() {
  full = store.day.piles.keys().filter(id => store.day.is_full(id))
  id = full.first_where(other => is_named(other)) else (full.first() else return)
  ask_to_bag(id)
}

// A spare's reason names a pile too, as in "Indigo is full".
fn is_named(id: Int) -> Bool {
  if store.news is :sorted(entry) and entry.placement is none {
    store.day.find_place(entry.block) is none
      and spares.nearest_miss(store.day, entry.block)?.pile_id == id
  } else {
    store.news.is_about(id)
  }
}

pub action ask_to_bag(id: Int) {
  skip if running

  shown = copy store.day
  blocks = shown.count_in(id).with_noun("block", "blocks")
  typing.end_taps(:question)
  is_agreed = await dialog.confirm(
    "Bag {shown.pile(id).name}?",
    detail: "This puts its {blocks} in a bag, and can’t be undone.",
    accept: "Yes, bag it",
    is_destructive: true,
  )
  cursor.restore()
  if not is_agreed { return }
  store.bag(id, shown)
  scrolling.show_answer()
}
