// The question that comes before a pile is bagged.
import widgets/dialog
import ./store
import ./typing

// Whether the question has closed since the sorting screen last had a first click.
var is_just_answered = false

// The second half of a double click on the question's buttons lands on the form behind them, where
// it would move the cursor, change the points or sort a block.
pub fn ignore_leftover_click(event: PointerEvent) {
  if event.click_count < 2 { @is_just_answered = false }
  if @is_just_answered { event.prevent_default() }
}

pub action ask_to_bag(id: Int) {
  skip if running

  shown = copy store.day
  blocks = shown.count_in(id).with_noun("block", "blocks")
  typing.interrupt()
  is_agreed = await dialog.confirm(
    "Bag {shown.pile(id).name}?",
    detail: "This puts its {blocks} in a bag, and can’t be undone.",
    accept: "Yes, bag it",
    is_destructive: true,
  )
  @is_just_answered = true
  typing.restore_cursor()
  if not is_agreed { return }
  store.bag(id, shown)

  // On a phone, the piles are a long way below the answer.
  Window.scroll_into_view("answer")
}
