// The day, which is saved in the browser after each change. Other files change it only through
// the functions here.
import storage
import ./rules/day { Bagging, Day, Entry, UndoRefusal }
import ./rules/fit { Allowance, Block, Limits }
import ./rules/pile { Pile }
import ./rules/undo_memory { Removal, UndoMemory }

// The :unsent area outlasts a browser that's killed, as it may be when a battery runs out.
live saved = storage.slot("day", starting_day(), area: :unsent, on.outside_change: catch_up())

pub live day = @saved.value
pub live is_unreadable = @saved.is_unreadable

var last_undo = UndoMemory()
pub live undone = @last_undo.removal

// Whether Undo has a block to remove, or else a reason to give for leaving it.
pub live undo_has_answer = @day.last_today() is not none or @day.undo_refusal() is not none

// The block that Enter repeats. After an undo it's the one that was removed, so that it can be
// corrected without being credited to the person before.
live latest: Entry? = if @undone is none { @day.to_repeat() } else { @undone?.entry }
pub live last_block = @latest?.block

// What the answer is about.
pub type News =
  | nothing
  | sorted(Entry)
  | undone(Removal)
  | bagged(Bagging)
  | not_undone(UndoRefusal)
  | handed_back(number: Int)

// Several of these can hold at once, and the first is what the volunteer reads.
//
// - A refusal is ended by a bag, and a bag's answer by a removal. So if either is here, it's newer
//   than the bag or the removal below it.
// - A hand-back may be newer than a bag or a removal, but gives way to them. The spares are still
//   to be fetched, and Enter would still put the undone block back.
// - The last block is what's left to show when nothing else has happened since.
pub live news: News = if @last_undo.refusal is some(refusal) {
  :not_undone(refusal.why)
} else if @day.bagging is some(bagging) {
  :bagged(bagging)
} else if @undone is some(removal) {
  :undone(removal)
} else if @day.last_gone is some(number) {
  :handed_back(number)
} else if @latest is some(entry) {
  :sorted(entry)
} else {
  :nothing
}

pub fn News.is_about(self, pile_id: Int) -> Bool {
  match self {
    :nothing | :not_undone(_) | :handed_back(_) => false
    :sorted(entry) => entry.is_in(pile_id)
    :undone(removal) => removal.entry.is_in(pile_id)
    :bagged(bagging) => bagging.pile_id == pile_id
  }
}

fn starting_day() -> Day {
  var fresh = Day()
  for starting_pile in pile.starting_piles { fresh.add_pile(starting_pile) }
  fresh
}

// Another tab has changed the day.
fn catch_up() { @last_undo.catch_up(@day) }

fn forget_undo() { @last_undo = UndoMemory() }

pub fn hand_in(block: Block) {
  forget_undo()
  @saved.change(it => it.hand_in(block))
}

// Does nothing if another tab has got ahead of this one, whose last block then isn't the last.
pub fn undo() {
  if not @undo_has_answer { return }
  if @day.undo_refusal() is some(why) { return @last_undo.note_refusal(why, @day) }
  shown = copy @day.entries
  entry = @saved.change(it => if it.entries == shown { it.undo() } else { none }) else return
  @last_undo.note_removal(entry, @day)
}

// Returns false, and does nothing, if another tab has changed the block since it was `shown`.
pub fn hand_back(shown: Entry) -> Bool { @saved.change(it => it.hand_back(shown)) }

// Does nothing if, since the block was `shown`, another tab has changed it or removed one before
// it.
pub fn move_spare(shown: Entry) {
  row = @day.entries.find(shown) else return
  @saved.change(it => if it.entries.get(row) == shown { it.move_spare(shown.number) })
}

// Does nothing if another tab has changed the pile since it was `shown`, as it may be another
// quilt.
pub fn bag(id: Int, shown: Day) {
  (pile, entries) = (copy shown.piles.get(id), shown.entries_in(id))
  @last_undo.note_bagging()
  @saved.change(it => if it.piles.get(id) == pile and it.entries_in(id) == entries { it.bag(id) })
}

// Adds the pile if `id` is none.
pub fn save_pile(id: Int?, changed: Pile) {
  @saved.change(it => if id is some(known) {
    it.change_pile(known, changed)
  } else {
    it.add_pile(changed)
  })
}

pub fn remove_empty_pile(id: Int) { @saved.change(it => it.remove_empty_pile(id)) }

pub fn set_tolerance(tolerance: Allowance) {
  @saved.change(it => it.set_limits(Limits { ..it.limits, tolerance }))
}

pub fn set_most_trim(most_trim: Allowance) {
  @saved.change(it => it.set_limits(Limits { ..it.limits, most_trim }))
}

// Returns false, and does nothing, if another tab has changed the bags since they were `shown`.
pub fn start_next_day(shown: Map<Int, Pile>) -> Bool {
  has_started = @saved.change(it => {
    if it.bags != shown { return false }
    it.start_next_day()
    true
  })

  if has_started { forget_undo() }
  has_started
}

pub fn clear_blocks() {
  forget_undo()
  @saved.change(it => it.clear_blocks())
}
