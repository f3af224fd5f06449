// What one tab remembers of Undo. It isn't saved, so a reload forgets it all, as do the next block,
// the next day and clearing.
import ./day { Day, Entry, UndoRefusal }
import ./wording

// `place` is where the block was. It's kept here, since a pile may be removed once it's empty.
pub data Removal { entry: Entry, place: Text, entries_left: List<Entry>, sewing_day: Int }

// Whether no block has been sorted, undone or cleared since, and no day begun. Blocks may have been
// moved or handed back.
fn Removal.is_latest(self, now: Day) -> Bool {
  left = @entries_left.filter(entry => not now.handed_back.has(entry.number))
  left.map(entry => entry.block) == now.entries.map(entry => entry.block)
    and @entry.number == now.next_number
    and @sewing_day == now.sewing_day
}

pub data Refusal { why: UndoRefusal, last_bag: Int }

// Whether Undo would still say the same, and no bag has been made since.
fn Refusal.is_latest(self, now: Day) -> Bool {
  @why == now.undo_refusal() and @last_bag == now.last_bag
}

// It can hold both, since an Undo that's refused keeps the block that was undone just before.
pub type UndoMemory {
  // What Undo last removed, until the next block, removal, day or clearing.
  pub readonly removal: Removal? = none,
  // Why Undo has just changed nothing, until the next block, bag, day or clearing.
  pub readonly refusal: Refusal? = none,
}

pub fn UndoMemory.new() -> UndoMemory { UndoMemory {} }

// `now` is the day without that entry.
pub fn UndoMemory.note_removal(edit self, entry: Entry, now: Day) {
  place = wording.place(now, entry)
  @removal = Removal { entry, place, entries_left: now.entries, sewing_day: now.sewing_day }
}

pub fn UndoMemory.note_refusal(edit self, why: UndoRefusal, now: Day) {
  @refusal = Refusal { why, last_bag: now.last_bag }
}

// The removal stays, so that Enter can still put that block back.
pub fn UndoMemory.note_bagging(edit self) { @refusal = none }

// Another tab doesn't say what it has done, so this works out from the day what has ended.
pub fn UndoMemory.catch_up(edit self, now: Day) {
  if @removal is some(removal) and not removal.is_latest(now) { @removal = none }
  if @refusal is some(refusal) and not refusal.is_latest(now) { @refusal = none }
}
