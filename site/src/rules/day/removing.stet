// The two ways in which one block leaves the table: Undo, and handing it back.
part of day

pub type UndoRefusal = handed_back(number: Int) | in_bag(number: Int, bag: Int)

// Why today's last block can't be undone, if there has been one and it can't.
pub fn Day.undo_refusal(self) -> UndoRefusal? {
  if @last_gone is some(number) { return :handed_back(number) }
  last = try @last_today()
  :in_bag(last.number, try last.bag)
}

// Removes today's last block and returns it, unless that's in a bag or has been handed back.
pub fn Day.undo(edit self) -> Entry? {
  claim (result is none)
    == old (@last_gone is not none or @last_today() is none or @last_today()?.bag is not none)
  claim if result is some(last) {
    @entries + [last] == old @entries
  } else {
    identical(self, old self)
  }

  claim identical(@piles, old @piles) and @limits == old @limits

  // Its number is given back, and is never one from an earlier day.
  claim if result is some(last) { @next_number == last.number >= old @first_number }

  last = try @last_today()
  if @undo_refusal() is not none { return none }
  @next_number = last.number
  @bagging = none
  @entries.pop()
}

// Removes a block for good, if it's still just as it was `shown`, and returns whether it did. A bag
// holds a whole quilt, so a block that's in one stays there.
pub fn Day.hand_back(edit self, shown: Entry) -> Bool {
  claim result == ((old @entries).has(shown) and shown.bag is none)
  claim if result {
    @entries == (old @entries).filter(entry => entry != shown) and @handed_back.has(shown.number)
  } else {
    identical(self, old self)
  }

  claim identical(@piles, old @piles) and @limits == old @limits
  claim @next_number == old @next_number

  // Just one block goes, and only its own quilt needs one more.
  claim if result { @entries.size == old @entries.size - 1 }
  claim every id, _ in @piles {
    @count_in(id) == old @count_in(id) - (if result and shown.is_in(id) { 1 } else { 0 })
  }

  // The person before is never credited, and the other spares are still to be fetched.
  claim if result {
    @to_repeat() == if old @to_repeat() == shown { none } else { old @to_repeat() }
  }

  claim if result and old @to_repeat() == shown {
    @last_gone == shown.number
  } else {
    @last_gone == old @last_gone
  }

  claim if result and old @bagging is some(before) {
    @bagging
      == Bagging { ..before, fetched: before.fetched.filter(number => number != shown.number) }
  }

  at = @entries.find(shown) else return false
  if shown.bag is not none { return false }
  if @to_repeat()?.number == shown.number { @last_gone = shown.number }
  _ = @entries.remove(at)
  @handed_back.add(shown.number)
  if edit @bagging is some(latest) { latest.fetched.retain(number => number != shown.number) }
  true
}

// Only the claim below calls this. It isn't a spec function, since those can't assume that an edit
// returns.
fn Day.after_hand_back_and_undo(self, shown: Entry) -> Day? {
  var day = self
  if not day.hand_back(shown) { return none }
  _ = day.undo()
  day
}

// Whatever came before, handing back the last block and pressing Undo loses no other.
pub proof fn undo_after_hand_back_loses_no_other_block(day: Day, last: Entry, after: Day) {
  require day.last_today() == last and day.after_hand_back_and_undo(last) == some(after)
  claim every entry in day.entries { entry == last or after.entries.has(entry) }
}
