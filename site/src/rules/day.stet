// Everything on the sorting table: the piles, the bags, and each block that has been handed in.
import json { Json }
import ./fit {
  Block, Dimensions, Finish, Limits, is_sound, is_usable, is_usable_whole, judge, most_tolerance,
}
import ./pile { Pile }
import ./unnumbered

pub data Placement { pile_id: Int, finish: Finish }

// The number is the one that's pinned to the block. One with no placement is in the spare basket.
// One that's in a bag keeps its placement, but has left that pile.
pub data Entry { number: Int, block: Block, placement: Placement?, bag: Int? = none }

pub fn Entry.is_in(self, pile_id: Int) -> Bool {
  claim result == (@bag is none and @placement?.pile_id == pile_id)

  @bag is none and @placement is some(placement) and placement.pile_id == pile_id
}

// Whether anything but its bag differs from the entry that was in its place before.
spec fn Entry.is_newly_placed(self, before: Entry?) -> Bool {
  before?.block != @block or before?.placement != @placement
}

// Whether each of these numbers is on a block that's either here or handed back.
spec fn has_no_gaps(entries: [Entry], handed_back: Set<Int>, from: Int, to: Int) -> Bool {
  after_last = if entries.is_empty() { from } else { entries[entries.size - 1].number + 1 }
  (every number in max(from, after_last)..to { handed_back.has(number) })
    and every at, entry in entries {
      after_previous = if at == 0 { from } else { entries[at - 1].number + 1 }
      every number in max(from, after_previous)..entry.number { handed_back.has(number) }
    }
}

// A pile that has gone into a bag, and the numbers of the spares that then joined it.
pub data Bagging { bag: Int, pile_id: Int, fetched: List<Int> }

// Other files can't write these fields, so the claims hold whatever the page does. They're also
// checked when a saved day is loaded. The entries are in the order that they were handed in.
pub type Day {
  pub readonly piles: Map<Int, Pile> = Map(),
  pub readonly entries: List<Entry> = [],
  pub readonly limits: Limits = Limits {},
  // Under each bag's number, its pile as that was when it was bagged.
  pub readonly bags: Map<Int, Pile> = Map(),
  pub readonly last_bag: Int = 0,
  // Kept until the next block, undo or bag, so that a reload doesn't lose the spares to fetch.
  pub readonly bagging: Bagging? = none,
  // Tells another tab that the next day has begun, even if no block or bag shows it.
  pub readonly sewing_day: Int = 1,
  // Blocks with a lower number than `first_number` were handed in on an earlier day.
  pub readonly first_number: Size = 1,
  pub readonly next_number: Int = 1,
  // The numbers of the blocks that have gone back to their makers, and may still be pinned to them.
  pub readonly handed_back: Set<Int> = Set(),
  // The number of today's last block, if that has been handed back, until the next block or day.
  pub readonly last_gone: Int? = none,
  next_pile_id: Int = 1,
}
  // --- Blocks and their piles ---
  // No block is in a pile or a bag that it's too small for, none is left too large to sew in, and
  // none with points is to be trimmed.
  claim every entry in @entries {
    if entry.bag is some(number) {
      @bags.get(number) is some(pile)
        and entry.placement is some(placement)
        and is_sound(entry.block, pile.block_size, placement.finish)
    } else if entry.placement is some(placement) {
      @piles.get(placement.pile_id) is some(pile)
        and is_sound(entry.block, pile.block_size, placement.finish)
    }
  }
  // No pile has more blocks than its quilt can use.
  // allow(slow-guard): A table has only a handful of piles.
  claim every id, pile in @piles { @entries.count(entry => entry.is_in(id)) <= pile.capacity() }
  claim every id, _ in @piles { id < @next_pile_id }
  claim @limits.tolerance <= most_tolerance
  // However a block comes to join a pile, it's held to the limits of that moment. Handing back and
  // the next day move blocks up the list, and have their own claims that they change none.
  claim every method except [hand_back, start_next_day] {
    every at, entry in @entries {
      if entry.placement is some(placement) and entry.is_newly_placed((old @entries).get(at)) {
        @piles.get(placement.pile_id) is some(pile)
          and judge(entry.block, pile.block_size, @limits) == :fits(placement.finish)
      }
    }
  }
  // Nor is it sent for trimming if any pile, full or not, would take it as it is.
  claim every method except [hand_back, start_next_day] {
    every at, entry in @entries {
      if entry.placement is some(placement) and entry.is_newly_placed((old @entries).get(at)) {
        placement.finish == :as_is
          or every _, pile in @piles { not is_usable_whole(entry.block, pile.block_size, @limits) }
      }
    }
  }
  // A sorted block may already have been cut. So only Undo, handing back, the next day and
  // clearing take one away, and nothing changes its number, its pile, its trim or its pile's size.
  claim every method except [undo, hand_back, start_next_day, clear_blocks] {
    every at, before in old @entries {
      @entries.get(at)?.block == before.block
        and @entries[at].number == before.number
        and if before.placement is some(placement) {
          @entries[at].placement == placement
            and @pile_of(@entries[at])?.block_size == (old self).pile_of(before)?.block_size
        }
    }
  }

  // --- Bags ---
  // A bag holds exactly one quilt's blocks.
  // allow(slow-guard): A day has only a handful of bags.
  claim every number, pile in @bags {
    @entries.count(entry => entry.bag == number) == pile.capacity()
  }
  claim every number, _ in @bags { number <= @last_bag }
  claim if @bagging is some(latest) { @bags.has(latest.bag) }
  claim every method except [clear_blocks] { @last_bag >= old @last_bag }
  // Only bagging makes a bag.
  claim every method except [bag, pack] {
    every number, _ in @bags { (old @bags).has(number) }
  }
  // Nothing changes a bag, or any block in it.
  claim every method except [start_next_day, clear_blocks] {
    (every number, pile in old @bags { @bags.get(number) == pile })
      and every before in old @entries { before.bag is none or @entries.has(before) }
  }

  // --- Numbers ---
  // No two blocks have the same number, even if one has been handed back.
  claim every at in 1..@entries.size { @entries[at - 1].number < @entries[at].number }
  claim every entry in @entries {
    entry.number < @next_number and not @handed_back.has(entry.number)
  }
  claim 1 <= @first_number <= @next_number and not @handed_back.has(@next_number)
  // Today's numbers skip only those that were handed back.
  claim has_no_gaps(@entries, @handed_back, @first_number, @next_number)
  claim every method except [clear_blocks] {
    every number in old @handed_back { @handed_back.has(number) }
  }
  // A number is only given back by Undo, and by clearing all the blocks.
  claim every method except [undo, clear_blocks] { @next_number >= old @next_number }
  claim every method except [start_next_day, clear_blocks] { @first_number == old @first_number }

  // --- Today's last block, once it has been handed back ---
  claim if @last_gone is some(number) { @handed_back.has(number) }
  // Once today's last block has been handed back, no earlier one is taken in its place, and that
  // lasts until another is sorted.
  claim every method except [hand_back, start_next_day, clear_blocks] {
    old @last_gone is none or @entries.size >= old @entries.size
  }
  claim every method except [hand_in, hand_back, start_next_day, clear_blocks] {
    @last_gone == old @last_gone
  }

pub Day is Json {
  is_saved = true
  version = 2

  fn upgrade(take old: unnumbered.Day) -> Day {
    entries = List.filled_by(old.entries.size, at => {
      Entry { number: at + 1, block: old.entries[at].block, placement: old.entries[at].placement }
    })

    next_number = entries.size + 1
    Day {
      piles: old.piles,
      entries,
      limits: old.limits,
      next_number,
      next_pile_id: old.next_pile_id,
    }
  }
}

pub fn Day.new() -> Day { Day {} }

pub fn Day.pile(self, id: Int) -> read Pile {
  require @piles.has(id)
  claim never panics
  claim @piles.get(id) == result

  @piles.get(id) else panic("no pile has this id")
}

// The pile that a block is in, or that its bag was filled from. It's none for a spare.
pub fn Day.pile_of(self, entry: Entry) -> read Pile? {
  claim if entry.placement is none { result is none }
  claim every id, pile in @piles { not entry.is_in(id) or result == pile }
  claim every number, pile in @bags {
    entry.placement is none or entry.bag != number or result == pile
  }

  placement = try entry.placement
  if entry.bag is some(number) { @bags.get(number) } else { @piles.get(placement.pile_id) }
}

pub fn Day.entry(self, number: Int) -> read Entry {
  @entries.first_where(entry => entry.number == number) else panic("no block has this number")
}

// The last block that's still here, unless it was handed in on an earlier day.
pub fn Day.last_today(self) -> read Entry? {
  claim result
    == if @entries.any(entry => entry.number >= @first_number) { @entries.last() } else { none }

  last = try @entries.last()
  if last.number < @first_number { none } else { last }
}

// Once the last block has been handed back there's none, or the person before would be credited.
pub fn Day.to_repeat(self) -> read Entry? {
  claim result is none or result == @last_today()

  if @last_gone is none { @last_today() } else { none }
}

pub fn Day.count_in(self, pile_id: Int) -> Int {
  claim result == @entries.count(entry => entry.bag is none and entry.placement?.pile_id == pile_id)

  @entries.count(entry => entry.is_in(pile_id))
}

pub fn Day.entries_in(self, pile_id: Int) -> List<Entry> {
  @entries.filter(entry => entry.is_in(pile_id))
}

pub fn Day.entries_in_bag(self, number: Int) -> List<Entry> {
  @entries.filter(entry => entry.bag == number)
}

pub fn Day.blocks_in(self, pile_id: Int) -> List<Block> {
  @entries_in(pile_id).map(entry => entry.block)
}

pub fn Day.still_needed(self, pile_id: Int) -> Int {
  claim result >= 0
  claim result + @blocks_in(pile_id).size == @pile(pile_id).across * @pile(pile_id).down

  @pile(pile_id).capacity() - @count_in(pile_id)
}

pub fn Day.is_full(self, pile_id: Int) -> Bool {
  claim result == (@piles.has(pile_id) and @still_needed(pile_id) == 0)

  @piles.get(pile_id) is some(pile) and @count_in(pile_id) == pile.capacity()
}

// Whether a pile of this size would take the block, if it had room.
pub spec fn Day.suits(self, size: Dimensions, block: Block) -> Bool {
  may_be_cut = every _, pile in @piles { not is_usable_whole(block, pile.block_size, @limits) }
  is_usable_whole(block, size, @limits) or (may_be_cut and is_usable(block, size, @limits))
}

// How the block would be made ready for a pile of this size. A cut is final, so a block that any
// pile would take as it is stays whole, even if that pile is full.
pub fn Day.finish_for(self, size: Dimensions, block: Block) -> Finish? {
  claim (result is not none) == @suits(size, block)
  claim if result is some(finish) { judge(block, size, @limits) == :fits(finish) }

  // Suggesting a pile asks about thousands of sizes, and most are too far off to be worth judging.
  over = block.size.short_side() - size.short_side()
  if over < 0 or over > max(@limits.tolerance, @limits.most_trim) { return none }

  :fits(finish) = judge(block, size, @limits) else return none
  is_needless_cut = finish != :as_is
    and @piles.any((_, pile) => judge(block, pile.block_size, @limits) is :fits(:as_is))
  if is_needless_cut { none } else { finish }
}

pub spec fn Day.can_take(self, pile_id: Int, block: Block) -> Bool {
  @piles.get(pile_id) is some(pile)
    and @count_in(pile_id) < pile.capacity()
    and @suits(pile.block_size, block)
}

// Where a block would go now. Of the piles that can take it, that's the one nearest to its size,
// or the earliest of those, so that one quilt is finished before its twin is begun.
pub fn Day.find_place(self, block: Block) -> Placement? {
  claim never panics
  claim (result is none) == (every id, _ in @piles { not @can_take(id, block) })
  claim if result is some(found) {
    @can_take(found.pile_id, block)
      and judge(block, @pile(found.pile_id).block_size, @limits) == :fits(found.finish)
  }

  claim if result is some(found) {
    every id, other in @piles {
      if @can_take(id, block) {
        block.size.distance(@pile(found.pile_id).block_size)
          <= block.size.distance(other.block_size)
      }
    }
  }

  // Any pile that comes before it on the table, and could take the block, is further off.
  spec ids = @piles.keys()
  claim if result is some(found) {
    every at, id in ids {
      every earlier in 0..at {
        if id == found.pile_id and @can_take(ids[earlier], block) {
          block.size.distance(@pile(id).block_size)
            < block.size.distance(@pile(ids[earlier]).block_size)
        }
      }
    }
  }

  open = @piles.keys()
    .filter(id => @finish_for(@pile(id).block_size, block) is not none and @still_needed(id) > 0)
  pile_id = try open.min_by(id => block.size.distance(@pile(id).block_size))
  finish = @finish_for(@pile(pile_id).block_size, block) else panic("it fits every open pile")
  Placement { pile_id, finish }
}

pub fn Day.hand_in(edit self, block: Block) {
  claim never panics
  claim @entries
    == old @entries + [Entry { number: old @next_number, block, placement: old @find_place(block) }]
  claim identical(@piles, old @piles) and @limits == old @limits
  claim @undo_refusal() is none

  proof numbers_are_few(self, @next_number)
  placement = @find_place(block)
  @entries.push(Entry { number: @next_number, block, placement })
  @next_number += 1

  // Undo may have gone back past blocks that were handed back.
  while @handed_back.has(@next_number) {
    invariant @next_number - @first_number
      <= @entries.size + count_below(@handed_back.keys(), @next_number)
    invariant @next_number > old @next_number
    invariant every skipped in (old @next_number + 1)..@next_number { @handed_back.has(skipped) }

    proof count_grows(@handed_back.keys(), @next_number)
    @next_number += 1
  }

  @bagging = none
  @last_gone = none
}

spec fn count_below(numbers: [Int], limit: Int) -> Int { numbers.count(number => number < limit) }

proof fn count_grows(numbers: [Int], limit: Int) {
  claim count_below(numbers, limit + 1) >= count_below(numbers, limit) + Int(numbers.has(limit))

  if numbers.size > 0 { count_grows(numbers[1..], limit) }
}

// Each of today's numbers is on a block that's here or handed back, so they can't run out.
proof fn numbers_are_few(day: Day, limit: Int) {
  require day.first_number <= limit <= day.next_number

  spec here = day.entries.map(entry => entry.number)
  claim limit - day.first_number
    <= count_below(here, limit) + count_below(day.handed_back.keys(), limit)

  decreases limit - day.first_number

  if limit == day.first_number { return }
  at = day.entries.find_where(entry => entry.number >= limit - 1) else day.entries.size
  prove day.handed_back.has(limit - 1) or (at < here.size and here[at] == limit - 1)
  numbers_are_few(day, limit - 1)
  count_grows(here, limit - 1)
  count_grows(day.handed_back.keys(), limit - 1)
}

pub type UndoRefusal = handed_back(number: Int) | in_bag(number: Int, bag: Int)

// Why today's last block can't be undone, if there has been one and it can't.
pub fn Day.undo_refusal(self) -> UndoRefusal? {
  if @last_gone is some(number) { return :handed_back(number) }
  last = try @last_today()
  :in_bag(last.number, try last.bag)
}

// Removes today's last block and returns it, unless that's in a bag or has been handed back.
pub fn Day.undo(edit self) -> Entry? {
  claim (result is none)
    == old (@last_gone is not none or @last_today() is none or @last_today()?.bag is not none)
  claim if result is some(last) {
    @entries + [last] == old @entries
  } else {
    identical(self, old self)
  }

  claim identical(@piles, old @piles) and @limits == old @limits

  // Its number is given back, and is never one from an earlier day.
  claim if result is some(last) { @next_number == last.number >= old @first_number }

  last = try @last_today()
  if @undo_refusal() is not none { return none }
  @next_number = last.number
  @bagging = none
  @entries.pop()
}

// Removes a block for good, if it's still just as it was `shown`, and returns whether it did. A bag
// holds a whole quilt, so a block that's in one stays there.
pub fn Day.hand_back(edit self, shown: Entry) -> Bool {
  claim result == ((old @entries).has(shown) and shown.bag is none)
  claim if result {
    @entries == (old @entries).filter(entry => entry != shown) and @handed_back.has(shown.number)
  } else {
    identical(self, old self)
  }

  claim identical(@piles, old @piles) and @limits == old @limits
  claim @next_number == old @next_number

  // Just one block goes, and only its own quilt needs one more.
  claim if result { @entries.size == old @entries.size - 1 }
  claim every id, _ in @piles {
    @count_in(id) == old @count_in(id) - (if result and shown.is_in(id) { 1 } else { 0 })
  }

  // The person before is never credited, and the other spares are still to be fetched.
  claim if result {
    @to_repeat() == if old @to_repeat() == shown { none } else { old @to_repeat() }
  }

  claim if result and old @to_repeat() == shown {
    @last_gone == shown.number
  } else {
    @last_gone == old @last_gone
  }

  claim if result and old @bagging is some(before) {
    @bagging
      == Bagging { ..before, fetched: before.fetched.filter(number => number != shown.number) }
  }

  at = @entries.find(shown) else return false
  if shown.bag is not none { return false }
  if @to_repeat()?.number == shown.number { @last_gone = shown.number }
  _ = @entries.remove(at)
  @handed_back.add(shown.number)
  if edit @bagging is some(latest) { latest.fetched.retain(number => number != shown.number) }
  true
}

// Only the claim below calls this. It isn't a spec function, since those can't assume that an edit
// returns.
fn Day.after_hand_back_and_undo(self, shown: Entry) -> Day? {
  var day = self
  if not day.hand_back(shown) { return none }
  _ = day.undo()
  day
}

// Whatever came before, handing back the last block and pressing Undo loses no other.
pub proof fn undo_after_hand_back_loses_no_other_block(day: Day, last: Entry, after: Day) {
  require day.last_today() == last and day.after_hand_back_and_undo(last) == some(after)
  claim every entry in day.entries { entry == last or after.entries.has(entry) }
}

pub fn Day.add_pile(edit self, pile: Pile) {
  claim @entries == old @entries and @piles.size == old @piles.size + 1
  claim every id, other in old @piles { @piles.get(id) == other }
  claim @piles.values() == (old @piles).values() + [pile] and @limits == old @limits

  @piles[@next_pile_id] = pile
  @next_pile_id += 1
}

pub type PileRefusal = gone | has_blocks | too_few_places(blocks: Int)

// A pile that has blocks keeps its size, since they may already have been cut to it.
pub fn Day.change_pile(edit self, id: Int, changed: Pile) {
  claim @entries == old @entries and @limits == old @limits
  claim if succeeds { @piles.get(id) == changed } else { identical(self, old self) }
  claim @piles.keys() == (old @piles).keys()
  claim every other, before in old @piles { other == id or @piles.get(other) == before }

  spec blocks = old @count_in(id)
  claim succeeds
    == ((old @piles).get(id) is some(before)
      and (blocks == 0 or changed.block_size == before.block_size)
      and blocks <= changed.capacity())

  pile = @piles.get(id) else fail PileRefusal.gone
  count = @count_in(id)
  if count > 0 and changed.block_size != pile.block_size { fail PileRefusal.has_blocks }
  if count > changed.capacity() { fail PileRefusal.too_few_places(count) }
  @piles[id] = changed
}

// Leaves a pile that has blocks where it is.
pub fn Day.remove_empty_pile(edit self, id: Int) {
  claim @entries == old @entries and @limits == old @limits
  claim every other, before in old @piles { other == id or @piles.get(other) == before }
  claim if old @count_in(id) == 0 {
    @piles.keys() == (old @piles).keys().filter(other => other != id)
  } else {
    identical(self, old self)
  }

  if @entries.any(entry => entry.is_in(id)) { return }
  @piles.retain((other, _) => other != id)
}

// New limits are for the blocks that are still to come.
pub fn Day.set_limits(edit self, limits: Limits) {
  require limits.tolerance <= most_tolerance
  claim identical(self, Day { ..old self, limits })

  @limits = limits
}

// Moves the spare with this number into a pile, if there's now one that can take it.
pub fn Day.move_spare(edit self, number: Int) {
  claim never panics
  claim identical(@piles, old @piles) and @limits == old @limits
  claim @entries.size == old @entries.size
  claim every at, before in old @entries {
    if before.number == number and before.placement is none {
      @entries[at] == Entry { ..before, placement: old @find_place(before.block) }
    } else {
      @entries[at] == before
    }
  }

  at = @entries.find_where(entry => entry.number == number) else return
  if @entries[at].placement is not none { return }
  placement = @find_place(@entries[at].block)
  @entries[at].placement = placement
}

// Puts a full pile's blocks in the next bag, and leaves the pile in its place for the next quilt.
// That begins with the spares that `move_spare` would move to it.
pub fn Day.bag(edit self, pile_id: Int) {
  spec was_full = old @is_full(pile_id)
  spec number = old @last_bag + 1
  claim if not was_full { identical(self, old self) }
  claim identical(@piles, old @piles)
    and @limits == old @limits
    and @next_number == old @next_number
  claim @entries.size == old @entries.size
  claim if was_full {
    @last_bag == number
      and @bags.size == old @bags.size + 1
      and @bags.get(number) == @pile(pile_id)
      and @bagging?.bag == number
      and @bagging?.pile_id == pile_id
  }

  // The pile's blocks go into the bag, spares may join the pile, and every other block stays put.
  claim if was_full {
    every at, before in old @entries {
      if before.is_in(pile_id) {
        @entries[at] == Entry { ..before, bag: number }
      } else {
        @entries[at] == before or (before.placement is none and @entries[at].is_in(pile_id))
      }
    }
  }

  // The spares to fetch are just the blocks that are now in the pile, lowest first.
  claim if was_full {
    @bagging?.fetched == @entries_in(pile_id).map(entry => entry.number)
  }

  if not @is_full(pile_id) { return }
  @pack(pile_id)
  @fetch(pile_id, needs_trimming: false)
  @fetch(pile_id, needs_trimming: true)
  fetched = @entries_in(pile_id).map(entry => entry.number)
  @bagging = Bagging { bag: @last_bag, pile_id, fetched }
}

fn Day.pack(edit self, pile_id: Int) {
  require @is_full(pile_id)

  number = @last_bag + 1
  spec earlier = @entries
  prove every entry in earlier { entry.bag != number }
  @bags[number] = @pile(pile_id)
  @last_bag = number
  @entries =
    @entries.map(entry => if entry.is_in(pile_id) { Entry { ..entry, bag: number } } else { entry })
  prove @entries.count(entry => entry.bag == number) == earlier.count(entry => entry.is_in(pile_id))
  prove every other, _ in old @bags {
    @entries.count(entry => entry.bag == other) == earlier.count(entry => entry.bag == other)
  }
}

// Moves the spares of one kind that would go to this pile, lowest number first.
fn Day.fetch(edit self, pile_id: Int, needs_trimming: Bool) {
  claim @has_only_fetched(old self, pile_id)

  for at in 0..@entries.size {
    invariant @has_only_fetched(old self, pile_id)

    if @entries[at].placement is not none { continue }
    place = @find_place(@entries[at].block) else continue
    if place.pile_id == pile_id and (place.finish != :as_is) == needs_trimming {
      @move_spare(@entries[at].number)
    }
  }
}

// Whether all that has happened since the earlier day is that spares have joined this pile, each as
// it could have been handed in.
spec fn Day.has_only_fetched(self, earlier: Day, pile_id: Int) -> Bool {
  identical(@piles, earlier.piles)
    and identical(@bags, earlier.bags)
    and @limits == earlier.limits
    and @next_number == earlier.next_number
    and @last_bag == earlier.last_bag
    and @entries.size == earlier.entries.size
    and every at, before in earlier.entries {
      @entries[at] == before
        or (before.placement is none
          and @entries[at].placement is some(placement)
          and @entries[at] == Entry { ..before, placement }
          and placement.pile_id == pile_id
          and @piles.has(pile_id)
          and @finish_for(@pile(pile_id).block_size, before.block) == placement.finish)
    }
}

// Forgets the bags and their blocks, which have gone home. Both numberings carry on.
pub fn Day.start_next_day(edit self) {
  claim @entries == (old @entries).filter(entry => entry.bag is none) and @bags.size == 0
  claim identical(@piles, old @piles) and @limits == old @limits
  claim @next_number == old @next_number and @last_bag == old @last_bag
  claim @last_today() is none and @bagging is none

  prove every later in 0..@entries.size {
    every earlier in 0..later { @entries[earlier].number < @entries[later].number }
  }

  @entries.retain(entry => entry.bag is none)
  @bags = Map()
  @bagging = none
  @last_gone = none
  @first_number = @next_number
  @sewing_day += 1
}

pub fn Day.clear_blocks(edit self) {
  claim @entries.is_empty() and @bags.size == 0 and @next_number == 1 and @last_bag == 0
  claim identical(@piles, old @piles)
    and @limits == old @limits
    and @next_pile_id == old @next_pile_id

  // Only the set-up is kept. Every other field takes its default, as will any that's added later.
  self = Day { piles: @piles, limits: @limits, next_pile_id: @next_pile_id }
}
