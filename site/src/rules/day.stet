// Everything on the sorting table: the piles, the bags, and each block that has been handed in.
// This file has the day, what always holds of it, and the ways to read it. The methods that change
// it are in its parts.
import json { Json }
import ./fit {
  Block, Dimensions, Finish, Limits, is_sound, is_usable, is_usable_whole, judge, most_tolerance,
}
import ./pile { Pile }
import ./unnumbered

part day/sorting, day/removing, day/bags, day/setup, day/lemmas

pub data Placement { pile_id: Int, finish: Finish }

// The number is the one that's pinned to the block. One with no placement is in the spare basket.
// One that's in a bag keeps its placement, but has left that pile.
pub data Entry { number: Int, block: Block, placement: Placement?, bag: Int? = none }

pub fn Entry.is_in(self, pile_id: Int) -> Bool {
  claim result == (@bag is none and @placement?.pile_id == pile_id)

  @bag is none and @placement is some(placement) and placement.pile_id == pile_id
}

// Whether anything but its bag differs from the entry that was in its place before.
pub spec fn Entry.is_newly_placed(self, before: Entry?) -> Bool {
  before?.block != @block or before?.placement != @placement
}

// Whether each of these numbers is on a block that's either here or handed back.
spec fn has_no_gaps(entries: [Entry], handed_back: Set<Int>, from: Int, to: Int) -> Bool {
  after_last = if entries.is_empty() { from } else { entries[entries.size - 1].number + 1 }
  (every number in max(from, after_last)..to { handed_back.has(number) })
    and every at, entry in entries {
      after_previous = if at == 0 { from } else { entries[at - 1].number + 1 }
      every number in max(from, after_previous)..entry.number { handed_back.has(number) }
    }
}

// A pile that has gone into a bag, and the numbers of the spares that then joined it.
pub data Bagging { bag: Int, pile_id: Int, fetched: List<Int> }

// Other files can't write these fields, so the claims hold whatever the page does. They're also
// checked when a saved day is loaded. The entries are in the order that they were handed in.
pub type Day {
  pub readonly piles: Map<Int, Pile> = Map(),
  pub readonly entries: List<Entry> = [],
  pub readonly limits: Limits = Limits {},
  // Under each bag's number, its pile as that was when it was bagged.
  pub readonly bags: Map<Int, Pile> = Map(),
  pub readonly last_bag: Int = 0,
  // Kept until the next block, undo or bag, so that a reload doesn't lose the spares to fetch.
  pub readonly bagging: Bagging? = none,
  // Tells another tab that the next day has begun, even if no block or bag shows it.
  pub readonly sewing_day: Int = 1,
  // Blocks with a lower number than `first_number` were handed in on an earlier day.
  pub readonly first_number: Size = 1,
  pub readonly next_number: Int = 1,
  // The numbers of the blocks that have gone back to their makers, and may still be pinned to them.
  pub readonly handed_back: Set<Int> = Set(),
  // The number of today's last block, if that has been handed back, until the next block or day.
  pub readonly last_gone: Int? = none,
  next_pile_id: Int = 1,
}
  // --- Blocks and their piles ---
  // No block is in a pile or a bag that it's too small for, none is left too large to sew in, and
  // none with points is to be trimmed.
  claim every entry in @entries {
    if entry.bag is some(number) {
      @bags.get(number) is some(pile)
        and entry.placement is some(placement)
        and is_sound(entry.block, pile.block_size, placement.finish)
    } else if entry.placement is some(placement) {
      @piles.get(placement.pile_id) is some(pile)
        and is_sound(entry.block, pile.block_size, placement.finish)
    }
  }
  // No pile has more blocks than its quilt can use.
  // allow(slow-guard): A table has only a handful of piles.
  claim every id, pile in @piles { @entries.count(entry => entry.is_in(id)) <= pile.capacity() }
  claim every id, _ in @piles { id < @next_pile_id }
  claim @limits.tolerance <= most_tolerance
  // However a block comes to join a pile, it's held to the limits of that moment. Handing back and
  // the next day move blocks up the list, and have their own claims that they change none.
  claim every method except [hand_back, start_next_day] {
    every at, entry in @entries {
      if entry.placement is some(placement) and entry.is_newly_placed((old @entries).get(at)) {
        @piles.get(placement.pile_id) is some(pile)
          and judge(entry.block, pile.block_size, @limits) == :fits(placement.finish)
      }
    }
  }
  // Nor is it sent for trimming if any pile, full or not, would take it as it is.
  claim every method except [hand_back, start_next_day] {
    every at, entry in @entries {
      if entry.placement is some(placement) and entry.is_newly_placed((old @entries).get(at)) {
        placement.finish == :as_is
          or every _, pile in @piles { not is_usable_whole(entry.block, pile.block_size, @limits) }
      }
    }
  }
  // A sorted block may already have been cut. So only Undo, handing back, the next day and
  // clearing take one away, and nothing changes its number, its pile, its trim or its pile's size.
  claim every method except [undo, hand_back, start_next_day, clear_blocks] {
    every at, before in old @entries {
      @entries.get(at)?.block == before.block
        and @entries[at].number == before.number
        and if before.placement is some(placement) {
          @entries[at].placement == placement
            and @pile_of(@entries[at])?.block_size == (old self).pile_of(before)?.block_size
        }
    }
  }

  // --- Bags ---
  // A bag holds exactly one quilt's blocks.
  // allow(slow-guard): A day has only a handful of bags.
  claim every number, pile in @bags {
    @entries.count(entry => entry.bag == number) == pile.capacity()
  }
  claim every number, _ in @bags { number <= @last_bag }
  claim if @bagging is some(latest) { @bags.has(latest.bag) }
  claim every method except [clear_blocks] { @last_bag >= old @last_bag }
  // Only bagging makes a bag.
  claim every method except [bag, pack] {
    every number, _ in @bags { (old @bags).has(number) }
  }
  // Nothing changes a bag, or any block in it.
  claim every method except [start_next_day, clear_blocks] {
    (every number, pile in old @bags { @bags.get(number) == pile })
      and every before in old @entries { before.bag is none or @entries.has(before) }
  }

  // --- Numbers ---
  // No two blocks have the same number, even if one has been handed back.
  claim every at in 1..@entries.size { @entries[at - 1].number < @entries[at].number }
  claim every entry in @entries {
    entry.number < @next_number and not @handed_back.has(entry.number)
  }
  claim 1 <= @first_number <= @next_number and not @handed_back.has(@next_number)
  // Today's numbers skip only those that were handed back.
  claim has_no_gaps(@entries, @handed_back, @first_number, @next_number)
  claim every method except [clear_blocks] {
    every number in old @handed_back { @handed_back.has(number) }
  }
  // A number is only given back by Undo, and by clearing all the blocks.
  claim every method except [undo, clear_blocks] { @next_number >= old @next_number }
  claim every method except [start_next_day, clear_blocks] { @first_number == old @first_number }

  // --- Today's last block, once it has been handed back ---
  claim if @last_gone is some(number) { @handed_back.has(number) }
  // Once today's last block has been handed back, no earlier one is taken in its place, and that
  // lasts until another is sorted.
  claim every method except [hand_back, start_next_day, clear_blocks] {
    old @last_gone is none or @entries.size >= old @entries.size
  }
  claim every method except [hand_in, hand_back, start_next_day, clear_blocks] {
    @last_gone == old @last_gone
  }

pub Day is Json {
  is_saved = true
  version = 2

  fn upgrade(take old: unnumbered.Day) -> Day {
    entries = List.filled_by(old.entries.size, at => {
      Entry { number: at + 1, block: old.entries[at].block, placement: old.entries[at].placement }
    })

    next_number = entries.size + 1
    Day {
      piles: old.piles,
      entries,
      limits: old.limits,
      next_number,
      next_pile_id: old.next_pile_id,
    }
  }
}

pub fn Day.new() -> Day { Day {} }

pub fn Day.pile(self, id: Int) -> read Pile {
  require @piles.has(id)
  claim never panics
  claim @piles.get(id) == result

  @piles.get(id) else panic("no pile has this id")
}

// The pile that a block is in, or that its bag was filled from. It's none for a spare.
pub fn Day.pile_of(self, entry: Entry) -> read Pile? {
  claim if entry.placement is none { result is none }
  claim every id, pile in @piles { not entry.is_in(id) or result == pile }
  claim every number, pile in @bags {
    entry.placement is none or entry.bag != number or result == pile
  }

  placement = try entry.placement
  if entry.bag is some(number) { @bags.get(number) } else { @piles.get(placement.pile_id) }
}

pub fn Day.entry(self, number: Int) -> read Entry {
  @entries.first_where(entry => entry.number == number) else panic("no block has this number")
}

// The last block that's still here, unless it was handed in on an earlier day.
pub fn Day.last_today(self) -> read Entry? {
  claim result
    == if @entries.any(entry => entry.number >= @first_number) { @entries.last() } else { none }

  last = try @entries.last()
  if last.number < @first_number { none } else { last }
}

// Once the last block has been handed back there's none, or the person before would be credited.
pub fn Day.to_repeat(self) -> read Entry? {
  claim result is none or result == @last_today()

  if @last_gone is none { @last_today() } else { none }
}

pub fn Day.count_in(self, pile_id: Int) -> Int {
  claim result == @entries.count(entry => entry.bag is none and entry.placement?.pile_id == pile_id)

  @entries.count(entry => entry.is_in(pile_id))
}

pub fn Day.entries_in(self, pile_id: Int) -> List<Entry> {
  @entries.filter(entry => entry.is_in(pile_id))
}

pub fn Day.entries_in_bag(self, number: Int) -> List<Entry> {
  @entries.filter(entry => entry.bag == number)
}

pub fn Day.blocks_in(self, pile_id: Int) -> List<Block> {
  @entries_in(pile_id).map(entry => entry.block)
}

pub fn Day.still_needed(self, pile_id: Int) -> Int {
  claim result >= 0
  claim result + @blocks_in(pile_id).size == @pile(pile_id).across * @pile(pile_id).down

  @pile(pile_id).capacity() - @count_in(pile_id)
}

pub fn Day.is_full(self, pile_id: Int) -> Bool {
  claim result == (@piles.has(pile_id) and @still_needed(pile_id) == 0)

  @piles.get(pile_id) is some(pile) and @count_in(pile_id) == pile.capacity()
}
