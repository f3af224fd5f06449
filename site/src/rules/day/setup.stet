// What Set up changes: the piles, the limits, the next day, and starting from nothing.
part of day

pub fn Day.add_pile(edit self, pile: Pile) {
  claim @entries == old @entries and @piles.size == old @piles.size + 1
  claim every id, other in old @piles { @piles.get(id) == other }
  claim @piles.values() == (old @piles).values() + [pile] and @limits == old @limits

  @piles[@next_pile_id] = pile
  @next_pile_id += 1
}

pub type PileRefusal = gone | has_blocks | too_few_places(blocks: Int)

// A pile that has blocks keeps its size, since they may already have been cut to it.
pub fn Day.change_pile(edit self, id: Int, changed: Pile) {
  claim @entries == old @entries and @limits == old @limits
  claim if succeeds { @piles.get(id) == changed } else { identical(self, old self) }
  claim @piles.keys() == (old @piles).keys()
  claim every other, before in old @piles { other == id or @piles.get(other) == before }

  spec blocks = old @count_in(id)
  claim succeeds
    == ((old @piles).get(id) is some(before)
      and (blocks == 0 or changed.block_size == before.block_size)
      and blocks <= changed.capacity())

  pile = @piles.get(id) else fail PileRefusal.gone
  count = @count_in(id)
  if count > 0 and changed.block_size != pile.block_size { fail PileRefusal.has_blocks }
  if count > changed.capacity() { fail PileRefusal.too_few_places(count) }
  @piles[id] = changed
}

// Leaves a pile that has blocks where it is.
pub fn Day.remove_empty_pile(edit self, id: Int) {
  claim @entries == old @entries and @limits == old @limits
  claim every other, before in old @piles { other == id or @piles.get(other) == before }
  claim if old @count_in(id) == 0 {
    @piles.keys() == (old @piles).keys().filter(other => other != id)
  } else {
    identical(self, old self)
  }

  if @entries.any(entry => entry.is_in(id)) { return }
  @piles.retain((other, _) => other != id)
}

// New limits are for the blocks that are still to come.
pub fn Day.set_limits(edit self, limits: Limits) {
  require limits.tolerance <= most_tolerance
  claim identical(self, Day { ..old self, limits })

  @limits = limits
}

// Forgets the bags and their blocks, which have gone home. Both numberings carry on.
pub fn Day.start_next_day(edit self) {
  claim @entries == (old @entries).filter(entry => entry.bag is none) and @bags.size == 0
  claim identical(@piles, old @piles) and @limits == old @limits
  claim @next_number == old @next_number and @last_bag == old @last_bag
  claim @last_today() is none and @bagging is none

  prove every later in 0..@entries.size {
    every earlier in 0..later { @entries[earlier].number < @entries[later].number }
  }

  @entries.retain(entry => entry.bag is none)
  @bags = Map()
  @bagging = none
  @last_gone = none
  @first_number = @next_number
  @sewing_day += 1
}

pub fn Day.clear_blocks(edit self) {
  claim @entries.is_empty() and @bags.size == 0 and @next_number == 1 and @last_bag == 0
  claim identical(@piles, old @piles)
    and @limits == old @limits
    and @next_pile_id == old @next_pile_id

  // Only the set-up is kept. Every other field takes its default, as will any that's added later.
  self = Day { piles: @piles, limits: @limits, next_pile_id: @next_pile_id }
}
