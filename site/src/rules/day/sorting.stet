// Which pile a block joins, when it's handed in or moved from the spare basket.
part of day

// Whether a pile of this size would take the block, if it had room.
pub spec fn Day.suits(self, size: Dimensions, block: Block) -> Bool {
  may_be_cut = every _, pile in @piles { not is_usable_whole(block, pile.block_size, @limits) }
  is_usable_whole(block, size, @limits) or (may_be_cut and is_usable(block, size, @limits))
}

// How the block would be made ready for a pile of this size. A cut is final, so a block that any
// pile would take as it is stays whole, even if that pile is full.
pub fn Day.finish_for(self, size: Dimensions, block: Block) -> Finish? {
  claim (result is not none) == @suits(size, block)
  claim if result is some(finish) { judge(block, size, @limits) == :fits(finish) }

  // Suggesting a pile asks about thousands of sizes, and most are too far off to be worth judging.
  over = block.size.short_side() - size.short_side()
  if over < 0 or over > max(@limits.tolerance, @limits.most_trim) { return none }

  :fits(finish) = judge(block, size, @limits) else return none
  is_needless_cut = finish != :as_is
    and @piles.any((_, pile) => judge(block, pile.block_size, @limits) is :fits(:as_is))
  if is_needless_cut { none } else { finish }
}

pub spec fn Day.can_take(self, pile_id: Int, block: Block) -> Bool {
  @piles.get(pile_id) is some(pile)
    and @count_in(pile_id) < pile.capacity()
    and @suits(pile.block_size, block)
}

// Where a block would go now. Of the piles that can take it, that's the one nearest to its size,
// or the earliest of those, so that one quilt is finished before its twin is begun.
pub fn Day.find_place(self, block: Block) -> Placement? {
  claim never panics
  claim (result is none) == (every id, _ in @piles { not @can_take(id, block) })
  claim if result is some(found) {
    @can_take(found.pile_id, block)
      and judge(block, @pile(found.pile_id).block_size, @limits) == :fits(found.finish)
  }

  claim if result is some(found) {
    every id, other in @piles {
      if @can_take(id, block) {
        block.size.distance(@pile(found.pile_id).block_size)
          <= block.size.distance(other.block_size)
      }
    }
  }

  // Any pile that comes before it on the table, and could take the block, is further off.
  spec ids = @piles.keys()
  claim if result is some(found) {
    every at, id in ids {
      every earlier in 0..at {
        if id == found.pile_id and @can_take(ids[earlier], block) {
          block.size.distance(@pile(id).block_size)
            < block.size.distance(@pile(ids[earlier]).block_size)
        }
      }
    }
  }

  open = @piles.keys()
    .filter(id => @finish_for(@pile(id).block_size, block) is not none and @still_needed(id) > 0)
  pile_id = try open.min_by(id => block.size.distance(@pile(id).block_size))
  finish = @finish_for(@pile(pile_id).block_size, block) else panic("it fits every open pile")
  Placement { pile_id, finish }
}

pub fn Day.hand_in(edit self, block: Block) {
  claim never panics
  claim @entries
    == old @entries + [Entry { number: old @next_number, block, placement: old @find_place(block) }]
  claim identical(@piles, old @piles) and @limits == old @limits
  claim @undo_refusal() is none

  proof numbers_are_few(self, @next_number)
  placement = @find_place(block)
  @entries.push(Entry { number: @next_number, block, placement })
  @next_number += 1

  // Undo may have gone back past blocks that were handed back.
  while @handed_back.has(@next_number) {
    invariant @next_number - @first_number
      <= @entries.size + count_below(@handed_back.keys(), @next_number)
    invariant @next_number > old @next_number
    invariant every skipped in (old @next_number + 1)..@next_number { @handed_back.has(skipped) }

    proof count_grows(@handed_back.keys(), @next_number)
    @next_number += 1
  }

  @bagging = none
  @last_gone = none
}

// Moves the spare with this number into a pile, if there's now one that can take it.
pub fn Day.move_spare(edit self, number: Int) {
  claim never panics
  claim identical(@piles, old @piles) and @limits == old @limits
  claim @entries.size == old @entries.size
  claim every at, before in old @entries {
    if before.number == number and before.placement is none {
      @entries[at] == Entry { ..before, placement: old @find_place(before.block) }
    } else {
      @entries[at] == before
    }
  }

  at = @entries.find_where(entry => entry.number == number) else return
  if @entries[at].placement is not none { return }
  placement = @find_place(@entries[at].block)
  @entries[at].placement = placement
}
