// Bagging a full pile, and fetching the spares for its next quilt.
part of day

// Puts a full pile's blocks in the next bag, and leaves the pile in its place for the next quilt.
// That begins with the spares that `move_spare` would move to it.
pub fn Day.bag(edit self, pile_id: Int) {
  spec was_full = old @is_full(pile_id)
  spec number = old @last_bag + 1
  claim if not was_full { identical(self, old self) }
  claim identical(@piles, old @piles)
    and @limits == old @limits
    and @next_number == old @next_number
  claim @entries.size == old @entries.size
  claim if was_full {
    @last_bag == number
      and @bags.size == old @bags.size + 1
      and @bags.get(number) == @pile(pile_id)
      and @bagging?.bag == number
      and @bagging?.pile_id == pile_id
  }

  // The pile's blocks go into the bag, spares may join the pile, and every other block stays put.
  claim if was_full {
    every at, before in old @entries {
      if before.is_in(pile_id) {
        @entries[at] == Entry { ..before, bag: number }
      } else {
        @entries[at] == before or (before.placement is none and @entries[at].is_in(pile_id))
      }
    }
  }

  // The spares to fetch are just the blocks that are now in the pile, lowest first.
  claim if was_full {
    @bagging?.fetched == @entries_in(pile_id).map(entry => entry.number)
  }

  if not @is_full(pile_id) { return }
  @pack(pile_id)
  @fetch(pile_id, needs_trimming: false)
  @fetch(pile_id, needs_trimming: true)
  fetched = @entries_in(pile_id).map(entry => entry.number)
  @bagging = Bagging { bag: @last_bag, pile_id, fetched }
}

fn Day.pack(edit self, pile_id: Int) {
  require @is_full(pile_id)

  number = @last_bag + 1
  spec earlier = @entries
  prove every entry in earlier { entry.bag != number }
  @bags[number] = @pile(pile_id)
  @last_bag = number
  @entries =
    @entries.map(entry => if entry.is_in(pile_id) { Entry { ..entry, bag: number } } else { entry })
  prove @entries.count(entry => entry.bag == number) == earlier.count(entry => entry.is_in(pile_id))
  prove every other, _ in old @bags {
    @entries.count(entry => entry.bag == other) == earlier.count(entry => entry.bag == other)
  }
}

// Moves the spares of one kind that would go to this pile, lowest number first.
fn Day.fetch(edit self, pile_id: Int, needs_trimming: Bool) {
  claim @has_only_fetched(old self, pile_id)

  for at in 0..@entries.size {
    invariant @has_only_fetched(old self, pile_id)

    if @entries[at].placement is not none { continue }
    place = @find_place(@entries[at].block) else continue
    if place.pile_id == pile_id and (place.finish != :as_is) == needs_trimming {
      @move_spare(@entries[at].number)
    }
  }
}

// Whether all that has happened since the earlier day is that spares have joined this pile, each as
// it could have been handed in.
spec fn Day.has_only_fetched(self, earlier: Day, pile_id: Int) -> Bool {
  identical(@piles, earlier.piles)
    and identical(@bags, earlier.bags)
    and @limits == earlier.limits
    and @next_number == earlier.next_number
    and @last_bag == earlier.last_bag
    and @entries.size == earlier.entries.size
    and every at, before in earlier.entries {
      @entries[at] == before
        or (before.placement is none
          and @entries[at].placement is some(placement)
          and @entries[at] == Entry { ..before, placement }
          and placement.pile_id == pile_id
          and @piles.has(pile_id)
          and @finish_for(@pile(pile_id).block_size, before.block) == placement.finish)
    }
}
