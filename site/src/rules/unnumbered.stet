// A day as it was saved before there were bags, when a block's number was its place in the list.
import json { Json }
import ./day { Placement }
import ./fit { Block, Limits, is_sound, most_tolerance }
import ./pile { Pile }

pub data Entry { block: Block, placement: Placement? }

pub fn Entry.is_in(self, pile_id: Int) -> Bool {
  @placement is some(placement) and placement.pile_id == pile_id
}

pub type Day {
  pub readonly piles: Map<Int, Pile> = Map(),
  pub readonly entries: List<Entry> = [],
  pub readonly limits: Limits = Limits {},
  pub readonly next_pile_id: Int = 1,
}
  claim every entry in @entries {
    if entry.placement is some(placement) {
      @piles.get(placement.pile_id) is some(pile)
        and is_sound(entry.block, pile.block_size, placement.finish)
    }
  }
  // allow(slow-guard): A table has only a handful of piles.
  claim every id, pile in @piles { @entries.count(entry => entry.is_in(id)) <= pile.capacity() }
  claim every id, _ in @piles { id < @next_pile_id }
  claim @limits.tolerance <= most_tolerance

pub Day is Json
