// Why a block is in the spare basket. Reasons aren't saved. They're worked out from the piles as
// they are now, so they stay true when a pile or a limit is changed.
import ./day { Day }
import ./fit { Block, Dimensions, Fit, judge }

// The pile that came nearest to taking a block, and how the block fits it. If it does fit, then
// the pile is full.
pub data NearMiss { pile_id: Int, fit: Fit }

// It's none if there are no piles.
pub fn nearest_miss(day: Day, block: Block) -> NearMiss? {
  claim (result is none) == (day.piles.size == 0)
  claim if result is some(miss) {
    day.piles.get(miss.pile_id) is some(pile)
      and miss.fit == judge(block, pile.block_size, day.limits)
  }

  pile_id =
    try day.piles.keys().min_by(id => rank(judge(block, day.pile(id).block_size, day.limits)))
  NearMiss { pile_id, fit: judge(block, day.pile(pile_id).block_size, day.limits) }
}

// A pile that would have taken the block, but for being full or for its points, explains more
// than one of the wrong size.
fn rank(fit: Fit) -> (Int, Int) {
  match fit {
    :fits(:as_is) => (0, 0)
    :fits(:trim(width, height)) => (0, max(width, height))
    :would_lose_points(by) => (1, by)
    :too_small(by) | :too_big(by) => (2, by)
  }
}

pub fn blocks(day: Day) -> List<Block> {
  day.entries.filter(entry => entry.placement is none).map(entry => entry.block)
}

pub data Idea { block_size: Dimensions, count: Int }

// The size of a new pile that would suit the most spares that have nowhere to go, if it would suit
// at least two. In a tie, a size that's already on the table wins.
pub fn best_new_pile(day: Day) -> Idea? {
  stranded = blocks(day).filter(block => day.find_place(block) is none)
  var sizes = Set<Dimensions>()
  for _, pile in day.piles { sizes.add(pile.block_size) }
  for block in stranded {
    side = min(block.size.width, block.size.height)
    sizes.add(Dimensions { width: side, height: side })
  }

  var best: Idea? = none
  for block_size in sizes {
    count = stranded.count(block => judge(block, block_size, day.limits) is :fits(_))
    if count > (best?.count else 1) { best = Idea { block_size, count } }
  }

  best
}
