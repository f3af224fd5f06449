// Why a block is in the spare basket. Reasons aren't saved. They're worked out from the piles as
// they are now, so they stay true when a pile or a limit is changed.
import ./day { Day }
import ./fit { Block, Dimensions, Fit, is_usable, judge }

// The pile that came nearest to taking a block, and how the block fits it. If it does fit, then
// the pile is full.
pub data NearMiss { pile_id: Int, fit: Fit }

// A full pile is the best reason to give, then points, then size. Among reasons of one kind, the
// smaller miss is the better.
spec fn is_better_reason(one: Fit, other: Fit) -> Bool {
  match (one, other) {
    (:fits(_), :fits(:as_is)) => false
    (:fits(:trim(a, b)), :fits(:trim(c, d))) => max(a, b) < max(c, d)
    (:fits(_), _) => true
    (_, :fits(_)) => false
    (:would_lose_points(a), :would_lose_points(b)) => a < b
    (:would_lose_points(_), _) => true
    (_, :would_lose_points(_)) => false
    (:too_small(a) | :too_big(a), :too_small(b) | :too_big(b)) => a < b
  }
}

// It's none if there are no piles.
pub fn nearest_miss(day: Day, block: Block) -> NearMiss? {
  claim never panics
  claim (result is none) == (day.piles.size == 0)
  claim if result is some(miss) {
    day.piles.get(miss.pile_id) is some(pile)
      and miss.fit == judge(block, pile.block_size, day.limits)
  }

  // No pile gives a better reason, and no earlier one gives as good a reason.
  claim if result is some(miss) {
    every _, other in day.piles {
      not is_better_reason(judge(block, other.block_size, day.limits), miss.fit)
    }
  }

  spec ids = day.piles.keys()
  claim if result is some(miss) {
    every at, id in ids {
      every earlier in 0..at {
        if id == miss.pile_id {
          is_better_reason(miss.fit, judge(block, day.pile(ids[earlier]).block_size, day.limits))
        }
      }
    }
  }

  // A block with nowhere to go is never told that a pile is full while it has an empty place.
  spec is_stranded = every id, _ in day.piles { not day.can_take(id, block) }
  claim if is_stranded and result is some(miss) and miss.fit is :fits(_) {
    day.still_needed(miss.pile_id) == 0
  }

  pile_id =
    try day.piles.keys().min_by(id => rank(judge(block, day.pile(id).block_size, day.limits)))
  NearMiss { pile_id, fit: judge(block, day.pile(pile_id).block_size, day.limits) }
}

// A pile that would have taken the block, but for being full or for its points, explains more
// than one of the wrong size.
fn rank(fit: Fit) -> (Int, Int) {
  match fit {
    :fits(:as_is) => (0, 0)
    :fits(:trim(width, height)) => (0, max(width, height))
    :would_lose_points(by) => (1, by)
    :too_small(by) | :too_big(by) => (2, by)
  }
}

pub fn blocks(day: Day) -> List<Block> {
  claim result.size == day.entries.count(entry => entry.placement is none)
  claim every entry in day.entries {
    if entry.placement is none { result.has(entry.block) }
  }

  day.entries.filter(entry => entry.placement is none).map(entry => entry.block)
}

pub data Idea { block_size: Dimensions, count: Int }

// The size of a new pile that would suit the most spares that have nowhere to go, if it would suit
// at least two. In a tie, a size that's already on the table wins.
pub fn best_new_pile(day: Day) -> Idea? {
  // Nobody starts a pile for more blocks than could join it.
  claim if result is some(idea) {
    idea.count >= 2
      and idea.count == blocks(day)
        .filter(block => day.find_place(block) is none)
        .count(block => is_usable(block, idea.block_size, day.limits))
  }

  // No size at all would suit more of them.
  claim every size: Dimensions {
    blocks(day)
        .filter(block => day.find_place(block) is none)
        .count(block => is_usable(block, size, day.limits))
      <= (result?.count else 1)
  }

  stranded = blocks(day).filter(block => day.find_place(block) is none)
  var sizes = Set<Dimensions>()
  for _, pile in day.piles { sizes.add(pile.block_size) }
  for block in stranded {
    side = min(block.size.width, block.size.height)
    sizes.add(Dimensions { width: side, height: side })
  }

  var best: Idea? = none
  for block_size in sizes {
    count = stranded.count(block => judge(block, block_size, day.limits) is :fits(_))
    if count > (best?.count else 1) { best = Idea { block_size, count } }
  }

  best
}
