// Why a block is in the spare basket. Reasons aren't saved. They're worked out from the piles as
// they are now, so they stay true when a pile or a limit is changed.
import ./day { Day }
import ./fit { Block, Dimensions, Fit, is_usable_whole, judge }
import ./inches { Length }

// The pile that came nearest to taking a block, and how the block fits it. If it does fit, then
// the pile is full.
pub data NearMiss { pile_id: Int, fit: Fit }

// A full pile is the best reason to give, then points, then size. Among reasons of one kind, the
// smaller miss is the better. A block of the wrong shape misses by as much as it's short.
spec fn is_better_reason(one: Fit, other: Fit) -> Bool {
  match (one, other) {
    (:fits(_), :fits(:as_is)) => false
    (:fits(:trim(a, b)), :fits(:trim(c, d))) => max(a, b) < max(c, d)
    (:fits(_), _) => true
    (_, :fits(_)) => false
    (:would_lose_points(a), :would_lose_points(b)) => a < b
    (:would_lose_points(_), _) => true
    (_, :would_lose_points(_)) => false
    (
      :too_small(a) | :wrong_shape(a, _) | :too_big(a),
      :too_small(b) | :wrong_shape(b, _) | :too_big(b),
    ) => a < b
  }
}

// It's none if there are no piles.
pub fn nearest_miss(day: Day, block: Block) -> NearMiss? {
  claim never panics
  claim (result is none) == (day.piles.size == 0)
  claim if result is some(miss) {
    day.piles.get(miss.pile_id) is some(pile)
      and miss.fit == judge(block, pile.block_size, day.limits)
  }

  // No pile gives a better reason, and no earlier one gives as good a reason.
  claim if result is some(miss) {
    every _, other in day.piles {
      not is_better_reason(judge(block, other.block_size, day.limits), miss.fit)
    }
  }

  spec ids = day.piles.keys()
  claim if result is some(miss) {
    every at, id in ids {
      every earlier in 0..at {
        if id == miss.pile_id {
          is_better_reason(miss.fit, judge(block, day.pile(ids[earlier]).block_size, day.limits))
        }
      }
    }
  }

  // A block with nowhere to go is never told that a pile is full while it has an empty place.
  spec is_stranded = every id, _ in day.piles { not day.can_take(id, block) }
  claim if is_stranded and result is some(miss) and miss.fit is :fits(_) {
    day.still_needed(miss.pile_id) == 0
  }

  // If a pile would take the block as it is, the reason is about such a pile.
  claim every _, pile in day.piles {
    if is_usable_whole(block, pile.block_size, day.limits) { result?.fit == some(:fits(:as_is)) }
  }

  pile_id =
    try day.piles.keys().min_by(id => rank(judge(block, day.pile(id).block_size, day.limits)))
  NearMiss { pile_id, fit: judge(block, day.pile(pile_id).block_size, day.limits) }
}

// A pile that would have taken the block, but for being full or for its points, explains more
// than one of the wrong size.
fn rank(fit: Fit) -> (Int, Int) {
  match fit {
    :fits(:as_is) => (0, 0)
    :fits(:trim(width, height)) => (0, max(width, height))
    :would_lose_points(by) => (1, by)
    :too_small(by) | :wrong_shape(by, _) | :too_big(by) => (2, by)
  }
}

pub fn blocks(day: Day) -> List<Block> {
  claim result.size == day.entries.count(entry => entry.placement is none)
  claim every entry in day.entries {
    if entry.placement is none { result.has(entry.block) }
  }

  day.entries.filter(entry => entry.placement is none).map(entry => entry.block)
}

pub data Idea { block_size: Dimensions, count: Int }

// Sides that differ by less than an inch are those of a square that came out uneven. Nobody would
// plan a quilt of that size, unless they already have.
spec fn may_suggest(day: Day, size: Dimensions) -> Bool {
  size.width == size.height
    or (size.width - size.height).abs() >= 8
    or any _, pile in day.piles { pile.block_size == size }
}

// The size of a new pile that would suit the most spares that have nowhere to go, if it would suit
// at least two. In a tie, a size that's already on the table wins, and then a square.
pub fn best_new_pile(day: Day) -> Idea? {
  spec waiting = blocks(day).filter(block => day.find_place(block) is none)

  // Nobody starts a pile for more blocks than could join it.
  claim if result is some(idea) {
    idea.count >= 2 and idea.count == suited(day, waiting, idea.block_size)
  }

  // It's a size that may be suggested, and no such size would suit more of them.
  claim if result is some(idea) { may_suggest(day, idea.block_size) }
  claim every size: Dimensions {
    if may_suggest(day, size) { suited(day, waiting, size) <= (result?.count else 1) }
  }

  stranded = blocks(day).filter(block => day.find_place(block) is none)
  sizes = sizes_to_try(day, stranded)
  var best: Idea? = none
  for at, block_size in sizes {
    invariant every size in sizes[..at] { suited(day, stranded, size) <= (best?.count else 1) }

    count = stranded.count(block => day.finish_for(block_size, block) is not none)
    if count > (best?.count else 1) { best = Idea { block_size, count } }
  }

  prove every size: Dimensions {
    if may_suggest(day, size) { suited(day, stranded, size) <= (best?.count else 1) }
  } by {
    one_tried_suits_as_many(day, stranded, sizes, size)
  }

  best
}

spec fn suited(day: Day, spares: [Block], size: Dimensions) -> Int {
  spares.count(block => day.suits(size, block))
}

// The sizes are in the order in which they win a tie.
fn sizes_to_try(day: Day, spares: [Block]) -> List<Dimensions> {
  claim every size in result { may_suggest(day, size) }
  claim are_enough(day, spares, result)

  inch = 8
  widths = Set.of(spares.map(block => block.size.short_side())).keys()
  heights = Set.of(spares.map(block => block.size.long_side())).keys()
  squares = widths.map(side => Dimensions { width: side, height: side })
  pairs = widths.flat_map(width => heights.map(height => Dimensions { width, height }))
  oblongs = pairs.filter(size => size.long_side() - size.short_side() >= inch)

  // Spares whose own sides differ too little may still suit an oblong that's narrower.
  narrowed =
    heights.filter_map(height => Dimensions { width: try Length.of(height - inch), height })
  prove every block in spares {
    widths.has(block.size.short_side()) and heights.has(block.size.long_side())
  }

  prove every width in widths {
    every height in heights { pairs.has(Dimensions { width, height }) }
  }

  prove every width in widths {
    every height in heights {
      height - width < inch or oblongs.has(Dimensions { width, height })
    }
  }

  prove every height in heights {
    height <= inch or narrowed.has(Dimensions { width: height - inch, height })
  }

  day.piles.values().map(pile => pile.block_size) + squares + oblongs + narrowed
}

// Whether these include each size on the table, the largest square that each spare covers, and the
// largest oblong that may be suggested within one's short side and another's long side.
spec fn are_enough(day: Day, spares: [Block], sizes: [Dimensions]) -> Bool {
  (every _, pile in day.piles { sizes.has(pile.block_size) }) and every one in spares {
    side = one.size.short_side()
    sizes.has(Dimensions { width: side, height: side }) and every other in spares {
      height = other.size.long_side()
      if height > 8 {
        sizes.has(Dimensions { width: min(side, height - 8), height })
      }
    }
  }
}

// A size can grow toward the least short side and the least long side among the spares that it
// suits, and still suit them all.
proof fn one_tried_suits_as_many(day: Day, spares: [Block], sizes: [Dimensions], size: Dimensions) {
  require are_enough(day, spares, sizes)
  claim if may_suggest(day, size) and suited(day, spares, size) > 0 {
    any tried in sizes { suited(day, spares, size) <= suited(day, spares, tried) }
  }

  if sizes.has(size) or not may_suggest(day, size) { return }
  usable = spares.filter(block => day.suits(size, block))
  narrowest = usable.min_by(block => block.size.short_side()) else return
  shortest = usable.min_by(block => block.size.long_side()) else return
  (side, height) = (narrowest.size.short_side(), shortest.size.long_side())
  grown = if size.width == size.height {
    Dimensions { width: side, height: side }
  } else {
    Dimensions { width: min(side, height - 8), height }
  }

  prove sizes.has(grown)
  prove every block in spares {
    if day.suits(size, block) { day.suits(grown, block) }
  }
}
