// Whether one block can be sewn into a quilt of one block size.
import ./inches { Length }

pub data Dimensions { width: Length, height: Length }
pub data Block { maker: Text, size: Dimensions, has_points: Bool }

// How much larger than a pile's size a block may be, in eighths of an inch. There's no allowance
// for being smaller.
pub type Allowance = Int where 0 <= it < 800

// Half an inch is the largest tolerance that can be chosen, since seams can't take up more.
pub const most_tolerance = 4

// A block that's over by no more than `tolerance` is eased into its seams as it is. Past that it's
// trimmed, by no more than `most_trim` off its width and off its height.
pub data Limits { tolerance: Allowance = 1, most_trim: Allowance = 8 }

// A trim is the eighths to take off in all, from the width and the height as they were measured.
pub type Finish = as_is | trim(width: Int, height: Int)

// What comes off the width, and off the height.
pub fn Finish.amounts(self) -> (Int, Int) {
  if self is :trim(width, height) { (width, height) } else { (0, 0) }
}

// `by` is how much the worse side is short, or else how much the worse side is over. A block is
// the wrong shape if one side is short, and the other is over by more than both limits.
pub type Fit =
  | fits(Finish)
  | too_small(by: Int)
  | wrong_shape(short_by: Int, over_by: Int)
  | too_big(by: Int)
  | would_lose_points(by: Int)

// Whether this is at least as large as `other`, either as it lies or after a quarter turn.
pub spec fn Dimensions.covers(self, other: Dimensions) -> Bool {
  (@width >= other.width and @height >= other.height)
    or (@width >= other.height and @height >= other.width)
}

// Whether a piece measures `wanted`, one way round or the other, or at most `slack` more.
spec fn measures(width: Int, height: Int, wanted: Dimensions, slack: Int) -> Bool {
  (0 <= width - wanted.width <= slack and 0 <= height - wanted.height <= slack)
    or (0 <= width - wanted.height <= slack and 0 <= height - wanted.width <= slack)
}

// Whether `by` is the least tolerance that would let this pass for the other size.
pub spec fn Dimensions.is_over_by(self, other: Dimensions, by: Int) -> Bool {
  measures(@width, @height, other, by) and not measures(@width, @height, other, by - 1)
}

// Whether `by` is the least that both sides would have to grow for this to cover the other size.
spec fn Dimensions.is_short_by(self, other: Dimensions, by: Int) -> Bool {
  as_it_lies = max(other.width - @width, other.height - @height)
  turned = max(other.height - @width, other.width - @height)
  by > 0 and by == min(as_it_lies, turned)
}

// How far this sticks out past the other size, when it's laid whichever way makes that less.
spec fn Dimensions.overhang(self, other: Dimensions) -> Int {
  as_it_lies = max(@width - other.width, @height - other.height)
  turned = max(@width - other.height, @height - other.width)
  min(as_it_lies, turned)
}

// Whether these limits let the block be sewn in at this size, without a cut.
pub spec fn is_usable_whole(block: Block, wanted: Dimensions, limits: Limits) -> Bool {
  measures(block.size.width, block.size.height, wanted, limits.tolerance)
}

// Whether they let it be sewn in at this size, whole or trimmed.
pub spec fn is_usable(block: Block, wanted: Dimensions, limits: Limits) -> Bool {
  is_usable_whole(block, wanted, limits)
    or (not block.has_points
      and measures(block.size.width, block.size.height, wanted, limits.most_trim))
}

// What the person who sews the quilt relies on, whatever the limits were: the block is large
// enough, it can be eased in if it's left whole, its points are safe, and cutting off what it says
// leaves exactly the size that's wanted.
pub spec fn is_sound(block: Block, wanted: Dimensions, finish: Finish) -> Bool {
  block.size.covers(wanted) and match finish {
    :as_is => measures(block.size.width, block.size.height, wanted, most_tolerance)
    :trim(width, height) => not block.has_points
      and width >= 0
      and height >= 0
      and (width > 0 or height > 0)
      and measures(block.size.width - width, block.size.height - height, wanted, 0)
  }
}

pub fn Dimensions.short_side(self) -> Length { min(@width, @height) }

pub fn Dimensions.long_side(self) -> Length { max(@width, @height) }

// This size, turned if need be so that its long side lies the same way as the other's.
pub fn Dimensions.turned_like(self, other: Dimensions) -> Dimensions {
  (long, short) = (@long_side(), @short_side())
  if other.width >= other.height {
    Dimensions { width: long, height: short }
  } else {
    Dimensions { width: short, height: long }
  }
}

// How far apart two sizes are, on the side where they differ more.
pub fn Dimensions.distance(self, other: Dimensions) -> Int {
  claim if @covers(other) { @is_over_by(other, result) }

  turned = other.turned_like(self)
  max((@width - turned.width).abs(), (@height - turned.height).abs())
}

pub fn judge(block: Block, wanted: Dimensions, limits: Limits) -> Fit {
  require limits.tolerance <= most_tolerance
  claim (result is :fits(_)) == is_usable(block, wanted, limits)
  claim if result is :fits(finish) { is_sound(block, wanted, finish) }

  // Nothing is cut that could be sewn as it is, and no more is cut than the limit.
  claim (result is :fits(:as_is)) == is_usable_whole(block, wanted, limits)
  claim if result is :fits(:trim(width, height)) {
    0 < max(width, height) <= limits.most_trim and block.size.is_over_by(wanted, max(width, height))
  }

  // A refusal gives the true reason.
  claim (result is :too_small(_) | :wrong_shape(_, _)) == not block.size.covers(wanted)
  claim if result is :would_lose_points(_) {
    block.has_points and measures(block.size.width, block.size.height, wanted, limits.most_trim)
  }

  claim if result is :too_big(by) { by > limits.tolerance and by > limits.most_trim }

  // It gives the true amount too, with the block turned whichever way suits it better.
  claim if result is :too_small(by) | :wrong_shape(by, _) { block.size.is_short_by(wanted, by) }
  claim if result is :too_big(by) | :would_lose_points(by) { block.size.is_over_by(wanted, by) }

  // A block is only called too small if nothing else about its size would keep it out.
  spec most_over = max(limits.tolerance, limits.most_trim)
  claim if result is :too_small(_) { block.size.overhang(wanted) <= most_over }
  claim if result is :wrong_shape(_, by) { by == block.size.overhang(wanted) and by > most_over }

  target = wanted.turned_like(block.size)
  extra_width = block.size.width - target.width
  extra_height = block.size.height - target.height
  (least, most) = (min(extra_width, extra_height), max(extra_width, extra_height))

  if least < 0 and most > max(limits.tolerance, limits.most_trim) {
    return :wrong_shape(-least, most)
  }

  if least < 0 { return :too_small(-least) }
  if most <= limits.tolerance { return :fits(:as_is) }
  if most > limits.most_trim { return :too_big(most) }
  if block.has_points { return :would_lose_points(most) }
  :fits(:trim(extra_width, extra_height))
}
