// A pile of blocks, which will become one quilt.
import ./fit { Dimensions }

// The color that marks a pile on the table.
pub type Dye = indigo | marigold | poppy | fern | plum | teal | rose | walnut

// The number of blocks along one edge of a quilt. Twenty 6-inch blocks would span a king-size bed.
pub type Span = Int where 1 <= it <= 20, "Give a number from 1 to 20."

pub data Pile { name: Text, dye: Dye, block_size: Dimensions, across: Span, down: Span }

pub fn Pile.capacity(self) -> Int { @across * @down }
