// Short ways to write the values that the tests of the rules need. Lengths are in eighths.
import ./day { Day }
import ./fit { Block, Dimensions }
import ./inches { Length }
import ./pile { Pile }

pub fn square(side: Length) -> Dimensions { Dimensions { width: side, height: side } }

pub fn plain(width: Length, height: Length) -> Block {
  Block { maker: "Ann", size: Dimensions { width, height }, has_points: false }
}

pub fn pointed(width: Length, height: Length) -> Block {
  Block { ..plain(width, height), has_points: true }
}

// A pile that needs two square blocks.
pub fn pile_of_two(side: Length) -> Pile {
  Pile { name: "Pile {side}", dye: :indigo, block_size: square(side), across: 2, down: 1 }
}

// The piles' ids count from 1.
pub fn day_with_piles(sides: [Length]) -> Day {
  var day = Day()
  for side in sides { day.add_pile(pile_of_two(side)) }
  day
}
