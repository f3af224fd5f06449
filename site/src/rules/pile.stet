// A pile of blocks, which will become one quilt.
import ./fit { Dimensions }
import ./inches { Length }

// The color that marks a pile on the table.
pub table Dye | label: Str {
  indigo      | "Indigo"
  marigold    | "Marigold"
  poppy       | "Poppy"
  fern        | "Fern"
  plum        | "Plum"
  teal        | "Teal"
  rose        | "Rose"
  walnut      | "Walnut"
}

// The number of blocks along one edge of a quilt. Twenty 6-inch blocks would span a king-size bed.
pub type Span = Int where 1 <= it <= 20, "Give a number from 1 to 20."

pub data Pile { name: Text, dye: Dye, block_size: Dimensions, across: Span, down: Span }

pub fn Pile.capacity(self) -> Int { @across * @down }

// The width and height of the sewn top, in eighths. Each block loses a quarter-inch seam all round.
pub fn Pile.finished_size(self) -> (Int, Int) {
  seams = 4
  (@across * max(0, @block_size.width - seams), @down * max(0, @block_size.height - seams))
}

// These are the usual sizes of donated blocks, seam allowances included. Marigold catches the many
// that were meant to be 12½ inches and came out a little short.
pub const starting_piles: List<Pile> = [
  of_squares("Indigo", :indigo, 100, 4, 5),
  of_squares("Marigold", :marigold, 96, 4, 5),
  of_squares("Poppy", :poppy, 84, 4, 5),
  of_squares("Fern", :fern, 76, 4, 4),
  of_squares("Plum", :plum, 52, 5, 6),
]

fn of_squares(name: Str, dye: Dye, side: Length, across: Span, down: Span) -> Pile {
  Pile { name, dye, block_size: Dimensions { width: side, height: side }, across, down }
}
