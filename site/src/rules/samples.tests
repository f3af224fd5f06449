// Short ways to write the values that the tests of the rules need. Lengths are in eighths.
import ./fit { Block, Dimensions }
import ./inches { Length }

pub fn square(side: Length) -> Dimensions { Dimensions { width: side, height: side } }

pub fn plain(width: Length, height: Length) -> Block {
  Block { maker: "Ann", size: Dimensions { width, height }, has_points: false }
}

pub fn pointed(width: Length, height: Length) -> Block {
  Block { ..plain(width, height), has_points: true }
}
