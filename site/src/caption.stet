// A maker's name, as it's drawn among other words.
import ./rules/fit { Block }
import ./rules/wording

// A name in Arabic or Hebrew would pull the numbers after it into its own direction, so each name
// is set apart in a <bdi>.
pub view Caption(block: Block) {
  <bdi>{block.maker}</bdi> ", {wording.measured(block)}"
}

pub view Names(makers: [Text]) {
  for at, maker in makers key at {
    if at > 0 { ", " }
    <bdi>{maker}</bdi>
  }
}
