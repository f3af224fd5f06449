// How a block, or a list of makers, is named among other words.
import ./rules/day { Entry }
import ./rules/wording

// A name in Arabic or Hebrew would pull the numbers after it into its own direction, so each name
// is set apart in a <bdi>.
pub view Caption(entry: Entry) {
  <b>"No. {entry.number}"</b> " " <bdi>{entry.block.maker}</bdi> ", {wording.measured(entry.block)}"
}

pub view Names(makers: [Text]) {
  for at, maker in makers key at {
    if at > 0 { ", " }
    <bdi>{maker}</bdi>
  }
}
