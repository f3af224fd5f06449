// Pictures of blocks, and of the quilts that they fill. The page doesn't know what a block looks
// like, so it picks a traditional pattern: one of triangles if the block has points, and one of
// strips and squares if it hasn't. One maker's blocks look alike.
import ./rules/fit { Block }
import ./rules/pile { Pile }

// Each pattern is drawn on a square of this side, in two fabrics over a pale ground.
pub const patch_side = 12

table Pattern | has_points: Bool | main: Literal                                      | accent: Literal {
  star        | true             | "M3 0L6 3L9 0V3H12L9 6L12 9H9V12L6 9L3 12V9H0L3 6L0 3H3Z" | "M6 3L9 6L6 9L3 6Z"
  pinwheel    | true             | "M6 6L0 0H6ZM6 6L12 0V6ZM6 6L12 12H6ZM6 6L0 12V6Z" | "M6 6V3H9ZM6 6H9V9ZM6 6V9H3ZM6 6H3V3Z"
  geese       | true             | "M6 0L12 6H0ZM6 6L12 12H0Z"                        | "M6 3L9 6H3ZM6 9L9 12H3Z"
  nine_patch  | false            | "M0 0h4v4H0ZM8 0h4v4H8ZM0 8h4v4H0ZM8 8h4v4H8Z"     | "M4 4h4v4H4Z"
  log_cabin   | false            | "M12 0V12H0V10H2V8H8V2H10V0Z"                      | "M4 4h4v4H4Z"
  rails       | false            | "M0 0h12v3H0ZM0 9h12v3H0Z"                         | "M0 5h12v2H0Z"
  cross       | false            | "M4 1h4v3h3v4H8v3H4V8H1V4H4Z"                      | "M5 5h2v2H5Z"
}

fn pattern_of(block: Block) -> Pattern {
  choices = Pattern.all.filter(pattern => pattern.has_points == block.has_points)
  choices[block.maker.bytes.sum(byte => Int(byte)) % choices.size]
}

pub view Patch(block: Block) {
  pattern = pattern_of(block)

  <g class="patch" class.pointed={pattern.has_points}>
    <rect class="ground" width={patch_side} height={patch_side}/>
    <path class="main" d={pattern.main}/>
    <path class="accent" d={pattern.accent}/>
  </g>
}

// The quilt fills a row at a time, and has a gap for each block that it still needs.
pub view Quilt(pile: Pile, blocks: List<Block>) {
  pitch = patch_side + 1

  <svg
    class="quilt"
    viewBox="0 0 {pile.across * pitch + 1} {pile.down * pitch + 1}"
    role="img"
    aria-label="{blocks.size} of {pile.capacity()} blocks"
  >
    for place in 0..pile.capacity() {
      <g transform="translate({place % pile.across * pitch + 1} {place / pile.across * pitch + 1})">
        if blocks.get(place) is some(block) {
          <Patch block={block}/>
        } else {
          <rect class="gap" x="0.4" y="0.4" width="11.2" height="11.2"/>
        }
      </g>
    }
  </svg>
}
