// A picture of the block that has just been sorted, with the strips to cut off it.
import ./patchwork { Patch, patch_side }
import ./rules/day { Entry }
import ./rules/wording

// The block's long side, the width of a strip, and the gap between the two. A strip isn't to scale,
// or it couldn't be seen.
const long_side = 66.0
const strip = 4.5
const gap = 1.5

pub view CuttingMat(entry: Entry) {
  size = entry.block.size
  scale = long_side / F64(max(size.width, size.height))
  (width, height) = (F64(size.width) * scale, F64(size.height) * scale)
  (off_width, off_height) = entry.placement?.finish.amounts() else (0, 0)

  // With no strip below it, the block is centered in the whole height of the picture.
  room = if off_height == 0 { 90.0 } else { long_side }

  // The words beside the picture say all that it shows.
  <svg viewBox="-7 -7 114 102" aria-hidden="true">
    <g transform="translate({(long_side - width) / 2.0} {(room - height) / 2.0})">
      <g transform="scale({width / F64(patch_side)} {height / F64(patch_side)})">
        <Patch block={entry.block}/>
      </g>
      // A trim is shared between opposite edges, so that the design stays in the center.
      if off_width > 0 {
        label_x = width + gap + strip + 3.0
        <g class="off-width">
          <rect x={-gap - strip} width={strip} height={height}/>
          <rect x={width + gap} width={strip} height={height}/>
          <text x={label_x} y={height / 2.0 - 2.0}>"{wording.length(off_width)} "</text>
          <text x={label_x} y={height / 2.0 + 11.0}>"total"</text>
        </g>
      }
      if off_height > 0 {
        <g class="off-height">
          <rect y={-gap - strip} width={width} height={strip}/>
          <rect y={height + gap} width={width} height={strip}/>
          <text x={width / 2.0} y={height + strip + 15.0} text-anchor="middle">
            "{wording.length(off_height)} total"
          </text>
        </g>
      }
    </g>
  </svg>
}
