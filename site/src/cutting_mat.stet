// A picture of the block that has just been sorted, with the strips to cut off it.
import ./patchwork { Patch, patch_side }
import ./rules/day { Entry }
import ./rules/wording

// The block's long side, and the width of a strip. A strip isn't to scale, or it couldn't be seen.
const long_side = 72.0
const strip = 6.0

pub view CuttingMat(entry: Entry) {
  size = entry.block.size
  scale = long_side / F64(max(size.width, size.height))
  (width, height) = (F64(size.width) * scale, F64(size.height) * scale)
  (off_width, off_height) = entry.placement?.finish.amounts() else (0, 0)

  // With no strip below it, the block is centered in the whole height of the picture.
  room = if off_height == 0 { 90.0 } else { long_side }

  // The words beside the picture say all that it shows.
  <svg viewBox="-4 -6 114 102" aria-hidden="true">
    <g transform="translate({(long_side - width) / 2.0} {(room - height) / 2.0})">
      <g transform="scale({width / F64(patch_side)} {height / F64(patch_side)})">
        <Patch block={entry.block}/>
      </g>
      if off_width > 0 {
        <g class="off-width">
          <rect x={width + 1.5} width={strip} height={height}/>
          <text x={width + strip + 4.0} y={height / 2.0 + 4.0}>{wording.length(off_width)}</text>
        </g>
      }
      if off_height > 0 {
        <g class="off-height">
          <rect y={height + 1.5} width={width} height={strip}/>
          <text x={width / 2.0} y={height + strip + 15.0} text-anchor="middle">
            {wording.length(off_height)}
          </text>
        </g>
      }
    </g>
  </svg>
}
