// Ridges use up spare skin only across themselves. So where parallel ridges are squeezed hard from
// all sides, the squeeze along them is left over, and it crumples them into a maze.
import shading { Vec2, vec2 }
import ./blur { blurred }
import ./compression { Compression }
import ./grid { cell_count, height, width }

// Ridges stay straight under as much as this, which is more than soaking alone gives.
const crumpling_limit: F32 = 0.105

// Any more than this would chop the maze's walls into lumps.
const most_crowding: F32 = 0.06

// Directions are averaged over square patches that are this many cells wide.
const patch_size = 8
const patches_across = width / patch_size
const patch_count = patches_across * (height / patch_size)

// For each patch, the way that its ridges face, as a doubled angle like a Compression's. Its length
// is 1 for parallel ridges, and near 0 for a maze.
pub type Facing { x: List<F32>, y: List<F32> }

pub fn Facing.of(relief: [F32]) -> Facing {
  var x = List.filled(patch_count, F32(0)), y = List.filled(patch_count, F32(0))
  for cell in width..cell_count - width {
    slope = vec2(relief[cell + 1] - relief[cell - 1], relief[cell + width] - relief[cell - width])
    share = 1.0 / ((slope.length_squared() + 0.00001) * F32(patch_size * patch_size))
    x[patch_of(cell)] += (slope.x * slope.x - slope.y * slope.y) * share
    y[patch_of(cell)] += 2.0 * slope.x * slope.y * share
  }

  Facing { x: blurred(x, patches_across, 1.8), y: blurred(y, patches_across, 1.8) }
}

// The uneven part of a cell's compression, once the ridges round it have taken up their share.
pub fn Facing.left_over(self, cell: Int, compression: Compression) -> Vec2 {
  crowding = (compression.least() - crumpling_limit).clamp(0.0, most_crowding)
  compression.uneven - vec2(@x[patch_of(cell)], @y[patch_of(cell)]) * crowding
}

fn patch_of(cell: Int) -> Int {
  cell / (width * patch_size) * patches_across + cell % width / patch_size
}
