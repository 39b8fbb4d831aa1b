// The skin is a grid of square cells, which lists keep a row at a time. Lengths are in cells, and y
// points down.
import shading { Vec2, saturate, smoothstep, vec2 }

pub const width = 192
pub const height = 256
pub const cell_count = width * height

// The fingertip points up, and its end is round about this point.
pub const pad_center = vec2(96, 104)
pub const finger_radius: F32 = 86

// The crease of the last joint crosses the finger here.
pub const joint_y: F32 = 228

pub fn index_of(x: Int, y: Int) -> Int { y * width + x }

pub fn place_of(cell: Int) -> Vec2 { vec2(F32(cell % width), F32(cell / width)) }

// How far a point is from the finger's bone, where 1 is the finger's outline. The finger widens
// toward its joint, and its end is a little blunter than a circle.
pub fn outwardness(at: Vec2) -> F32 {
  taper = smoothstep(joint_y, 0, at.y)
  across = (at.x - pad_center.x) / (finger_radius + 1.0 - 6.0 * taper)
  along = max(pad_center.y - at.y, 0.0) / (finger_radius + 2.0)
  (across.abs().pow(2.25) + along.pow(2.25)).pow(1.0 / 2.25)
}

// How much soft pad lies under each cell, out of 255. Skin with no pad under it can't be squeezed.
pub const padding: List<u8> = List.filled_by(cell_count, cell => padding_at(place_of(cell)))

fn padding_at(at: Vec2) -> u8 {
  inside = saturate((1.0 - outwardness(at)) * 5.0)
  above_joint = 1.0 - smoothstep(joint_y - 34.0, joint_y + 6.0, at.y)
  u8((255.0 * inside * (2.0 - inside) * above_joint).to_int_clamped(0, 255))
}

// Whether the cell that's nearest to a point has any pad. Off the grid, that's a bare edge cell.
pub fn has_pad(at: Vec2) -> Bool {
  (x, y) = (at.x.round().to_int_clamped(0, width - 1), at.y.round().to_int_clamped(0, height - 1))
  padding[index_of(x, y)] > 0
}

expect padding[index_of(96, 104)] == 255
expect has_pad(vec2(96, 190)) and not has_pad(vec2(5, 104)) and not has_pad(vec2(96, 245))
expect not has_pad(vec2(96 + 192, 104)) and not has_pad(vec2(-96, 104))

test "no pad touches the grid's edge, so every padded cell has neighbors" {
  for x in 0..width {
    expect padding[index_of(x, 0)] == 0 and padding[index_of(x, height - 1)] == 0
  }

  for y in 0..height {
    expect padding[index_of(0, y)] == 0 and padding[index_of(width - 1, y)] == 0
  }
}
