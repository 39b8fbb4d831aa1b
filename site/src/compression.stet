import shading { Vec2, vec2 }

// Skin that's shortened by more than this share of its length buckles. For a stiff sheet on a deep,
// soft pad, the limit doesn't depend on the sheet's thickness.
pub const buckling_limit: F32 = 0.04

// How much a spot of skin is shortened, as a share of its length. Stretching is negative.
//
// `even` is the same in every direction. `uneven` adds its length in one direction, and takes it
// away at right angles to that. It points at twice that direction's angle, since a squeeze from the
// left is also a squeeze from the right.
pub data Compression { even: F32 = 0, uneven: Vec2 = vec2(0, 0) }
pub Compression is vector

// The compression of skin whose movement changes by `across` for each cell to the right, and by
// `down` for each cell down.
pub fn Compression.of_movement(across: Vec2, down: Vec2) -> Compression {
  Compression {
    even: -(across.x + down.y) / 2.0,
    uneven: vec2(down.y - across.x, -(across.y + down.x)) / 2.0,
  }
}

// The compression in the direction that's squeezed hardest.
pub fn Compression.greatest(self) -> F32 { @even + @uneven.length() }

// The compression in the direction that's squeezed least.
pub fn Compression.least(self) -> F32 { @even - @uneven.length() }

pub fn Compression.buckles(self) -> Bool { @greatest() > buckling_limit }
