// The shape of the fingertip as it's seen: round, wrinkled and pulled about by the hand.
import math { tau }
import shading { Vec2, Vec3, smoothstep, vec2 }
import ./between { Between }
import ./fingertip { Fingertip }
import ./grid { cell_count, height, index_of, place_of, width }
import ./skin { spacing, tallest }
import ./tissue { Tissue }

// How steep the sides of the tallest wrinkles are.
const steepness: F32 = 0.8

// The hand never seems to move the skin further than this, so the picture doesn't fold over.
const farthest_shift: F32 = 20

// What the shading needs to know about one cell. Values between cells are blended.
pub data Spot {
  tissue: Tissue,
  // The wrinkle's height here, and how high it swings nearby, where the tallest is 1.
  ridge: F32,
  swing: F32,
  ridge_slope: Vec2,
  bulge_slope: Vec2,
  line_slope: Vec2,
  // The share of the lamp's light that isn't blocked by other ridges.
  lit: F32,
}

pub Spot is vector

pub fn spots_of(fingertip: Fingertip, tissues: [Tissue], light: Vec3) -> List<Spot> {
  ridges = fingertip.skin.heights.map(ridge => F32(ridge) / tallest)
  radian = F32(spacing(fingertip.thickness)) / F32(tau)
  if fingertip.hand.grips.is_empty() { return surveyed(tissues, ridges, radian, light) }

  var moved_tissues = List<Tissue>(), moved_ridges = List<F32>()
  for cell, movement in fingertip.hand.movement() {
    source = Between.cells_round(place_of(cell) - seen_shift(movement, tissues[cell].outward))
    moved_tissues.push(source.tissue(tissues))
    moved_ridges.push(source.number(ridges))
  }

  surveyed(moved_tissues, moved_ridges, radian, light)
}

// The outline gives less than the middle does, so it stays inside the picture.
fn seen_shift(movement: Vec2, outward: F32) -> Vec2 {
  give = 1.0 - 0.62 * smoothstep(0.2, 1.0, outward)
  movement * (give / (1.0 + movement.length_squared() / (farthest_shift * farthest_shift)).sqrt())
}

fn surveyed(tissues: [Tissue], ridges: [F32], radian: F32, light: Vec3) -> List<Spot> {
  ray = ray_toward(light, radian)
  List.filled_by(cell_count, cell => {
    // The top and bottom rows take their slopes from the next row in.
    middle = index_of(cell % width, (cell / width).clamp(1, height - 2))
    (left, right, above, below) = (middle - 1, middle + 1, middle - width, middle + width)
    (across, down) = (tissues[right] - tissues[left], tissues[below] - tissues[above])
    rise = vec2(ridges[right] - ridges[left], ridges[below] - ridges[above]) * (radian / 2.0)
    bulge_slope = vec2(across.bulge, down.bulge) / 2.0
    Spot {
      tissue: tissues[cell],
      ridge: ridges[cell],
      swing: (ridges[cell] * ridges[cell] + rise.length_squared()).sqrt(),
      ridge_slope: rise * steepness,
      bulge_slope,
      line_slope: vec2(across.line, down.line) / 2.0,
      lit: unshadowed(ridges, cell, ray, light.z - bulge_slope.dot(light.xy())),
    }
  })
}

// A place to look for a ridge that blocks the lamp. It's `offset` cells on in the list, and
// `per_height` turns a difference in height there into a slope.
data Lookout { offset: Int, per_height: F32 }

fn ray_toward(light: Vec3, radian: F32) -> List<Lookout> {
  List.filled_by(4, step => {
    distance = F32(step + 1) * radian
    to = light.xy().normalize_or_zero() * distance
    offset = index_of(to.x.round().to_int_clamped(), to.y.round().to_int_clamped())
    Lookout { offset, per_height: light.xy().length() * steepness * radian / distance }
  })
}

// `clearance` is how steeply the lamp's light comes down on the skin here.
inline fn unshadowed(ridges: [F32], cell: Int, ray: [Lookout], clearance: F32) -> F32 {
  var horizon: F32 = 0
  for lookout in ray {
    ahead = ridges[(cell + lookout.offset).clamp(0, cell_count - 1)]
    horizon = max(horizon, (ahead - ridges[cell]) * lookout.per_height)
  }

  smoothstep(0.14, -0.22, horizon - max(clearance, 0.24))
}
