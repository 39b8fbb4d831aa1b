// The shapes that buckling skin takes.
//
// Squeezed skin bows further wherever it's already curved. Its stiffness irons out short waves, and
// the pad holds down long ones, so one spacing wins. Here a blur stands for the stiffness, and the
// curvature of the blurred skin does the bowing. Repeating that is all that lines ridges up,
// branches them and zips them together.
import math { tau }
import shading { Vec2, mix, random, vec2 }
import ./between { Between }
import ./blur { blurred }
import ./compression { Compression, buckling_limit }
import ./crowding { Facing }
import ./grid { cell_count, height, pad_center, place_of, width }

// The size of the flaws that get flat skin started, where the tallest ridge is 1.
const flaw_size: F32 = 0.004

// A spot's slope and curvature. They're scaled so that both swing as far as the height does, for
// ridges at the skin's own spacing. `even_curve` and `uneven_curve` are split as a Compression is.
data Shape { slope: Vec2, even_curve: F32, uneven_curve: Vec2 }

// The height that each buckling cell would like to have next, from -1 to 1.
pub fn next_relief(relief: [F32], load: [Compression], spacing: F32, seed: u16) -> List<F32> {
  // This spread makes waves of that spacing the ones that curve most after the blur.
  radian = spacing / F32(tau)
  soft = blurred(relief, width, F32(2).sqrt() * radian)
  facing = Facing.of(soft)

  var next = List.filled(cell_count, F32(0))
  for cell in width + 1..cell_count - width - 1 {
    excess = load[cell].greatest() / buckling_limit - 1.0
    if excess <= 0.0 { continue }
    flaw = (random(Int(seed) * cell_count + cell) * 2.0 - 1.0) * flaw_size
    goal =
      depth(excess) * wave(shape_at(soft, cell, radian), facing.left_over(cell, load[cell]), flaw)
    next[cell] = mix(relief[cell], goal, pace(excess))
  }

  next
}

// The same pattern, spread out from the middle of the pad. A factor under 1 draws it in, and leaves
// flat skin round it.
pub fn magnified(relief: [F32], factor: F32) -> List<F32> {
  List.filled_by(cell_count, cell => {
    from = pad_center + (place_of(cell) - pad_center) / factor
    is_on_grid = 0.0 <= from.x <= F32(width - 1) and 0.0 <= from.y <= F32(height - 1)
    if is_on_grid { Between.cells_round(from).number(relief) } else { 0.0 }
  })
}

// The more spare skin there is, the deeper it folds.
fn depth(excess: F32) -> F32 { excess / (excess + 0.8) }

// Wrinkles move quickly under a hard squeeze. Under a light one they creep, and so keep the pattern
// that they were given.
fn pace(excess: F32) -> F32 { (0.04 + 0.07 * excess).clamp(0.12, 0.45) }

inline fn shape_at(soft: [F32], cell: Int, radian: F32) -> Shape {
  (above, below) = (cell - width, cell + width)
  across = 2.0 * soft[cell] - soft[cell - 1] - soft[cell + 1]
  down = 2.0 * soft[cell] - soft[above] - soft[below]
  falling = 2.0 * soft[cell] - soft[above - 1] - soft[below + 1]
  rising = 2.0 * soft[cell] - soft[above + 1] - soft[below - 1]

  // Counting the diagonals keeps the grid from favoring any direction.
  Shape {
    slope: vec2(soft[cell + 1] - soft[cell - 1], soft[below] - soft[above]) * (radian / 2.0),
    even_curve: (4.0 * (across + down) + falling + rising) * (radian * radian / 6.0),
    uneven_curve: vec2(across - down, (falling - rising) / 2.0) * (radian * radian),
  }
}

// Where a spot should be between the bottom of a furrow, at -1, and the top of a ridge, at 1. A
// curve across the squeeze counts for more than one along it, so ridges turn to lie across it.
inline fn wave(shape: Shape, uneven: Vec2, flaw: F32) -> F32 {
  unevenness = uneven.length()
  steering = 1.0 / (unevenness + 0.6 * buckling_limit)
  bow = (shape.even_curve + steering * uneven.dot(shape.uneven_curve))
    / (1.0 + steering * unevenness)
  swing = vec2(shape.even_curve, 2.0 * flaw_size).length_squared() + shape.slope.length_squared()
  ((bow + flaw) / swing.sqrt()).clamp(-1.0, 1.0)
}
