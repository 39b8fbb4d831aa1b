// Reads a grid at a point that's between its cells, by blending the four nearest.
import shading { Vec2, mix, vec2 }
import ./grid { height, index_of, width }
import ./tissue { Tissue }

// The cell that's above and to the left of a point, and how far past that the point is.
pub type Between { corner: Int, past: Vec2 }

pub fn Between.cells_round(at: Vec2) -> Between {
  (x, y) = (at.x.to_int_clamped(0, width - 2), at.y.to_int_clamped(0, height - 2))
  Between { corner: index_of(x, y), past: at - vec2(F32(x), F32(y)) }
}

pub fn Between.number(self, numbers: [F32]) -> F32 {
  upper = mix(numbers[@corner], numbers[@corner + 1], @past.x)
  lower = mix(numbers[@corner + width], numbers[@corner + width + 1], @past.x)
  mix(upper, lower, @past.y)
}

pub fn Between.tissue(self, tissues: [Tissue]) -> Tissue {
  upper = blend(tissues[@corner], tissues[@corner + 1], @past.x)
  lower = blend(tissues[@corner + width], tissues[@corner + width + 1], @past.x)
  blend(upper, lower, @past.y)
}

fn blend(from: Tissue, to: Tissue, share: F32) -> Tissue { from + (to - from) * share }

test "a point between cells gets some of each" {
  cells = List.filled_by(width * height, cell => F32(cell))
  expect Between.cells_round(vec2(2.25, 1.5)).number(cells) == 2.25 + 1.5 * 192.0
}
