// A Gaussian blur of a grid that's `width` values wide, with zeros beyond its edges. `spread` is
// the standard deviation. A cheaper blur would be less round, and wrinkles would follow its
// corners.
pub fn blurred(values: [F32], width: Int, spread: F32) -> List<F32> {
  weights = bell(spread)
  reach = weights.size / 2

  var across = List.filled(values.size, F32(0))
  for start in 0..values.size by width {
    for tap, weight in weights {
      add_shifted(
        edit across[start..start + width],
        values[start..start + width],
        tap - reach,
        weight,
      )
    }
  }

  var both = List.filled(values.size, F32(0))
  for tap, weight in weights {
    add_shifted(edit both, across, (tap - reach) * width, weight)
  }

  both
}

// An odd number of weights, which add up to 1.
fn bell(spread: F32) -> List<F32> {
  reach = (spread * 2.7).ceil().to_int_clamped(1, 100)
  heights = List.filled_by(2 * reach + 1, tap => (-0.5 * (F32(tap - reach) / spread).powi(2)).exp())
  total = heights.sum()
  heights.map(height => height / total)
}

// Adds `weight * values[i + shift]` to each `totals[i]` that has such a value.
fn add_shifted(edit totals: [F32], values: [F32], shift: Int, weight: F32) {
  count = values.size - shift.abs()
  if count <= 0 { return }
  (to, from) = (max(-shift, 0), max(shift, 0))
  add_scaled(edit totals[to..to + count], values[from..from + count], weight)
}

simd fn add_scaled(edit totals: [F32], values: [F32], weight: F32) {
  require totals.size == values.size

  for i in 0..totals.size { totals[i] += values[i] * weight }
}

test "a dot spreads evenly every way, and none of it is lost" {
  var dot = List.filled(15 * 15, F32(0))
  dot[7 * 15 + 7] = 1.0
  spot = blurred(dot, 15, 2.0)
  expect spot.sum().is_near(1.0, 0.0001)
  expect spot[7 * 15 + 9].is_near(spot[7 * 15 + 7] * F32(-0.5).exp(), 0.0001)
  expect spot[7 * 15 + 2].is_near(spot[(7 + 3) * 15 + 7 + 4], 0.00001)
}

test "a row's end doesn't leak into the next row's start" {
  var dot = List.filled(15 * 3, F32(0))
  dot[14] = 1.0
  expect blurred(dot, 15, 1.0)[15] == 0.0
}
