import shading { vec2 }
import ./grid { pad_center, place_of }
import ./test_helpers/measures { grain_near, measured_spacing, peak }

fn everywhere(compression: Compression) -> List<Compression> {
  List.filled(cell_count, compression)
}

fn after(
  steps: Int,
  load: [Compression],
  thickness: Thickness = 2,
  take from: Skin = Skin(),
) -> Skin {
  for _ in 0..steps { from.step(load, thickness, 1) }
  from
}

const all_round = Compression { even: 0.1 }
const from_the_sides = Compression { even: 0.1, uneven: vec2(0.1, 0) }
const from_the_ends = Compression { even: 0.1, uneven: vec2(-0.1, 0) }

test "skin stays smooth at the limit, and wrinkles just past it" {
  expect after(20, everywhere(Compression { even: 0.04 })).is_smooth()
  expect peak(after(30, everywhere(Compression { even: 0.05 })).heights) > 100
}

test "wrinkles don't spread out of the part that's squeezed" {
  load = List.filled_by(cell_count, cell => if place_of(cell).x < 96.0 {
    all_round
  } else {
    Compression {}
  })

  skin = after(30, load)
  expect peak(skin.heights) > 400
  for cell, height in skin.heights { expect height == 0 or place_of(cell).x < 96.0 }
}

test "a harder squeeze folds deeper" {
  gentle = peak(after(40, everywhere(Compression { even: 0.06 })).heights)
  hard = peak(after(40, everywhere(Compression { even: 0.16 })).heights)
  expect 300 < gentle < 400 and 750 < hard < 800
}

test "ridges form across the squeeze, and turn when it does" {
  upright = after(30, everywhere(from_the_sides))
  expect grain_near(upright.heights, pad_center, 40).runs_at(90)
  level = after(40, everywhere(from_the_ends), from: upright)
  expect grain_near(level.heights, pad_center, 40).runs_at(0)
  slanted = after(60, everywhere(Compression { even: 0.1, uneven: vec2(0, 0.1) }), from: level)
  expect grain_near(slanted.heights, pad_center, 40).runs_at(135)
}

test "each step up in thickness spaces the same wrinkles more widely" {
  var skin = Skin(), last_gap: F32 = 0
  for thickness in thinnest..=thickest {
    skin = after(50, everywhere(Compression { even: 0.2 }), thickness: thickness, from: skin)
    gap = measured_spacing(skin.heights)
    expect gap > last_gap
    expect (gap / F32(spacing(thickness))).is_near(1.0, 0.2)
    last_gap = gap
  }
}

test "wrinkles fade gradually once the squeeze is off" {
  wrinkled = after(30, everywhere(all_round))
  fading = after(10, everywhere(Compression {}), from: wrinkled)
  expect peak(fading.heights) == peak(wrinkled.heights) - 200
  expect after(40, everywhere(Compression {}), from: fading).is_smooth()
}
