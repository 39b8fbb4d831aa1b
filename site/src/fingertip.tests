import math { tau }
import shading { direction, vec2 }
import ./grid { index_of, pad_center }
import ./grip { Tool }
import ./skin { thickest, thinnest }
import ./test_helpers/measures {
  are_alike, differences, grain_near, measured_spacing, on_soaked_pad, peak,
}

fn soaked_fingertip() -> Fingertip {
  var fingertip = Fingertip { wetness: soaked }
  fingertip.advance(60)
  fingertip
}

// Holds the middle of the pad for two seconds, after dragging along a path.
fn Fingertip.hold(edit self, tool: Tool, path: [Vec2] = []) {
  @hand.release_all()
  @hand.press(1, tool, pad_center)
  for offset in path { @hand.drag(1, pad_center + offset) }
  @advance(60)
}

fn Fingertip.is_maze(self) -> Bool {
  peak(@skin.heights) > 500 and grain_near(@skin.heights, pad_center, 36).agreement < 0.3
}

test "soaking wrinkles nothing until the pad has shrunk past the limit, and then makes a maze" {
  var fingertip = Fingertip { treatment: :soaking }
  fingertip.advance(57)
  expect fingertip.wetness == 399 and fingertip.skin.is_smooth()
  fingertip.advance(86)
  expect fingertip.wetness == soaked and fingertip.treatment == :resting
  expect fingertip.is_maze()
}

test "drying smooths it, and stops" {
  var fingertip = Fingertip { ..soaked_fingertip(), treatment: :drying }
  fingertip.advance(100)
  expect fingertip.wetness == 0 and fingertip.treatment == :resting and fingertip.skin.is_smooth()
}

test "drying that stops at the limit leaves it to go exactly smooth, and a step sooner doesn't" {
  steps = each(60, 59)
  var fingertip = Fingertip { ..soaked_fingertip(), treatment: :drying }
  fingertip.advance(steps)
  fingertip.toggle(:drying)
  fingertip.advance(50)
  expect fingertip.wetness == soaked - 10 * steps
  expect fingertip.skin.is_smooth() == (steps == 60)
}

test "pushing makes ridges across the push, ahead of it and not behind" {
  var fingertip = Fingertip {}
  fingertip.hold(:push, [vec2(0, -20)])
  expect grain_near(fingertip.skin.heights, vec2(96, 54), 14).runs_at(0)
  expect fingertip.skin.heights[index_of(96, 150)] == 0
}

test "pinching lines a maze up across the pinch, and the ridges stay when it's let go" {
  var fingertip = soaked_fingertip()
  fingertip.hold(:pinch, [vec2(20, 20)])
  expect grain_near(fingertip.skin.heights, pad_center, 20).runs_at(135)
  fingertip.hand.release_all()
  fingertip.advance(10 * steps_per_second)
  expect grain_near(fingertip.skin.heights, pad_center, 20).runs_at(135)
}

test "two pushes toward each other are a pinch" {
  var fingertip = Fingertip {}
  for pointer, side in [F32(-1), 1] {
    fingertip.hand.press(pointer, :push, pad_center + vec2(55.0 * side, 0))
    fingertip.hand.drag(pointer, pad_center + vec2(35.0 * side, 0))
  }

  fingertip.advance(45)
  expect grain_near(fingertip.skin.heights, pad_center, 20).runs_at(90)
}

// In a spiral, the ridges cross every spoke at the same slant, which is neither 0 nor 90 degrees.
fn Fingertip.is_spiral(self, slant: F32) -> Bool {
  [F32(0), 45, 90, 135, 180, 225, 270, 315].all(spoke => {
    at = pad_center + direction(spoke * F32(tau) / 360.0) * 46.0
    grain_near(@skin.heights, at, 9).runs_at(spoke + slant, within: 20)
  })
}

test "twisting makes a spiral, which winds the way of the twist, and stays on soaked skin" {
  set_time_limit(120s)
  var fingertip = soaked_fingertip()
  fingertip.hold(:twist)
  expect fingertip.is_spiral(-55)
  fingertip.hold(:twist, [vec2(30, 0), vec2(0, -30)])
  fingertip.advance(30)
  expect fingertip.is_spiral(55)
  fingertip.hand.release_all()
  fingertip.advance(10 * steps_per_second)
  expect fingertip.is_spiral(55)
}

test "pressure from all sides makes a maze" {
  var fingertip = Fingertip {}
  fingertip.hold(:squeeze)
  expect fingertip.is_maze()

  // The maze fills the pad, and isn't just the hub of a star.
  expect grain_near(fingertip.skin.heights, pad_center + vec2(0, 52), 16).agreement < 0.4
}

test "pressure from all sides crumples even straight ridges into a maze" {
  var fingertip = soaked_fingertip()
  fingertip.hold(:pinch)
  expect grain_near(fingertip.skin.heights, pad_center, 24).runs_at(90)
  fingertip.hold(:squeeze)
  fingertip.advance(60)
  expect fingertip.is_maze() and grain_near(fingertip.skin.heights, pad_center, 24).agreement < 0.3
}

// Leaves the slider at each of these for a while. Wherever it's thicker than at another stop, the
// ridges have to be further apart, whichever way it came to them.
fn Fingertip.expect_spacing_to_follow(edit self, stops: [Thickness], steps: Size) {
  var seen = List<(Thickness, F32)>()
  for thickness in stops {
    @thickness = thickness
    @advance(steps)
    gap = measured_spacing(@skin.heights)
    for (other, other_gap) in seen {
      if other < thickness { expect other_gap < gap }
      if other > thickness { expect other_gap > gap }
    }

    seen.push((thickness, gap))
  }
}

test "on soaked skin, a maze and straight ridges both follow the thickness up and down" {
  set_time_limit(120s)
  var fingertip = soaked_fingertip()
  if each(false, true) {
    fingertip.hold(:pinch)
    fingertip.hand.release_all()
    fingertip.advance(45)
  }

  fingertip.expect_spacing_to_follow([1, 2, 3, 4, 5, 6, 7, 6, 5, 4, 3, 2, 1], steps_per_second)
}

test "the spacing follows a jump of the slider from any thickness to any other" {
  set_time_limit(120s)
  from = each(thinnest..=thickest)
  var settled = Fingertip { wetness: soaked, thickness: from, seed: u16(from) }
  settled.advance(steps_per_second)
  for to in thinnest..=thickest {
    var fingertip = copy settled
    fingertip.expect_spacing_to_follow([from, to], steps_per_second / 2)
  }
}

test "ridges don't creep back to the spacing of another thickness" {
  set_time_limit(120s)
  var fingertip = soaked_fingertip()
  fingertip.expect_spacing_to_follow([7, 6, 2, 1, 2, 6], 5 * steps_per_second)
}

test "thicker skin comes out of the bath with its ridges further apart" {
  set_time_limit(120s)
  var last_gap: F32 = 0
  for thickness in thinnest..=thickest {
    var fingertip = Fingertip { wetness: 380, treatment: :soaking, thickness }
    fingertip.advance(3 * steps_per_second)
    gap = measured_spacing(fingertip.skin.heights)
    expect gap > last_gap
    last_gap = gap
  }
}

test "thicker skin keeps its pattern, spread out from the middle" {
  var fingertip = Fingertip { wetness: soaked, thickness: thinnest }
  fingertip.advance(60)
  fine = copy fingertip.skin.heights
  fingertip.thickness = thickest
  fingertip.advance(15)

  // The spacing has gone from 9 cells to 21, so what was 3 cells out is now 7.
  for down in -6..=6 {
    for right in -6..=6 {
      before = fine[index_of(96 + 3 * right, 104 + 3 * down)]
      after = fingertip.skin.heights[index_of(96 + 7 * right, 104 + 7 * down)]
      if before.abs() > 400 { expect (after > 0) == (before > 0) }
    }
  }
}

test "every tool wrinkles a dry fingertip, which is smooth again soon after" {
  for tool in Tool.all {
    var fingertip = Fingertip {}
    fingertip.hold(tool)
    expect peak(fingertip.skin.heights) > 500
    fingertip.hand.release_all()
    fingertip.advance(91)
    expect fingertip.skin.is_smooth()
  }
}

test "a touch anywhere wrinkles only skin that has pad under it" (tool: Tool, path: [(i8, i8); 3]) {
  var fingertip = Fingertip { wetness: soaked }
  fingertip.hand.press(1, tool, pad_center + vec2(F32(path[0].0), F32(path[0].1)) * 2.0)
  for (right, down) in path {
    fingertip.hand.drag(1, pad_center + vec2(F32(right), F32(down)) * 2.0)
    fingertip.advance(1)
  }

  expect every cell in 0..cell_count { padding[cell] > 0 or fingertip.skin.heights[cell] == 0 }
}

test "there's nothing to start when it's already soaked, or already dry" {
  var wet = Fingertip { wetness: soaked }, dry = Fingertip {}
  wet.toggle(:soaking)
  dry.toggle(:drying)
  expect wet.treatment == :resting and dry.treatment == :resting
}

fn spiral_print(thickness: Thickness) -> Print {
  var fingertip = Fingertip { wetness: soaked, thickness }
  fingertip.advance(60)
  fingertip.hold(:twist)
  fingertip.hand.release_all()
  fingertip.advance(4 * steps_per_second)
  Print.of(fingertip.skin, [])
}

test "a print that's put back lasts, new or old, however wet or thick the skin was" {
  set_time_limit(240s)
  (made_at, found_at) = each((1, 7), (2, 2), (4, 3), (7, 2))
  print = spiral_print(made_at)
  older = Print { ..print, thickness: none }
  for (wetness, treatment, saved) in [
    (0, Treatment.resting, print),
    (300, Treatment.soaking, older),
    (soaked, Treatment.drying, print),
    (soaked, Treatment.resting, older),
  ] {
    var fingertip = Fingertip { wetness, treatment, thickness: found_at }
    fingertip.advance(5)
    fingertip.put_back(saved)
    expect fingertip.skin.heights == print.heights and fingertip.thickness == made_at
    fingertip.advance(2 * steps_per_second)
    expect are_alike(fingertip.skin.heights, print.heights) and peak(fingertip.skin.heights) > 500
  }
}

test "ridges that are put back follow the slider, and dry away within 191 steps" {
  set_time_limit(120s)
  var fingertip = Fingertip {}
  fingertip.put_back(spiral_print(4))
  fingertip.expect_spacing_to_follow([4, 5, 3], steps_per_second)
  fingertip.toggle(:drying)
  fingertip.advance(191)
  expect fingertip.skin.is_smooth()
}

test "an older print that's blank wipes the skin, and leaves the thickness alone" {
  var fingertip = Fingertip { ..soaked_fingertip(), thickness: 5 }
  fingertip.put_back(Print { number: 1, heights: Skin().heights })
  expect fingertip.skin.is_smooth() and fingertip.thickness == 5
}

test "no ridge is put back where there's no pad, and none grows there afterwards" {
  var fingertip = Fingertip {}
  fingertip.put_back(Print { number: 1, heights: List.filled(cell_count, tallest) })
  fingertip.advance(each(0, 50))
  expect every cell in 0..cell_count { padding[cell] > 0 or fingertip.skin.heights[cell] == 0 }
}

test "a twist that was printed while it was held goes back only where the skin is past its limit" {
  set_time_limit(120s)
  var fingertip = soaked_fingertip()
  fingertip.hand.press(1, :twist, pad_center)
  fingertip.advance(3 * steps_per_second)
  print = Print.of(fingertip.skin, [])
  fingertip.hand.release_all()
  fingertip.toggle(:drying)
  fingertip.advance(191)
  expect fingertip.skin.is_smooth()

  fingertip.put_back(print)
  expect fingertip.skin.heights == on_soaked_pad(print.heights)
  expect differences(fingertip.skin.heights, print.heights) > 300
  fingertip.advance(2 * steps_per_second)
  expect are_alike(fingertip.skin.heights, print.heights)
}

test "under the peg that it was printed with, all of a twist goes back" {
  set_time_limit(120s)
  var fingertip = soaked_fingertip()
  fingertip.hand.press(1, :twist, pad_center)
  _ = fingertip.hand.lift(1, true)
  fingertip.advance(3 * steps_per_second)
  print = Print.of(fingertip.skin, [])
  fingertip.toggle(:drying)
  fingertip.advance(100)
  fingertip.put_back(print)
  expect fingertip.skin.heights == print.heights and print.heights != on_soaked_pad(print.heights)
}
