// Pegs on a plain fingertip.
import shading { Vec2, direction, vec2 }
import ./fingertip { Fingertip }
import ./grid { pad_center }
import ./grip { GripSize, Tool }
import ./hand { Hand }
import ./measures { grain_near }

// Grips a place, drags along a path that's measured from there, and lets go with Pegs on.
fn Hand.peg(edit self, size: GripSize, tool: Tool, at: Vec2, path: [Vec2] = []) {
  @press(1, tool, at, size: size)
  for offset in path { @drag(1, at + offset) }
  expect not @lift(1, true)
}

fn Fingertip.has_small_spiral(self, center: Vec2, slant: F32) -> Bool {
  [F32(0), 45, 90, 135, 180, 225, 270, 315].all(spoke => {
    at = center + direction(spoke.to_radians()) * 15.0
    grain_near(@skin.heights, at, 3).runs_at(spoke + slant, within: 20)
  })
}

test "three pegs hold a face, which is gone 91 steps after they're taken off" {
  set_time_limit(120s)
  var fingertip = Fingertip {}
  fingertip.hand.peg(:small, :twist, vec2(62, 80))
  fingertip.hand.peg(:small, :twist, vec2(130, 80), [vec2(20, 0), vec2(0, -20), vec2(-20, 0)])
  fingertip.hand.peg(:medium, :pinch, vec2(96, 160), [vec2(0, 20)])
  fingertip.advance(300)
  expect fingertip.has_small_spiral(vec2(62, 80), -45)
  expect fingertip.has_small_spiral(vec2(130, 80), 45)
  expect grain_near(fingertip.skin.heights, vec2(96, 160), 14).runs_at(0)
  expect fingertip.hardest_squeeze.is_near(0.3, 0.0004)

  fingertip.hand.take_pegs_off()
  fingertip.advance(91)
  expect fingertip.skin.is_smooth() and fingertip.hardest_squeeze == 0.0
}

test "a peg gives every height that its grip would have given if it were still held" {
  set_time_limit(120s)
  var held = Fingertip { wetness: 600 }
  held.hand.press(1, each(Tool.all), pad_center, size: each(GripSize.all))
  for to in [vec2(120, 104), vec2(96, 70)] { held.hand.drag(1, to) }
  var pegged = copy held
  _ = pegged.hand.lift(1, true)
  pegged.hand.release_all()
  held.advance(12)
  pegged.advance(12)
  expect pegged.skin == held.skin and pegged.hardest_squeeze == held.hardest_squeeze
}

test "a seventh grip springs back, and six pegs leave room for two fingers" {
  var hand = Hand()
  for i in 0..6 { hand.peg(:small, :squeeze, vec2(66, 60.0 + 20.0 * F32(i))) }
  pegs = hand.pegged()
  for _ in 0..20 {
    hand.press(1, :squeeze, vec2(96, 190))
    expect hand.lift(1, true)
  }

  for pointer in 1..=3 { hand.press(pointer, :pinch, vec2(5, 104)) }
  expect hand.grips.filter_map(grip => grip.holder) == [1, 2]

  // None of these would have left a peg anyway.
  for pointer in 1..=3 { expect not hand.lift(pointer, true) }
  expect pegs.size == 6 and hand.pegged() == pegs
}
