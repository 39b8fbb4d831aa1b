import shading { vec2 }
import ./skin { Height, Skin }

// Upright ridges, twelve cells apart, whose crests are at x = 0, 12, 24 and so on.
fn ridged() -> Fingertip {
  heights: List<Height> = List.filled_by(
    cell_count,
    cell => i16((600.0 * (place_of(cell).x * 0.5236).cos()).to_int_clamped()),
  )
  Fingertip { skin: Skin { heights } }
}

fn painted(fingertip: Fingertip, lamp: Vec2 = vec2(-1, 0), tone: Tone = :honey) -> List<u8> {
  Painter().paint(Scene { fingertip, lamp: Lamp(lamp), tone })
}

fn green_at(pixels: [u8], x: Int, y: Int) -> Int { pixels[(y * pixels_across + x) * zoom * 4 + 1] }

fn opacity_at(pixels: [u8], x: Int, y: Int) -> Int {
  pixels[(y * pixels_across + x) * zoom * 4 + 3]
}

// How much brighter the left side of the middle ridge is than its right side.
fn sidelight(pixels: [u8]) -> Int { green_at(pixels, 92, 104) - green_at(pixels, 100, 104) }

test "raking light brightens the side of a ridge that faces it" {
  expect sidelight(painted(ridged(), lamp: vec2(-1, 0))) > 70
  expect sidelight(painted(ridged(), lamp: vec2(1, 0))) < -70
}

test "there's little to see by a lamp in front, or on smooth skin" {
  expect sidelight(painted(ridged(), lamp: vec2(0, 0))).abs() < 20
  expect sidelight(painted(Fingertip {})).abs() < 35
}

test "a furrow is darker than a crest" {
  pixels = painted(ridged(), lamp: vec2(0, 0))
  expect green_at(pixels, 102, 104) < green_at(pixels, 96, 104) - 30
}

test "a push drags the outline along, but never out of the picture" {
  var fingertip = Fingertip {}
  expect opacity_at(painted(fingertip), 9, 120) == 0
  for pointer in 0..8 {
    fingertip.hand.press(pointer, :push, vec2(20, 120))
    fingertip.hand.drag(pointer, vec2(0, 120))
  }

  fingertip.advance(10)
  pixels = painted(fingertip)
  expect opacity_at(pixels, 9, 120) == 255
  for y in 0..height { expect opacity_at(pixels, 0, y) == 0 }
}
