// Paints the fingertip by lamplight, a pixel at a time.
import shading { Rgb, Vec2, Vec3, fract, mix, rgb, vec3 }
import ./fingertip { Fingertip, soaked }
import ./grid { cell_count, finger_radius, height, index_of, place_of, width }
import ./lamp { Lamp }
import ./surface { Spot, spots_of }
import ./tissue { Tissue, tissue_at }

// Each cell is painted this many pixels wide.
pub const zoom = 3
pub const pixels_across = width * zoom
pub const pixels_down = height * zoom

// No part of a cell shows if its corner is further out than this.
const just_outside: F32 = 1.03

// Colors here are as the screen shows them, and not linear, which saves three roots for each pixel.
pub table Tone | label: Str | color: Rgb {
  peach        | "Peach"    | rgb(0.97, 0.8, 0.71)
  honey        | "Honey"    | rgb(0.91, 0.7, 0.55)
  toffee       | "Toffee"   | rgb(0.76, 0.53, 0.38)
  cocoa        | "Cocoa"    | rgb(0.55, 0.36, 0.26)
}

pub data Scene { fingertip: Fingertip, lamp: Lamp, tone: Tone }

const lamp_color = rgb(0.44, 0.59, 0.58)
const shadow_color = rgb(0.67, 0.57, 0.58)

// Light that goes into skin comes back out red.
const glow_color = rgb(0.12, 0.03, 0)

// The share of each color that's lost at the bottom of the deepest furrow.
const furrow_shade = rgb(0.34, 0.5, 0.48)

// What's the same for every pixel of one picture.
data Lighting { toward: Vec3, halfway: Vec3, pale: Rgb, pink: Rgb, gloss: F32, sheen: F32 }

// It keeps the tissue, which is slow to work out and never changes.
pub unique type Painter { tissues: List<Tissue> }

pub fn Painter.new() -> Painter {
  Painter { tissues: List.filled_by(cell_count, cell => tissue_at(place_of(cell))) }
}

// Four bytes for each pixel, which are red, green, blue and opacity.
pub fn Painter.paint(self, scene: Scene) -> List<u8> {
  lighting = lighting_of(scene)
  spots = spots_of(scene.fingertip, @tissues, lighting.toward)
  var pixels = List.filled(pixels_across * pixels_down * 4, u8(0))
  for y in 0..height {
    for x in 0..width - 1 {
      (upper, lower) = (index_of(x, y), index_of(x, min(y + 1, height - 1)))
      if spots[upper].tissue.outward > just_outside { continue }
      colors = paint_cell(spots[upper..upper + 2], spots[lower..lower + 2], lighting)
      for lane in 0..zoom * zoom {
        pixel = (y * zoom + lane / zoom) * pixels_across + x * zoom + lane % zoom
        pixels.store_le32(pixel * 4, colors[lane])
      }
    }
  }

  pixels
}

fn lighting_of(scene: Scene) -> Lighting {
  wet = F32(scene.fingertip.wetness) / soaked
  toward = scene.lamp.direction()
  pale = scene.tone.color.mix(rgb(0.95, 0.88, 0.84), 0.12 * wet)
  Lighting {
    toward,
    halfway: (toward + vec3(0, 0, 1)).normalize_or_zero(),
    pale,
    pink: pale.times(rgb(1.03, 0.9, 0.92)),
    gloss: mix(0.05, 0.3, wet),
    // Darker skin shows its shape more by what it reflects than by its shadows.
    sheen: 0.3 * (0.8 - pale.g),
  }
}

// A cell's pixels are shaded side by side in vectors, which come in fours. So its nine pixels are
// padded to twelve, and these say where in the cell each one is.
const lanes = 12
const rightward: [F32; lanes] = [0, 0.333, 0.667, 0, 0.333, 0.667, 0, 0.333, 0.667, 0, 0, 0]
const downward: [F32; lanes] = [0, 0, 0, 0.333, 0.333, 0.333, 0.667, 0.667, 0.667, 0, 0, 0]

// `upper` and `lower` each have two of the cell's corners.
simd fn paint_cell(upper: [Spot], lower: [Spot], lighting: Lighting) -> [u32; lanes] {
  var colors = [u32(0); lanes]
  (corner, across, down) = (upper[0], upper[1] - upper[0], lower[0] - upper[0])
  skew = lower[1] - lower[0] - across
  for lane in 0..lanes {
    spot = corner + across * rightward[lane] + (down + skew * rightward[lane]) * downward[lane]
    opacity = (1.0 - spot.tissue.outward) * finger_radius * zoom
    colors[lane] = shade(spot, lighting).with_alpha(opacity).to_bytes()
  }

  colors
}

// This is `max(x, 0)`, which takes many more instructions in Wasm.
inline fn positive(x: F32) -> F32 { (x + x.abs()) * 0.5 }

inline fn shade(spot: Spot, lighting: Lighting) -> Rgb {
  // This is 0 along the bottom of a furrow. Skin folds sharply there, and is plump on top.
  openness = (spot.ridge + spot.swing + 0.02) / (spot.swing + 0.02)
  fold = spot.ridge_slope * (1.0 / (openness.abs() + 0.05).sqrt())
  slope = spot.bulge_slope + fold + fingerprint_slope(spot)
  normal = vec3(-slope.x, -slope.y, 1) * (1.0 / (1.0 + slope.length_squared()).sqrt())

  // Direct light levels off as it gets brighter, so that pale skin doesn't burn out to white.
  facing = normal.dot(lighting.toward)
  direct = positive(facing) * spot.lit
  light = shadow_color + glow_color * facing + lamp_color * (direct * (1.45 - 0.55 * direct))
  exposure = -furrow_shade * (spot.swing * positive(1.0 - openness * 1.4) + groove(spot)) + 1.0

  // Wet skin glints where it's within about 17 degrees of mirroring the lamp.
  glint = positive(normal.dot(lighting.halfway) * 22.0 - 21.0)
  shine = glint * glint * glint * lighting.gloss * spot.lit + direct * direct * lighting.sheen
  lighting.pale.mix(lighting.pink, spot.tissue.flush).times(light).times(exposure) + shine
}

// The fingerprint's lines are a fine ripple, which is made of parabolas since a sine is slow.
inline fn fingerprint_slope(spot: Spot) -> Vec2 {
  phase = fract(spot.tissue.line) * 2.0 - 1.0
  spot.line_slope * (-phase * (1.0 - phase.abs()) * (0.5 + 1.1 * spot.tissue.speckle))
}

// The grooves between those lines are a little darker, so they show by any light.
inline fn groove(spot: Spot) -> F32 {
  phase = fract(spot.tissue.line) * 2.0 - 1.0
  0.16 * phase * phase * (1.2 - spot.tissue.speckle)
}
