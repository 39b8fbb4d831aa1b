// What the finger looks like before it wrinkles: its roundness, its crease and its fingerprint.
import shading { Vec2, mix, noise, smoothstep, vec2 }
import ./grid { joint_y, outwardness, pad_center }

// The distance between the lines of the fingerprint, in cells.
const line_spacing: F32 = 3.1

pub data Tissue {
  // This is 1 at the finger's outline.
  outward: F32,
  // How far the finger bulges toward the viewer, in cells.
  bulge: F32,
  // This rises by 1 with each line of the fingerprint.
  line: F32,
  // A speckle from 0 to 1, which keeps the lines from looking ruled.
  speckle: F32,
  // How pink the skin is, from 0 to 1.
  flush: F32,
}

pub Tissue is vector

pub fn tissue_at(at: Vec2) -> Tissue {
  outward = outwardness(at)
  rim = min(outward, 1.1).powi(2)
  to_joint = at.y - joint_y - 5.0 * rim - 3.0 * noise(at / 16.0)
  crease = 2.2 * bump(to_joint / 3.0) + 0.9 * bump((to_joint - 8.0) / 2.5)
  Tissue {
    outward,
    bulge: -13.0 * rim - 17.0 * rim.powi(4) - 5.0 * bump(to_joint / 34.0) - crease,
    line: whorl(at) / line_spacing,
    speckle: noise(at / 1.7),
    flush: 0.5 * smoothstep(190, 20, at.y) + 0.3 * noise(at / 21.0) + 0.2 * crease,
  }
}

// Rings round the middle of the pad, which flatten out toward the joint.
fn whorl(at: Vec2) -> F32 {
  offset = at - pad_center - vec2(4, 2)
  rings = vec2(1.12 * offset.x + 0.1 * offset.y, 0.9 * offset.y).length()
  level = 0.95 * offset.y + 14.0
  mix(rings, level, smoothstep(14, 120, offset.y)) + 3.0 * noise(at / 19.0) + 0.7 * noise(at / 5.0)
}

fn bump(distance: F32) -> F32 { 1.0 / (1.0 + distance * distance).powi(2) }
