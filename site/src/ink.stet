// Paints a print. Ink reaches the paper from ridges and flat skin, but not from furrows.
import shading { Rgb, Vec2, fract, mix, rgb, smoothstep, vec2 }
import ./between { Between }
import ./grid { cell_count, height, joint_y, place_of, width }
import ./print { Print }
import ./skin { tallest }
import ./tissue { Tissue, tissue_at }

const paper = rgb(0.99, 0.97, 0.92)
const inks = [rgb(0.1, 0.22, 0.62), rgb(0.76, 0.1, 0.3), rgb(0, 0.42, 0.38), rgb(0.42, 0.16, 0.6)]

// Four bytes for each pixel, with `zoom` pixels to the side of a cell.
pub fn inked(print: Print, zoom: Size) -> List<u8> {
  ink = inks[(print.number - 1).floor_mod(inks.size)]
  tissues = List.filled_by(cell_count, cell => tissue_at(place_of(cell)))
  ridges = print.heights.map(ridge => F32(ridge) / tallest)
  var pixels = List<u8>()
  for y in 0..height * zoom {
    for x in 0..width * zoom {
      at = vec2(F32(x), F32(y)) / F32(zoom)
      place = Between.cells_round(at)
      cover = cover_at(at, place.tissue(tissues), place.number(ridges), shows_lines: zoom > 1)
      pixels.put_le32(paper.mix(ink, cover).opaque().to_bytes())
    }
  }

  pixels
}

// How much ink a spot leaves, from 0 to 1. In a small picture the fine lines would only shimmer.
fn cover_at(at: Vec2, tissue: Tissue, ridge: F32, shows_lines: Bool = true) -> F32 {
  raggedness = tissue.speckle - 0.5
  contact = smoothstep(-0.14, -0.04, ridge + 0.06 * raggedness)
  off_line = if shows_lines { (fract(tissue.line) * 2.0 - 1.0).abs() } else { 0.7 }
  line = smoothstep(0.85, 0.45, off_line + 0.5 * raggedness)

  // The finger curves away from the paper at its sides, and toward its joint.
  away = vec2(tissue.outward, max(at.y - 160.0, 0.0) / (joint_y - 160.0)).length()
  pressure = smoothstep(1.0, 0.9, away + 0.08 * raggedness)

  // A high ridge is pressed so hard that the ink fills in its fine lines.
  contact * pressure * mix(line * 0.75, 0.96, 0.15 + 0.75 * smoothstep(0, 0.5, ridge))
}
