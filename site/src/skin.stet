// The stiff skin, and the rule for where it may wrinkle.
import math { tau }
import ./buckling
import ./compression { Compression, buckling_limit }
import ./grid { cell_count, width }

pub const tallest = 1000

// Skin that isn't buckling loses at least this much height in each step.
pub const least_fade = 20

// Ridges are above zero and furrows are below it. Heights are whole numbers, so that skin can
// become exactly smooth, and a print can be exactly the same.
pub type Height = i16 where -tallest <= it <= tallest

pub const thinnest = 1
pub const thickest = 7
pub type Thickness = Int where thinnest <= it <= thickest

// The distance from one ridge to the next, in cells. As in a real sheet on a soft pad, it rises in
// step with the thickness.
pub fn spacing(thickness: Thickness) -> Int { 7 + 2 * thickness }

claim every thin: Thickness {
  every thick: Thickness {
    if thin < thick { spacing(thin) < spacing(thick) }
  }
}

// Ridges that have settled come out about this many cells further apart than the skin aims for.
const settling_gap = 0.6

// The thickness whose spacing is nearest to these ridges', or none if there are no ridges. For
// their height, the closer ridges are, the steeper they are.
pub fn likely_thickness(heights: [Height]) -> Thickness? {
  require heights.size == cell_count

  var tallness = 0.0, steepness = 0.0
  for cell in 0..cell_count - width {
    here = F64(heights[cell])
    tallness += here * here
    steepness += (F64(heights[cell + 1]) - here).powi(2)
      + (F64(heights[cell + width]) - here).powi(2)
  }

  if steepness == 0.0 { return none }
  gap = tau * (tallness / steepness).sqrt() - settling_gap
  var nearest: Thickness = thinnest
  for thickness in thinnest..=thickest {
    if (F64(spacing(thickness)) - gap).abs() < (F64(spacing(nearest)) - gap).abs() {
      nearest = thickness
    }
  }

  nearest
}

pub data Skin {
  heights: List<Height>,
  // The thickness that it had in its latest step.
  spaced_for: Thickness = thinnest,
} where heights.size == cell_count

pub fn Skin.new() -> Skin {
  claim result.is_smooth()

  Skin { heights: List.filled(cell_count, 0) }
}

pub fn Skin.is_smooth(self) -> Bool { @heights.all(height => height == 0) }

// Lets the skin answer its load for one step. `seed` picks the tiny flaws where wrinkles start.
pub fn Skin.step(edit self, load: [Compression], thickness: Thickness, seed: u16) {
  require load.size == cell_count

  // Wrinkles grow only where compression passes the limit. Everywhere else they fade.
  claim every cell in 0..cell_count {
    load[cell].greatest() > buckling_limit or has_faded(old @heights[cell], @heights[cell])
  }

  // Ridges that have settled hardly ever merge or split, so they'd keep their old spacing.
  var relief = @heights.map(height => F32(height) / tallest)
  if thickness != @spaced_for {
    relief = buckling.magnified(relief, F32(spacing(thickness)) / F32(spacing(@spaced_for)))
    @spaced_for = thickness
  }

  proposed = buckling.next_relief(relief, load, F32(spacing(thickness)), seed)
  for cell in 0..cell_count {
    @heights[cell] = if load[cell].buckles() {
      i16((proposed[cell] * tallest).round().to_int_clamped(-tallest, tallest))
    } else {
      faded(@heights[cell])
    }
  }
}

pub spec fn has_faded(before: Int, after: Int) -> Bool {
  after.abs() <= max(before.abs() - least_fade, 0)
}

fn faded(height: Height) -> Height {
  if height > 0 { max(height - least_fade, 0) } else { min(height + least_fade, 0) }
}
