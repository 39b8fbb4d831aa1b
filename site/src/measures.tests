// Ways to read a pattern off a grid of heights, which share no code with the simulation.
import math { pi }
import shading { Vec2, vec2 }
import ./grid { index_of }
import ./skin { Height }

// Which way the ridges run near a point. The angle is in degrees clockwise from level, from 0 to
// 180. Agreement is 1 for parallel ridges, and near 0 for a maze.
pub data Grain { degrees: F32, agreement: F32 }

pub fn grain_near(heights: [Height], center: Vec2, reach: Int) -> Grain {
  (middle_x, middle_y) = (center.x.to_int_clamped(), center.y.to_int_clamped())
  var doubled = vec2(0, 0), total: F32 = 0.001
  for y in middle_y - reach..=middle_y + reach {
    for x in middle_x - reach..=middle_x + reach {
      across = F32(heights[index_of(x + 1, y)] - heights[index_of(x - 1, y)])
      down = F32(heights[index_of(x, y + 1)] - heights[index_of(x, y - 1)])
      doubled += vec2(across * across - down * down, 2.0 * across * down)
      total += across * across + down * down
    }
  }

  Grain {
    degrees: doubled.y.atan2(doubled.x) * 90.0 / F32(pi) + 90.0,
    agreement: doubled.length() / total,
  }
}

pub fn Grain.runs_at(self, degrees: F32, within: F32 = 12) -> Bool {
  @agreement > 0.7 and ((@degrees - degrees + 90.0).floor_mod(180) - 90.0).abs() < within
}

// The average distance between ridges in the middle of the pad. Random lines cross ridges that are
// a distance d apart 4 / (pi * d) times for each unit of their length, whichever way the ridges
// run.
pub fn measured_spacing(heights: [Height]) -> F32 {
  var crossings = 0, length = 0
  for y in 60..170 {
    for x in 46..146 {
      is_ridge = heights[index_of(x, y)] > 0
      crossings += Int(is_ridge != (heights[index_of(x + 1, y)] > 0))
      crossings += Int(is_ridge != (heights[index_of(x, y + 1)] > 0))
      length += 2
    }
  }

  4.0 * F32(length) / (F32(pi) * F32(crossings))
}

// The greatest height or depth.
pub fn peak(heights: [Height]) -> Int { heights.map(height => Int(height).abs()).max() else 0 }
