// Ways to read a pattern off a grid of heights, which share no code with the simulation.
import math { pi, tau }
import shading { Vec2, direction, vec2 }
import ../grid { cell_count, index_of, padding, place_of }
import ../skin { Height }

// Which way the ridges run near a point. The angle is in degrees clockwise from level, from 0 to
// 180. Agreement is 1 for parallel ridges, and near 0 for a maze.
pub data Grain { degrees: F32, agreement: F32 }

pub fn grain_near(heights: [Height], center: Vec2, reach: Int) -> Grain {
  (middle_x, middle_y) = (center.x.to_int_clamped(), center.y.to_int_clamped())
  var doubled = vec2(0, 0), total: F32 = 0.001
  for y in middle_y - reach..=middle_y + reach {
    for x in middle_x - reach..=middle_x + reach {
      across = F32(heights[index_of(x + 1, y)] - heights[index_of(x - 1, y)])
      down = F32(heights[index_of(x, y + 1)] - heights[index_of(x, y - 1)])
      doubled += vec2(across * across - down * down, 2.0 * across * down)
      total += across * across + down * down
    }
  }

  Grain {
    degrees: doubled.y.atan2(doubled.x) * 90.0 / F32(pi) + 90.0,
    agreement: doubled.length() / total,
  }
}

pub fn Grain.runs_at(self, degrees: F32, within: F32 = 12) -> Bool {
  @agreement > 0.7 and ((@degrees - degrees + 90.0).floor_mod(180) - 90.0).abs() < within
}

// The average distance between ridges in the middle of the pad. Each ridge has two edges, so that's
// twice the area for each unit of edge.
pub fn measured_spacing(heights: [Height]) -> F32 {
  var edge_length: F32 = 0, area = 0
  for y in 60..170 {
    for x in 46..146 {
      here = heights[index_of(x, y)]
      (right, below) = (heights[index_of(x + 1, y)], heights[index_of(x, y + 1)])
      crossings = Int((here > 0) != (right > 0)) + Int((here > 0) != (below > 0))

      // A slanting edge crosses more rows and columns than a level one that's as long.
      slope = vec2(F32(right - here), F32(below - here))
      if crossings > 0 {
        edge_length += F32(crossings) * slope.length() / (slope.x.abs() + slope.y.abs())
      }

      area += 1
    }
  }

  2.0 * F32(area) / edge_length
}

// The greatest height or depth.
pub fn peak(heights: [Height]) -> Int { heights.map(height => Int(height).abs()).max() else 0 }

// This is 1 for the same pattern at any depth, and near 0 for patterns that have nothing in common.
pub fn correlation(first: [Height], second: [Height]) -> F64 {
  (a, b) = (about_mean(first), about_mean(second))
  dot(a, b) / (dot(a, a) * dot(b, b)).sqrt()
}

fn about_mean(heights: [Height]) -> List<F64> {
  mean = heights.sum(height => F64(height)) / F64(heights.size)
  heights.map(height => F64(height) - mean)
}

fn dot(a: [F64], b: [F64]) -> F64 { List.filled_by(a.size, i => a[i] * b[i]).sum() }

pub fn are_alike(first: [Height], second: [Height]) -> Bool { correlation(first, second) > 0.95 }
pub fn are_unlike(first: [Height], second: [Height]) -> Bool { correlation(first, second) < 0.5 }

// What's left of these heights where soaking alone passes the limit. It squeezes the deepest pad,
// of 255, by 10%. At 102, rounding takes that a hair past 4%.
pub fn on_soaked_pad(heights: [Height]) -> List<Height> {
  List.filled_by(cell_count, cell => if padding[cell] >= 102 { heights[cell] } else { 0 })
}

// How many cells differ.
pub fn differences(first: [Height], second: [Height]) -> Int {
  List.filled_by(cell_count, cell => Int(first[cell] != second[cell])).sum()
}

// How far it is from a point to the furthest cell that isn't flat.
pub fn wrinkled_radius(heights: [Height], center: Vec2) -> F32 {
  var radius: F32 = 0
  for cell, height in heights {
    if height != 0 { radius = max(radius, (place_of(cell) - center).length()) }
  }

  radius
}

test "straight ridges measure as far apart as they are, whichever way they run" {
  gap = each(F32(9), 15, 21)
  way = direction(each(F32(0), 20, 45, 90, 135).to_radians())
  heights: List<Height> = List.filled_by(cell_count, cell => {
    i16((600.0 * (0.3 + place_of(cell).dot(way) * F32(tau) / gap).cos()).to_int_clamped())
  })

  expect (measured_spacing(heights) / gap).is_near(1.0, 0.05)
}
