import shading { Vec2, Vec3, mix, vec2, vec3 }
import ./grip { limited }

// The circle that the lamp moves in, in cells.
const orbit_center = vec2(96, 120)
const orbit_radius: F32 = 106

// Where the lamp is, seen from in front, in a circle of radius 1. In the middle it shines straight
// at the skin. At the edge it's low, and its light rakes across.
pub data Lamp { place: Vec2 }

pub fn Lamp.new(place: Vec2 = vec2(-0.76, -0.65)) -> Lamp { Lamp { place: limited(place, 1) } }

// The lamp that's nearest to a point of the stage.
pub fn Lamp.at(point: Vec2) -> Lamp { Lamp((point - orbit_center) / orbit_radius) }

pub fn Lamp.point(self) -> Vec2 { orbit_center + @place * orbit_radius }

// The unit vector from the skin to the lamp, with z toward the viewer.
pub fn Lamp.direction(self) -> Vec3 {
  vec3(@place.x, @place.y, mix(1.0, 0.46, @place.length())).normalize_or_zero()
}

expect Lamp(vec2(0, 0)).direction() == vec3(0, 0, 1)
expect Lamp(vec2(-8, 0)).place == vec2(-1, 0)
expect Lamp.at(vec2(149, 120)).point() == vec2(149, 120)
