import shading { Vec2, Vec3, mix, vec2, vec3 }
import ./grip { limited }

// Where the lamp is, seen from in front, in a circle of radius 1. In the middle it shines straight
// at the skin. At the edge it's low, and its light rakes across.
pub data Lamp { place: Vec2 }

pub fn Lamp.new(place: Vec2 = vec2(-0.8, -0.6)) -> Lamp { Lamp { place: limited(place, 1) } }

// The unit vector from the skin to the lamp, with z toward the viewer.
pub fn Lamp.direction(self) -> Vec3 {
  vec3(@place.x, @place.y, mix(1.0, 0.46, @place.length())).normalize_or_zero()
}

expect Lamp(vec2(0, 0)).direction() == vec3(0, 0, 1)
expect Lamp(vec2(-8, 0)).place == vec2(-1, 0)
