// One touch on the skin, and how it moves the skin round it.
import shading { Vec2, saturate, smoothstep, vec2 }
import ./grid { has_pad }

pub type Tool = push | pinch | twist | squeeze

// A smaller grip makes Big's movement with every length divided by `reduction`. No skin that's
// further than `reach` from its center is squeezed.
pub table GripSize | label: Str | reduction: F32 | reach: F32 {
  small            | "Small"    | 3              | 40
  medium           | "Medium"   | 2              | 60
  big              | "Big"      | 1              | 112
}

// A grip tightens while it's held. Once it's let go, it loses one of these in each step.
pub const full_strength = 40
pub type Strength = Int where 0 <= it <= full_strength

// A Big push that goes further than this slips along the skin.
const longest_pull: F32 = 20

pub const peg_count = 6
pub type PegNumber = Int where 1 <= it <= peg_count

// A peg holds a grip in place of a pointer.
pub data Peg {
  number: PegNumber,
  // From the grip's center to where the head was last pressed.
  grasp: Vec2 = vec2(0, 0),
  // Whether that press has gone too far to be a tap.
  is_dragged: Bool = false,
}

const shortest_drag: F32 = 4

pub data Grip {
  tool: Tool,
  size: GripSize = :big,
  center: Vec2,
  // From the center to the pointer.
  pull: Vec2 = vec2(0, 0),
  // Which way the pointer has been circling, from -1 to 1, where 1 is clockwise.
  turn: F32 = 1,
  strength: Strength = 0,
  // The pointer that's holding it, or its peg's head, until that lets go.
  holder: Int?,
  peg: Peg? = none,
}

// Neither a pointer nor a peg is holding it, so it's springing back.
pub fn Grip.is_loose(self) -> Bool { @holder is none and @peg is none }

pub fn Grip.has_peg(self, number: Int) -> Bool { @peg is some(peg) and peg.number == number }

pub fn Grip.drag_to(edit self, pointer: Vec2) {
  // A peg that's dragged keeps its tool, size, direction and strength.
  claim if old @peg is not none {
    @peg is not none and identical(self, Grip { ..old self, center: @center, peg: @peg })
  }

  pull = pointer - @center
  if edit @peg is some(peg) {
    if (pull - peg.grasp).length() >= shortest_drag { peg.is_dragged = true }
    if peg.is_dragged { @center = pointer - peg.grasp }
    return
  }

  match @tool {
    :push => {
      @pull = limited(pull, longest_pull / @size.reduction)
      @center = pointer - @pull
    }
    :pinch => @pull = pull
    :twist => {
      @turn = (@turn + @pull.cross(pull) / 300.0).clamp(-1.0, 1.0)
      @pull = pull
    }
    :squeeze => @center = pointer
  }
}

// A peg that's left with no pad under it comes off.
pub fn Grip.let_go(edit self) {
  @holder = none
  if not has_pad(@center) { @peg = none }
}

// A pointer that was on the peg's head is left holding nothing.
pub fn Grip.take_peg_off(edit self) {
  if @peg is not none { @holder = none }
  @peg = none
}

// The line that a pinch closes along. It's level until the pointer has clearly moved.
pub fn Grip.axis(self) -> Vec2 {
  if @pull.length() < 6.0 { vec2(1, 0) } else { @pull.normalize_or_zero() }
}

// The strength from 0 to 1, eased at both ends.
pub fn Grip.tightness(self) -> F32 { smoothstep(0, full_strength, F32(@strength)) }

// How far the skin at a point is moved when the grip is at its tightest.
pub inline fn Grip.movement_at(self, at: Vec2) -> Vec2 {
  offset = at - @center
  distance = offset.length() * @size.reduction
  match @tool {
    :push => @pull * hill(distance / 96.0) - offset * (0.14 * hill(distance / 44.0))
    :pinch => @axis() * (-0.3 * offset.dot(@axis()) * plateau(distance / 84.0))
    :twist => twisted(offset, distance / 92.0, @turn)
    :squeeze => offset * (-0.17 * plateau(distance * distance / (110.0 * 110.0)))
  }
}

// A twist shears the skin, which squeezes it on a slant. It also gathers the middle and bulges the
// rim, and that winds the ridges tighter toward the outside.
inline fn twisted(offset: Vec2, outward: F32, turn: F32) -> Vec2 {
  left = saturate(1.0 - outward)
  bulge = 0.7 * outward - 0.14
  (offset.perpendicular() * (0.9 * turn) + offset * bulge) * (left * left)
}

// These two go smoothly from 1 in the middle to 0 at a distance of 1.
inline fn hill(distance: F32) -> F32 {
  left = saturate(1.0 - distance * distance)
  left * left
}

inline fn plateau(distance: F32) -> F32 { hill(distance * distance * distance) }

pub fn limited(vector: Vec2, length: F32) -> Vec2 {
  if vector.length() <= length { vector } else { vector * (length / vector.length()) }
}
