// One touch on the skin, and how it moves the skin round it.
import shading { Vec2, saturate, smoothstep, vec2 }
import ./grid { has_pad }

pub type Tool = push | pinch | twist | squeeze

// A smaller grip makes Big's movement with every length divided by `reduction`. No skin that's
// further than `reach` from its center is squeezed.
pub table GripSize | label: Str | reduction: F32 | reach: F32 {
  small            | "Small"    | 3              | 40
  medium           | "Medium"   | 2              | 60
  big              | "Big"      | 1              | 112
}

// A grip tightens while it's held. Once it's let go, it loses one of these in each step.
pub const full_strength = 40
pub type Strength = Int where 0 <= it <= full_strength

// A Big push that goes further than this slips along the skin.
const longest_pull: F32 = 20

pub const peg_count = 6
pub type PegNumber = Int where 1 <= it <= peg_count

// What's holding a grip. A pointer is a mouse, a finger or the keyboard.
pub type Hold =
  // Nothing is, so it's springing back.
  | loose
  // A pointer is on the skin.
  | held(pointer: Int)
  // A peg holds it, in place of a pointer.
  | pegged(number: PegNumber)
  // A peg holds it, and a pointer is on that peg's head.
  | head_pressed(number: PegNumber, press: HeadPress)

pub data HeadPress {
  pointer: Int,
  // From the grip's center to where the pointer came down.
  grasp: Vec2,
  // Whether it has gone too far to be a tap.
  is_dragged: Bool = false,
}

const shortest_drag: F32 = 4

pub data Grip {
  tool: Tool,
  size: GripSize = :big,
  center: Vec2,
  // From the center to the pointer.
  pull: Vec2 = vec2(0, 0),
  // Which way the pointer has been circling, from -1 to 1, where 1 is clockwise.
  turn: F32 = 1,
  strength: Strength = 0,
  hold: Hold,
}

// The pointer that's on the skin here, or on the peg's head.
pub fn Grip.pointer(self) -> Int? {
  match @hold {
    :held(pointer) => pointer
    :head_pressed(_, press) => press.pointer
    :loose | :pegged(_) => none
  }
}

pub fn Grip.peg(self) -> PegNumber? {
  match @hold {
    :pegged(number) | :head_pressed(number, _) => number
    :loose | :held(_) => none
  }
}

// Claims ask these two, and not the two above, so that a slip in those would show.
pub spec fn Grip.is_under(self, pointer: Int) -> Bool {
  @hold == :held(pointer) or (@hold is :head_pressed(_, press) and press.pointer == pointer)
}

pub spec fn Grip.is_peg(self) -> Bool { @hold is :pegged(_) | :head_pressed(_, _) }

// Works the tool, as a pointer that's on the skin moves.
pub fn Grip.pull_to(edit self, pointer: Vec2) {
  pull = pointer - @center
  match @tool {
    :push => {
      @pull = limited(pull, longest_pull / @size.reduction)
      @center = pointer - @pull
    }
    :pinch => @pull = pull
    :twist => {
      @turn = (@turn + @pull.cross(pull) / 300.0).clamp(-1.0, 1.0)
      @pull = pull
    }
    :squeeze => @center = pointer
  }
}

// Carries the whole grip along with a pointer that's on its peg's head, once that isn't a tap.
pub fn Grip.drag_head_to(edit self, pointer: Vec2) {
  if edit @hold is :head_pressed(_, press) {
    if (pointer - @center - press.grasp).length() >= shortest_drag { press.is_dragged = true }
    if press.is_dragged { @center = pointer - press.grasp }
  }
}

// Leaves a peg here, with no pointer on it. If there's no pad under it, it comes off.
pub fn Grip.set_peg_down(edit self, number: PegNumber) {
  @hold = if has_pad(@center) { :pegged(number) } else { :loose }
}

// Takes away any pointer that's on it.
pub fn Grip.release(edit self) {
  match @hold {
    :held(_) => @hold = :loose
    :head_pressed(number, _) => @set_peg_down(number)
    :loose | :pegged(_) => {}
  }
}

// The line that a pinch closes along. It's level until the pointer has clearly moved.
pub fn Grip.axis(self) -> Vec2 {
  if @pull.length() < 6.0 { vec2(1, 0) } else { @pull.normalize_or_zero() }
}

// The strength from 0 to 1, eased at both ends.
pub fn Grip.tightness(self) -> F32 { smoothstep(0, full_strength, F32(@strength)) }

// How far the skin at a point is moved when the grip is at its tightest.
pub inline fn Grip.movement_at(self, at: Vec2) -> Vec2 {
  offset = at - @center
  distance = offset.length() * @size.reduction
  match @tool {
    :push => @pull * hill(distance / 96.0) - offset * (0.14 * hill(distance / 44.0))
    :pinch => @axis() * (-0.3 * offset.dot(@axis()) * plateau(distance / 84.0))
    :twist => twisted(offset, distance / 92.0, @turn)
    :squeeze => offset * (-0.17 * plateau(distance * distance / (110.0 * 110.0)))
  }
}

// A twist shears the skin, which squeezes it on a slant. It also gathers the middle and bulges the
// rim, and that winds the ridges tighter toward the outside.
inline fn twisted(offset: Vec2, outward: F32, turn: F32) -> Vec2 {
  left = saturate(1.0 - outward)
  bulge = 0.7 * outward - 0.14
  (offset.perpendicular() * (0.9 * turn) + offset * bulge) * (left * left)
}

// These two go smoothly from 1 in the middle to 0 at a distance of 1.
inline fn hill(distance: F32) -> F32 {
  left = saturate(1.0 - distance * distance)
  left * left
}

inline fn plateau(distance: F32) -> F32 { hill(distance * distance * distance) }

pub fn limited(vector: Vec2, length: F32) -> Vec2 {
  if vector.length() <= length { vector } else { vector * (length / vector.length()) }
}
