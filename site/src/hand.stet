// All the touches on the skin, including pegs, and grips that have been let go and are still
// springing back.
import shading { Vec2, vec2 }
import ./grid { cell_count, has_pad, height, index_of, width }
import ./grip { Grip, GripSize, HeadPress, PegNumber, Tool, full_strength, peg_count }

// Each grip takes time to work out, so this limits how far a flurry of taps can slow the page.
const most_grips = 8

// A grip starts part of the way tightened, so that even a quick tap shows.
const first_strength = 12
const tightening = 4

pub data Hand { grips: List<Grip> }

pub fn Hand.new() -> Hand { Hand { grips: [] } }

pub fn Hand.is_holding(self) -> Bool {
  // A peg counts as a touch.
  claim result == any grip in @grips { grip.hold is :held(_) or grip.is_peg() }

  @grips.any(grip => grip.hold is not :loose)
}

pub fn Hand.pegged(self) -> List<Grip> { @grips.filter(grip => grip.peg() is not none) }

// The grip is still on the skin, as it was or tighter.
pub spec fn Hand.keeps(self, grip: Grip) -> Bool {
  any kept in @grips {
    kept.strength >= grip.strength and identical(kept, Grip { ..grip, strength: kept.strength })
  }
}

// No grip or peg has come or changed, apart from any that the pointer was holding.
spec fn Hand.differs_only_under(self, pointer: Int, before: Hand) -> Bool {
  @grips.size == before.grips.size
    and every i, grip in before.grips { grip.is_under(pointer) or identical(@grips[i], grip) }
}

// If there's no room, the oldest grip that's been let go makes way. If they're all held or pegged,
// the new touch is ignored.
pub fn Hand.press(edit self, pointer: Int, tool: Tool, at: Vec2, size: GripSize = :big) {
  // A peg never makes way.
  claim every grip in old @grips { not grip.is_peg() or grip.is_under(pointer) or @keeps(grip) }

  @release(pointer)
  if @grips.size >= most_grips {
    oldest = @grips.find_where(grip => grip.hold is :loose) else return
    _ = @grips.remove(oldest)
  }

  @grips.push(Grip { tool, size, center: at, strength: first_strength, hold: :held(pointer) })
}

// Heads can overlap, so this takes the nearest, unless another pointer has it already.
pub fn Hand.press_head(edit self, pointer: Int, at: Vec2) {
  // It starts no grip, and moves none.
  claim @grips.size == old @grips.size
  claim every i, grip in old @grips { identical(@grips[i].center, grip.center) }

  @release(pointer)
  nearest = @nearest_peg(at) else return
  for edit grip in @grips {
    if grip.hold == :pegged(nearest) {
      grip.hold = :head_pressed(nearest, HeadPress { pointer, grasp: at - grip.center })
    }
  }
}

// A tie goes to the later one, which is drawn on top.
fn Hand.nearest_peg(self, at: Vec2) -> PegNumber? {
  var nearest: PegNumber? = none, least: F32 = 0
  for grip in @grips {
    number = grip.peg() else continue
    distance = (grip.center - at).length()
    if nearest is none or distance <= least {
      nearest = number
      least = distance
    }
  }

  nearest
}

pub fn Hand.drag(edit self, pointer: Int, to: Vec2) {
  // A pointer that only passes over the skin never takes hold of it, or keeps a grip from fading.
  claim if every grip in old @grips { not grip.is_under(pointer) } { identical(self, old self) }
  claim @differs_only_under(pointer, old self)

  // A peg that's dragged keeps its tool, size, direction and strength.
  claim every i, grip in old @grips {
    if grip.is_peg() {
      @grips[i].is_peg()
        and identical(@grips[i], Grip { ..grip, center: @grips[i].center, hold: @grips[i].hold })
    }
  }

  for edit grip in @grips {
    if grip.pointer() != pointer { continue }
    if grip.hold is :held(_) { grip.pull_to(to) } else { grip.drag_head_to(to) }
  }
}

// What came of lifting a pointer.
pub type Lift = held_nothing | let_go | left_peg | no_spare_peg | moved_peg | took_peg_off

// The player lets go on purpose.
pub fn Hand.lift(edit self, pointer: Int, is_pegging: Bool) -> Lift {
  claim @differs_only_under(pointer, old self)

  index = @grips.find_where(grip => grip.pointer() == pointer) else return :held_nothing
  spare = @spare_peg()
  edit grip = @grips[index]
  match copy grip.hold {
    :head_pressed(number, press) => lift_from_head(edit grip, number, press)
    else => lift_from_skin(edit grip, is_pegging, spare)
  }
}

// A tap takes the peg off, and so does a drag that ends off the pad.
fn lift_from_head(edit grip: Grip, number: PegNumber, press: HeadPress) -> Lift {
  if press.is_dragged { grip.set_peg_down(number) } else { grip.hold = :loose }
  if grip.hold is :loose { :took_peg_off } else { :moved_peg }
}

fn lift_from_skin(edit grip: Grip, is_pegging: Bool, spare: PegNumber?) -> Lift {
  grip.hold = :loose
  if not is_pegging or not has_pad(grip.center) { return :let_go }
  number = spare else return :no_spare_peg
  grip.hold = :pegged(number)
  :left_peg
}

fn Hand.spare_peg(self) -> PegNumber? {
  for number in 1..=peg_count {
    if not @grips.any(grip => grip.peg() == number) { return number }
  }

  none
}

// In these three, a pointer that was on a peg's head is left holding nothing.
pub fn Hand.move_peg(edit self, number: PegNumber, stride: Vec2) {
  for edit grip in @grips {
    if grip.peg() == number {
      grip.center += stride
      grip.set_peg_down(number)
    }
  }
}

pub fn Hand.take_peg_off(edit self, number: PegNumber) {
  for edit grip in @grips {
    if grip.peg() == number { grip.hold = :loose }
  }
}

pub fn Hand.take_pegs_off(edit self) {
  claim every grip in @grips { not grip.is_peg() }
  claim every grip in old @grips { grip.is_peg() or @keeps(grip) }
  claim if every grip in old @grips { grip.hold is not :held(_) } { not @is_holding() }

  for edit grip in @grips {
    if grip.peg() is not none { grip.hold = :loose }
  }
}

// There's no new peg, and each one that had pad under it is as it was, apart from who's holding it.
spec fn Hand.has_pegs_left_by(self, before: Hand) -> Bool {
  @grips.size == before.grips.size and every i, grip in before.grips {
    if not grip.is_peg() or has_pad(grip.center) {
      identical(@grips[i], grip) or match grip.hold {
        :held(_) => identical(@grips[i], Grip { ..grip, hold: :loose })
        :head_pressed(number, _) => identical(@grips[i], Grip { ..grip, hold: :pegged(number) })
        :loose | :pegged(_) => false
      }
    }
  }
}

// Ends a touch. By itself, this leaves no new peg, and isn't a tap on a head.
pub fn Hand.release(edit self, pointer: Int) {
  claim every grip in @grips { not grip.is_under(pointer) }
  claim @differs_only_under(pointer, old self)
  claim @has_pegs_left_by(old self)

  // Once the last pointer lets go, skin with no pegs is untouched.
  claim if every grip in old @grips { grip.hold is :loose or grip.hold == :held(pointer) } {
    not @is_holding()
  }

  for edit grip in @grips {
    if grip.pointer() == pointer { grip.release() }
  }
}

pub fn Hand.release_all(edit self) {
  claim @has_pegs_left_by(old self)
  claim every grip in @grips { grip.hold is :loose | :pegged(_) }
  claim if every grip in old @grips { not grip.is_peg() } { not @is_holding() }

  for edit grip in @grips { grip.release() }
}

// Nothing is held or pegged, and the last grip will be gone after this many steps.
pub spec fn Hand.is_off_within(self, steps: Int) -> Bool {
  every grip in @grips { grip.hold is :loose and grip.strength < steps }
}

pub fn Hand.step(edit self) {
  claim every grip in old @grips { not grip.is_peg() or @keeps(grip) }
  claim every steps: Int {
    if old @is_off_within(steps) { @is_off_within(steps - 1) }
  }

  @grips = @grips.filter_map(stepped)
}

fn stepped(grip: Grip) -> Grip? {
  if grip.hold is not :loose {
    return Grip { ..grip, strength: min(grip.strength + tightening, full_strength) }
  }

  if grip.strength == 0 { none } else { Grip { ..grip, strength: grip.strength - 1 } }
}

// How far the grips have moved each cell of the skin.
pub fn Hand.movement(self) -> List<Vec2> {
  var moved = List.filled(cell_count, vec2(0, 0))
  for grip in @grips {
    tightness = grip.tightness()
    (top, bottom) = span(grip.center.y, grip.size.reach, height)
    (left, right) = span(grip.center.x, grip.size.reach, width)
    for y in top..bottom {
      for x in left..right {
        moved[index_of(x, y)] += grip.movement_at(vec2(F32(x), F32(y))) * tightness
      }
    }
  }

  moved
}

// The rows or columns that are within reach of a grip.
fn span(center: F32, reach: F32, size: Size) -> (Int, Int) {
  ((center - reach).to_int_clamped(0, size), (center + reach + 1.0).to_int_clamped(0, size))
}
