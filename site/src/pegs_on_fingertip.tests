// Pegs on a plain fingertip, with no page.
import shading { Vec2, direction, vec2 }
import ./fingertip { Fingertip }
import ./grid { pad_center }
import ./grip { GripSize, Tool }
import ./hand { Hand, Lift }
import ./test_helpers/measures { grain_near }

// Grips a place, drags along a path that's measured from there, and lets go with Pegs on.
fn Hand.peg(edit self, size: GripSize, tool: Tool, at: Vec2, path: [Vec2] = []) {
  @press(1, tool, at, size: size)
  for offset in path { @drag(1, at + offset) }
  expect @lift(1, true) == :left_peg
}

fn Fingertip.has_small_spiral(self, center: Vec2, slant: F32) -> Bool {
  [F32(0), 45, 90, 135, 180, 225, 270, 315].all(spoke => {
    at = center + direction(spoke.to_radians()) * 15.0
    grain_near(@skin.heights, at, 3).runs_at(spoke + slant, within: 20)
  })
}

test "three pegs hold a face, which is gone 91 steps after they're taken off" {
  set_time_limit(120s)
  var fingertip = Fingertip {}
  fingertip.hand.peg(:small, :twist, vec2(62, 80))
  fingertip.hand.peg(:small, :twist, vec2(130, 80), [vec2(20, 0), vec2(0, -20), vec2(-20, 0)])
  fingertip.hand.peg(:medium, :pinch, vec2(96, 160), [vec2(0, 20)])
  fingertip.advance(300)
  expect fingertip.has_small_spiral(vec2(62, 80), -45)
  expect fingertip.has_small_spiral(vec2(130, 80), 45)
  expect grain_near(fingertip.skin.heights, vec2(96, 160), 14).runs_at(0)
  expect fingertip.hardest_squeeze.is_near(0.3, 0.0004)

  fingertip.hand.take_pegs_off()
  fingertip.advance(91)
  expect fingertip.skin.is_smooth() and fingertip.hardest_squeeze == 0.0
}

test "a peg gives every height that its grip would have given if it were still held" {
  set_time_limit(120s)
  var held = Fingertip { wetness: 600 }
  held.hand.press(1, each(Tool.all), pad_center, size: each(GripSize.all))
  for to in [vec2(120, 104), vec2(96, 70)] { held.hand.drag(1, to) }
  var pegged = copy held
  _ = pegged.hand.lift(1, true)
  pegged.hand.release_all()
  held.advance(12)
  pegged.advance(12)
  expect pegged.skin == held.skin and pegged.hardest_squeeze == held.hardest_squeeze
}

test "a seventh grip springs back, and six pegs leave room for two fingers" {
  var hand = Hand()
  for i in 0..6 { hand.peg(:small, :squeeze, vec2(66, 60.0 + 20.0 * F32(i))) }
  pegs = hand.pegged()
  for _ in 0..20 {
    hand.press(1, :squeeze, vec2(96, 190))
    expect hand.lift(1, true) == :no_spare_peg
  }

  for pointer in 1..=3 { hand.press(pointer, :pinch, vec2(5, 104)) }
  expect hand.grips.filter_map(grip => grip.pointer()) == [1, 2]

  // None of these would have left a peg anyway.
  for pointer in 1..=2 { expect hand.lift(pointer, true) == :let_go }
  expect hand.lift(3, true) == :held_nothing
  expect pegs.size == 6 and hand.pegged() == pegs
}

test "a head's press is a tap until it has gone four cells, and then a drag even if it comes back" {
  var hand = Hand()
  hand.peg(:small, :push, pad_center, [vec2(0, -5)])
  (grasped, distance) = (pad_center + vec2(7, 7), each(F32(3.9), F32(4)))
  hand.press_head(2, grasped)
  hand.drag(2, grasped + vec2(distance, 0))
  expect hand.grips[0].center == (if distance < 4.0 { pad_center } else { vec2(100, 104) })
  hand.drag(2, grasped)
  lift = hand.lift(2, each(true, false))
  expect lift == (if distance < 4.0 { Lift.took_peg_off } else { Lift.moved_peg })
  expect hand.pegged().size == Int(distance == 4.0)
}

// A slow model of the pegs, from the rules in README.md. Its grips are all squeezes, which follow
// their pointers, and its spots are so far apart that any move between them is a drag.
table Spot | x: F32 | y: F32 {
  eye      | 62     | 80
  nose     | 96     | 104
  mouth    | 96     | 160
  bare     | 5      | 104
}

fn Spot.place(self) -> Vec2 { vec2(@x, @y) }

type Finger = Int where 1 <= it <= 3

type Move =
  | press(Finger, Spot)
  | press_head(Finger, Spot)
  | slide(Finger, Spot)
  | lift(Finger, Bool)
  | interrupt(Finger)
  | leave_window
  | take_pegs_off
  | wait

data Touch { spot: Spot, finger: Int?, is_peg: Bool = false, is_tap: Bool = false }
data Model { touches: List<Touch> = [] }

fn Model.end_touch(edit self, finger: Int) {
  @touches.retain(touch => touch.finger != finger or (touch.is_peg and touch.spot != :bare))
  for edit touch in @touches {
    if touch.finger == finger { touch.finger = none }
  }
}

fn Model.make(edit self, move: Move) {
  match move {
    :press(finger, spot) => {
      @end_touch(finger)
      if @touches.size < 8 { @touches.push(Touch { spot, finger }) }
    }
    :press_head(finger, spot) => {
      top = @touches.find_last_where(touch => touch.is_peg and touch.spot == spot) else return
      if @touches[top].finger is none {
        @touches[top] = Touch { spot, finger, is_peg: true, is_tap: true }
      }
    }
    :slide(finger, spot) => {
      for edit touch in @touches {
        if touch.finger == finger and touch.spot != spot {
          touch.spot = spot
          touch.is_tap = false
        }
      }
    }
    :lift(finger, is_pegging) => {
      can_peg = is_pegging and @touches.count(touch => touch.is_peg) < 6
      for edit touch in @touches {
        if touch.finger == finger {
          touch.is_peg = if touch.is_peg { not touch.is_tap } else { can_peg }
        }
      }

      @end_touch(finger)
    }
    :interrupt(finger) => @end_touch(finger)
    :leave_window => {
      for finger in 1..=3 { @end_touch(finger) }
    }
    :take_pegs_off => @touches.retain(touch => not touch.is_peg)
    :wait => {}
  }
}

fn Hand.make(edit self, move: Move) {
  match move {
    :press(finger, spot) => @press(finger, :squeeze, spot.place())
    :press_head(finger, spot) => @press_head(finger, spot.place())
    :slide(finger, spot) => @drag(finger, spot.place())
    :lift(finger, is_pegging) => _ = @lift(finger, is_pegging)
    :interrupt(finger) => @release(finger)
    :leave_window => @release_all()
    :take_pegs_off => @take_pegs_off()
    :wait => {
      for _ in 0..15 { @step() }
    }
  }
}

test "three fingers at once leave the pegs that the model does" (
  clicks: [Spot; 7],
  moves: List<Move>,
) {
  var hand = Hand(), model = Model {}, all = List<Move>()
  for spot in clicks { all.extend([Move.press(1, spot), Move.lift(1, true)]) }
  for move in all + moves {
    // A finger can only come down on a head that's there, and after it has left the skin.
    if move is :press_head(finger, spot) {
      if model.touches.any(touch => touch.finger == finger) { continue }
      if not model.touches.any(touch => touch.is_peg and touch.spot == spot) { continue }
    }

    hand.make(move)
    model.make(move)
    held = hand.grips.filter(grip => grip.hold is not :loose)
    expect held.map(grip => (grip.center, grip.pointer(), grip.peg() is not none))
      == model.touches.map(touch => (touch.spot.place(), touch.finger, touch.is_peg))
  }
}
