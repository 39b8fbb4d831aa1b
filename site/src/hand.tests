import ./grid { pad_center }

fn Hand.wait(edit self, steps: Int) {
  for _ in 0..steps { @step() }
}

fn holding(tool: Tool, path: [Vec2] = []) -> Hand {
  var hand = Hand()
  hand.press(1, tool, pad_center)
  for offset in path { hand.drag(1, pad_center + offset) }
  hand.wait(10)
  hand
}

fn Hand.moves(self, right: Int, down: Int) -> Vec2 { @movement()[index_of(96 + right, 104 + down)] }

test "a push carries the skin with the pointer, and then slips" {
  expect holding(:push, [vec2(0, -12)]).moves(0, 0) == vec2(0, -12)
  slipped = holding(:push, [vec2(0, -50)])
  expect slipped.moves(0, -30) == vec2(0, -20)
}

test "a pinch closes from the sides, or along the way it's dragged" {
  level = holding(:pinch)
  expect level.moves(20, 0).x < -5.0 and level.moves(-20, 0).x > 5.0 and level.moves(0, 20).y == 0.0
  upright = holding(:pinch, [vec2(0, 30)])
  expect upright.moves(0, 20).y < -5.0 and upright.moves(20, 0).x == 0.0
}

test "a twist goes clockwise unless the pointer circles the other way" {
  expect holding(:twist).moves(30, 0).y > 10.0
  expect holding(:twist, [vec2(30, 0), vec2(0, 30), vec2(-30, 0)]).moves(30, 0).y > 10.0
  expect holding(:twist, [vec2(30, 0), vec2(0, -30), vec2(-30, 0)]).moves(30, 0).y < -10.0
}

test "a squeeze closes from all sides, and follows the pointer" {
  moved = holding(:squeeze, [vec2(10, 0)])
  expect moved.moves(10, 0) == vec2(0, 0)
  expect moved.moves(30, 0).x < -3.0 and moved.moves(10, 20).y == moved.moves(30, 0).x
}

test "no grip moves skin that's beyond its reach" {
  size = each(GripSize.all)
  for tool in Tool.all {
    grip = Grip { tool, size, center: vec2(0, 0), pull: vec2(20, 0), hold: :held(1) }

    // A cell is squeezed when its neighbors move, so the movement has to end sooner.
    expect grip.movement_at(vec2(size.reach - 2.0, 0)).length() == 0.0
  }
}

test "each pointer moves and lets go of its own grip" {
  var hand = holding(:squeeze)
  hand.press(2, :squeeze, vec2(10, 10))
  hand.drag(2, vec2(20, 20))
  hand.release(1)
  hand.drag(1, vec2(50, 50))
  expect hand.grips.map(grip => grip.center) == [pad_center, vec2(20, 20)]
  hand.wait(41)
  expect hand.grips.map(grip => grip.pointer()) == [some(2)]
}

test "a pointer that presses twice holds only its newer grip" {
  var hand = holding(:pinch)
  hand.press(1, :twist, pad_center)
  expect hand.grips.filter(grip => grip.pointer() == 1).map(grip => grip.tool) == [Tool.twist]
}

test "a flurry of taps never knocks off a grip that's held" {
  var hand = holding(:twist)
  for _ in 0..20 { hand.press(2, :push, pad_center) }
  expect hand.grips.size == 8 and hand.grips[0].pointer() == 1
  for pointer in 3..20 { hand.press(pointer, :push, pad_center) }
  expect hand.grips.filter_map(grip => grip.pointer()) == [1, 2, 3, 4, 5, 6, 7, 8]
}
