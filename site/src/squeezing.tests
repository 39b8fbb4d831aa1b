// Checks the fingertip's compression against a slow model. That knows only how far each grip moves
// the skin, and tries one direction after another to find the one that's shortened most.
import shading { Vec2, direction, vec2 }
import ./fingertip { Fingertip, Wetness }
import ./grid { cell_count, pad_center, padding, place_of }
import ./grip { Grip, GripSize, Strength, Tool }
import ./hand { Hand }

fn moved_at(grips: [Grip], at: Vec2) -> Vec2 {
  var total = vec2(0, 0)
  for grip in grips { total += grip.movement_at(at) * grip.tightness() }
  total
}

fn modeled_squeeze(fingertip: Fingertip, cell: Int) -> F32 {
  (grips, at) = (fingertip.hand.grips, place_of(cell))
  across = (moved_at(grips, at + vec2(1, 0)) - moved_at(grips, at - vec2(1, 0))) / 2.0
  down = (moved_at(grips, at + vec2(0, 1)) - moved_at(grips, at - vec2(0, 1))) / 2.0
  var hardest: F32 = -1000
  for degrees in 0..180 {
    way = direction(F32(degrees).to_radians())
    hardest = max(hardest, -way.dot(across * way.x + down * way.y))
  }

  (hardest + F32(fingertip.wetness) / 10_000.0) * F32(padding[cell]) / 255.0
}

// Trying whole degrees, the model can fall this far short under three grips.
const slack: F32 = 0.0005

data Touch {
  tool: Tool,
  size: GripSize,
  at: (i8, i8),
  dragged: (i8, i8),
  strength: Strength,
  is_held: Bool,
}

type Touches = List<Touch> where it.size <= 3

fn Touch.grip(self) -> Grip {
  center = pad_center + vec2(F32(@at.0), F32(@at.1))
  var grip = Grip {
    tool: @tool,
    size: @size,
    center,
    strength: @strength,
    hold: if @is_held { :held(1) } else { :loose },
  }

  grip.pull_to(center + vec2(F32(@dragged.0), F32(@dragged.1)))
  grip
}

test "the load is what the pad and the grips add up to" (wetness: Wetness, touches: Touches) {
  set_time_limit(120s)
  fingertip = Fingertip { wetness, hand: Hand { grips: touches.map(touch => touch.grip()) } }
  load = fingertip.load()
  for cell in 0..cell_count by 37 {
    expect load[cell].greatest().is_near(modeled_squeeze(fingertip, cell), slack)
  }
}

test "beyond its reach, a grip adds nothing to the load" (
  wetness: Wetness,
  others: Touches,
  touch: Touch,
) {
  set_time_limit(120s)
  var fingertip = Fingertip { wetness, hand: Hand { grips: others.map(other => other.grip()) } }
  (before, grip) = (fingertip.load(), touch.grip())
  fingertip.hand.grips.push(grip)
  reach = [F32(40), 60, 112][Int(grip.size)]
  for cell, compression in fingertip.load() {
    if (place_of(cell) - grip.center).length() > reach { expect compression == before[cell] }
  }
}

test "under each tool, the skin is wrinkled where it's squeezed past 4%, and nowhere else" {
  set_time_limit(120s)
  var fingertip = Fingertip { wetness: each(0, 300) }
  grip = Grip { tool: each(Tool.all), center: vec2(80, 110), strength: 40, hold: :held(1) }
  fingertip.hand.grips.push(grip)

  // A cell can be at the level of flat skin for a moment, on its way from furrow to ridge.
  var has_moved = List.filled(cell_count, false)
  for _ in 0..10 {
    fingertip.advance(1)
    for cell, height in fingertip.skin.heights { has_moved[cell] = has_moved[cell] or height != 0 }
  }

  var just_under = 0, past = 0, past_and_moved = 0
  for cell in 0..cell_count by 5 {
    squeeze = modeled_squeeze(fingertip, cell)
    if squeeze < 0.04 - slack { expect not has_moved[cell] }
    just_under += Int(0.035 < squeeze < 0.04 - slack)
    past += Int(squeeze > 0.045)
    past_and_moved += Int(squeeze > 0.045 and has_moved[cell])
  }

  expect just_under > 10 and past > 100 and past_and_moved == past
}
