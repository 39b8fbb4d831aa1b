// The giant fingertip, and the layer over it that hears pointers and keys.
import shading { Vec2, vec2 }
import ./canvas { FingerCanvas }
import ./grid { height, pad_center, width }
import ./grip { Grip, PegNumber }
import ./lamp { Lamp }
import ./marks { GripMark }
import ./scenery { LampGlow, Nail }
import ./toolbox { emblem, label }
import ./toy

// The stage is this many cells wider than the finger's grid on each side.
const margin = 20
const stage_width = width + 2 * margin

// The keyboard holds the skin as if it were one more pointer.
const keyboard = -1
const key_stride: F32 = 6

// Where a pointer is, in cells. The event has to be one that the stage itself is hearing.
fn pointer_place(event: PointerEvent) -> Vec2 {
  vec2(F32(event.x), F32(event.y)) * F32(stage_width / event.width) - vec2(margin, 0)
}

table arrow(key: Str) -> Vec2? {
  "ArrowLeft"  => vec2(-1, 0)
  "ArrowRight" => vec2(1, 0)
  "ArrowUp"    => vec2(0, -1)
  "ArrowDown"  => vec2(0, 1)
  else         => none
}

// How far an arrow key moves whatever has the focus. It's kept from scrolling the page as well.
fn take_arrow(event: KeyEvent) -> Vec2? {
  way = try arrow(event.key)
  event.prevent_default()
  way * key_stride
}

// Only the heads and the lamp come between a pointer and the skin. A pointer on the lamp has
// grabbed it by now, and so presses no head.
fn land(event: PointerEvent) {
  if event.target_is_self {
    toy.press(event.id, pointer_place(event))
  } else {
    toy.press_head(event.id, pointer_place(event))
  }
}

pub fn focus_skin() { Window.focus("skin") }

pub view Stage() {
  var cursor = pad_center
  live held = toy.finger.hand.grips.filter(grip => grip.pointer() is not none)

  fn steer_cursor(event: KeyEvent) {
    if take_arrow(event) is some(stride) {
      @cursor = (@cursor + stride).max(vec2(0, 0)).min(vec2(width, height))
      toy.drag(keyboard, @cursor)
    } else if event.key == " " {
      event.prevent_default()
      if not event.repeat { toy.press(keyboard, @cursor) }
    }
  }

  <div class="stage">
    <svg viewBox="{-margin} 0 {stage_width} {height}" aria-hidden="true"><LampGlow/><Nail/></svg>
    <FingerCanvas/>
    <svg
      id="skin"
      class="touch"
      viewBox="{-margin} 0 {stage_width} {height}"
      role="application"
      aria-label="The skin. Arrow keys move, and holding Space grips."
      tabindex="0"
      on.pointerdown={if event.button == 0 { land(event) }}
      on.pointermove={toy.drag(event.id, pointer_place(event))}
      on.pointerup={toy.lift(event.id)}
      on.pointercancel={toy.release(event.id)}
      // A long touch is a grip, and mustn't open the browser's menu.
      on.contextmenu={event.prevent_default()}
      // The keys of a head or the lamp bubble up to here too.
      on.keydown={if event.target_is_self { steer_cursor(event) }}
      on.keyup={if event.key == " " { toy.lift(keyboard) }}
      on.blur={toy.release(keyboard)}
    >
      <circle class="cursor" cx={F64(@cursor.x)} cy={F64(@cursor.y)} r="5"/>
      for i, grip in @held key i { <GripMark grip={grip}/> }
      // A head keeps the focus by its number, which every one of these has.
      for grip in toy.pegged key (grip.peg() else 0) {
        number = grip.peg() else continue
        <PegHead grip={grip} number={number}/>
      }
      <LampHandle/>
    </svg>
    <div class="reminder" role="status">
      if toy.finger.wetness == 0 and not toy.pegged.is_empty() {
        <p>"Take the pegs off to let it go smooth."</p>
      }
    </div>
  </div>
}

// The stage follows a pointer that presses a head, and gets the focus back when a head goes.
view PegHead(grip: Grip, number: PegNumber) {
  fn steer_peg(event: KeyEvent) {
    if take_arrow(event) is some(stride) {
      toy.move_peg(number, stride)
    } else if event.key == "Delete" or event.key == "Backspace" {
      event.prevent_default()
      toy.take_peg_off(number)
    }
  }

  <g
    class="peg"
    transform="translate({grip.center.x} {grip.center.y})"
    role="application"
    aria-label="Peg {number}: {grip.size.label} {label(grip.tool)}. Arrow keys move it, and Delete takes it off."
    tabindex="0"
    on.keydown={steer_peg(event)}
  >
    <circle class="reach" r="13.5"/>
    <circle class="head" r="5.5"/>
    <path transform="scale(0.27) translate(-16 -16)" d={emblem(grip.tool)}/>
  </g>
}

// The stage hears the lamp's drags as they bubble up, since it knows how large a cell is.
view LampHandle() {
  fn steer_lamp(event: KeyEvent) {
    if take_arrow(event) is some(stride) { toy.move_lamp(toy.lamp.point() + stride * 2.0) }
  }

  <g
    class="lamp"
    transform="translate({toy.lamp.point().x} {toy.lamp.point().y})"
    role="application"
    aria-label="The lamp. Arrow keys move it."
    tabindex="0"
    on.pointerdown={if event.button == 0 { toy.grab_lamp(event.id) }}
    // Stet has an element capture a pointer only if it has both handlers, so its guide asks for
    // this empty one on each piece of an <svg>. It holds the pointer from the press until the stage
    // takes over. In Chromium no drag breaks without it, as the stage has both handlers too.
    on.pointermove={}
    on.keydown={steer_lamp(event)}
  >
    <circle class="reach" r="13"/>
    <circle class="bulb" r="5.5"/>
    for ray in 0..8 { <path transform="rotate({45 * ray})" d="M 7.8 0 H 10"/> }
    if toy.lamp == Lamp() { <text y="-14">"Drag me"</text> }
  </g>
}
