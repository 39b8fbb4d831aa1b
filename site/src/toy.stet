// The fingertip that's on the page, and the clock that runs it.
import shading { Vec2 }
import ./chance { Chance }
import ./engine
import ./fingertip { Fingertip, Treatment, steps_per_second }
import ./grip { GripSize, PegNumber, Tool }
import ./lamp { Lamp }
import ./leaving { wait_until_left }
import ./notices
import ./portrait { Scene, Tone }
import ./print { Print }
import ./skin { Skin, Thickness }

const step_ms = 1000.0 / steps_per_second

// A slow device runs the skin in slow motion, and doesn't fall further and further behind.
const most_steps_per_frame = 3

// It starts in the bath and nearly ready to buckle, so the first wrinkles come at once.
pub var finger = Fingertip { wetness: 380, treatment: :soaking, seed: Chance.first_seed() }
pub var tool = Tool.push
pub var size = GripSize.big
pub var is_pegging = false
pub var lamp = Lamp()
pub var tone = Tone.honey

pub live pegged = @finger.hand.pegged()

// The pointer that's dragging the lamp, which doesn't touch the skin meanwhile.
var lamp_holder: Int? = none

pub fn skin() -> Skin { @finger.skin }
pub fn scene() -> Scene { Scene { fingertip: @finger, lamp: @lamp, tone: @tone } }

task run_skin {
  var stepped_until = await Window.next_frame()
  loop {
    now = await Window.next_frame()
    stepped_until = max(stepped_until, now - (most_steps_per_frame + 0.5) * step_ms)
    steps = ((now - stepped_until) / step_ms).to_int_clamped(0, most_steps_per_frame)
    stepped_until += F64(steps) * step_ms
    if steps > 0 { @finger = engine.advanced(@finger, steps) }
  }
}

pub fn pick_tool(tool: Tool) { @tool = tool }
pub fn pick_size(size: GripSize) { @size = size }
pub fn pick_tone(tone: Tone) { @tone = tone }
pub fn set_thickness(thickness: Thickness) { @finger.thickness = thickness }
pub fn move_lamp(to: Vec2) { @lamp = Lamp.at(to) }
pub fn toggle(treatment: Treatment) { @finger.toggle(treatment) }
pub fn put_back(print: Print) { @finger.put_back(print) }

pub fn toggle_pegging() { @is_pegging = not @is_pegging }
pub fn move_peg(number: PegNumber, stride: Vec2) { @finger.hand.move_peg(number, stride) }
pub fn take_peg_off(number: PegNumber) { @finger.hand.take_peg_off(number) }
pub fn take_pegs_off() { @finger.hand.take_pegs_off() }

pub fn grab_lamp(pointer: Int) { @lamp_holder = pointer }

pub fn press(pointer: Int, at: Vec2) {
  if @lamp_holder != pointer { @finger.hand.press(pointer, @tool, at, size: @size) }
}

pub fn press_head(pointer: Int, at: Vec2) {
  if @lamp_holder != pointer { @finger.hand.press_head(pointer, at) }
}

pub fn drag(pointer: Int, to: Vec2) {
  if @lamp_holder == pointer { move_lamp(to) }
  @finger.hand.drag(pointer, to)
}

pub fn lift(pointer: Int) {
  if @finger.hand.lift(pointer, @is_pegging) == :no_spare_peg { notices.warn_of_no_peg() }
  release(pointer)
}

pub fn release(pointer: Int) {
  if @lamp_holder == pointer { @lamp_holder = none }
  @finger.hand.release(pointer)
}

task let_go_on_leaving {
  loop {
    await wait_until_left()
    @lamp_holder = none
    @finger.hand.release_all()
  }
}
