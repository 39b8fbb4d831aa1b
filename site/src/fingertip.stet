// A skin on a pad that shrinks as it soaks, with a hand on it.
import shading { Vec2 }
import ./compression { Compression }
import ./grid { cell_count, index_of, padding, width }
import ./grip { full_strength }
import ./hand { Hand }
import ./print { Print }
import ./skin { Skin, Thickness, has_faded, least_fade, tallest }

pub const steps_per_second = 30

pub const soaked = 1000
pub type Wetness = Int where 0 <= it <= soaked

// A soaked pad is this much smaller each way, as a share of its length.
pub const full_shrinkage: F32 = 0.1

const soaking_per_step = 7
const drying_per_step = 10

pub type Treatment = resting | soaking | drying

pub data Fingertip {
  skin: Skin = Skin(),
  thickness: Thickness = 2,
  wetness: Wetness = 0,
  treatment: Treatment = :resting,
  hand: Hand = Hand(),
  seed: u16 = 0,
  // The greatest compression anywhere in the latest step.
  hardest_squeeze: F32 = 0,
}

// Dividing last makes 40% soaked come out at exactly the buckling limit, and not a hair past it.
pub fn Fingertip.shrinkage(self) -> F32 { F32(@wetness) * full_shrinkage / soaked }

// How much each cell of the skin is squeezed, by the pad and by the hand together.
pub fn Fingertip.load(self) -> List<Compression> {
  claim result.size == cell_count

  // By itself, the pad reaches the limit at exactly 40% soaked, and passes it when any wetter.
  claim if @wetness <= 400 and @hand.grips.is_empty() { result.all(spot => not spot.buckles()) }
  claim if @wetness > 400 and @hand.grips.is_empty() { result[index_of(96, 104)].buckles() }

  // Nothing can wrinkle skin that has no pad under it.
  claim every cell in 0..cell_count { padding[cell] > 0 or not result[cell].buckles() }

  shrunk = Compression { even: @shrinkage() }
  if @hand.grips.is_empty() {
    return List.filled_by(cell_count, cell => on_pad(shrunk, cell))
  }

  moved = @hand.movement()
  List.filled_by(cell_count, cell => on_pad(shrunk + compression_at(moved, cell), cell))
}

fn on_pad(compression: Compression, cell: Int) -> Compression {
  compression * (F32(padding[cell]) / 255.0)
}

fn compression_at(moved: [Vec2], cell: Int) -> Compression {
  if padding[cell] == 0 { return Compression {} }
  across = (moved[cell + 1] - moved[cell - 1]) / 2.0
  down = (moved[cell + width] - moved[cell - width]) / 2.0
  Compression.of_movement(across, down)
}

pub fn Fingertip.is_done_with(self, treatment: Treatment) -> Bool {
  (treatment == :soaking and @wetness == soaked) or (treatment == :drying and @wetness == 0)
}

// Starts a treatment, or stops it if it's the one that's under way.
pub fn Fingertip.toggle(edit self, treatment: Treatment) {
  // Dry always starts on a wet fingertip, even in the middle of a bath.
  claim if treatment == :drying and old @treatment != :drying and @wetness > 0 {
    @treatment == :drying
  }

  claim identical(self, Fingertip { ..old self, treatment: @treatment, seed: @seed })

  @treatment = if @treatment == treatment or @is_done_with(treatment) {
    :resting
  } else {
    treatment
  }

  // New flaws give each bath its own maze.
  if @treatment == :soaking { @seed = @seed +% 1 }
}

// Takes a print's ridges in place of its own, wherever it's squeezed enough to buckle. They'd soon
// be lost on skin that was drier, or of another thickness, so it takes those to suit.
pub fn Fingertip.put_back(edit self, print: Print) {
  // Like a step, it raises no wrinkle where the pad and the hand don't squeeze by more than 4%, and
  // none while the gauge says that nothing is buckling.
  claim every cell in 0..cell_count { @load()[cell].greatest() > 0.04 or @skin.heights[cell] == 0 }
  claim @hardest_squeeze > 0.04 or @skin.is_smooth()

  // Everywhere else, it has the print's height exactly.
  claim every cell in 0..cell_count {
    if @load()[cell].greatest() > 0.04 { @skin.heights[cell] == print.heights[cell] }
  }

  claim identical(@hand, old @hand)
  claim print.thickness is none or print.thickness == @thickness

  // It's never left on a pad that's too dry to hold it, or to be respaced by the next step.
  claim @wetness == soaked and @treatment != :drying
  claim @skin.spaced_for == @thickness

  @thickness = print.fitting_thickness() else @thickness
  @wetness = soaked
  @treatment = :resting
  load = @load()
  @skin = Skin { heights: print.heights, spaced_for: @thickness }
  for cell, spot in load {
    if not spot.buckles() { @skin.heights[cell] = 0 }
  }

  @hardest_squeeze = hardest_of(load)
}

// Soaking and drying stop by themselves when they're done.
fn Fingertip.treat(edit self) {
  match @treatment {
    :resting => return
    :soaking => @wetness = min(@wetness + soaking_per_step, soaked)
    :drying => @wetness = max(@wetness - drying_per_step, 0)
  }

  if @is_done_with(@treatment) { @treatment = :resting }
}

spec fn Fingertip.is_dry_and_untouched(self) -> Bool {
  @wetness == 0 and @treatment != :soaking and not @hand.is_holding()
}

// Nothing is going to squeeze it past the limit.
spec fn Fingertip.is_at_ease(self) -> Bool {
  @wetness <= 400 and @treatment != :soaking and not @hand.is_holding()
}

spec fn Fingertip.is_dry_within(self, steps: Int) -> Bool {
  @is_dry_and_untouched()
    or (@treatment == :drying and @wetness <= steps * drying_per_step and not @hand.is_holding())
}

// It takes this long for the tallest wrinkle to fade.
const fading_steps = tallest / least_fade

// There's time for the last grip to spring back, and then for every wrinkle to fade.
spec fn Fingertip.is_smooth_within(self, steps: Int) -> Bool {
  @is_at_ease()
    and @hand.is_off_within(steps - fading_steps)
    and every height in @skin.heights { Int(height).abs() <= max(steps, 0) * least_fade }
}

fn Fingertip.step(edit self) {
  // Wrinkles grow only where this fingertip's own pad and hand squeeze the skin by more than 4%.
  claim every cell in 0..cell_count {
    @load()[cell].greatest() > 0.04 or has_faded(old @skin.heights[cell], @skin.heights[cell])
  }

  // While the gauge says that nothing is buckling, no wrinkle grows.
  claim every cell in 0..cell_count {
    @hardest_squeeze > 0.04 or has_faded(old @skin.heights[cell], @skin.heights[cell])
  }

  // With no grip on the skin, the gauge says that it's buckling just when it's over 40% soaked.
  claim if @hand.grips.is_empty() { (@hardest_squeeze > 0.04) == (@wetness > 400) }

  claim every steps: Int {
    if old @is_smooth_within(steps) { @is_smooth_within(steps - 1) }
  }

  claim every steps: Int {
    if old @is_dry_within(steps) { @is_dry_within(steps - 1) }
  }

  // No peg moves or slackens, whatever the treatment or the thickness.
  claim every grip in old @hand.grips { not grip.is_peg() or @hand.keeps(grip) }

  @treat()
  @hand.step()
  load = @load()
  @skin.step(load, @thickness, @seed)
  @hardest_squeeze = hardest_of(load)
}

fn hardest_of(load: [Compression]) -> F32 {
  claim every spot in load { not (spot.greatest() > result) }
  claim result >= 0.0
  claim result == 0.0 or any spot in load { spot.greatest() == result }

  var hardest: F32 = 0
  for spot in load {
    if spot.greatest() > hardest { hardest = spot.greatest() }
  }

  hardest
}

// Only claims use this, since they can't call a method that edits.
fn stepped(take fingertip: Fingertip) -> Fingertip {
  fingertip.step()
  fingertip
}

pub spec fn Fingertip.after(self, steps: Int) -> Fingertip {
  if steps <= 0 { self } else { stepped(@after(steps - 1)) }
}

pub fn Fingertip.advance(edit self, steps: Size) {
  // It changes only by its steps, so the rules of a step hold all the way.
  claim identical(self, (old self).after(steps))

  // A dry, untouched fingertip is smooth after a little over three seconds, and stays so.
  claim if old @is_dry_and_untouched() and steps >= 91 { @skin.is_smooth() }

  // So is one that's left at up to 40% soaked.
  claim if old @is_at_ease() and steps >= 91 { @skin.is_smooth() }

  // That's so however the steps are shared out among frames.
  claim every left: Int {
    if old @is_smooth_within(left) { @is_smooth_within(left - steps) }
  }

  // Left alone under the dryer, any fingertip is dry within 100 steps, and so smooth within 191.
  spec is_left_to_dry = old @treatment == :drying and not old @hand.is_holding()
  claim if is_left_to_dry and steps >= 100 { @wetness == 0 }
  claim if is_left_to_dry and steps >= 191 { @skin.is_smooth() }

  spec start = self
  prove if @is_at_ease() { @is_smooth_within(full_strength + 1 + fading_steps) }
  for done in 0..steps {
    invariant every left: Int {
      if start.is_smooth_within(left) { @is_smooth_within(left - done) }
    }

    invariant if is_left_to_dry { @is_dry_within(100 - done) }
    invariant if is_left_to_dry and done >= 100 { @is_smooth_within(191 - done) }

    @step()
  }
}
