// The four ways to touch the skin, their sizes, and the pegs that keep them there.
import ./grip { GripSize, Tool }
import ./tapping { TapButton }
import ./toy

pub table label(tool: Tool) -> Str {
  :push    => "Push"
  :pinch   => "Pinch"
  :twist   => "Twist"
  :squeeze => "Squeeze"
}

table hint(tool: Tool) -> Str {
  :push    => "Drag across the skin. Ridges pile up in front of you."
  :pinch   => "Press and hold to line the ridges up. Drag to turn the pinch."
  :twist   => "Press and hold for a spiral. Circle the other way to reverse it."
  :squeeze => "Press and hold to squeeze from all sides. It makes a maze."
}

// A small drawing of the wrinkles that each tool makes.
pub table emblem(tool: Tool) -> Str {
  :push    => "M4 13Q16 1 28 13M7 19Q16 10 25 19M16 30V21m-4 4 4-4 4 4"
  :pinch   => "M12 4q2 12 0 24M16 3v26M20 4q-2 12 0 24M1 16h7m-3-3 3 3-3 3M31 16h-7m3-3-3 3 3 3"
  :twist   => "M16 16a2 2 0 0 1 4 0 4.5 4.5 0 0 1-9 0 7 7 0 0 1 14 0 9.5 9.5 0 0 1-19 0A12 12 0 0 1 22 4.7"
  :squeeze => "M4 22V9q0-5 5-5h8M10 10h6v7M22 4q6 0 6 6v6h-6v-6M10 16v6h12M7 28h15q6 0 6-6"
}

pub view Toolbox() {
  <section class="toolbox">
    <div class="tools" role="group" aria-label="Tool">
      for tool in Tool.all {
        <TapButton
          class="plain tool"
          aria-pressed={toy.tool == tool}
          on.press={toy.pick_tool(tool)}
        >
          <svg viewBox="0 0 32 32" aria-hidden="true"><path d={emblem(tool)}/></svg>
          {label(tool)}
        </TapButton>
      }
    </div>
    <p class="hint">{hint(toy.tool)}</p>
    <div class="options"><Sizes/><Pegging/></div>
  </section>
}

view Sizes() {
  <div class="sizes" role="group" aria-label="Size">
    for size in GripSize.all {
      <TapButton
        class="plain option"
        aria-pressed={toy.size == size}
        on.press={toy.pick_size(size)}
      >
        {size.label}
      </TapButton>
    }
  </div>
}

view Pegging() {
  <div class="pegging">
    <TapButton
      class="plain option"
      role="switch"
      aria-checked={toy.is_pegging}
      on.press={toy.toggle_pegging()}
    >
      <span class="track"></span>
      "Pegs"
    </TapButton>
    <TapButton class="plain option" on.press={toy.take_pegs_off()}>"Take pegs off"</TapButton>
  </div>
}
