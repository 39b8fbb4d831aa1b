// A slice through the fingertip, which shows why it wrinkles.
import ./compression { buckling_limit }
import ./grid { index_of }
import ./skin { Skin, tallest, thickest, thinnest }
import ./toy

// The slice runs level through the middle of the pad, and its drawing is measured in cells.
const slice_left = 36
const slice_row = 104
const slice_width = 120
const slice_height = 46
const flat_level = 22.0
const tallest_drawn = 7.0

// The gauge is full at this much compression.
const gauge_end: F32 = 0.2

// Grips add up, to more than any skin could be shortened, so the gauge has no figure past this.
const greatest_figure: F32 = 0.5

pub view Inside() {
  <section class="inside">
    <h2>"Under the skin"</h2>
    <Slice/>
    <Gauge/>
    <label class="thickness">
      "Thickness"
      <input
        type="range"
        min={thinnest}
        max={thickest}
        value={toy.finger.thickness}
        on.input={toy.set_thickness(value)}
      />
    </label>
  </section>
}

fn profile(skin: Skin) -> Text {
  points = List.filled_by(slice_width + 1, x => {
    rise = F64(skin.heights[index_of(slice_left + x, slice_row)]) / tallest
    "{x},{(flat_level - tallest_drawn * rise).to_fixed(1)}"
  })

  points.join(" ")
}

view Slice() {
  live points = profile(toy.finger.skin)
  live color = toy.tone.color * 255.0

  <svg
    class="slice"
    viewBox="0 0 {slice_width} {slice_height}"
    role="img"
    aria-label="A slice across the middle of the fingertip"
  >
    <polygon class="pad" points="{@points} {slice_width},{slice_height} 0,{slice_height}"/>
    <polyline
      class="skin"
      points={@points}
      stroke="rgb({@color.r} {@color.g} {@color.b})"
      stroke-width={0.8 + 0.8 * F64(toy.finger.thickness)}
    />
    <text x="60" y="9">"stiff skin"</text>
    <text class="on-pad" x="60" y="41">
      if toy.finger.wetness == 0 {
        "soft pad"
      } else {
        "soft pad, shrunk by {percent(toy.finger.shrinkage())}"
      }
    </text>
  </svg>
}

fn percent(share: F32) -> Text { "{(share * 100.0).to_fixed(1)}%" }

fn squeeze_text(squeeze: F32) -> Text {
  if squeeze > greatest_figure {
    "over {(greatest_figure * 100.0).to_fixed(0)}%"
  } else {
    percent(squeeze)
  }
}

view Gauge() {
  live squeeze = toy.finger.hardest_squeeze
  live is_buckling = @squeeze > buckling_limit

  <p class="note reading">
    <span>"Squeezed {squeeze_text(@squeeze)}"</span>
    if @is_buckling { <strong>"Buckling!"</strong> } else { <span>"Not buckling"</span> }
  </p>
  <div class="bar gauge" class.buckling={@is_buckling}>
    <div style.width="{100.0 * min(@squeeze / gauge_end, 1.0)}%"></div>
    <span style.left="{100.0 * buckling_limit / gauge_end}%">
      "buckles past {percent(buckling_limit)}"
    </span>
  </div>
}
