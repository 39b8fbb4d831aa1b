// Steps and questions that the page's tests share. Places are in cells.
import test_tabs { BrowserTab, css, open_tab, wait }
import ../chance { Chance }

pub const seed: u16 = 2027

// Prints are saved under "1", "2" and so on.
pub shared type ChosenChance { pub keys: Int = 0 }

pub ChosenChance is Chance {
  fn first_seed(self) -> u16 { seed }

  fn new_key(edit self) -> Text {
    @keys += 1
    "{@keys}"
  }
}

// At this rate the skin still takes all of its steps, and there's less to paint.
pub const frames_per_second = 10

pub fn open_toy() -> BrowserTab {
  tab = open_tab("/")
  tab.set_frame_rate(frames_per_second)
  tab
}

// The toy opens in the bath, which takes three seconds to finish.
pub fn wait_until_soaked() { wait(3500ms) }

// It's 0% soaked, and smooth.
pub fn open_dry_toy() -> BrowserTab {
  tab = open_toy()
  tab.click("Dry")
  wait(1600ms)
  tab
}

pub fn point(tab: BrowserTab, x: F64, y: F64) { tab.point_at(css(".touch"), x, y) }

pub fn hold(tab: BrowserTab, tool: Str, x: F64 = 96.0, y: F64 = 104.0) {
  tab.click(tool)
  point(tab, x, y)
  tab.pointer_down()
}

// Holds the middle of the pad until the tool's pattern has formed, and then lets the skin settle.
pub fn make_pattern(tab: BrowserTab, tool: Str) {
  hold(tab, tool)
  wait(3s)
  tab.pointer_up()
  wait(4s)
}

// Puts a finger on the skin, and keeps it there.
pub fn touch_skin(tab: BrowserTab, finger: Int = 1, x: F64 = 96.0, y: F64 = 104.0) {
  tab.finger_down(css(".touch"), x, y, finger: finger)
}

// The fingers on the skin are numbered from 1, so this one is free for the buttons.
pub const spare_finger = 10

pub fn touch_button(tab: BrowserTab, button: Str, finger: Int = spare_finger) {
  box = tab.bounding_box(button)
  tab.finger_down(button, box.width / 2.0, box.height / 2.0, finger: finger)
}

// Unlike `tab.tap`, this leaves any other fingers where they are.
pub fn tap(tab: BrowserTab, button: Str) {
  touch_button(tab, button)
  tab.finger_up(finger: spare_finger)
}

pub fn is_on(tab: BrowserTab, button: Str) -> Bool {
  tab.attribute(button, "aria-pressed") == "true" or tab.attribute(button, "aria-checked") == "true"
}

pub fn wetness(tab: BrowserTab) -> Text { tab.texts(css(".wetness"))[0] }

pub fn reading(tab: BrowserTab) -> List<Text> { tab.texts(css(".reading > *")) }

pub type Line = level | upright

// How green the finger's picture is along a line of 48 cells, whose middle is at x and y.
pub fn shades(tab: BrowserTab, line: Line, x: F64 = 96.0, y: F64 = 104.0) -> List<Int> {
  scale = tab.bounding_box(css(".finger")).width / 192.0
  List.filled_by(24, i => {
    along = F64(2 * i - 24)
    (right, down) = if line == :level { (along, 0.0) } else { (0.0, along) }
    tab.color_at(css(".finger"), (x + right) * scale, (y + down) * scale).g
  })
}

// How many dark furrows a line crosses.
pub fn furrows(shades: [Int]) -> Int {
  var count = 0, is_in_furrow = false, extreme = shades[0]
  for shade in shades {
    if (if is_in_furrow { shade - extreme } else { extreme - shade }) > 45 {
      is_in_furrow = not is_in_furrow
      count += Int(is_in_furrow)
      extreme = shade
    }

    extreme = if is_in_furrow { min(extreme, shade) } else { max(extreme, shade) }
  }

  count
}

pub fn grips(tab: BrowserTab) -> Int { tab.count(css(".mark")) }

// The nearest cell to where a shape is drawn. Its transform is "translate(X Y)".
pub fn position(tab: BrowserTab, shape: Str) -> List<F64> {
  transform = tab.attribute(css(shape), "transform") else panic("it has no transform")
  numbers = transform.replace("translate(", "").replace(")", "")
  numbers.split(' ').list().filter_map(number => number.to_float()?.round())
}

// How far down the drawing the skin is, at each cell of the slice.
pub fn levels(tab: BrowserTab) -> List<F64> {
  points = tab.attribute(css(".slice .skin"), "points") else panic("the slice has no points")
  points.split(' ').list().filter_map(point => point.cut(',').1?.to_float())
}

pub fn click_skin(tab: BrowserTab, x: F64, y: F64, path: [(F64, F64)] = []) {
  point(tab, x, y)
  tab.pointer_down()
  for (across, down) in path { point(tab, across, down) }
  tab.pointer_up()
}

// These two need Pegs to be on. Neither leaves a head over (96, 190).
pub fn leave_three_pegs(tab: BrowserTab) {
  for x in [56.0, 96.0, 136.0] { click_skin(tab, x, 104.0) }
}

pub fn leave_six_pegs(tab: BrowserTab) {
  for x in [66.0, 126.0] {
    for y in [74.0, 114.0, 154.0] { click_skin(tab, x, y) }
  }
}

// Each head's size, tool and nearest cell, as in "Small Pinch 96 104".
pub fn pegs(tab: BrowserTab) -> List<Text> {
  List.filled_by(tab.count(css(".peg")), i => {
    head = ".touch > :nth-child({i + 1} of .peg)"
    (name, at) = (tab.name_of(css(head)), position(tab, head))
    kind = name.cut('.').0.cut_text(": ").1 else panic("the head has no name")
    "{kind} {at[0].to_fixed(0)} {at[1].to_fixed(0)}"
  })
}

pub fn pick(tab: BrowserTab, buttons: [Str]) {
  for button in buttons { tab.click(button) }
}
