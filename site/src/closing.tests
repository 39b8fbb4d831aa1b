// Double clicks and double taps on the buttons that close a dialog.
import test_tabs { BrowserTab, css, open_blank_tab, role, wait }
import ./chance { Chance }
import ./measures { are_alike }
import ./playing {
  ChosenChance, click_skin, grips, hold, is_on, numbers, pegs, pick, printed, reading,
}
import ./skin { Height }

with test_tabs, Chance = ChosenChance {}

type Pointer = mouse | finger

fn Pointer.open_toy(self, width: Int, height: Int) -> BrowserTab {
  tab = open_blank_tab()
  if self == :finger { tab.add_touch_screen() }
  tab.resize(width, height)
  tab.visit("/")
  tab.set_frame_rate(10)
  tab
}

// In pixels, from the window's top left corner.
data Pixel { x: F64, y: F64 }

// Comes down on whatever is there.
fn Pointer.land(self, tab: BrowserTab, at: Pixel) {
  around = if tab.is_visible(role(:dialog)) { role(:dialog) } else { css("html") }
  box = tab.bounding_box(around)
  if self == :finger {
    tab.finger_down(around, at.x - box.x, at.y - box.y)
  } else {
    tab.point_at(around, at.x - box.x, at.y - box.y)
    tab.pointer_down()
  }
}

fn Pointer.lift(self, tab: BrowserTab) {
  if self == :finger { tab.finger_up() } else { tab.pointer_up() }
}

fn Pointer.press(self, tab: BrowserTab, at: Pixel) {
  @land(tab, at)
  @lift(tab)
}

fn Pointer.press_twice(self, tab: BrowserTab, at: Pixel, gap: Duration) {
  @press(tab, at)
  wait(gap)
  @press(tab, at)
}

fn middle_of(tab: BrowserTab, target: Str) -> Pixel {
  box = tab.bounding_box(target)
  Pixel { x: box.x + box.width / 2.0, y: box.y + box.height / 2.0 }
}

// Waits for it to finish opening.
fn open_dialog(tab: BrowserTab, button: Str) {
  tab.press_in(button, "enter")
  wait(600ms)
}

fn print_spiral(tab: BrowserTab) -> List<Height> {
  wait(3500ms)
  hold(tab, "Twist")
  wait(3s)
  tab.pointer_up()
  wait(4s)
  printed(tab)
}

test "a double tap on Put it back on leaves the pegs on, and a later tap there takes them off" {
  set_time_limit(240s)
  tab = Pointer.finger.open_toy(390, 800)
  _ = print_spiral(tab)
  pick(tab, ["Pegs", "Small"])
  for (x, y) in [(66.0, 80.0), (126.0, 80.0), (96.0, 150.0)] { click_skin(tab, x, y) }
  open_dialog(tab, "Print 1")
  over_both = Pixel { x: 320, y: 615 }
  Pointer.finger.press_twice(tab, over_both, 150ms)
  expect tab.is_visible("Print 1 is back on the finger.")
  expect pegs(tab).size == 3 and is_on(tab, "Pegs")
  wait(1s)
  Pointer.finger.press(tab, over_both)
  expect pegs(tab).is_empty()
}

test "a double click on Put it back on or Throw away doesn't touch the skin" {
  set_time_limit(240s)
  tab = Pointer.mouse.open_toy(1366, 650)
  spiral = print_spiral(tab)
  pick(tab, ["Pinch", "Pegs"])
  open_dialog(tab, "Print 1")
  Pointer.mouse.press_twice(tab, middle_of(tab, "Put it back on"), 100ms)
  expect grips(tab) == 0 and pegs(tab).is_empty()
  wait(2s)
  expect are_alike(printed(tab), spiral)

  // Reading the skin took a second print.
  for number in [2, 1] {
    open_dialog(tab, "Print {number}")
    Pointer.mouse.press_twice(tab, middle_of(tab, "Throw away"), 100ms)
  }

  wait(100ms)
  expect numbers(tab).is_empty() and tab.count(css(".toast button", text: "Undo")) == 2
  expect grips(tab) == 0 and pegs(tab).is_empty() and reading(tab)[0] == "Squeezed 10.0%"
}
