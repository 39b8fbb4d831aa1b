// Double clicks and double taps on the buttons that close a dialog.
import test_tabs { BrowserTab, css, role, wait }
import ./chance { Chance }
import ./test_helpers/measures { are_alike }
import ./test_helpers/playing {
  ChosenChance, click_skin, grips, is_on, pegs, pick, reading, wait_until_soaked,
}
import ./test_helpers/pointers { Pointer }
import ./test_helpers/wall { numbers, open_dialog, print_spiral, printed }

with test_tabs, Chance = ChosenChance {}

// In pixels, from the window's top left corner.
data Pixel { x: F64, y: F64 }

// Comes down on whatever is there.
fn Pointer.land_at(self, tab: BrowserTab, at: Pixel) {
  around = if tab.is_visible(role(:dialog)) { role(:dialog) } else { css("html") }
  box = tab.bounding_box(around)
  @land(tab, around, at.x - box.x, at.y - box.y)
}

fn Pointer.slide_to(self, tab: BrowserTab, to: Pixel) {
  box = tab.bounding_box(css("html"))
  @slide(tab, css("html"), to.x - box.x, to.y - box.y)
}

fn Pointer.press(self, tab: BrowserTab, at: Pixel) {
  @land_at(tab, at)
  @lift(tab)
}

fn Pointer.press_twice(self, tab: BrowserTab, at: Pixel, gap: Duration) {
  @press(tab, at)
  wait(gap)
  @press(tab, at)
}

fn middle_of(tab: BrowserTab, target: Str) -> Pixel {
  box = tab.bounding_box(target)
  Pixel { x: box.x + box.width / 2.0, y: box.y + box.height / 2.0 }
}

test "a double tap on Put it back on leaves the pegs on, and a later tap there takes them off" {
  set_time_limit(240s)
  tab = Pointer.finger.open_toy(390, 800)
  _ = print_spiral(tab)
  pick(tab, ["Pegs", "Small"])
  for (x, y) in [(66.0, 80.0), (126.0, 80.0), (96.0, 150.0)] { click_skin(tab, x, y) }
  open_dialog(tab, "Print 1", way: :enter)
  over_both = Pixel { x: 320, y: 615 }
  Pointer.finger.press_twice(tab, over_both, 150ms)
  expect tab.is_visible("Print 1 is back on the finger.")
  expect pegs(tab).size == 3 and is_on(tab, "Pegs")
  wait(1s)
  Pointer.finger.press(tab, over_both)
  expect pegs(tab).is_empty()
}

test "a double click on Put it back on or Throw away doesn't touch the skin" {
  set_time_limit(240s)
  tab = Pointer.mouse.open_toy(1366, 650)
  spiral = print_spiral(tab)
  pick(tab, ["Pinch", "Pegs"])
  open_dialog(tab, "Print 1", way: :enter)
  Pointer.mouse.press_twice(tab, middle_of(tab, "Put it back on"), 100ms)
  expect grips(tab) == 0 and pegs(tab).is_empty()
  wait(2s)
  expect are_alike(printed(tab), spiral)

  // Reading the skin took a second print.
  for number in [2, 1] {
    open_dialog(tab, "Print {number}", way: :enter)
    Pointer.mouse.press_twice(tab, middle_of(tab, "Throw away"), 100ms)
  }

  wait(100ms)
  expect numbers(tab).is_empty() and tab.count(css(".toast button", text: "Undo")) == 2
  expect grips(tab) == 0 and pegs(tab).is_empty() and reading(tab)[0] == "Squeezed 10.0%"
}

// Each button that closes a dialog.
table Closer | opener: Str            | button: Str {
  close_look | "Print 1"              | "Close"
  put_back   | "Print 1"              | "Put it back on"
  throw_away | "Print 1"              | "Throw away"
  close_help | "Why does it wrinkle?" | "Close"
}

// Whether a press takes hold of the skin.
fn Pointer.grips_at(self, tab: BrowserTab, at: Pixel) -> Bool {
  @land_at(tab, at)
  is_gripping = grips(tab) == 1
  @lift(tab)
  is_gripping
}

test "after any button closes a dialog, just the presses within half a second and 20 pixels are lost" {
  set_time_limit(240s)
  (pointer, closer) = (each(Pointer.all), each(Closer.all))

  // At this size, the skin is behind all of them.
  tab = pointer.open_toy(1366, 650)
  tab.set_frame_rate(1)
  tab.press("p")
  for (gap, right, down, is_lost) in [
    (0ms, 0.0, 0.0, true),
    (490ms, -13.0, 13.0, true),
    (100ms, 0.0, -19.0, true),
    (510ms, 0.0, 0.0, false),
    (100ms, -21.0, 0.0, false),
    (100ms, -15.0, -15.0, false),
  ] {
    open_dialog(tab, closer.opener, way: :enter)
    first = middle_of(tab, closer.button)
    pointer.press(tab, first)
    expect not tab.is_visible(role(:dialog))
    wait(gap)
    expect pointer.grips_at(tab, Pixel { x: first.x + right, y: first.y + down }) != is_lost

    // Whatever became of that one, a third is judged by the first.
    expect pointer.grips_at(tab, first) == (gap > 500ms)
    if closer == :throw_away { tab.press_in("Undo", "enter") }
  }
}

// What the controls are set to, and what's on the wall or open.
fn state(tab: BrowserTab) -> List<Text> {
  tab.texts(css("[aria-pressed=true], .pinned, dialog h2")) + [tab.value("Thickness")]
}

test "no kind of control answers the second press, even if it slides, or outlasts the half second" {
  set_time_limit(240s)
  pointer = each(Pointer.all)

  // On so small a screen, each of these can be scrolled to lie behind Throw away.
  tab = pointer.open_toy(360, 540)
  wait_until_soaked()
  tab.set_frame_rate(1)
  tab.press("p")
  tab.type("Thickness", "7")
  for (control, x) in [
    ("Thickness", 170.0),
    ("Press a print", 170.0),
    (css(".wall li:first-child button"), 70.0),
    ("Dry", 170.0),
  ] {
    at = Pixel { x, y: 502 }
    for (time_held, slide) in [(0ms, 0.0), (0ms, 30.0), (600ms, 0.0)] {
      tab.press("p")
      tab.focus(css(".wall li:first-child button"))
      tab.scroll_by(css(".touch"), 0.0, middle_of(tab, control).y - at.y)
      tab.press("enter")
      wait(600ms)
      pointer.press(tab, at)
      expect not tab.is_visible(role(:dialog))
      before = state(tab)
      pointer.land_at(tab, at)
      wait(time_held)
      if slide > 0.0 { pointer.slide_to(tab, Pixel { ..at, x: x + slide }) }
      pointer.lift(tab)
      wait(100ms)
      expect state(tab) == before
    }

    // The control was there all along.
    unpressed = state(tab)
    pointer.press(tab, at)
    expect state(tab) != unpressed
    tab.press("escape")
  }
}

test "keys work straight after a dialog's button is clicked, and a click straight after its key" {
  set_time_limit(120s)
  tab = Pointer.mouse.open_toy(1366, 650)
  tab.press("p")
  open_dialog(tab, "Print 1", way: :enter)
  at = middle_of(tab, "Put it back on")
  Pointer.mouse.press_twice(tab, at, 100ms)
  tab.key_down("space")
  expect grips(tab) == 1
  tab.key_up("space")
  tab.press_in("Pinch", "enter")
  expect is_on(tab, "Pinch")

  open_dialog(tab, "Print 1", way: :enter)
  tab.press_in("Put it back on", "enter")
  expect Pointer.mouse.grips_at(tab, at)
}
