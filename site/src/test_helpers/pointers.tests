// For a test that does the same thing with a mouse and with a finger.
import test_tabs { BrowserTab, open_blank_tab }
import ./playing { frames_per_second }

pub type Pointer = mouse | finger

// Opens the toy on a screen of this size, which for a finger is a touch screen.
pub fn Pointer.open_toy(self, width: Int, height: Int) -> BrowserTab {
  tab = open_blank_tab()
  if self == :finger { tab.add_touch_screen() }
  tab.resize(width, height)
  tab.visit("/")
  tab.set_frame_rate(frames_per_second)
  tab
}

// A place is measured from the target's top left corner, in pixels, or on the skin in cells.
pub fn Pointer.land(self, tab: BrowserTab, target: Str, x: F64, y: F64) {
  if self == :finger {
    tab.finger_down(target, x, y)
  } else {
    tab.point_at(target, x, y)
    tab.pointer_down()
  }
}

pub fn Pointer.slide(self, tab: BrowserTab, target: Str, x: F64, y: F64) {
  if self == :finger { tab.finger_move(target, x, y) } else { tab.point_at(target, x, y) }
}

pub fn Pointer.lift(self, tab: BrowserTab) {
  if self == :finger { tab.finger_up() } else { tab.pointer_up() }
}
