// The skin's color.
import test_tabs { css, wait }
import ./test_helpers/playing { open_toy }

with test_tabs

test "choosing a color repaints the finger" {
  tab = open_toy()
  wait(200ms)
  before = tab.color_at(css(".finger"), 260.0, 620.0)
  tab.click("Cocoa")
  wait(200ms)
  expect tab.color_at(css(".finger"), 260.0, 620.0).r < before.r - 60
}
