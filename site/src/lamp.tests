// Moving the lamp on the page. portrait.tests checks how it lights the skin.
import test_tabs { BrowserTab, css, wait }
import ./test_helpers/playing { grips, hold, open_toy, point, position }

with test_tabs

// How much brighter the finger's left side is than its right.
fn sidelight(tab: BrowserTab) -> Int {
  wait(200ms)
  tab.color_at(css(".finger"), 60.0, 560.0).g - tab.color_at(css(".finger"), 495.0, 560.0).g
}

test "dragging the lamp moves the light, and doesn't touch the skin" {
  tab = open_toy()
  expect sidelight(tab) > 50 and tab.is_visible("Drag me")
  tab.hover(css(".lamp"))
  tab.pointer_down()
  point(tab, 260.0, 120.0)
  expect grips(tab) == 0
  tab.pointer_up()
  expect sidelight(tab) < -50 and not tab.is_visible("Drag me")

  hold(tab, "Push")
  point(tab, 60.0, 104.0)
  expect grips(tab) == 1 and position(tab, ".lamp") == [202.0, 120.0]
}

test "the arrow keys move the lamp when it has the focus, and leave the cursor alone" {
  tab = open_toy()
  for _ in 0..15 { tab.press_in(css(".lamp"), "right") }
  expect sidelight(tab) < -50 and tab.attribute(css(".cursor"), "cx") == "96"
}

test "leaving the window lets go of the lamp" {
  tab = open_toy()
  tab.hover(css(".lamp"))
  tab.pointer_down()
  point(tab, 40.0, 60.0)
  tab.hide()
  tab.show()
  point(tab, 150.0, 150.0)
  expect position(tab, ".lamp") == [40.0, 60.0]
}
