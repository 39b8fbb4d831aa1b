// Moving the lamp on the page. portrait.tests checks how it lights the skin.
import test_tabs { BrowserTab, css, wait }
import ./test_helpers/playing { click_skin, grips, hold, open_toy, pegs, pick, point, position }

with test_tabs

// How much brighter the finger's left side is than its right.
fn sidelight(tab: BrowserTab) -> Int {
  wait(200ms)
  tab.color_at(css(".finger"), 60.0, 560.0).g - tab.color_at(css(".finger"), 495.0, 560.0).g
}

test "dragging the lamp moves the light, and doesn't touch the skin" {
  tab = open_toy()
  expect sidelight(tab) > 50 and tab.is_visible("Drag me")
  tab.hover(css(".lamp"))
  tab.pointer_down()
  point(tab, 260.0, 120.0)
  expect grips(tab) == 0
  tab.pointer_up()
  expect sidelight(tab) < -50 and not tab.is_visible("Drag me")

  hold(tab, "Push")
  point(tab, 60.0, 104.0)
  expect grips(tab) == 1 and position(tab, ".lamp") == [202.0, 120.0]
}

test "the arrow keys move the lamp when it has the focus, and leave the cursor alone" {
  tab = open_toy()
  for _ in 0..15 { tab.press_in(css(".lamp"), "right") }
  expect sidelight(tab) < -50 and tab.attribute(css(".cursor"), "cx") == "96"
}

test "leaving the window lets go of the lamp" {
  tab = open_toy()
  tab.hover(css(".lamp"))
  tab.pointer_down()
  point(tab, 40.0, 60.0)
  tab.hide()
  tab.show()
  point(tab, 150.0, 150.0)
  expect position(tab, ".lamp") == [40.0, 60.0]
}

test "the lamp keeps clicks and drags from a head that's under it, until it's moved" {
  set_time_limit(120s)
  tab = open_toy()
  pick(tab, ["Pegs", "Small", "Pinch"])
  click_skin(tab, 96.0, 104.0)
  click_skin(tab, 15.0, 51.0, [(96.0, 104.0)])
  click_skin(tab, 96.0, 104.0)
  expect pegs(tab) == ["Small Pinch 96 104"] and position(tab, ".lamp") == [96.0, 104.0]
  click_skin(tab, 96.0, 104.0, [(140.0, 150.0)])
  expect pegs(tab) == ["Small Pinch 96 104"] and position(tab, ".lamp") == [140.0, 150.0]
  click_skin(tab, 96.0, 104.0)
  expect pegs(tab).is_empty()
}
