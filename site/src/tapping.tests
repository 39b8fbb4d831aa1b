// Fingers on the buttons, while others hold the skin or the lamp.
import test_tabs { BrowserTab, css, wait }
import ./playing {
  grips, is_on, numbers, open_toy, reading, spare_finger, tap, touch_button, touch_skin, wetness,
}

with test_tabs

// Only a twist's mark is scaled.
fn twists(tab: BrowserTab) -> Int { tab.count(css(".mark > [transform^=scale]")) }

test "a second finger picks a tool and a color, and dries, while the first keeps its pinch" {
  set_time_limit(120s)
  tab = open_toy()
  wait(3500ms)
  tab.click("Pinch")
  touch_skin(tab)
  for button in ["Twist", "Cocoa", "Dry"] { tap(tab, button) }
  expect is_on(tab, "Twist") and is_on(tab, "Cocoa") and is_on(tab, "Dry")
  wait(4s)
  expect wetness(tab) == "0% soaked" and reading(tab)[0] == "Squeezed 30.0%"
  expect grips(tab) == 1 and twists(tab) == 0
  touch_skin(tab, finger: 2, y: 150.0)
  expect grips(tab) == 2 and twists(tab) == 1
}

test "a touch that slides off or is interrupted prints nothing, and a tap, a click or Enter prints one" {
  set_time_limit(120s)
  tab = open_toy()
  tab.click("Pinch")
  touch_skin(tab)
  touch_button(tab, "Press a print")
  tab.finger_move("Press a print", 100.0, -60.0, finger: spare_finger)
  tab.finger_up(finger: spare_finger)
  expect numbers(tab).is_empty() and grips(tab) == 1
  touch_button(tab, "Press a print")
  tab.cancel_touch()
  expect numbers(tab).is_empty() and grips(tab) == 0

  tab.tap("Press a print")
  wait(500ms)
  expect numbers(tab) == ["1"]
  tab.click("Press a print")
  expect numbers(tab) == ["2", "1"]
  tab.press_in("Press a print", "enter")
  expect numbers(tab) == ["3", "2", "1"]
}
