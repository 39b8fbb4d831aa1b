// Taking hold of the skin on the page, and letting go, with a mouse, fingers and keys.
import test_tabs { BrowserTab, css, role, wait }
import ./test_helpers/playing { furrows, grips, hold, open_toy, pegs, point, position, shades }
import ./test_helpers/pointers { Pointer }
import ./test_helpers/wall { notices }

with test_tabs

test "a pinch makes upright ridges, and dragging turns them" {
  set_time_limit(120s)
  tab = open_toy()
  hold(tab, "Pinch")
  wait(2s)
  expect furrows(shades(tab, :level)) >= 4 and furrows(shades(tab, :upright)) <= 1
  point(tab, 96.0, 140.0)
  wait(2s)
  expect furrows(shades(tab, :upright)) >= 4 and furrows(shades(tab, :level)) <= 1
}

test "a push piles ridges up in front of the pointer" {
  set_time_limit(120s)
  tab = open_toy()
  hold(tab, "Push", y: 150.0)
  point(tab, 96.0, 125.0)
  wait(2s)
  expect furrows(shades(tab, :upright, y: 90.0)) >= 4 and furrows(shades(tab, :level, y: 85.0)) <= 2
}

test "a grip lands under the pointer, and ends even if it's let go off the stage" {
  tab = open_toy()
  tab.resize(1272, 800)
  hold(tab, "Twist", x: 38.0, y: 128.0)
  expect position(tab, ".mark") == [38.0, 128.0]
  point(tab, -80.0, 128.0)
  expect grips(tab) == 1
  tab.pointer_up()
  expect grips(tab) == 0
}

test "two fingers pinch by pushing, and an interruption lets go of both" {
  set_time_limit(120s)
  tab = open_toy()
  tab.finger_down(css(".touch"), 40.0, 104.0, finger: 1)
  tab.finger_down(css(".touch"), 152.0, 104.0, finger: 2)
  tab.finger_move(css(".touch"), 60.0, 104.0, finger: 1)
  tab.finger_move(css(".touch"), 132.0, 104.0, finger: 2)
  wait(2s)
  expect grips(tab) == 2
    and furrows(shades(tab, :level)) >= 4
    and furrows(shades(tab, :upright)) <= 1
  tab.cancel_touch()
  expect grips(tab) == 0
}

test "Space grips where the arrow keys have moved to, until it's let go or the focus leaves" {
  tab = open_toy()
  tab.click("Squeeze")
  tab.press_in(css(".touch"), "left")
  tab.key_down("space")
  tab.key_repeat("space")
  tab.press("down")
  expect position(tab, ".mark") == [90.0, 110.0]
  tab.key_up("space")
  expect grips(tab) == 0
  tab.key_down("space")
  expect grips(tab) == 1
  tab.focus("Push")
  expect grips(tab) == 0
}

fn cursor(tab: BrowserTab) -> List<Text> {
  ["cx", "cy"].filter_map(name => tab.attribute(css(".cursor"), name))
}

test "the cursor stops at the grid's corners, where Space leaves no peg and brings no notice" {
  set_time_limit(120s)
  tab = open_toy()
  tab.click("Pegs")
  tab.focus(css(".touch"))
  for _ in 0..30 {
    for key in ["left", "up"] { tab.press(key) }
  }

  expect cursor(tab) == ["0", "0"]
  tab.press("space")
  expect pegs(tab).is_empty() and notices(tab).is_empty()
  for _ in 0..50 {
    for key in ["right", "down"] { tab.press(key) }
  }

  expect cursor(tab) == ["192", "256"]
}

test "leaving the window lets go of the skin" {
  tab = open_toy()
  hold(tab, "Pinch")
  expect grips(tab) == 1
  tab.hide()
  tab.show()
  expect grips(tab) == 0
}

type Ending = lifted | lifted_under_dialog | window_left | interrupted

test "however a drag of the skin or the lamp ends, nothing goes on following the pointer" {
  set_time_limit(120s)
  (pointer, ending) = (each(Pointer.all), each(Ending.all))

  // Only a touch can be interrupted.
  if pointer == :mouse and ending == :interrupted { return }
  tab = open_toy()
  tab.click("Squeeze")
  (dragged, x, y) = each((".mark", 96.0, 104.0), (".lamp", 15.0, 51.0))
  pointer.land(tab, css(".touch"), x, y)
  pointer.slide(tab, css(".touch"), 40.0, 60.0)
  expect position(tab, dragged) == [40.0, 60.0]
  lamp = position(tab, ".lamp")

  match ending {
    :lifted => pointer.lift(tab)
    :lifted_under_dialog => {
      tab.press_in("Why does it wrinkle?", "enter")
      pointer.lift(tab)
      tab.press("escape")
    }
    :window_left => {
      tab.hide()
      tab.show()
      pointer.slide(tab, css(".touch"), 120.0, 120.0)
    }
    :interrupted => tab.cancel_touch()
  }

  point(tab, 150.0, 150.0)
  expect grips(tab) == 0 and position(tab, ".lamp") == lamp
}

test "a dialog that opens over a held grip doesn't leave it holding" {
  tab = open_toy()
  hold(tab, "Pinch")
  tab.press_in("Why does it wrinkle?", "enter")
  expect grips(tab) == 1 and tab.is_visible(role(:dialog))
  tab.pointer_up()
  expect grips(tab) == 0

  tab.press("escape")
  tab.finger_down(css(".touch"), 96.0, 104.0)
  tab.press_in("Why does it wrinkle?", "enter")
  expect grips(tab) == 1 and tab.is_visible(role(:dialog))
  tab.finger_up()
  expect grips(tab) == 0
}

test "fingers that lift one at a time each let go of their own grip" {
  tab = open_toy()
  tab.click("Squeeze")
  tab.finger_down(css(".touch"), 60.0, 104.0, finger: 1)
  tab.finger_down(css(".touch"), 130.0, 104.0, finger: 2)
  tab.finger_up(finger: 1)
  expect position(tab, ".mark") == [130.0, 104.0]
  tab.finger_up(finger: 2)
  expect grips(tab) == 0
}
