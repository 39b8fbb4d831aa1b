// Pegs on the page, under a mouse, fingers and keys.
import shading { vec2 }
import test_tabs { BrowserTab, css, wait }
import ./chance { Chance }
import ./test_helpers/measures { grain_near, peak, wrinkled_radius }
import ./test_helpers/playing {
  ChosenChance, click_skin, grips, hold, is_on, leave_six_pegs, leave_three_pegs, levels,
  open_dry_toy, open_toy, pegs, pick, point, reading, tap, touch_skin, wait_until_soaked,
}
import ./test_helpers/wall { numbers, printed, stored_heights }

with test_tabs, Chance = ChosenChance {}

const reminder = "Take the pegs off to let it go smooth."

test "a face is pegged and printed, and goes smooth when its pegs are taken off" {
  set_time_limit(240s)
  tab = open_dry_toy()
  pick(tab, ["Pegs", "Small", "Twist"])
  click_skin(tab, 62.0, 80.0)
  click_skin(tab, 130.0, 80.0, [(150.0, 80.0), (130.0, 60.0), (110.0, 80.0)])
  pick(tab, ["Medium", "Pinch"])
  click_skin(tab, 96.0, 160.0, [(96.0, 180.0)])
  wait(10s)
  expect reading(tab)[0] == "Squeezed 30.0%" and tab.is_visible(reminder)
  face = printed(tab)
  expect grain_near(face, vec2(77, 80), 3).runs_at(-45, within: 25)
  expect grain_near(face, vec2(145, 80), 3).runs_at(45, within: 25)
  expect grain_near(face, vec2(96, 160), 14).runs_at(0)
  expect pegs(tab) == ["Small Twist 62 80", "Small Twist 130 80", "Medium Pinch 96 160"]

  tab.click("Take pegs off")
  expect pegs(tab).is_empty() and not tab.is_visible(reminder)
  wait(3100ms)
  expect peak(printed(tab)) == 0
    and reading(tab)[0] == "Squeezed 0.0%"
    and stored_heights(tab, 1) == face
}

test "a peg squeezes as it's dragged, stays through drying, and comes off by a click or off the pad" {
  set_time_limit(240s)
  tab = open_toy()
  wait_until_soaked()
  pick(tab, ["Pegs", "Small", "Pinch"])
  click_skin(tab, 96.0, 64.0)
  wait(2s)
  expect reading(tab)[0] == "Squeezed 40.0%" and not tab.is_visible(reminder)
  tab.click("Big")
  hold(tab, "Twist", y: 64.0)
  point(tab, 96.0, 160.0)
  wait(500ms)
  expect reading(tab)[0] == "Squeezed 40.0%"
  tab.pointer_up()
  tab.click("Dry")
  wait(5400ms)
  expect pegs(tab) == ["Small Pinch 96 160"] and reading(tab)[0] == "Squeezed 30.0%"
  expect 15.0 < wrinkled_radius(printed(tab), vec2(96, 160)) <= 40.0
  click_skin(tab, 96.0, 160.0)
  expect pegs(tab).is_empty()

  click_skin(tab, 96.0, 160.0)
  expect pegs(tab) == ["Big Twist 96 160"]
  click_skin(tab, 96.0, 160.0, [(5.0, 104.0)])
  expect pegs(tab).is_empty()
}

test "a seventh grip gets one notice, and six pegs leave room for two fingers" {
  set_time_limit(240s)
  tab = open_toy()
  pick(tab, ["Pegs", "Small", "Squeeze"])
  leave_six_pegs(tab)
  six = pegs(tab)
  expect six.size == 6 and tab.count(css(".toast")) == 0
  for _ in 0..20 { click_skin(tab, 96.0, 190.0) }
  expect tab.count(css(".toast")) == 1
    and tab.is_visible("All 6 pegs are in use. Take one off first.")
  wait(500ms)
  for finger in 1..=3 {
    touch_skin(tab, finger: finger, x: 36.0 + 30.0 * F64(finger), y: 190.0)
  }

  expect grips(tab) == 2
  for finger in 1..=3 { tab.finger_up(finger: finger) }
  expect pegs(tab) == six
  click_skin(tab, 66.0, 74.0)
  click_skin(tab, 96.0, 190.0)
  expect pegs(tab)[..5] == six[1..] and pegs(tab).last() == "Small Squeeze 96 190"
}

test "only a grip that's let go on the pad with Pegs on leaves a peg" {
  set_time_limit(120s)
  tab = open_toy()
  pick(tab, ["Small", "Pinch"])
  touch_skin(tab)
  for button in ["Pegs", "Medium", "Twist"] { tap(tab, button) }
  tab.finger_up()
  only = pegs(tab)
  expect only == ["Small Pinch 96 104"]
  for y in [160.0, 104.0] {
    touch_skin(tab, y: y)
    tab.cancel_touch()
    expect pegs(tab) == only
    touch_skin(tab, y: y)
    tab.hide()
    tab.show()
    tab.finger_up()
    expect pegs(tab) == only
  }

  click_skin(tab, 5.0, 104.0)
  tab.click("Pegs")
  click_skin(tab, 96.0, 160.0)
  expect pegs(tab) == only
}

test "fingers drag one head, tap another and take the pegs off, beside a grip that stays held" {
  set_time_limit(120s)
  tab = open_toy()
  pick(tab, ["Pegs", "Small", "Twist"])
  for x in [62.0, 130.0] { click_skin(tab, x, 80.0) }
  touch_skin(tab, y: 170.0)
  touch_skin(tab, finger: 2, x: 62.0, y: 80.0)
  touch_skin(tab, finger: 3, x: 130.0, y: 80.0)
  tab.finger_move(css(".touch"), 67.0, 80.0, finger: 2)
  tab.finger_move(css(".touch"), 133.0, 80.0, finger: 3)
  tab.finger_up(finger: 3)
  expect pegs(tab) == ["Small Twist 67 80"]
  tap(tab, "Take pegs off")
  tab.finger_up(finger: 2)
  expect pegs(tab).is_empty() and grips(tab) == 1
  tab.finger_up()
  expect pegs(tab) == ["Small Twist 96 170"]
}

test "where heads overlap a click takes off the nearest, and a drag that comes back isn't a click" {
  set_time_limit(120s)
  tab = open_toy()
  pick(tab, ["Pegs", "Small", "Twist"])
  for x in [62.0, 130.0] { click_skin(tab, x, 80.0) }
  click_skin(tab, 133.0, 80.0, [(73.0, 80.0)])
  click_skin(tab, 70.0, 80.0, [(70.0, 90.0), (70.0, 80.0)])
  expect pegs(tab) == ["Small Twist 62 80", "Small Twist 70 80"]
  click_skin(tab, 63.0, 80.0)
  expect pegs(tab) == ["Small Twist 70 80"]
}

// How often the slice crosses the level of flat skin, within 24 cells of column 108.
fn crossings(tab: BrowserTab) -> Int {
  slice = levels(tab)
  List.filled_by(48, i => 48 + i).count(x => (slice[x] < 22.0) != (slice[x + 1] < 22.0))
}

test "the keyboard leaves a peg, moves it and takes it off" {
  set_time_limit(240s)
  tab = open_toy()
  pick(tab, ["Pegs", "Medium", "Pinch"])
  tab.press_in(css(".touch"), "space")
  expect pegs(tab) == ["Medium Pinch 96 104"]
  for key in ["tab", "right", "right", "d"] { tab.press(key) }
  wait(2s)
  fine = crossings(tab)
  tab.type("Thickness", "7")
  wait(3s)
  expect pegs(tab) == ["Medium Pinch 108 104"] and 3 <= crossings(tab) < fine - 1
  tab.press_in(css(".peg"), "delete")
  expect pegs(tab).is_empty() and tab.is_focused(css(".touch"))

  // The fourteenth stride leaves the pad.
  for key in ["space", "tab"] { tab.press(key) }
  for _ in 0..13 { tab.press("left") }
  expect pegs(tab) == ["Medium Pinch 18 104"]
  tab.press("left")
  expect pegs(tab).is_empty() and tab.is_focused(css(".touch"))
}

test "with six Big pegs on, printing twice and tapping a head leave a grip by Space held" {
  set_time_limit(240s)
  tab = open_toy()
  pick(tab, ["Pegs", "Pinch"])
  leave_six_pegs(tab)
  tab.focus(css(".touch"))
  tab.key_down("space")
  wait(500ms)
  for _ in 0..2 { tab.press("p") }
  expect tab.count(css(".toast")) == 1 and reading(tab)[0] == "Squeezed over 50%"
  touch_skin(tab, x: 66.0, y: 74.0)
  tab.finger_up()
  wait(100ms)
  expect pegs(tab).size == 5 and grips(tab) == 1
  tab.key_up("space")
  expect pegs(tab).last() == "Big Pinch 96 104"
}

test "printing leaves the pegs on, and a reload keeps the prints but forgets the pegs" {
  set_time_limit(120s)
  tab = open_toy()
  (width, height) = each((390, 800), (1366, 650))
  tab.resize(width, height)
  pick(tab, ["Pegs", "Small", "Twist"])
  leave_three_pegs(tab)
  for _ in 0..3 { tab.press("p") }
  expect pegs(tab).size == 3
  wait(200ms)
  tab.reload()
  expect numbers(tab) == ["3", "2", "1"] and pegs(tab).is_empty()
  expect is_on(tab, "Big") and not is_on(tab, "Pegs")
}

test "Space over a head starts a grip, which leaves no peg if Tab moves the focus first" {
  set_time_limit(120s)
  tab = open_toy()
  pick(tab, ["Pegs", "Small", "Pinch"])
  tab.press_in(css(".touch"), "space")
  tab.key_down("space")
  expect grips(tab) == 1 and pegs(tab) == ["Small Pinch 96 104"]
  tab.press("tab")
  tab.key_up("space")
  expect grips(tab) == 0 and pegs(tab) == ["Small Pinch 96 104"] and tab.is_focused(css(".peg"))
  tab.press("backspace")
  expect pegs(tab).is_empty() and tab.is_focused(css(".touch"))
}
