// The slice, the gauge and the Thickness slider.
import shading { vec2 }
import test_tabs { css, wait }
import ./fingertip { Fingertip }
import ./grip { Tool }
import ./test_helpers/playing {
  furrows, grips, hold, levels, open_toy, reading, shades, touch_skin, wait_until_soaked,
}
import ./toolbox { label }

with test_tabs

fn crests(levels: [F64]) -> Int {
  List
    .filled_by(levels.size - 1, x => levels[x] >= 22.0 and levels[x + 1] < 22.0)
    .count(is_rising => is_rising)
}

test "the figures follow the pad as it soaks and dries, and the hand as it squeezes" {
  set_time_limit(120s)
  tab = open_toy()
  wait_until_soaked()
  expect tab.texts(css(".on-pad")) == ["soft pad, shrunk by 10.0%"]
  expect reading(tab) == ["Squeezed 10.0%", "Buckling!"]
  (gauge, filled) = (tab.bounding_box(css(".gauge")), tab.bounding_box(css(".gauge > div")))
  limit = tab.bounding_box(css(".gauge > span", text: "buckles past 4.0%"))
  expect (filled.width / gauge.width).is_near(0.5, 0.01)
  expect ((limit.x - gauge.x) / gauge.width).is_near(0.2, 0.01)

  tab.click("Dry")
  wait(4s)
  expect tab.texts(css(".on-pad")) == ["soft pad"]
  expect reading(tab) == ["Squeezed 0.0%", "Not buckling"]
  expect levels(tab) == List.filled(121, 22.0)

  hold(tab, "Pinch")
  wait(1s)
  expect reading(tab) == ["Squeezed 30.0%", "Buckling!"]
}

test "thicker skin has fewer ridges, in the slice and on the finger" {
  set_time_limit(120s)
  tab = open_toy()
  tab.type("Thickness", "1")
  hold(tab, "Pinch")
  wait(2s)
  (fine_slice, fine_finger) = (crests(levels(tab)[30..90]), furrows(shades(tab, :level)))
  tab.pointer_up()
  tab.type("Thickness", "7")
  hold(tab, "Pinch")
  wait(3s)

  // Sixty cells hold six or seven ridges that are 9 apart, and about three that are 21 apart.
  expect 6 <= fine_slice <= 7 and 2 <= crests(levels(tab)[30..90]) <= 4
  expect furrows(shades(tab, :level)) < fine_finger - 1
}

test "the slider spaces a soaked fingertip's ridges out, and draws them back in" {
  set_time_limit(120s)
  tab = open_toy()
  tab.type("Thickness", "1")
  hold(tab, "Pinch")
  wait(3s)
  tab.pointer_up()
  wait(1500ms)

  // These forty cells hold four ridges that are 10 apart, or two that are 20 apart.
  for (thickness, ridges) in [("6", 2), ("1", 4)] {
    tab.type("Thickness", thickness)
    wait(500ms)
    expect crests(levels(tab)[40..=80]) == ridges
  }
}

test "the gauge says over 50% under two, four or eight pinches, and comes back down" {
  set_time_limit(120s)
  tab = open_toy()
  wait_until_soaked()
  tab.click("Pinch")
  touch_skin(tab)
  wait(2s)
  expect reading(tab) == ["Squeezed 40.0%", "Buckling!"]
  for (first, last) in [(2, 2), (3, 4), (5, 8)] {
    for finger in first..=last { touch_skin(tab, finger: finger, x: 90.0 + 6.0 * F64(finger)) }
    wait(500ms)
    expect grips(tab) == last and reading(tab) == ["Squeezed over 50%", "Buckling!"]
  }

  for finger in 1..=8 { tab.finger_up(finger: finger) }
  wait(3s)
  expect reading(tab) == ["Squeezed 10.0%", "Buckling!"]
}

test "under any number of grips of any tool, the gauge has the figure up to 50%, and none beyond" {
  set_time_limit(120s)
  tool = each(Tool.all)
  tab = open_toy()
  tab.click("Dry")
  wait(1500ms)
  tab.click(label(tool))
  var fingertip = Fingertip {}, figures = 0
  for finger in 1..=8 {
    x = 90 + 3 * finger
    touch_skin(tab, finger: finger, x: F64(x))
    fingertip.hand.press(finger, tool, vec2(F32(x), 104))

    // That's long enough for the grip to tighten.
    wait(400ms)
    fingertip.advance(12)
    shown = reading(tab)[0]
    if fingertip.hardest_squeeze > 0.5 {
      expect shown == "Squeezed over 50%"
    } else {
      figure = shown.replace("Squeezed ", "").replace("%", "").to_float() else panic("no figure")
      expect figure.is_near(100.0 * F64(fingertip.hardest_squeeze), 0.06)
      figures += 1
    }
  }

  expect 0 < figures < 8
}

test squeeze_text {
  0      => "0.0%"
  0.499  => "49.9%"
  0.5    => "50.0%"
  0.5001 => "over 50%"
  2.498  => "over 50%"
}
