import test_tabs { wait }
import ./playing { furrows, hold, is_on, open_toy, shades, wetness }

with test_tabs

test "the fingertip soaks until it's wrinkled, and dries until it's smooth" {
  set_time_limit(120s)
  tab = open_toy()
  expect is_on(tab, "Soak")
  wait(4s)
  expect wetness(tab) == "100% soaked" and not is_on(tab, "Soak")
  expect furrows(shades(tab, :level)) + furrows(shades(tab, :upright)) >= 4
  tab.click("Dry")
  expect is_on(tab, "Dry")
  wait(4s)
  expect wetness(tab) == "0% soaked" and not is_on(tab, "Dry")
  expect furrows(shades(tab, :level)) + furrows(shades(tab, :upright)) == 0
}

test "a second press stops a treatment, and the other button takes over from it" {
  set_time_limit(120s)
  tab = open_toy()
  tab.click("Dry")
  expect is_on(tab, "Dry") and not is_on(tab, "Soak")
  wait(2s)
  tab.click("Soak")
  wait(1s)
  tab.click("Soak")
  wait(1s)

  // That's 30 steps of 0.7%, give or take a frame.
  expect ["18% soaked", "21% soaked", "23% soaked"].has(wetness(tab)) and not is_on(tab, "Soak")
}

test "a dry fingertip looks just as it did once a twist has worn off" {
  set_time_limit(120s)
  tab = open_toy()
  tab.click("Dry")
  wait(2s)
  smooth = shades(tab, :level, y: 70.0)
  hold(tab, "Twist")
  wait(1s)
  expect furrows(shades(tab, :level, y: 70.0)) >= 2
  tab.pointer_up()
  wait(3200ms)
  expect shades(tab, :level, y: 70.0) == smooth
}

test "a fast screen doesn't soak it any faster" {
  set_time_limit(120s)
  tab = open_toy()
  tab.click("Dry")
  wait(2s)
  tab.set_frame_rate(120)
  wait(200ms)
  tab.click("Soak")
  wait(1s)

  // That's 30 steps of 0.7%, give or take one.
  expect ["20% soaked", "21% soaked"].has(wetness(tab))
}
