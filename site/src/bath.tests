import test_tabs { BrowserTab, becomes_true, wait }
import ./test_helpers/playing {
  frames_per_second, furrows, hold, is_on, levels, open_toy, reading, shades, wait_until_soaked,
  wetness,
}

with test_tabs

test "the fingertip soaks until it's wrinkled, and dries until it's smooth" {
  set_time_limit(120s)
  tab = open_toy()
  expect is_on(tab, "Soak")
  wait(4s)
  expect wetness(tab) == "100% soaked" and not is_on(tab, "Soak")
  expect furrows(shades(tab, :level)) + furrows(shades(tab, :upright)) >= 4
  tab.click("Dry")
  expect is_on(tab, "Dry")
  wait(4s)
  expect wetness(tab) == "0% soaked" and not is_on(tab, "Dry")
  expect furrows(shades(tab, :level)) + furrows(shades(tab, :upright)) == 0
}

test "a second press stops a treatment, and the other button takes over from it" {
  set_time_limit(120s)
  tab = open_toy()
  tab.click("Dry")
  expect is_on(tab, "Dry") and not is_on(tab, "Soak")
  wait(2s)
  tab.click("Soak")
  wait(1s)
  tab.click("Soak")
  wait(1s)

  // That's 30 steps of 0.7%, give or take a frame.
  expect ["18% soaked", "21% soaked", "23% soaked"].has(wetness(tab)) and not is_on(tab, "Soak")
}

test "a dry fingertip looks just as it did once a twist has worn off" {
  set_time_limit(120s)
  tab = open_toy()
  tab.click("Dry")
  wait(2s)
  smooth = shades(tab, :level, y: 70.0)
  hold(tab, "Twist")
  wait(1s)
  expect furrows(shades(tab, :level, y: 70.0)) >= 2
  tab.pointer_up()
  wait(3200ms)
  expect shades(tab, :level, y: 70.0) == smooth
}

test "a fast screen doesn't soak it any faster" {
  set_time_limit(120s)
  tab = open_toy()
  tab.click("Dry")
  wait(2s)
  tab.set_frame_rate(120)
  wait(200ms)
  tab.click("Soak")
  wait(1s)

  // That's 30 steps of 0.7%, give or take one.
  expect ["20% soaked", "21% soaked"].has(wetness(tab))
}

// Dries a soaked fingertip, and stops as soon as the page says this.
fn dried_to(goal: Str) -> BrowserTab {
  tab = open_toy()
  wait_until_soaked()
  tab.click("Dry")
  wait(1800ms)

  // From here, a frame has at most one step.
  tab.set_frame_rate(60)
  expect becomes_true(1s, () => wetness(tab) == goal)
  tab.click("Dry")
  tab.set_frame_rate(frames_per_second)
  tab
}

test "skin that's dried to exactly 40% isn't buckling, and goes smooth, but at 41% it buckles" {
  set_time_limit(120s)
  tab = dried_to("40% soaked")
  expect reading(tab) == ["Squeezed 4.0%", "Not buckling"]
  wait(1700ms)
  expect wetness(tab) == "40% soaked" and reading(tab) == ["Squeezed 4.0%", "Not buckling"]
  expect levels(tab) == List.filled(121, 22.0)
  tab.close()
  expect reading(dried_to("41% soaked")) == ["Squeezed 4.1%", "Buckling!"]
}
