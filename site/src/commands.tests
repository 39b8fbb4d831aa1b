import test_tabs { css, role }
import ./test_helpers/playing { grips, hold, open_toy }
import ./test_helpers/wall { numbers }

with test_tabs

test "each key does what the help says" {
  tab = open_toy()
  tab.click("Why does it wrinkle?")
  expect tab.texts(css(".shortcuts dt"))
    == ["Push", "Pinch", "Twist", "Squeeze", "Soak", "Dry", "Press a print"]
  expect tab.texts(css(".shortcuts dd")) == ["1", "2", "3", "4", "S", "D", "P"]
  tab.press("escape")
  expect not tab.is_visible(role(:dialog))
  for (key, button) in [
    ("2", "Pinch"), ("3", "Twist"), ("4", "Squeeze"), ("1", "Push"), ("d", "Dry"), ("s", "Soak"),
  ] {
    tab.press(key)
    expect tab.attribute(button, "aria-pressed") == "true"
  }
}

test "holding P presses one print, without letting go of the skin" {
  tab = open_toy()
  hold(tab, "Twist")
  tab.key_down("p")
  tab.key_repeat("p")
  tab.key_up("p")
  expect numbers(tab) == ["1"] and grips(tab) == 1
}
