import test_tabs { css }
import ./test_helpers/playing { open_toy }

with test_tabs

test "the hint is for the tool that's picked" {
  tab = open_toy()
  tab.click("Twist")
  expect tab.texts(css(".hint"))
    == ["Press and hold for a spiral. Circle the other way to reverse it."]
}
