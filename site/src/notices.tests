// Which notices replace which, and how long they stay.
import test_tabs { css }
import ./test_helpers/playing { open_toy, pick }
import ./test_helpers/wall { numbers }

with test_tabs

test "print notices replace each other" {
  set_time_limit(120s)
  tab = open_toy()
  (width, height) = each((390, 800), (1366, 650))
  tab.resize(width, height)
  for _ in 0..3 { tab.press("p") }
  expect tab.count(css(".toast")) == 1 and tab.is_visible("You pressed print 3.")
}

test "print notices leave an offer of Undo as it is" {
  set_time_limit(120s)
  tab = open_toy()
  pick(tab, ["Press a print", "Print 1", "Throw away", "Press a print", "Press a print"])
  expect tab.count(css(".toast")) == 2
  tab.press("f8")
  expect tab.is_focused("Undo")
  tab.press("enter")
  expect numbers(tab) == ["3", "2", "1"]
}
