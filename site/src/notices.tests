// Which notices replace which, and how long they stay.
import test_tabs { css, wait }
import ./test_helpers/playing { click_skin, leave_six_pegs, open_toy, pick }
import ./test_helpers/wall { notices, numbers, troubles }

with test_tabs

test "print notices replace each other" {
  set_time_limit(120s)
  tab = open_toy()
  (width, height) = each((390, 800), (1366, 650))
  tab.resize(width, height)
  for _ in 0..3 { tab.press("p") }
  expect tab.count(css(".toast")) == 1 and tab.is_visible("You pressed print 3.")
}

test "print notices leave an offer of Undo as it is" {
  set_time_limit(120s)
  tab = open_toy()
  pick(tab, ["Press a print", "Print 1", "Throw away", "Press a print", "Press a print"])
  expect tab.count(css(".toast")) == 2
  tab.press("f8")
  expect tab.is_focused("Undo")
  tab.press("enter")
  expect numbers(tab) == ["3", "2", "1"]
}

test "each warning replaces only its own last one, and stays for its own time" {
  set_time_limit(240s)
  tab = open_toy()
  pick(tab, ["Pegs", "Small", "Pinch"])
  leave_six_pegs(tab)
  for _ in 0..23 { tab.press("p") }
  wait(3s)
  tab.set_storage_full(true)
  tab.press("p")
  wait(2500ms)
  for _ in 0..2 {
    tab.press("p")
    click_skin(tab, 96.0, 190.0)
  }

  warnings: List<Text> = [
    "All 6 pegs are in use. Take one off first.",
    "The wall is full. Throw a print away to make room.",
    "Your changes couldn't be saved on this device.",
  ]

  expect notices(tab) == warnings
  wait(4500ms)
  expect notices(tab) == warnings
  wait(1s)
  expect notices(tab) == warnings[2..]
  wait(2500ms)
  expect notices(tab).is_empty()
  expect troubles(tab)
    == ["Print 24 couldn't be saved. Throw some away to make room, or download it."]
}
