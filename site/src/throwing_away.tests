// Throwing a print away, and Undo.
import test_tabs { css, role, wait }
import ./test_helpers/playing { open_toy }
import ./test_helpers/samples { open_wall, sample, sample_key, shows, thumbnail }
import ./test_helpers/wall { numbers, open_dialog, stored_print, throw_out }

with test_tabs

test "prints are numbered, newest first, and one that's thrown away can be brought back" {
  set_time_limit(120s)
  tab = open_toy()
  expect tab.has_text(css(".gallery"), "Made a pattern")
  for _ in 0..3 { tab.click("Press a print") }
  expect numbers(tab) == ["3", "2", "1"] and not tab.has_text(css(".gallery"), "Made a pattern")
  open_dialog(tab, "Print 3")
  tab.click("Throw away")
  expect numbers(tab) == ["2", "1"] and not tab.is_visible(role(:dialog))
  tab.click("Press a print")
  tab.click("Undo")
  expect numbers(tab) == ["4", "3", "2", "1"]
  open_dialog(tab, "Print 2")
  tab.click("Throw away")
  wait(100ms)
  tab.reload()
  expect numbers(tab) == ["4", "3", "1"]
}

test "Undo brings back every height of the print that it's for, while the skin moves on" {
  set_time_limit(120s)
  tab = open_wall()
  for number in [1, 2] { throw_out(tab, number, way: :enter) }
  wait(1s)
  expect stored_print(tab, sample_key(1)) is none and stored_print(tab, sample_key(2)) is none
  expect tab.has_text(css(".toast:last-child"), "You threw print 1 away.")
  tab.click(css(".toast:last-child button", text: "Undo"))
  wait(100ms)
  expect stored_print(tab, sample_key(1)) == sample(1) and stored_print(tab, sample_key(2)) is none
  tab.click("Undo")
  wait(100ms)
  for number in 1..=3 {
    expect stored_print(tab, sample_key(number)) == sample(number)
      and shows(tab, thumbnail(number), sample(number))
  }
}

test "two tabs share a wall, and a print that one throws away closes in the other" {
  set_time_limit(120s)
  (first, second) = (open_toy(), open_toy())
  first.click("Press a print")
  second.click("Press a print")
  wait(200ms)
  expect numbers(first).size == 2 and numbers(first) == numbers(second)
  open_dialog(first, "Print 1")
  open_dialog(second, "Print 1")
  second.click("Throw away")
  wait(200ms)
  expect numbers(first) == ["2"] and not first.is_visible(role(:dialog))
  second.click("Undo")
  wait(200ms)
  expect numbers(first) == ["2", "1"] and not first.is_visible(role(:dialog))
}

test "two tabs that press, throw away and undo at once change no other print" {
  set_time_limit(120s)
  first = open_wall()
  second = open_toy()
  open_dialog(first, "Print 2")
  open_dialog(second, "Print 2")
  first.click("Throw away")
  second.press("escape")
  second.click("Press a print")
  first.click("Press a print")
  first.click("Undo")
  wait(200ms)
  for tab in [first, second] {
    expect tab.count(css(".pinned")) == 5
    for number in 1..=3 {
      expect stored_print(tab, sample_key(number)) == sample(number)
        and shows(tab, thumbnail(number), sample(number))
    }
  }
}

test "Undo lasts ten seconds, and a number that's thrown away isn't reused until a reload" {
  set_time_limit(120s)
  tab = open_toy()
  for _ in 0..2 { tab.press("p") }
  wait(3s)
  throw_out(tab, 2)
  wait(9500ms)
  expect tab.is_visible("Undo")
  wait(1s)
  expect not tab.is_visible("Undo")
  tab.press("p")
  expect numbers(tab) == ["3", "1"]

  throw_out(tab, 3)
  wait(500ms)
  tab.reload()
  expect not tab.is_visible("Undo")
  tab.click("Press a print")
  expect numbers(tab) == ["2", "1"]
}
