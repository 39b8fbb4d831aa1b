// The wall's limit of 24 prints.
import test_tabs { css, wait }
import ./test_helpers/playing { open_toy }
import ./test_helpers/wall { notices, numbers, open_dialog, throw_out }

with test_tabs

test "a full wall refuses a new print, and loses none" {
  set_time_limit(120s)
  tab = open_toy()
  for _ in 0..25 { tab.click("Press a print") }
  expect numbers(tab) == List.filled_by(24, i => "{24 - i}")
  expect tab.is_visible("The wall is full. Throw a print away to make room.")
}

test "pressing again and again at a full wall warns once, and leaves the wall in reach" {
  set_time_limit(120s)
  tab = open_toy()
  for _ in 0..34 { tab.press("p") }
  expect tab.count(css(".toast"), showing: "The wall is full.") == 1
  open_dialog(tab, "Print 24")
  tab.click("Throw away")
  tab.click("Press a print")
  expect numbers(tab).size == 24 and numbers(tab)[0] == "25"
}

test "after Undo takes the wall to 25, the warning counts down to where a print fits" {
  set_time_limit(120s)
  tab = open_toy()
  for _ in 0..24 { tab.press("p") }
  throw_out(tab, 3, way: :enter)
  tab.press("p")
  tab.click("Undo")
  expect numbers(tab).size == 25
  tab.click("Press a print")
  expect notices(tab, kind: "warning") == ["The wall is full. Throw 2 prints away to make room."]
  throw_out(tab, 4, way: :enter)
  tab.click("Press a print")
  expect notices(tab, kind: "warning") == ["The wall is full. Throw a print away to make room."]
  throw_out(tab, 5, way: :enter)
  tab.click("Press a print")
  expect numbers(tab).size == 24 and numbers(tab)[0] == "26"
}

test "however far Undo overfills the wall, the warning asks for just as many as have to go" {
  set_time_limit(120s)
  extra = each(0, 1, 4)
  tab = open_toy()
  for _ in 0..24 { tab.press("p") }
  wait(2500ms)
  for number in 1..=extra { throw_out(tab, number, way: :enter) }
  for _ in 0..extra { tab.press("p") }
  for _ in 0..extra {
    tab.press_in(css(".toast:last-child button", text: "Undo"), "enter")
  }

  expect numbers(tab).size == 24 + extra

  // The wall refuses a print each time, until the last that it asked for has gone.
  for left in reverse 1..=extra + 1 {
    before = numbers(tab)
    tab.press("p")
    wanted = if left == 1 { "a print" } else { "{left} prints" }
    expect notices(tab, kind: "warning") == ["The wall is full. Throw {wanted} away to make room."]
    expect numbers(tab) == before
    throw_out(tab, left, way: :enter)
  }

  tab.press("p")
  expect numbers(tab).size == 24 and numbers(tab)[0] == "{25 + extra}"
}
