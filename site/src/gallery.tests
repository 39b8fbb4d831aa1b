import test_tabs { BrowserTab, css, role, wait }
import ./test_helpers/playing { hold, levels, open_toy }
import ./test_helpers/wall { notices, numbers, open_dialog, throw_out }

with test_tabs

// Whether each cell of a row is inked, in the picture that's open.
fn inked_along(tab: BrowserTab, y: Int, columns: [Int]) -> List<Bool> {
  scale = tab.bounding_box(css("dialog canvas")).width / 192.0
  columns.map(x => tab.color_at(css("dialog canvas"), F64(x) * scale, F64(y) * scale).g < 150)
}

test "a print has the ridges that were showing, even after drying and a reload" {
  set_time_limit(120s)
  tab = open_toy()
  hold(tab, "Pinch")
  wait(2s)
  tab.pointer_up()
  slice = levels(tab)
  tab.click("Press a print")
  tab.click("Dry")
  wait(1s)
  tab.reload()
  open_dialog(tab, "Print 1")

  // The slice starts at column 36, and flat skin is drawn at a level of 22.
  columns = List.filled_by(100, i => 46 + i)
  ridges = columns.filter(x => slice[x - 36] < 19.0)
  furrows = columns.filter(x => slice[x - 36] > 25.0)
  expect ridges.size > 15 and not inked_along(tab, 104, ridges).has(false)
  expect furrows.size > 15 and not inked_along(tab, 104, furrows).has(true)
}

test "prints are numbered, newest first, and one that's thrown away can be brought back" {
  set_time_limit(120s)
  tab = open_toy()
  expect tab.has_text(css(".gallery"), "Made a pattern")
  for _ in 0..3 { tab.click("Press a print") }
  expect numbers(tab) == ["3", "2", "1"] and not tab.has_text(css(".gallery"), "Made a pattern")
  open_dialog(tab, "Print 3")
  tab.click("Throw away")
  expect numbers(tab) == ["2", "1"] and not tab.is_visible(role(:dialog))
  tab.click("Press a print")
  tab.click("Undo")
  expect numbers(tab) == ["4", "3", "2", "1"]
  open_dialog(tab, "Print 2")
  tab.click("Throw away")
  wait(100ms)
  tab.reload()
  expect numbers(tab) == ["4", "3", "1"]
}

test "a full wall refuses a new print, and loses none" {
  set_time_limit(120s)
  tab = open_toy()
  for _ in 0..25 { tab.click("Press a print") }
  expect numbers(tab) == List.filled_by(24, i => "{24 - i}")
  expect tab.is_visible("The wall is full. Throw a print away to make room.")
}

test "a print downloads as a picture" {
  tab = open_toy()
  tab.click("Press a print")
  open_dialog(tab, "Print 1")
  tab.click("Download")
  wait(100ms)
  [file] = tab.downloads() else panic("there should be one download")
  expect file.name == "wrinkle-print-1.png" and file.body[1..4] == "PNG".bytes
  expect (file.body.be32(16), file.body.be32(20)) == (some(768), some(1024))
  tab.click("Close")
  expect not tab.is_visible(role(:dialog))
}

test "two tabs share a wall, and a print that one throws away closes in the other" {
  set_time_limit(120s)
  (first, second) = (open_toy(), open_toy())
  first.click("Press a print")
  second.click("Press a print")
  wait(200ms)
  expect numbers(first).size == 2 and numbers(first) == numbers(second)
  open_dialog(first, "Print 1")
  open_dialog(second, "Print 1")
  second.click("Throw away")
  wait(200ms)
  expect numbers(first) == ["2"] and not first.is_visible(role(:dialog))
  second.click("Undo")
  wait(200ms)
  expect numbers(first) == ["2", "1"] and not first.is_visible(role(:dialog))
}

test "a print that can't be saved stays on the wall, and the page says so" {
  tab = open_toy()
  tab.set_storage_full(true)
  tab.click("Press a print")
  wait(500ms)
  expect numbers(tab) == ["1"] and tab.has_text(role(:alert), "save")
}

test "pressing again and again at a full wall warns once, and leaves the wall in reach" {
  set_time_limit(120s)
  tab = open_toy()
  for _ in 0..34 { tab.press("p") }
  expect tab.count(css(".toast"), showing: "The wall is full.") == 1
  open_dialog(tab, "Print 24")
  tab.click("Throw away")
  tab.click("Press a print")
  expect numbers(tab).size == 24 and numbers(tab)[0] == "25"
}

test "after Undo takes the wall to 25, the warning counts down to where a print fits" {
  set_time_limit(120s)
  tab = open_toy()
  for _ in 0..24 { tab.press("p") }
  throw_out(tab, 3, way: :enter)
  tab.press("p")
  tab.click("Undo")
  expect numbers(tab).size == 25
  tab.click("Press a print")
  expect notices(tab, kind: "warning") == ["The wall is full. Throw 2 prints away to make room."]
  throw_out(tab, 4, way: :enter)
  tab.click("Press a print")
  expect notices(tab, kind: "warning") == ["The wall is full. Throw a print away to make room."]
  throw_out(tab, 5, way: :enter)
  tab.click("Press a print")
  expect numbers(tab).size == 24 and numbers(tab)[0] == "26"
}

test "however far Undo overfills the wall, the warning asks for just as many as have to go" {
  set_time_limit(120s)
  extra = each(0, 1, 4)
  tab = open_toy()
  for _ in 0..24 { tab.press("p") }
  wait(2500ms)
  for number in 1..=extra { throw_out(tab, number, way: :enter) }
  for _ in 0..extra { tab.press("p") }
  for _ in 0..extra {
    tab.press_in(css(".toast:last-child button", text: "Undo"), "enter")
  }

  expect numbers(tab).size == 24 + extra

  // The wall refuses a print each time, until the last that it asked for has gone.
  for left in reverse 1..=extra + 1 {
    before = numbers(tab)
    tab.press("p")
    wanted = if left == 1 { "a print" } else { "{left} prints" }
    expect notices(tab, kind: "warning") == ["The wall is full. Throw {wanted} away to make room."]
    expect numbers(tab) == before
    throw_out(tab, left, way: :enter)
  }

  tab.press("p")
  expect numbers(tab).size == 24 and numbers(tab)[0] == "{25 + extra}"
}
