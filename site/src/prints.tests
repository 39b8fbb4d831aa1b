// These start with three different prints on the wall, and tell them apart by their ridges.
import test_tabs { css, wait }
import ./grid { height, width }
import ./ink { inked }
import ./test_helpers/playing { open_toy }
import ./test_helpers/png { read_png }
import ./test_helpers/samples { open_wall, sample, sample_key, shows, thumbnail }
import ./test_helpers/wall { open_dialog, stored_print, throw_out }

with test_tabs

test "each thumbnail has its own print's ridges, as others come and go" {
  set_time_limit(120s)
  tab = open_wall()
  for number in 1..=3 { expect shows(tab, thumbnail(number), sample(number)) }
  expect not shows(tab, thumbnail(1), sample(2))
  throw_out(tab, 2)
  wait(100ms)
  tab.click("Press a print")
  wait(100ms)
  for number in [1, 3] { expect shows(tab, thumbnail(number), sample(number)) }
}

test "a close look and its download have the ridges of the print that was clicked" {
  set_time_limit(240s)
  tab = open_wall()
  for number in [2, 3, 1] {
    open_dialog(tab, "Print {number}")
    expect shows(tab, css("dialog canvas"), sample(number))
    tab.click("Download")
    wait(100ms)
    file = tab.downloads().last() else panic("nothing was downloaded")
    picture = read_png(file.body)
    expect file.name == "wrinkle-print-{number}.png"
    expect (picture.width, picture.height) == (4 * width, 4 * height)
    expect picture.pixels == inked(sample(number), 4)
    tab.click("Close")
  }
}

test "Undo brings back every height of the print that it's for, while the skin moves on" {
  set_time_limit(120s)
  tab = open_wall()
  for number in [1, 2] { throw_out(tab, number, way: :enter) }
  wait(1s)
  expect stored_print(tab, sample_key(1)) is none and stored_print(tab, sample_key(2)) is none
  expect tab.has_text(css(".toast:last-child"), "You threw print 1 away.")
  tab.click(css(".toast:last-child button", text: "Undo"))
  wait(100ms)
  expect stored_print(tab, sample_key(1)) == sample(1) and stored_print(tab, sample_key(2)) is none
  tab.click("Undo")
  wait(100ms)
  for number in 1..=3 {
    expect stored_print(tab, sample_key(number)) == sample(number)
      and shows(tab, thumbnail(number), sample(number))
  }
}

test "two tabs that press, throw away and undo at once change no other print" {
  set_time_limit(120s)
  first = open_wall()
  second = open_toy()
  open_dialog(first, "Print 2")
  open_dialog(second, "Print 2")
  first.click("Throw away")
  second.press("escape")
  second.click("Press a print")
  first.click("Press a print")
  first.click("Undo")
  wait(200ms)
  for tab in [first, second] {
    expect tab.count(css(".pinned")) == 5
    for number in 1..=3 {
      expect stored_print(tab, sample_key(number)) == sample(number)
        and shows(tab, thumbnail(number), sample(number))
    }
  }
}
