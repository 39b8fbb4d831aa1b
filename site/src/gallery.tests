// What a print shows, on the wall, in its close look and in its download.
import test_tabs { BrowserTab, css, role, wait }
import ./ink { inked }
import ./test_helpers/playing { hold, levels, open_toy, wait_until_soaked }
import ./test_helpers/png { read_png }
import ./test_helpers/samples { open_wall, sample, shows, thumbnail }
import ./test_helpers/wall { open_dialog, throw_out }

with test_tabs

// Whether each cell of a row is inked, in the picture that's open.
fn inked_along(tab: BrowserTab, y: Int, columns: [Int]) -> List<Bool> {
  scale = tab.bounding_box(css("dialog canvas")).width / 192.0
  columns.map(x => tab.color_at(css("dialog canvas"), F64(x) * scale, F64(y) * scale).g < 150)
}

test "a print has the ridges that were showing, even after drying and a reload" {
  set_time_limit(120s)
  tab = open_toy()
  hold(tab, "Pinch")
  wait(2s)
  tab.pointer_up()
  slice = levels(tab)
  tab.click("Press a print")
  tab.click("Dry")
  wait(1s)
  tab.reload()
  open_dialog(tab, "Print 1")

  // The slice starts at column 36, and flat skin is drawn at a level of 22.
  columns = List.filled_by(100, i => 46 + i)
  ridges = columns.filter(x => slice[x - 36] < 19.0)
  furrows = columns.filter(x => slice[x - 36] > 25.0)
  expect ridges.size > 15 and not inked_along(tab, 104, ridges).has(false)
  expect furrows.size > 15 and not inked_along(tab, 104, furrows).has(true)
}

test "a print downloads as a picture" {
  tab = open_toy()
  tab.click("Press a print")
  open_dialog(tab, "Print 1")
  tab.click("Download")
  wait(100ms)
  [file] = tab.downloads() else panic("there should be one download")
  expect file.name == "wrinkle-print-1.png" and file.body[1..4] == "PNG".bytes
  expect (file.body.be32(16), file.body.be32(20)) == (some(768), some(1024))
  tab.click("Close")
  expect not tab.is_visible(role(:dialog))
}

test "each thumbnail has its own print's ridges, as others come and go" {
  set_time_limit(120s)
  tab = open_wall()
  for number in 1..=3 { expect shows(tab, thumbnail(number), sample(number)) }
  expect not shows(tab, thumbnail(1), sample(2))
  throw_out(tab, 2)
  wait(100ms)
  tab.click("Press a print")
  wait(100ms)
  for number in [1, 3] { expect shows(tab, thumbnail(number), sample(number)) }
}

test "a close look and its download have the ridges of the print that was clicked" {
  set_time_limit(240s)
  tab = open_wall()
  for number in [2, 3, 1] {
    open_dialog(tab, "Print {number}")
    expect shows(tab, css("dialog canvas"), sample(number))
    tab.click("Download")
    wait(100ms)
    file = tab.downloads().last() else panic("nothing was downloaded")
    picture = read_png(file.body)
    expect file.name == "wrinkle-print-{number}.png"
    expect (picture.width, picture.height) == (4 * width, 4 * height)
    expect picture.pixels == inked(sample(number), 4)
    tab.click("Close")
  }
}

table Ink | r: Int | g: Int | b: Int {
  blue    | 26     | 56     | 158
  red     | 194    | 26     | 77
  green   | 0      | 107    | 97
  purple  | 107    | 41     | 153
}

// Goes by the darkest of some spots across the thumbnail. A little of the paper shows through it.
fn ink_of(tab: BrowserTab, number: Int) -> Ink? {
  box = tab.bounding_box(thumbnail(number))
  spots = List.filled_by(30, i => {
    tab.color_at(thumbnail(number), box.width * F64(35 + i) / 100.0, box.height * 0.4)
  })

  spot = try spots.min_by(spot => spot.r + spot.g + spot.b)
  Ink.all.first_where(ink => {
    [spot.r - ink.r, spot.g - ink.g, spot.b - ink.b].all(paler => 0 <= paler <= 30)
  })
}

test "prints are inked blue, red, green and purple in turn" {
  set_time_limit(120s)
  tab = open_toy()
  wait_until_soaked()
  for _ in 0..5 { tab.press("p") }
  wait(500ms)
  for i, ink in [Ink.blue, :red, :green, :purple, :blue] { expect ink_of(tab, i + 1) == ink }
}
