// These start with three different prints on the wall, and tell them apart by their ridges.
import json
import test_tabs { BrowserTab, css, wait }
import ./grid { cell_count, height, index_of, width }
import ./ink { inked }
import ./skin { Height }
import ./test_helpers/measures { on_soaked_pad }
import ./test_helpers/playing { ChosenChance, open_toy }
import ./test_helpers/png { read_png }
import ./test_helpers/wall {
  numbers, open_dialog, stored_heights, stored_print, stored_text, throw_out, troubles,
}

with test_tabs

// Each number has blocks of its own size. Their heights are uneven, so that rounding would show.
fn sample(number: Int) -> Print {
  heights: List<Height> = List.filled_by(cell_count, cell => {
    is_ridge = cell % width / (5 + 2 * number) % 2 == cell / width / (16 - 3 * number) % 2
    depth = i16(500 + cell * number % 501)
    if is_ridge { depth } else { -depth }
  })

  Print { number, heights }
}

// The keys are in another order than the numbers.
fn sample_key(number: Int) -> Str { ["b", "c", "a"][number - 1] }

fn open_wall() -> BrowserTab {
  tab = open_toy()
  for number in 1..=3 {
    tab.store_file("prints/{sample_key(number)}", json.encode(sample(number)).bytes)
  }

  tab.reload()
  wait(100ms)
  tab
}

// Whether a canvas has ink on the print's ridges and none in its furrows, at cells all over the
// pad.
fn shows(tab: BrowserTab, canvas: Str, print: Print) -> Bool {
  box = tab.bounding_box(canvas)
  (across, down) = (box.width / F64(width), box.height / F64(height))
  List.filled_by(30, i => (46 + i * 37 % 100, 50 + 4 * i)).all(((x, y)) => {
    color = tab.color_at(canvas, (F64(x) + 0.1) * across, (F64(y) + 0.1) * down)
    (color.g < 150) == (print.heights[index_of(x, y)] > 0) and color.a == 255
  })
}

fn thumbnail(number: Int) -> Text { css("[aria-label='Print {number}'] canvas") }

test "each thumbnail has its own print's ridges, as others come and go" {
  set_time_limit(120s)
  tab = open_wall()
  for number in 1..=3 { expect shows(tab, thumbnail(number), sample(number)) }
  expect not shows(tab, thumbnail(1), sample(2))
  throw_out(tab, 2)
  wait(100ms)
  tab.click("Press a print")
  wait(100ms)
  for number in [1, 3] { expect shows(tab, thumbnail(number), sample(number)) }
}

test "a close look and its download have the ridges of the print that was clicked" {
  set_time_limit(240s)
  tab = open_wall()
  for number in [2, 3, 1] {
    open_dialog(tab, "Print {number}")
    expect shows(tab, css("dialog canvas"), sample(number))
    tab.click("Download")
    wait(100ms)
    file = tab.downloads().last() else panic("nothing was downloaded")
    picture = read_png(file.body)
    expect file.name == "wrinkle-print-{number}.png"
    expect (picture.width, picture.height) == (4 * width, 4 * height)
    expect picture.pixels == inked(sample(number), 4)
    tab.click("Close")
  }
}

test "Undo brings back every height of the print that it's for, while the skin moves on" {
  set_time_limit(120s)
  tab = open_wall()
  for number in [1, 2] { throw_out(tab, number, way: :enter) }
  wait(1s)
  expect stored_print(tab, sample_key(1)) is none and stored_print(tab, sample_key(2)) is none
  expect tab.has_text(css(".toast:last-child"), "You threw print 1 away.")
  tab.click(css(".toast:last-child button", text: "Undo"))
  wait(100ms)
  expect stored_print(tab, sample_key(1)) == sample(1) and stored_print(tab, sample_key(2)) is none
  tab.click("Undo")
  wait(100ms)
  for number in 1..=3 {
    expect stored_print(tab, sample_key(number)) == sample(number)
      and shows(tab, thumbnail(number), sample(number))
  }
}

test "two tabs that press, throw away and undo at once change no other print" {
  set_time_limit(120s)
  first = open_wall()
  second = open_toy()
  open_dialog(first, "Print 2")
  open_dialog(second, "Print 2")
  first.click("Throw away")
  second.press("escape")
  second.click("Press a print")
  first.click("Press a print")
  first.click("Undo")
  wait(200ms)
  for tab in [first, second] {
    expect tab.count(css(".pinned")) == 5
    for number in 1..=3 {
      expect stored_print(tab, sample_key(number)) == sample(number)
        and shows(tab, thumbnail(number), sample(number))
    }
  }
}

// No time passes, so the new print has the very heights that went back on.
fn put_back_and_print(tab: BrowserTab, pinned: Str, key: Int) -> List<Height> {
  open_dialog(tab, pinned)
  tab.click("Put it back on")
  tab.press("p")
  wait(100ms)
  stored_heights(tab, key)
}

test "each print puts back its own heights, even if another has the same number"
    with Chance = ChosenChance {} {
  set_time_limit(120s)
  tab = open_wall()
  twin = Print { ..sample(4), number: 2 }
  tab.store_file("prints/d", json.encode(twin).bytes)
  wait(100ms)
  expect numbers(tab) == ["3", "2", "2", "1"]
  for i, print in [sample(1), sample(2), twin, sample(3)] {
    pinned = css(".wall li:nth-last-child({i + 1}) button")
    expect put_back_and_print(tab, pinned, i + 1) == on_soaked_pad(print.heights)
  }

  for number in 1..=3 {
    expect stored_print(tab, sample_key(number)) == sample(number)
    expect stored_text(tab, sample_key(number)) == json.encode(sample(number))
  }
}

test "two tabs put back their own prints, and one that's then thrown away stays on the finger"
    with Chance = ChosenChance {} {
  set_time_limit(120s)
  first = open_wall()
  second = open_toy()
  open_dialog(first, "Print 1")
  open_dialog(second, "Print 2")
  for tab in [first, second] { tab.click("Put it back on") }
  for button in ["Print 1", "Throw away"] { second.click(button) }
  for tab in [first, second] { tab.press("p") }
  wait(200ms)
  for number in [1, 2] {
    expect stored_heights(first, number) == on_soaked_pad(sample(number).heights)
  }

  expect stored_print(first, sample_key(1)) is none
    and stored_print(first, sample_key(2)) == sample(2)
}

// Each of these is flat but for one cell, which keeps a wall of them quick to test.
fn speck(number: Int) -> Print {
  Print {
    number,
    heights: List.filled_by(cell_count, cell => if cell == number { 1000 } else { 0 }),
  }
}

test "prints that can't be read are counted, take no place, and stay until they're forgotten"
    with Chance = ChosenChance {} {
  set_time_limit(240s)
  tab = open_toy()
  for number in 1..=23 {
    tab.store_file("prints/old-{number}", json.encode(speck(number)).bytes)
  }

  tab.store_file("prints/short", `{"number":24,"heights":[1,2,3]}`.bytes)
  tab.store_file("prints/other", "a shopping list".bytes)
  tab.reload()
  expect numbers(tab).size == 23 and troubles(tab) == ["2 saved prints can't be read."]
  tab.click("Press a print")
  wait(100ms)
  tab.reload()
  expect numbers(tab).size == 24 and troubles(tab) == ["2 saved prints can't be read."]
  newest = stored_text(tab, "1")

  tab.click("Forget them")
  expect troubles(tab).is_empty() and not tab.is_visible("Undo")
  wait(100ms)
  tab.reload()
  expect numbers(tab).size == 24 and troubles(tab).is_empty()
  for number in 1..=23 {
    expect stored_text(tab, "old-{number}") == json.encode(speck(number))
  }

  expect newest is not none and stored_text(tab, "1") == newest
}

// Each way in which what's saved can fail to be a print.
type Damage =
  | empty
  | not_text
  | cut_short
  | not_a_record
  | no_number
  | too_few
  | too_many
  | too_tall

fn Damage.bytes(self) -> List<u8> {
  whole = json.encode(speck(7))
  match self {
    :empty => []
    :not_text => [0xff, 0xfe, 0, 0x80]
    :cut_short => copy whole.bytes[..whole.size - 1]
    :not_a_record => copy "null".bytes
    :no_number => whole.replace("number", "name").into_bytes()
    :too_few => whole.replace("[0,", "[").into_bytes()
    :too_many => whole.replace("[0,", "[0,0,").into_bytes()
    :too_tall => whole.replace("1000", "1001").into_bytes()
  }
}

test "whatever is saved is on the wall or counted, and forgetting removes only what's counted" {
  set_time_limit(240s)
  tab = open_wall()
  expect troubles(tab).is_empty()
  for i, damage in Damage.all {
    tab.store_file("prints/{damage.name}", damage.bytes())
    wait(100ms)
    counted = if i == 0 { "1 saved print" } else { "{i + 1} saved prints" }
    expect troubles(tab) == ["{counted} can't be read."] and numbers(tab) == ["3", "2", "1"]
    expect tab.texts(css(".trouble button")) == [if i == 0 { "Forget it" } else { "Forget them" }]
  }

  // Nothing else that a player does to the wall touches them.
  tab.click("Press a print")
  throw_out(tab, 4)
  wait(100ms)
  tab.click("Undo")
  wait(100ms)
  tab.reload()
  for damage in Damage.all {
    expect tab.stored_file("prints/{damage.name}")?.body == damage.bytes()
  }

  tab.click("Forget them")
  wait(100ms)
  expect troubles(tab).is_empty() and numbers(tab) == ["4", "3", "2", "1"]
  for damage in Damage.all { expect stored_text(tab, damage.name) is none }
  for number in 1..=3 {
    expect stored_print(tab, sample_key(number)) == sample(number)
  }
}

test "forgetting spares a print that has been mended, or that another tab is pressing or bringing back" {
  set_time_limit(120s)
  first = open_wall()
  first.store_file("prints/b", Damage.cut_short.bytes())
  first.store_file("prints/d", Damage.empty.bytes())
  second = open_toy()
  wait(100ms)
  for tab in [first, second] {
    expect troubles(tab) == ["2 saved prints can't be read."] and numbers(tab) == ["3", "2"]
  }

  second.store_file("prints/b", json.encode(sample(1)).bytes)
  throw_out(second, 2)
  wait(100ms)
  second.click("Press a print")
  first.click("Forget it")
  second.click("Undo")
  wait(200ms)
  for tab in [first, second] {
    expect troubles(tab).is_empty() and numbers(tab) == ["4", "3", "2", "1"]
    for number in 1..=3 {
      expect stored_print(tab, sample_key(number)) == sample(number)
    }
  }
}
