// Prints, while the browser's storage fills up and empties.
import random
import test_tabs { BrowserTab, css, role, wait }
import ./chance { Chance }
import ./test_helpers/playing { ChosenChance, open_toy }
import ./test_helpers/wall {
  notices, numbers, put_back, stored_heights, stored_print, throw_out, troubles,
}

with test_tabs, Chance = ChosenChance {}

// A hidden tab has no frames, so it's quick to wait in.
fn wait_unseen(tab: BrowserTab, time: Duration) {
  tab.hide()
  wait(time)
  tab.show()
}

// The numbers that the lines by the wall give.
fn named(tab: BrowserTab) -> List<Int> {
  words = troubles(tab).join(" ").replace(",", " ")
  words.words().list().filter_map(word => word.to_int())
}

// No time passes, so the new print has the heights of the old one.
fn press_copy_of(tab: BrowserTab, number: Int) {
  put_back(tab, number, way: :enter)
  tab.press("p")
}

// Prints 1 to 6 are saved, and 7, which is a copy of 6, isn't. Its warning has been dismissed.
fn open_full_toy() -> BrowserTab {
  tab = open_toy()
  for _ in 0..6 {
    wait(300ms)
    tab.press("p")
  }

  wait_unseen(tab, 3s)
  tab.set_storage_full(true)
  press_copy_of(tab, 6)
  wait_unseen(tab, 100ms)
  tab.press_in("OK", "enter")
  tab
}

test "a print that can't be saved stays on the wall, and the page says so" {
  tab = open_toy()
  tab.set_storage_full(true)
  tab.click("Press a print")
  wait(500ms)
  expect numbers(tab) == ["1"] and tab.has_text(role(:alert), "save")
}

test "a print that couldn't be saved is named until there's room, and is then saved whole" {
  set_time_limit(120s)
  tab = open_full_toy()
  expect troubles(tab)
    == ["Print 7 couldn't be saved. Throw some away to make room, or download it."]
  expect tab.count(css(".trouble button")) == 0
  (fifth, sixth) = (stored_heights(tab, 5), stored_heights(tab, 6))
  for number in 1..=4 { throw_out(tab, number, way: :enter) }
  tab.set_storage_full(false)
  wait_unseen(tab, 1m)
  expect troubles(tab).is_empty()
  press_copy_of(tab, 5)
  wait(5s)
  tab.reload()
  expect numbers(tab) == ["8", "7", "6", "5"] and tab.browser_messages().is_empty()
  expect [5, 6, 7, 8].map(number => stored_heights(tab, number)) == [fifth, sixth, sixth, fifth]
  expect fifth != sixth
}

test "prints that can't be saved stay named, can be downloaded, and go without harming the rest" {
  set_time_limit(120s)
  tab = open_full_toy()
  kept = List.filled_by(6, i => stored_heights(tab, i + 1))
  tab.press("p")
  wait_unseen(tab, 100ms)
  tab.press_in("OK", "enter")

  // The tries that fail meanwhile bring up no notice, and don't disturb the line.
  line = "Prints 7 and 8 couldn't be saved. Throw some away to make room, or download them."
  always(
    () => troubles(tab) == [line]
      and tab.count(css(".trouble button, .toast[data-kind=error]")) == 0,
    () => { wait_unseen(tab, 1m) },
  )

  tab.click("Print 8")
  wait(100ms)
  tab.click("Download")
  wait(100ms)
  expect tab.downloads().map(file => file.name) == ["wrinkle-print-8.png"]
  tab.press("escape")
  for number in [7, 8] { throw_out(tab, number, way: :enter) }
  expect troubles(tab).is_empty()
  wait(5s)
  tab.reload()
  expect numbers(tab) == ["6", "5", "4", "3", "2", "1"] and troubles(tab).is_empty()
  expect List.filled_by(6, i => stored_heights(tab, i + 1)) == kept
    and tab.browser_messages().is_empty()
}

test "prints that can't be saved take their places on the wall, and the browser asks before they go" {
  set_time_limit(120s)
  tab = open_full_toy()
  for _ in 0..18 { tab.press("p") }
  wait_unseen(tab, 1s)
  expect numbers(tab).size == 24 and named(tab) == List.filled_by(18, i => 7 + i)
  expect tab.has_text(css(".trouble"), "Prints 7, 8, 9,") and tab.is_visible(role(:alert))
  tab.reload()
  expect tab.browser_messages() == ["Leave site?"]
}

test "an unsaved print that's thrown away isn't named, until Undo brings it back to fail again" {
  set_time_limit(120s)
  tab = open_toy()
  tab.set_storage_full(true)
  for _ in 0..3 { tab.press("p") }
  wait(100ms)
  advice = "couldn't be saved. Throw some away to make room, or download them."
  expect troubles(tab) == ["Prints 1, 2 and 3 {advice}"]
  throw_out(tab, 2)
  expect troubles(tab) == ["Prints 1 and 3 {advice}"]
  tab.press_in("Undo", "enter")
  wait(6s)
  expect troubles(tab) == ["Prints 1, 2 and 3 {advice}"]
  put_back(tab, 2)
  expect notices(tab)
    == ["Print 2 is back on the finger.", "Your changes couldn't be saved on this device."]
}

test "each of two tabs names its own unsaved print, and both get both once there's room" {
  set_time_limit(120s)
  (first, second) = (open_toy(), open_toy())
  first.press("p")
  wait(200ms)
  for tab in [first, second] { tab.set_storage_full(true) }
  for tab in [first, second] { tab.press("p") }
  wait(200ms)
  for tab in [first, second] {
    expect numbers(tab) == ["2", "1"] and named(tab) == [2]
    tab.set_storage_full(false)
  }

  throw_out(second, 1, way: :enter)
  for tab in [first, second] { tab.hide() }
  wait(1m)
  for tab in [first, second] {
    tab.show()
    expect numbers(tab) == ["2", "2"] and troubles(tab).is_empty()
  }
}

type Deed = press | throw_oldest | throw_newest | undo | fill | make_room | pause

// What a player would expect of the wall.
data Wall {
  pressed: Int = 0,
  hanging: List<Int> = [],
  // Those that Undo is on offer for, with the latest last.
  thrown: List<Int> = [],
  is_full: Bool = false,
}

fn Wall.play(edit self, tab: BrowserTab, deed: Deed) {
  match deed {
    :press => {
      tab.press_in("Press a print", "enter")
      @pressed += 1
      @hanging.push(@pressed)
    }
    :throw_oldest | :throw_newest => {
      number = (if deed == :throw_oldest { @hanging.min() } else { @hanging.max() }) else return
      throw_out(tab, number, way: :enter)
      @hanging.retain(other => other != number)
      @thrown.push(number)
    }
    :undo => {
      number = @thrown.pop() else return
      tab.press_in(css(".toast:nth-child(1 of [data-kind=info]) button", text: "Undo"), "enter")
      @hanging.push(number)
    }
    :fill => {
      tab.set_storage_full(true)
      @is_full = true
    }
    :make_room => {
      tab.set_storage_full(false)
      @is_full = false
      @thrown.clear()
      wait_unseen(tab, 1m)
    }
    :pause => wait(200ms)
  }
}

// Each print on the wall is either stored or named, and nothing else is.
fn Wall.expect_no_surprise(self, tab: BrowserTab) {
  hanging = @hanging.sorted()
  stored =
    List.filled_by(@pressed, i => i + 1).filter_map(key => stored_print(tab, "{key}")?.number)
  expect numbers(tab) == hanging.reversed().map(number => "{number}")
  expect (stored + named(tab)).sorted() == hanging
  if not @is_full { expect stored == hanging and troubles(tab).is_empty() }
}

test "whatever is done as storage fills and empties, a reload loses only the prints that are named" {
  set_time_limit(240s)
  var rng = random.new(each(1..=8)), wall = Wall {}
  tab = open_toy()
  deeds = Deed.all.map(deed => deed) + [:press, :press, :fill, :pause]
  for _ in 0..30 {
    deed = deeds[rng.below(deeds.size)]
    wall.play(tab, deed)
    if deed == :pause or deed == :make_room { wall.expect_no_surprise(tab) }
  }

  wall.play(tab, :pause)
  wall.expect_no_surprise(tab)
  kept = wall.hanging.filter(number => not named(tab).has(number))
  tab.reload()
  expect numbers(tab) == kept.sorted().reversed().map(number => "{number}")
}
