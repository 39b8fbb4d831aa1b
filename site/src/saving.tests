// Prints, while the browser's storage fills up and empties.
import json
import random
import test_tabs { BrowserTab, css, in_row, wait }
import ./chance { Chance }
import ./playing { ChosenChance, numbers, open_toy }
import ./print { Print }

with test_tabs, Chance = ChosenChance {}

// A hidden tab has no frames, so it's quick to wait in, and its skin keeps the same ridges.
fn wait_unseen(tab: BrowserTab, time: Duration) {
  tab.hide()
  wait(time)
  tab.show()
}

fn throw_out(tab: BrowserTab, number: Int) {
  tab.press_in("Print {number}", "enter")
  tab.press_in("Throw away", "enter")
}

// The numbers that the lines by the wall give.
fn named(tab: BrowserTab) -> List<Int> {
  words = tab.texts(css(".trouble")).join(" ").replace(",", " ")
  words.words().list().filter_map(word => word.to_int())
}

fn stored_number(tab: BrowserTab, key: Int) -> Int? {
  json.decode<Print>((try tab.stored_file("prints/{key}")).text()).number
}

type Deed = press | throw_oldest | throw_newest | undo | fill | make_room | pause

// What a player would expect of the wall.
data Wall {
  pressed: Int = 0,
  hanging: List<Int> = [],
  // Those that Undo is on offer for, with the latest last.
  thrown: List<Int> = [],
  is_full: Bool = false,
}

fn Wall.play(edit self, tab: BrowserTab, deed: Deed) {
  match deed {
    :press => {
      tab.press_in("Press a print", "enter")
      @pressed += 1
      @hanging.push(@pressed)
    }
    :throw_oldest | :throw_newest => {
      number = (if deed == :throw_oldest { @hanging.min() } else { @hanging.max() }) else return
      throw_out(tab, number)
      @hanging.retain(other => other != number)
      @thrown.push(number)
    }
    :undo => {
      number = @thrown.pop() else return
      tab.press_in(in_row("You threw print {number} away.", "Undo"), "enter")
      @hanging.push(number)
    }
    :fill => {
      tab.set_storage_full(true)
      @is_full = true
    }
    :make_room => {
      tab.set_storage_full(false)
      @is_full = false
      @thrown.clear()
      wait_unseen(tab, 1m)
    }
    :pause => wait(200ms)
  }
}

// Each print on the wall is either stored or named, and nothing else is.
fn Wall.expect_no_surprise(self, tab: BrowserTab) {
  hanging = @hanging.sorted()
  stored = List.filled_by(@pressed, i => i + 1).filter_map(key => stored_number(tab, key))
  expect numbers(tab) == hanging.reversed().map(number => "{number}")
  expect (stored + named(tab)).sorted() == hanging
  if not @is_full { expect stored == hanging and tab.count(css(".trouble")) == 0 }
}

test "whatever is done as storage fills and empties, a reload loses only the prints that are named" {
  set_time_limit(240s)
  var rng = random.new(each(1..=8)), wall = Wall {}
  tab = open_toy()
  deeds = Deed.all.map(deed => deed) + [:press, :press, :fill, :pause]
  for _ in 0..30 {
    deed = deeds[rng.below(deeds.size)]
    wall.play(tab, deed)
    if deed == :pause or deed == :make_room { wall.expect_no_surprise(tab) }
  }

  wall.play(tab, :pause)
  wall.expect_no_surprise(tab)
  kept = wall.hanging.filter(number => not named(tab).has(number))
  tab.reload()
  expect numbers(tab) == kept.sorted().reversed().map(number => "{number}")
}
