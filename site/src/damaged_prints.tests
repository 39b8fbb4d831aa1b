// What's in storage, but can't be read as a print.
import json
import test_tabs { css, wait }
import ./chance { Chance }
import ./grid { cell_count }
import ./print { Print }
import ./test_helpers/playing { ChosenChance, open_toy }
import ./test_helpers/samples { open_wall, sample, sample_key }
import ./test_helpers/wall { numbers, stored_print, stored_text, throw_out, troubles }

with test_tabs

test "a damaged print is left off the wall, and the rest still work" {
  tab = open_toy()
  tab.store_file("prints/damaged", `{"number":1,"heights":[1,2,3]}`.bytes)
  tab.reload()
  tab.click("Press a print")
  expect numbers(tab) == ["1"]
}

// Each of these is flat but for one cell, which keeps a wall of them quick to test.
fn speck(number: Int) -> Print {
  Print {
    number,
    heights: List.filled_by(cell_count, cell => if cell == number { 1000 } else { 0 }),
  }
}

test "prints that can't be read are counted, take no place, and stay until they're forgotten"
    with Chance = ChosenChance {} {
  set_time_limit(240s)
  tab = open_toy()
  for number in 1..=23 {
    tab.store_file("prints/old-{number}", json.encode(speck(number)).bytes)
  }

  tab.store_file("prints/short", `{"number":24,"heights":[1,2,3]}`.bytes)
  tab.store_file("prints/other", "a shopping list".bytes)
  tab.reload()
  expect numbers(tab).size == 23 and troubles(tab) == ["2 saved prints can't be read."]
  tab.click("Press a print")
  wait(100ms)
  tab.reload()
  expect numbers(tab).size == 24 and troubles(tab) == ["2 saved prints can't be read."]
  newest = stored_text(tab, "1")

  tab.click("Forget them")
  expect troubles(tab).is_empty() and not tab.is_visible("Undo")
  wait(100ms)
  tab.reload()
  expect numbers(tab).size == 24 and troubles(tab).is_empty()
  for number in 1..=23 {
    expect stored_text(tab, "old-{number}") == json.encode(speck(number))
  }

  expect newest is not none and stored_text(tab, "1") == newest
}

// Each way in which what's saved can fail to be a print.
type Damage =
  | empty
  | not_text
  | cut_short
  | not_a_record
  | no_number
  | too_few
  | too_many
  | too_tall

fn Damage.bytes(self) -> List<u8> {
  whole = json.encode(speck(7))
  match self {
    :empty => []
    :not_text => [0xff, 0xfe, 0, 0x80]
    :cut_short => copy whole.bytes[..whole.size - 1]
    :not_a_record => copy "null".bytes
    :no_number => whole.replace("number", "name").into_bytes()
    :too_few => whole.replace("[0,", "[").into_bytes()
    :too_many => whole.replace("[0,", "[0,0,").into_bytes()
    :too_tall => whole.replace("1000", "1001").into_bytes()
  }
}

test "whatever is saved is on the wall or counted, and forgetting removes only what's counted" {
  set_time_limit(240s)
  tab = open_wall()
  expect troubles(tab).is_empty()
  for i, damage in Damage.all {
    tab.store_file("prints/{damage.name}", damage.bytes())
    wait(100ms)
    counted = if i == 0 { "1 saved print" } else { "{i + 1} saved prints" }
    expect troubles(tab) == ["{counted} can't be read."] and numbers(tab) == ["3", "2", "1"]
    expect tab.texts(css(".trouble button")) == [if i == 0 { "Forget it" } else { "Forget them" }]
  }

  // Nothing else that a player does to the wall touches them.
  tab.click("Press a print")
  throw_out(tab, 4)
  wait(100ms)
  tab.click("Undo")
  wait(100ms)
  tab.reload()
  for damage in Damage.all {
    expect tab.stored_file("prints/{damage.name}")?.body == damage.bytes()
  }

  tab.click("Forget them")
  wait(100ms)
  expect troubles(tab).is_empty() and numbers(tab) == ["4", "3", "2", "1"]
  for damage in Damage.all { expect stored_text(tab, damage.name) is none }
  for number in 1..=3 {
    expect stored_print(tab, sample_key(number)) == sample(number)
  }
}

test "forgetting spares a print that has been mended, or that another tab is pressing or bringing back" {
  set_time_limit(120s)
  first = open_wall()
  first.store_file("prints/b", Damage.cut_short.bytes())
  first.store_file("prints/d", Damage.empty.bytes())
  second = open_toy()
  wait(100ms)
  for tab in [first, second] {
    expect troubles(tab) == ["2 saved prints can't be read."] and numbers(tab) == ["3", "2"]
  }

  second.store_file("prints/b", json.encode(sample(1)).bytes)
  throw_out(second, 2)
  wait(100ms)
  second.click("Press a print")
  first.click("Forget it")
  second.click("Undo")
  wait(200ms)
  for tab in [first, second] {
    expect troubles(tab).is_empty() and numbers(tab) == ["4", "3", "2", "1"]
    for number in 1..=3 {
      expect stored_print(tab, sample_key(number)) == sample(number)
    }
  }
}
