// Putting a print back on the finger, on the page. fingertip.tests tries it on a plain fingertip.
import json
import test_tabs { BrowserTab, css, role, wait }
import ./chance { Chance }
import ./print { Print }
import ./skin { Height }
import ./test_helpers/measures { are_alike, are_unlike, differences, on_soaked_pad, peak }
import ./test_helpers/playing {
  ChosenChance, click_skin, grips, hold, is_on, make_pattern, open_toy, pegs, pick, position,
  reading, wait_until_soaked, wetness,
}
import ./test_helpers/samples { open_wall, sample, sample_key }
import ./test_helpers/wall {
  notices, numbers, open_dialog, print_spiral, printed, put_back, stored_heights, stored_print,
  stored_text, throw_out,
}

with test_tabs, Chance = ChosenChance {}

// Print 1 is a spiral, which has since been spoiled.
fn open_spoiled_toy() -> (BrowserTab, List<Height>) {
  tab = open_toy()
  spiral = print_spiral(tab)
  make_pattern(tab, "Pinch")
  (tab, spiral)
}

test "a spoiled spiral is put back, spoiled again, put back and dried, and no print changes" {
  set_time_limit(240s)
  (tab, spiral) = open_spoiled_toy()
  put_back(tab, 1)
  expect not tab.is_visible(role(:dialog)) and tab.is_focused(css(".touch"))
  expect notices(tab) == ["Print 1 is back on the finger."]
  wait(2s)
  expect reading(tab)[0] == "Squeezed 10.0%"
    and numbers(tab) == ["1"]
    and stored_heights(tab, 1) == spiral
  lasting = printed(tab)
  expect are_alike(lasting, spiral) and lasting != spiral

  make_pattern(tab, "Pinch")
  spoiled = printed(tab)
  expect are_unlike(spoiled, spiral)
  put_back(tab, 1)
  tab.click("Dry")
  wait(6300ms)
  expect peak(printed(tab)) == 0
  for _ in 0..2 {
    expect [stored_heights(tab, 1), stored_heights(tab, 2), stored_heights(tab, 3)]
      == [spiral, lasting, spoiled]
    tab.reload()
  }

  // The page's own copy is as it was too.
  put_back(tab, 1)
  expect printed(tab) == spiral
}

test "prints that are put back in turn each bring their own pattern, and leave one notice" {
  set_time_limit(240s)
  (tab, spiral) = open_spoiled_toy()
  spoiled = printed(tab)
  expect are_unlike(spoiled, spiral)
  for (number, own, other) in [(1, spiral, spoiled), (2, spoiled, spiral)] {
    put_back(tab, number)
    wait(400ms)
    skin = printed(tab)
    expect are_alike(skin, own) and are_unlike(skin, other)
  }

  put_back(tab, 1)
  expect notices(tab) == ["Print 1 is back on the finger.", "You pressed print 4."]
  expect tab.is_focused(css(".touch"))
  wait(2100ms)
  expect notices(tab) == ["Print 1 is back on the finger."]
  skin = printed(tab)
  expect are_alike(skin, spiral) and are_unlike(skin, spoiled)
}

test "a print from before they had a thickness goes back on by keyboard, and Space then grips" {
  set_time_limit(240s)
  tab = open_toy()
  spiral = print_spiral(tab)
  tab.store_file("prints/1", "\{\"number\":1,\"heights\":{json.encode(spiral)}}".bytes)
  tab.reload()
  wait(5s)
  for _ in 0..30 {
    if not tab.is_focused("Print 1") { tab.press("tab") }
  }

  for key in ["enter", "tab", each("enter", "space")] { tab.press(key) }
  wait(2s)
  expect are_alike(printed(tab), spiral) and tab.value("Thickness") == "2" and grips(tab) == 0
  tab.key_down("space")
  expect grips(tab) == 1
}

test "putting a print back leaves the choices, the lamp and a peg as they were" {
  set_time_limit(240s)
  (tab, spiral) = open_spoiled_toy()
  choices = ["Cocoa", "Small", "Pinch", "Pegs"]
  pick(tab, choices)
  first_lamp = position(tab, ".lamp")
  tab.press_in(css(".lamp"), "right")
  lamp = position(tab, ".lamp")
  click_skin(tab, 96.0, 160.0)
  put_back(tab, 1)
  expect printed(tab) == spiral
  wait(2s)
  expect choices.all(choice => is_on(tab, choice)) and position(tab, ".lamp") == lamp
  expect lamp != first_lamp and pegs(tab) == ["Small Pinch 96 160"]
  expect reading(tab)[0] == "Squeezed 40.0%"
}

test "a print goes back on from a full wall, and leaves offers of Undo alone" {
  set_time_limit(240s)
  tab = open_toy()
  for _ in 0..24 { tab.press("p") }
  wait(2500ms)
  wall = numbers(tab)
  put_back(tab, 7)
  expect notices(tab) == ["Print 7 is back on the finger."] and numbers(tab) == wall
  throw_out(tab, 8)
  put_back(tab, 9)
  expect notices(tab) == ["Print 9 is back on the finger.", "You threw print 8 away."]
  tab.click("Undo")
  expect wall.size == 24 and numbers(tab) == wall

  // That's so however many offers there are, and F8 still finds the newest. A pile of them lies
  // over the last row of a full wall, so this opens those prints by keyboard.
  for number in 1..=4 {
    tab.press_in("Print {number}", "enter")
    tab.click("Throw away")
    put_back(tab, 10 + number)
  }

  offers = [4, 3, 2, 1].map(number => "You threw print {number} away.")
  expect notices(tab) == ["Print 14 is back on the finger."] + offers
  for key in ["f8", "enter"] { tab.press(key) }
  expect numbers(tab) == wall[..21]
}

test "a print of thick skin lasts on tomorrow's fingertip, even one that's dry or drying" {
  set_time_limit(240s)
  tab = open_toy()
  tab.type("Thickness", "7")
  wait(4s)
  maze = printed(tab)
  tab.reload()
  tab.click("Dry")
  wait(each(200ms, 2s))
  put_back(tab, 1)
  wait(2s)
  expect wetness(tab) == "100% soaked" and not is_on(tab, "Dry") and tab.value("Thickness") == "7"
  expect are_alike(printed(tab), maze)
}

test "a tap puts a print back, and touches nothing that was under the button" {
  set_time_limit(120s)
  tab = open_toy()
  tab.resize(1366, 650)
  wait(1s)
  maze = printed(tab)
  pick(tab, ["Pegs", "Pinch"])
  for button in ["Print 1", "Put it back on"] { tab.tap(button) }
  expect tab.is_focused(css(".touch")) and grips(tab) == 0 and pegs(tab).is_empty()
  expect printed(tab) == maze
}

test "on a finger that has dried smooth, a spiral goes back whole, but a held twist loses its rim" {
  set_time_limit(240s)
  is_held = each(false, true)
  tab = open_toy()
  wait_until_soaked()
  if is_held {
    hold(tab, "Twist")
    wait(3s)
  } else {
    make_pattern(tab, "Twist")
  }

  print = printed(tab)
  if is_held { tab.pointer_up() }
  tab.click("Dry")
  wait(6400ms)
  expect peak(printed(tab)) == 0
  put_back(tab, 1)
  expect reading(tab) == ["Squeezed 10.0%", "Buckling!"]
  skin = printed(tab)
  expect skin == on_soaked_pad(print)
  expect if is_held { differences(skin, print) > 300 } else { skin == print }
  wait(1900ms)
  expect are_alike(printed(tab), print) and stored_heights(tab, 1) == print
}

// No time passes, so the new print has the very heights that went back on.
fn put_back_and_print(tab: BrowserTab, pinned: Str, key: Int) -> List<Height> {
  open_dialog(tab, pinned)
  tab.click("Put it back on")
  tab.press("p")
  wait(100ms)
  stored_heights(tab, key)
}

test "each print puts back its own heights, even if another has the same number" {
  set_time_limit(120s)
  tab = open_wall()
  twin = Print { ..sample(4), number: 2 }
  tab.store_file("prints/d", json.encode(twin).bytes)
  wait(100ms)
  expect numbers(tab) == ["3", "2", "2", "1"]
  for i, print in [sample(1), sample(2), twin, sample(3)] {
    pinned = css(".wall li:nth-last-child({i + 1}) button")
    expect put_back_and_print(tab, pinned, i + 1) == on_soaked_pad(print.heights)
  }

  for number in 1..=3 {
    expect stored_print(tab, sample_key(number)) == sample(number)
    expect stored_text(tab, sample_key(number)) == json.encode(sample(number))
  }
}

test "two tabs put back their own prints, and one that's then thrown away stays on the finger" {
  set_time_limit(120s)
  first = open_wall()
  second = open_toy()
  open_dialog(first, "Print 1")
  open_dialog(second, "Print 2")
  for tab in [first, second] { tab.click("Put it back on") }
  for button in ["Print 1", "Throw away"] { second.click(button) }
  for tab in [first, second] { tab.press("p") }
  wait(200ms)
  for number in [1, 2] {
    expect stored_heights(first, number) == on_soaked_pad(sample(number).heights)
  }

  expect stored_print(first, sample_key(1)) is none
    and stored_print(first, sample_key(2)) == sample(2)
}
