// Fingers on the buttons, while others hold the skin or the lamp.
import test_tabs { BrowserTab, css, wait }
import ./test_helpers/playing {
  grips, hold, is_on, open_toy, position, reading, spare_finger, tap, touch_button, touch_skin,
  wait_until_soaked, wetness,
}
import ./test_helpers/pointers { Pointer }
import ./test_helpers/wall { numbers }

with test_tabs

// Only a twist's mark is scaled.
fn twists(tab: BrowserTab) -> Int { tab.count(css(".mark > [transform^=scale]")) }

test "a second finger picks a tool and a color, and dries, while the first keeps its pinch" {
  set_time_limit(120s)
  tab = open_toy()
  wait_until_soaked()
  tab.click("Pinch")
  touch_skin(tab)
  for button in ["Twist", "Cocoa", "Dry"] { tap(tab, button) }
  expect is_on(tab, "Twist") and is_on(tab, "Cocoa") and is_on(tab, "Dry")
  wait(4s)
  expect wetness(tab) == "0% soaked" and reading(tab)[0] == "Squeezed 30.0%"
  expect grips(tab) == 1 and twists(tab) == 0
  touch_skin(tab, finger: 2, y: 150.0)
  expect grips(tab) == 2 and twists(tab) == 1
}

test "a touch that slides off or is interrupted prints nothing, and a tap, a click or Enter prints one" {
  set_time_limit(120s)
  tab = open_toy()
  tab.click("Pinch")
  touch_skin(tab)
  touch_button(tab, "Press a print")
  tab.finger_move("Press a print", 100.0, -60.0, finger: spare_finger)
  tab.finger_up(finger: spare_finger)
  expect numbers(tab).is_empty() and grips(tab) == 1
  touch_button(tab, "Press a print")
  tab.cancel_touch()
  expect numbers(tab).is_empty() and grips(tab) == 0

  tab.tap("Press a print")
  wait(500ms)
  expect numbers(tab) == ["1"]
  tab.click("Press a print")
  expect numbers(tab) == ["2", "1"]
  tab.press_in("Press a print", "enter")
  expect numbers(tab) == ["3", "2", "1"]
}

// In this order, each one changes something.
const buttons = [
  "Pinch", "Twist", "Squeeze", "Push", "Dry", "Soak", "Peach", "Toffee", "Cocoa", "Honey", "Small",
  "Medium", "Big", "Pegs", "Press a print",
]

data Choices { picked: List<Text>, prints: Int }

fn choices(tab: BrowserTab) -> Choices {
  tone = tab.name_of(css(".tone[aria-pressed=true]"))
  Choices {
    picked: tab.texts(css(":not(.tone)[aria-pressed=true], [aria-checked=true]")) + [tone],
    prints: numbers(tab).size,
  }
}

// What else the player is doing meanwhile.
table Holding   | grips: Int {
  nothing       | 0
  skin          | 1
  skin_thrice   | 3
  lamp          | 0
  skin_by_mouse | 1
  skin_by_key   | 1
}

fn Holding.start(self, tab: BrowserTab) {
  match self {
    :nothing => {}
    :skin | :skin_thrice => {
      for finger in 1..=@grips {
        touch_skin(tab, finger: finger, x: 40.0 + 30.0 * F64(finger))
      }
    }
    :lamp => tab.finger_down(css(".touch"), 15.0, 51.0)
    :skin_by_mouse => hold(tab, "Push")
    :skin_by_key => {
      tab.focus(css(".touch"))
      tab.key_down("space")
    }
  }
}

test "whatever else is held, each button answers a tap once, on lifting, and lets go of nothing" {
  set_time_limit(240s)
  holding = each(Holding.all)
  tab = open_toy()
  holding.start(tab)
  for button in buttons {
    before = choices(tab)
    touch_button(tab, button)
    expect choices(tab) == before
    tab.finger_up(finger: spare_finger)
    wait(100ms)
    expect numbers(tab).size == before.prints + Int(button == "Press a print")
    expect button == "Press a print" or (is_on(tab, button) and not before.picked.has(button))
    expect grips(tab) == holding.grips
  }

  if holding == :lamp {
    tab.finger_move(css(".touch"), 40.0, 60.0)
    expect position(tab, ".lamp") == [40.0, 60.0]
  }
}

// The ways for a touch of a button to fall short of a tap.
type Miss = slid_off | slipped_over_edge | slid_on | interrupted | window_left | covered

fn Miss.make(self, tab: BrowserTab, button: Str) {
  match self {
    :slid_off => {
      touch_button(tab, button)
      tab.finger_move(css(".touch"), 96.0, 104.0, finger: spare_finger)
    }

    // The browser would still call so short a slide a click.
    :slipped_over_edge => {
      middle = tab.bounding_box(button).width / 2.0
      tab.finger_down(button, middle, 3.0, finger: spare_finger)
      tab.finger_move(button, middle, -3.0, finger: spare_finger)
    }
    :slid_on => {
      touch_button(tab, css("h1"))
      tab.finger_move(button, 16.0, 16.0, finger: spare_finger)
    }
    :interrupted => {
      touch_button(tab, button)
      tab.cancel_touch()
      return
    }
    :window_left => {
      touch_button(tab, button)
      tab.hide()
      tab.show()
    }
    :covered => {
      touch_button(tab, button)
      tab.press_in("Why does it wrinkle?", "enter")
    }
  }

  tab.finger_up(finger: spare_finger)
  if self == :covered { tab.press("escape") }
}

test "no button answers a touch that isn't a tap, and the next tap still works" {
  set_time_limit(240s)
  (miss, holding) = (each(Miss.all), each(Holding.nothing, Holding.skin))
  tab = open_toy()
  for button in ["Twist", "Dry", "Cocoa", "Press a print"] {
    before = choices(tab)
    holding.start(tab)
    miss.make(tab, button)
    wait(100ms)
    expect choices(tab) == before
    if miss != :interrupted and miss != :window_left { expect grips(tab) == holding.grips }
    tap(tab, button)
    expect choices(tab) != before
    if holding == :skin and miss != :interrupted { tab.finger_up() }
  }
}

test "a finger that scrolls the page from a button doesn't press it" {
  tab = open_toy()
  tab.resize(390, 700)
  top = tab.bounding_box("Dry").y
  touch_button(tab, "Dry")
  tab.finger_move("Dry", 40.0, -40.0, finger: spare_finger)
  tab.finger_up(finger: spare_finger)
  wait(100ms)
  expect tab.bounding_box("Dry").y < top - 20.0 and not is_on(tab, "Dry")
}

test "fingers that rest on buttons at the same time each press their own" {
  tab = open_toy()
  touch_skin(tab)
  for i, button in ["Press a print", "Twist", "Press a print"] {
    touch_button(tab, button, finger: 2 + i)
  }

  tab.finger_up(finger: 2)
  expect numbers(tab) == ["1"] and not is_on(tab, "Twist")
  tab.finger_up(finger: 3)
  expect numbers(tab) == ["1"] and is_on(tab, "Twist")

  // This one began beside a grip, and ends alone.
  tab.finger_up()
  tab.finger_up(finger: 4)
  wait(100ms)
  expect numbers(tab) == ["2", "1"]
}

test "on a phone or a tablet, a tap that wobbles neither scrolls nor loosens a grip" {
  set_time_limit(120s)
  (width, height) = each((390, 800), (820, 1180), (1024, 768))
  tab = Pointer.finger.open_toy(width, height)

  // Either finger may be the first to come down.
  for taps, is_skin_first in [true, false] {
    if is_skin_first { touch_skin(tab) }
    touch_button(tab, "Press a print")
    if not is_skin_first { touch_skin(tab) }
    tab.finger_move("Press a print", 40.0, 5.0, finger: spare_finger)
    tab.finger_up(finger: spare_finger)
    expect numbers(tab).size == taps + 1 and grips(tab) == 1
    tab.finger_up()
  }
}

test "a lone finger that just misses a button still presses it, where the browser allows for that" {
  tab = open_toy()
  box = tab.bounding_box("Press a print")
  tab.finger_down(css("html"), box.x + 30.0, box.y - 3.0)
  tab.finger_up()
  wait(100ms)
  expect numbers(tab) == ["1"]
}

test "a click on a button that a finger is resting on doesn't make that finger's tap count twice" {
  tab = open_toy()
  touch_button(tab, "Press a print")
  tab.click("Press a print")
  tab.finger_up(finger: spare_finger)
  wait(100ms)
  expect numbers(tab) == ["2", "1"]
}

type Aside = click | enter | shortcut | other_finger

test "however else a button is pressed in the middle of a tap, each press counts once" {
  set_time_limit(120s)
  tab = open_toy()
  for done, aside in Aside.all {
    touch_button(tab, "Press a print")
    match aside {
      :click => tab.click("Press a print")
      :enter => tab.press_in("Press a print", "enter")
      :shortcut => tab.press("p")
      :other_finger => {
        touch_button(tab, "Press a print", finger: 1)
        tab.finger_up()
      }
    }

    expect numbers(tab).size == 2 * done + 1
    tab.finger_up(finger: spare_finger)
    wait(100ms)
    expect numbers(tab).size == 2 * done + 2
  }
}
