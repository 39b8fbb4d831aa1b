// What's in view and in reach, on screens of many sizes.
import test_tabs { css, role, wait }
import ./test_helpers/playing { leave_three_pegs, open_toy, pegs, pick, point }
import ./test_helpers/wall { numbers, throw_out }

with test_tabs

const screens = [(320, 568), (390, 800), (844, 390), (820, 1180), (1100, 700), (1920, 1080)]

test "on any screen the whole finger and its tools are in view, and nothing covers them" {
  set_time_limit(120s)
  tab = open_toy()
  for (width, height) in screens {
    tab.resize(width, height)
    expect not tab.overflows_horizontally(css("html"))
    (stage, tools) = (tab.bounding_box(css(".stage")), tab.bounding_box(css(".tools")))
    expect stage.width > 260.0 and (stage.height / stage.width).is_near(256.0 / 232.0, 0.01)
    for box in [stage, tools] {
      expect box.y >= -0.5 and box.y + box.height <= F64(height) + 0.5
    }

    expect not tab.bounding_boxes(css(".side > section")).any(box => box.overlaps(stage))
  }
}

test "with pegs on and prints pressed, the controls are all in view, and a head suits a finger" {
  set_time_limit(120s)
  tab = open_toy()
  (width, height) = each((390, 800), (1366, 650))
  tab.resize(width, height)
  pick(tab, ["Pegs", "Small", "Twist"])
  leave_three_pegs(tab)
  for _ in 0..3 { tab.press("p") }
  expect pegs(tab).size == 3 and tab.bounding_boxes(css(".peg")).all(box => box.width >= 44.0)
  expect tab.bounding_box(css("h1")).y >= 0.0
  for box in tab.bounding_boxes(css(".stage, .tool, .option, .bath, .press")) {
    expect box.y >= -0.5 and box.y + box.height <= F64(height) + 0.5
    expect box.x >= -0.5 and box.x + box.width <= F64(width) + 0.5
  }
}

test "a close look shows its three buttons whole, without scrolling" {
  tab = open_toy()
  (width, height) = each((390, 800), (1366, 650))
  tab.resize(width, height)
  pick(tab, ["Press a print", "Print 1"])
  wait(300ms)
  look = tab.bounding_box(role(:dialog))
  expect look.x >= 0.0 and look.x + look.width <= F64(width)
  expect look.y >= 0.0 and look.y + look.height <= F64(height)
  for button in ["Throw away", "Put it back on", "Download"] {
    box = tab.bounding_box(button)
    expect box.x >= look.x and box.x + box.width <= look.x + look.width
    expect box.y >= look.y and box.y + box.height <= look.y + look.height
    expect not tab.overflows_horizontally(button)
    expect not tab.bounding_boxes(css(".toast")).any(notice => notice.overlaps(box))
  }
}

// Everything that a player can do to bring up a notice.
type Deed = press | press_at_full_wall | press_with_no_storage | throw_away

test "on any screen, no pile of notices keeps a player from the pad or the prints" {
  set_time_limit(120s)
  deed = each(Deed.all)
  tab = open_toy()
  tab.set_storage_full(deed == :press_with_no_storage)
  for _ in 0..(if deed == :press_at_full_wall { 36 } else { 12 }) { tab.press("p") }
  if deed == :throw_away {
    for number in 2..=12 { throw_out(tab, number, way: :enter) }
  }

  // Each of these steps fails if something is in the pointer's way.
  for (width, height) in screens {
    tab.resize(width, height)
    tab.hover("Press a print")
    tab.hover(css(".wall li:first-child button"))
    point(tab, 96.0, 104.0)
    expect tab.count(css(".toast")) > 0
  }

  // The oldest notice is still there to use.
  if deed == :throw_away {
    tab.click(css(".toast:last-child button", text: "Undo"))
    expect numbers(tab) == ["2", "1"]
  }
}
