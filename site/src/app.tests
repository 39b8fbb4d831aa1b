import test_tabs { css, wait }
import ./test_helpers/playing { open_toy, point }
import ./test_helpers/wall { numbers, throw_out }

with test_tabs

const screens = [(320, 568), (390, 800), (844, 390), (820, 1180), (1100, 700), (1920, 1080)]

test "the page opens on a fingertip" {
  tab = open_toy()
  wait(100ms)
  expect tab.color_at(css(".finger"), 300.0, 300.0).a == 255
  expect tab.color_at(css(".finger"), 20.0, 20.0).a == 0
}

test "on any screen the whole finger and its tools are in view, and nothing covers them" {
  set_time_limit(120s)
  tab = open_toy()
  for (width, height) in screens {
    tab.resize(width, height)
    expect not tab.overflows_horizontally(css("html"))
    (stage, tools) = (tab.bounding_box(css(".stage")), tab.bounding_box(css(".tools")))
    expect stage.width > 260.0 and (stage.height / stage.width).is_near(256.0 / 232.0, 0.01)
    for box in [stage, tools] {
      expect box.y >= -0.5 and box.y + box.height <= F64(height) + 0.5
    }

    expect not tab.bounding_boxes(css(".side > section")).any(box => box.overlaps(stage))
  }
}

// Everything that a player can do to bring up a notice.
type Deed = press | press_at_full_wall | press_with_no_storage | throw_away

test "on any screen, no pile of notices keeps a player from the pad or the prints" {
  set_time_limit(120s)
  deed = each(Deed.all)
  tab = open_toy()
  tab.set_storage_full(deed == :press_with_no_storage)
  for _ in 0..(if deed == :press_at_full_wall { 36 } else { 12 }) { tab.press("p") }
  if deed == :throw_away {
    for number in 2..=12 { throw_out(tab, number, way: :enter) }
  }

  // Each of these steps fails if something is in the pointer's way.
  for (width, height) in screens {
    tab.resize(width, height)
    tab.hover("Press a print")
    tab.hover(css(".wall li:first-child button"))
    point(tab, 96.0, 104.0)
    expect tab.count(css(".toast")) > 0
  }

  // The oldest notice is still there to use.
  if deed == :throw_away {
    tab.click(css(".toast:last-child button", text: "Undo"))
    expect numbers(tab) == ["2", "1"]
  }
}

test "random play never breaks the page" {
  set_time_limit(240s)
  open_toy().run_random_steps(40)
}
