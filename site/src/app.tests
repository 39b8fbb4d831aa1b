import test_tabs { css, wait }
import ./playing { open_toy }

with test_tabs

test "the page opens on a fingertip" {
  tab = open_toy()
  wait(100ms)
  expect tab.color_at(css(".finger"), 300.0, 300.0).a == 255
  expect tab.color_at(css(".finger"), 20.0, 20.0).a == 0
}

test "on any screen the whole finger and its tools are in view, and nothing covers them" {
  set_time_limit(120s)
  tab = open_toy()
  for (width, height) in [
    (320, 568), (390, 800), (844, 390), (820, 1180), (1100, 700), (1920, 1080),
  ] {
    tab.resize(width, height)
    expect not tab.overflows_horizontally(css("html"))
    (stage, tools) = (tab.bounding_box(css(".stage")), tab.bounding_box(css(".tools")))
    expect stage.width > 260.0 and (stage.height / stage.width).is_near(256.0 / 232.0, 0.01)
    for box in [stage, tools] {
      expect box.y >= -0.5 and box.y + box.height <= F64(height) + 0.5
    }

    expect not tab.bounding_boxes(css(".side > section")).any(box => box.overlaps(stage))
  }
}

test "random play never breaks the page" {
  set_time_limit(240s)
  open_toy().run_random_steps(40)
}
