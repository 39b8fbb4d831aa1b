import test_tabs { css, wait }
import ./test_helpers/playing { open_toy }

with test_tabs

test "the page opens on a fingertip" {
  tab = open_toy()
  wait(100ms)
  expect tab.color_at(css(".finger"), 300.0, 300.0).a == 255
  expect tab.color_at(css(".finger"), 20.0, 20.0).a == 0
}

test "random play never breaks the page" {
  set_time_limit(240s)
  open_toy().run_random_steps(40)
}
