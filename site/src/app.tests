import test_tabs { css, open_tab, wait }

test "the page opens on a fingertip" with test_tabs {
  tab = open_tab("/")
  wait(100ms)
  expect tab.color_at(css(".finger"), 300.0, 300.0).a == 255
  expect tab.color_at(css(".finger"), 20.0, 20.0).a == 0
}
