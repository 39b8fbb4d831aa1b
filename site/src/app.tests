import test_tabs { becomes_true, css, wait }
import ./test_helpers/measures { are_alike, peak }
import ./test_helpers/playing { ChosenChance, hold, open_toy, wetness }
import ./test_helpers/wall { numbers, printed, put_back, stored_heights }

with test_tabs

test "the page opens on a fingertip" {
  tab = open_toy()
  wait(100ms)
  expect tab.color_at(css(".finger"), 300.0, 300.0).a == 255
  expect tab.color_at(css(".finger"), 20.0, 20.0).a == 0
}

test "README.md's first game works as it's shown" with Chance = ChosenChance {} {
  set_time_limit(240s)
  tab = open_toy()
  expect becomes_true(3500ms, () => wetness(tab) == "100% soaked")
  hold(tab, "Twist")
  wait(3s)
  tab.pointer_up()
  wait(2s)
  tab.click("Press a print")
  expect numbers(tab) == ["1"]
  tab.click("Dry")
  wait(4s)
  expect wetness(tab) == "0% soaked" and peak(printed(tab)) == 0
  put_back(tab, 1)
  wait(1s)
  expect wetness(tab) == "100% soaked" and are_alike(printed(tab), stored_heights(tab, 1))
}

test "random play never breaks the page" {
  set_time_limit(240s)
  open_toy().run_random_steps(40)
}
