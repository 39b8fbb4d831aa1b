// Small, Medium and Big grips, on a plain fingertip and on the page.
import shading { vec2 }
import test_tabs { css, wait }
import ./fingertip { Fingertip }
import ./grid { index_of, pad_center }
import ./grip { Grip, GripSize, Tool }
import ./skin { Thickness }
import ./test_helpers/measures { grain_near, peak, wrinkled_radius }
import ./test_helpers/playing { grips, hold, open_dry_toy, open_toy, position, reading }

// A checksum of every height, after a Big grip is dragged a little and held for three seconds.
fn big_checksum(tool: Tool) -> Int {
  var fingertip = Fingertip {}, sum = 0
  fingertip.hand.press(1, tool, pad_center)
  if tool != :pinch { fingertip.hand.drag(1, pad_center + vec2(25, -9)) }
  fingertip.advance(90)
  for height in fingertip.skin.heights { sum = (sum * 2003 + height + 1000) % 1_000_000_007 }
  sum
}

// These were taken before there were sizes.
test "a Big grip gives every height that a grip always gave" {
  set_time_limit(120s)
  expect Tool.all.map(big_checksum) == [107700019, 225068266, 524866685, 28310131]
}

// A dry fingertip whose middle has been held for three seconds.
fn held(tool: Tool, size: GripSize, thickness: Thickness = 2) -> Fingertip {
  var fingertip = Fingertip { thickness }
  fingertip.hand.press(1, tool, pad_center, size: size)
  fingertip.advance(90)
  fingertip
}

test "a Small or a Medium pinch squeezes by 30%, and makes upright ridges only within its reach" {
  (size, least, most) =
    each((GripSize.small, F32(20), F32(40)), (GripSize.medium, F32(35), F32(60)))
  fingertip = held(:pinch, size)
  expect fingertip.hardest_squeeze.is_near(0.3, 0.0004)
  expect grain_near(fingertip.skin.heights, pad_center, 10).runs_at(90)
  expect least < wrinkled_radius(fingertip.skin.heights, pad_center) <= most
}

test "a Squeeze of any size squeezes by 17%" {
  expect held(:squeeze, each(GripSize.all)).hardest_squeeze.is_near(0.17, 0.0004)
}

test "every tool squeezes about as hard as its Big self, and wrinkles a dry fingertip" {
  set_time_limit(120s)
  tool = each(Tool.all)
  big = held(tool, :big)
  for size in [GripSize.small, :medium] {
    fingertip = held(tool, size)
    expect fingertip.hardest_squeeze.is_near(big.hardest_squeeze, 0.005)
    expect peak(fingertip.skin.heights) > 500
  }
}

test "Medium moves the skin as Big does at half the scale, and Small at a third" (
  tool: Tool,
  at: (i8, i8),
) {
  (size, times) = each((GripSize.medium, F32(2)), (GripSize.small, F32(3)))
  var big = Grip { tool, center: vec2(0, 0), hold: :held(1) }
  var smaller = Grip { ..big, size }

  // That's far enough for a push to slip.
  big.pull_to(vec2(36, -24))
  smaller.pull_to(vec2(36, -24) / times)
  place = vec2(F32(at.0), F32(at.1))
  expect (smaller.movement_at(place / times) * times - big.movement_at(place)).length() < 0.001
}

// The average distance between a pinch's ridges. Single gaps vary too much to go by, at any size.
fn ridge_spacing(fingertip: Fingertip) -> F32 {
  row = fingertip.skin.heights[index_of(74, 104)..index_of(120, 104)]
  edges = List.filled_by(row.size - 1, x => x).filter(x => (row[x] > 0) != (row[x + 1] > 0))
  2.0 * F32(edges[edges.size - 1] - edges[0]) / F32(edges.size - 1)
}

test "thickness sets the spacing, whatever the size" {
  set_time_limit(120s)
  thickness = each(2, 7)
  big = ridge_spacing(held(:pinch, :big, thickness: thickness))
  for size in [GripSize.small, :medium] {
    expect (ridge_spacing(held(:pinch, size, thickness: thickness)) / big).is_near(1.0, 0.15)
  }
}

test "a Small or a Medium grip has a ring while it's held, and keeps the size that it began with"
    with test_tabs {
  set_time_limit(120s)
  tab = open_toy()
  expect tab.texts(css(".sizes [aria-pressed=true]")) == ["Big"]
  for (size, next, reach) in [("Small", "Medium", "40"), ("Medium", "Big", "60")] {
    tab.click(size)
    hold(tab, "Pinch")
    tab.press_in(next, "enter")
    expect tab.texts(css(".sizes [aria-pressed=true]")) == [next]
    expect tab.attribute(css(".ring"), "r") == reach and position(tab, ".mark") == [96.0, 104.0]
    tab.pointer_up()
    expect tab.count(css(".ring")) == 0
  }

  hold(tab, "Pinch")
  expect grips(tab) == 1 and tab.count(css(".ring")) == 0
}

test "on a dry fingertip, the gauge reads the same at every size" with test_tabs {
  set_time_limit(120s)
  tab = open_dry_toy()
  tab.click(each("Small", "Medium", "Big"))
  for (tool, figure) in [("Pinch", "Squeezed 30.0%"), ("Squeeze", "Squeezed 17.0%")] {
    hold(tab, tool)
    wait(1500ms)
    expect reading(tab) == [figure, "Buckling!"]
    tab.pointer_up()
  }
}
