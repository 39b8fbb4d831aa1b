// The skin's color.
import test_tabs { BrowserTab, css, wait }
import ./test_helpers/playing { open_toy }

with test_tabs

test "choosing a color repaints the finger" {
  tab = open_toy()
  wait(200ms)
  before = tab.color_at(css(".finger"), 260.0, 620.0)
  tab.click("Cocoa")
  wait(200ms)
  expect tab.color_at(css(".finger"), 260.0, 620.0).r < before.r - 60
}

// The red, green and blue of an attribute's "rgb(R G B)", to the nearest whole number.
fn color_in(tab: BrowserTab, target: Str, attribute: Str) -> List<F64> {
  parts = tab.attribute(target, attribute)?.cut('(').1 else panic("it has no color")
  parts.cut(')').0.replace(",", "").words().list().filter_map(part => part.to_float()?.round())
}

test "a swatch and the skin in the slice both have the color that's picked" {
  tab = open_toy()
  for (tone, color) in [("Peach", [247.0, 204.0, 181.0]), ("Cocoa", [140.0, 92.0, 66.0])] {
    tab.click(tone)
    expect color_in(tab, tone, "style") == color
    expect color_in(tab, css(".slice .skin"), "stroke") == color
  }
}
