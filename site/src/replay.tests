// Plays the page beside a plain Fingertip, which is what the claims are about. The two have to
// agree in every cell.
import test_tabs { BrowserTab, css, wait }
import ./chance { Chance }
import ./fingertip { Fingertip }
import ./grid { index_of, pad_center }
import ./lamp { Lamp }
import ./portrait { Painter, Scene, pixels_across }
import ./skin { Height }
import ./test_helpers/playing {
  ChosenChance, grips, open_toy, reading, seed, spare_finger, touch_button, touch_skin,
}
import ./test_helpers/wall { numbers, stored_heights }

with test_tabs, Chance = ChosenChance {}

fn opening_fingertip() -> Fingertip { Fingertip { wetness: 380, treatment: :soaking, seed } }

// The slice starts at column 36 of row 104. Flat skin is drawn at 22, and the tallest ridge at 15.
fn Fingertip.slice(self) -> Text {
  List
    .filled_by(121, x => {
      "{x},{(22.0 - 7.0 * (F64(@skin.heights[index_of(36 + x, 104)]) / 1000.0)).to_fixed(1)}"
    })
    .join(" ")
}

// Lets the page run, and then takes as many steps as it has. The slice tells how many that was, so
// the ridges there have to be moving.
fn Fingertip.run_beside(edit self, tab: BrowserTab, time: Duration) {
  wait(time)
  slice = tab.attribute(css(".slice .skin"), "points")
  for _ in 0..time.ms() * 30 / 1000 + 3 {
    @advance(1)
    if slice == @slice() { return }
  }

  panic("the page's skin isn't what any number of steps gives")
}

test "each print is saved with every height that the skin had when it was pressed" {
  set_time_limit(120s)
  tab = open_toy()
  var fingertip = opening_fingertip(), pressed = List<List<Height>>()

  // The first is of a maze that's still growing.
  fingertip.run_beside(tab, 1s)
  tab.click("Press a print")
  pressed.push(fingertip.skin.heights)

  // The second is of thicker skin, in a grip that's still held.
  tab.type("Thickness", "4")
  fingertip.thickness = 4
  tab.click("Twist")
  tab.focus(css(".touch"))
  tab.key_down("space")
  fingertip.hand.press(-1, :twist, pad_center)
  fingertip.run_beside(tab, 500ms)
  tab.press("p")
  pressed.push(fingertip.skin.heights)

  // The third is of ridges that are fading.
  tab.key_up("space")
  fingertip.hand.release(-1)
  tab.click("Dry")
  fingertip.toggle(:drying)
  fingertip.run_beside(tab, 1300ms)
  tab.click("Press a print")
  pressed.push(fingertip.skin.heights)

  wait(3s)
  tab.reload()
  for i, heights in pressed {
    expect heights.any(height => height > 100)
    expect stored_heights(tab, i + 1) == heights
  }
}

test "a second finger prints a pinch on a dry fingertip, as the skin is when that finger lifts" {
  set_time_limit(120s)
  tab = open_toy()
  tab.click("Dry")
  wait(3s)
  tab.click("Pinch")
  touch_skin(tab)

  // The ridges are still growing while the finger rests on the button.
  wait(200ms)
  touch_button(tab, "Press a print")
  wait(1800ms)
  expect numbers(tab).is_empty()
  tab.finger_up(finger: spare_finger)
  expect numbers(tab) == ["1"]

  // No time has passed, and the test above shows that this key saves the skin as it is.
  tab.press("p")
  wait(1s)
  expect stored_heights(tab, 1) == stored_heights(tab, 2)
  expect stored_heights(tab, 1).any(height => height > 500)
  expect grips(tab) == 1 and reading(tab)[0] == "Squeezed 30.0%"
}

test "the picture is of the same skin as a print that's pressed from it" {
  set_time_limit(120s)
  tab = open_toy()
  var fingertip = opening_fingertip()
  fingertip.run_beside(tab, 1s)
  tab.click("Press a print")

  // The worker paints a little behind the skin. With no more frames, it catches up.
  tab.hide()
  wait(500ms)
  pixels = Painter().paint(Scene { fingertip, lamp: Lamp(), tone: :honey })
  scale = tab.bounding_box(css(".finger")).width / F64(pixels_across)
  for y in 150..600 by 50 {
    for x in 120..480 by 40 {
      shown = tab.color_at(css(".finger"), (F64(x) + 0.5) * scale, (F64(y) + 0.5) * scale)
      expect shown.g == pixels[(y * pixels_across + x) * 4 + 1]
    }
  }

  expect stored_heights(tab, 1) == fingertip.skin.heights
}
