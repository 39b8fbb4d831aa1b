import ./fingertip { Fingertip, soaked }
import ./grid { pad_center }
import ./grip { Tool }
import ./skin { thickest, thinnest }

test "a print keeps its ridges after the fingertip has dried" {
  var fingertip = Fingertip { wetness: soaked }
  fingertip.advance(20)
  ridges = fingertip.skin.heights
  saved = json.encode(Print.of(fingertip.skin, []))
  fingertip.toggle(:drying)
  fingertip.advance(100)
  expect fingertip.skin.is_smooth() and ridges.any(height => height > 300)
  expect json.decode<Print>(saved).heights == ridges
}

test "a saved print that's the wrong size, or has an impossible height, is refused" {
  saved = json.encode(Print.of(Skin(), []))
  expect json.try_decode<Print>(saved.replace("[0,", "[-1000,")) is not none
  expect json.try_decode<Print>(saved.replace("[0,", "[1001,")) is none
  expect json.try_decode<Print>(saved.replace("[0,", "[")) is none
}

expect Print.of(Skin(), []).number == 1
expect Print.of(Skin(), [2, 7, 3]).number == 8

// As it was saved before prints had a thickness.
fn older_print(heights: [Height]) -> Print {
  json.decode<Print>("\{\"number\":1,\"heights\":{json.encode(heights)}}")
}

test "a print records its thickness, even if it has no ridges to tell it by" {
  thickness = each(thinnest..=thickest)
  var fingertip = Fingertip { thickness }
  fingertip.advance(1)
  saved = json.encode(Print.of(fingertip.skin, []))
  expect json.decode<Print>(saved).fitting_thickness() == thickness
}

test "an older print of a soaked maze, spiral or pinch gives the thickness that it was made at" {
  set_time_limit(240s)
  thickness = each(thinnest..=thickest)
  var fingertip = Fingertip { wetness: soaked, thickness }
  fingertip.advance(90)
  expect older_print(fingertip.skin.heights).fitting_thickness() == thickness
  for tool in [Tool.twist, Tool.pinch] {
    fingertip.hand.press(1, tool, pad_center)
    fingertip.advance(60)
    fingertip.hand.release_all()
    fingertip.advance(60)
    expect older_print(fingertip.skin.heights).fitting_thickness() == thickness
  }
}

test "an older print that's blank has no thickness, and the roughest one has the thinnest" {
  expect older_print(Skin().heights).fitting_thickness() is none
  spikes: List<Height> =
    List.filled_by(cell_count, cell => if cell % 2 == 0 { 1000 } else { -1000 })
  expect older_print(spikes).fitting_thickness() == thinnest
}
