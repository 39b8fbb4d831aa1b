import ./fingertip { Fingertip, soaked }

test "a print keeps its ridges after the fingertip has dried" {
  var fingertip = Fingertip { wetness: soaked }
  fingertip.advance(20)
  ridges = fingertip.skin.heights
  saved = json.encode(Print.of(fingertip.skin, []))
  fingertip.toggle(:drying)
  fingertip.advance(100)
  expect fingertip.skin.is_smooth() and ridges.any(height => height > 300)
  expect json.decode<Print>(saved).heights == ridges
}

test "a saved print that's the wrong size, or has an impossible height, is refused" {
  saved = json.encode(Print.of(Skin(), []))
  expect json.try_decode<Print>(saved.replace("[0,", "[-1000,")) is not none
  expect json.try_decode<Print>(saved.replace("[0,", "[1001,")) is none
  expect json.try_decode<Print>(saved.replace("[0,", "[")) is none
}

expect Print.of(Skin(), []).number == 1
expect Print.of(Skin(), [2, 7, 3]).number == 8
