import ./skin { Height }

test "ridges are inked and furrows are bare, each just where it was" {
  zoom = each(1, 3, 4)
  heights: List<Height> = List.filled_by(cell_count, cell => {
    if cell % width / 7 % 2 == cell / width / 5 % 2 { 600 } else { -600 }
  })

  pixels = inked(Print { number: 1, heights }, zoom)
  expect pixels.size == cell_count * zoom * zoom * 4
  for y in 50..170 {
    for x in 46..146 {
      red = pixels[(y * zoom * width + x) * zoom * 4]
      expect if heights[y * width + x] > 0 { red < 70 } else { red > 250 }
    }
  }
}
