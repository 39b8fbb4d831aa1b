// Three different prints to start a wall with, which a test can tell apart by their ridges.
import json
import test_tabs { BrowserTab, css, wait }
import ../grid { cell_count, height, index_of, width }
import ../print { Print }
import ../skin { Height }
import ./playing { open_toy }

// Each number has blocks of its own size. Their heights are uneven, so that rounding would show.
pub fn sample(number: Int) -> Print {
  heights: List<Height> = List.filled_by(cell_count, cell => {
    is_ridge = cell % width / (5 + 2 * number) % 2 == cell / width / (16 - 3 * number) % 2
    depth = i16(500 + cell * number % 501)
    if is_ridge { depth } else { -depth }
  })

  Print { number, heights }
}

// The keys are in another order than the numbers.
pub fn sample_key(number: Int) -> Str { ["b", "c", "a"][number - 1] }

pub fn open_wall() -> BrowserTab {
  tab = open_toy()
  for number in 1..=3 {
    tab.store_file("prints/{sample_key(number)}", json.encode(sample(number)).bytes)
  }

  tab.reload()
  wait(100ms)
  tab
}

// Whether a canvas has ink on the print's ridges and none in its furrows, at cells all over the
// pad.
pub fn shows(tab: BrowserTab, canvas: Str, print: Print) -> Bool {
  box = tab.bounding_box(canvas)
  (across, down) = (box.width / F64(width), box.height / F64(height))
  List.filled_by(30, i => (46 + i * 37 % 100, 50 + 4 * i)).all(((x, y)) => {
    color = tab.color_at(canvas, (F64(x) + 0.1) * across, (F64(y) + 0.1) * down)
    (color.g < 150) == (print.heights[index_of(x, y)] > 0) and color.a == 255
  })
}

pub fn thumbnail(number: Int) -> Text { css("[aria-label='Print {number}'] canvas") }
