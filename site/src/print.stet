// A print, which is a copy of the skin's ridges at one moment.
import json { Json }
import ./grid { cell_count }
import ./skin { Height, Skin, Thickness, likely_thickness }

pub data Print {
  number: Int,
  heights: List<Height>,
  // The thickness that the ridges were spaced for, which older prints didn't record.
  thickness: Thickness? = none,
} where heights.size == cell_count

pub Print is Json

// A print's number is one more than any that's been taken.
pub fn Print.of(skin: Skin, numbers_taken: [Int]) -> Print {
  claim result.heights == skin.heights
  claim result.thickness == skin.spaced_for
  claim not numbers_taken.has(result.number)

  number = (numbers_taken.max() else 0) + 1
  Print { number, heights: skin.heights, thickness: skin.spaced_for }
}

// The thickness of skin that will keep these ridges. It's none for an older print that's blank.
pub fn Print.fitting_thickness(self) -> Thickness? {
  if @thickness is none { likely_thickness(@heights) } else { @thickness }
}

// Prints are stored as JSON, and every height comes back from that just as it was.
pub proof fn survives_saving(print: Print) {
  claim json.try_decode<Print>(json.encode(print)) == print
}
