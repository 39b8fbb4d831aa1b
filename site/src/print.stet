// A print, which is a copy of the skin's ridges at one moment.
import json { Json }
import ./grid { cell_count }
import ./skin { Height, Skin }

pub data Print { number: Int, heights: List<Height> } where heights.size == cell_count
pub Print is Json

// A print's number is one more than any that's been taken.
pub fn Print.of(skin: Skin, numbers_taken: [Int]) -> Print {
  claim result.heights == skin.heights
  claim not numbers_taken.has(result.number)

  Print { number: (numbers_taken.max() else 0) + 1, heights: skin.heights }
}

// Prints are stored as JSON, and every height comes back from that just as it was.
pub proof fn survives_saving(print: Print) {
  claim json.try_decode<Print>(json.encode(print)) == print
}
