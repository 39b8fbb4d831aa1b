// What the page leaves to chance. It's a port so that a test can choose, and then knows exactly
// which ridges will form and where each print is saved.
import page

pub port Chance {
  // Picks the flaws of the first bath.
  first_seed() -> u16

  // A key that no print has, in any tab.
  new_key() -> Text
}

pub data RealChance {}

pub RealChance is Chance {
  fn first_seed(self) -> u16 { u16(Random.below(65536)) }
  fn new_key(self) -> Text { page.uuid() }
}
