// What a player can do with the wall's prints.
import ./chance { Chance }
import ./notices
import ./print { Print }
import ./saving
import ./toy

// All the prints are read each time that the page opens, so there's a limit.
const most_prints = 24

// These aren't given out again, since Undo may bring their prints back.
var thrown_numbers = List<Int>()

// The newest is first. Two tabs can give out the same number, so the key settles a tie.
pub live keys = saving.numbers.keys().sorted_by(key => (saving.numbers[key], key[..])).reversed()

pub fn press() {
  claim never uses saving.add except [take_print]

  if saving.is_loading { return }

  // Undo, or another tab, can take the wall past its limit.
  must_go = @keys.size + 1 - most_prints
  if must_go > 0 { notices.warn_of_full_wall(must_go) } else { notices.tell_of_press(take_print()) }
}

// Returns its number.
fn take_print() -> Int {
  // What's saved has every height of the skin.
  claim before saving.add(_, print) {
    last toy.skin() returned skin and print.heights == skin.heights
  }

  print = Print.of(toy.skin(), saving.numbers.values() + @thrown_numbers)
  saving.add(Chance.new_key(), print)
  print.number
}

pub fn put_back(key: Str) {
  // The fingertip is given the print that has this key, and no other.
  claim before toy.put_back(given) { last saving.find(key) returned found and found == given }

  // It changes and removes no saved print.
  claim never uses Storage
  claim never uses saving.add
  claim never uses saving.remove

  print = saving.find(key) else return
  toy.put_back(print)
  notices.tell_of_put_back(print.number)
}

pub action throw_away(key: Text) {
  overlap if running

  print = saving.find(key) else return
  saving.remove(key)
  @thrown_numbers.push(print.number)
  if await notices.offer_undo(print.number) { saving.add(key, print) }
}
