// What a player can do with the wall's prints.
import widgets/toasts
import ./chance { Chance }
import ./print { Print }
import ./saving
import ./toy

// All the prints are read each time that the page opens, so there's a limit.
const most_prints = 24

// These aren't given out again, since Undo may bring their prints back.
var thrown_numbers = List<Int>()

// The newest is first. Two tabs can give out the same number, so the key settles a tie.
pub live keys = saving.numbers.keys().sorted_by(key => (saving.numbers[key], key[..])).reversed()

pub fn press() {
  claim never uses saving.add except [take_print]

  if saving.is_loading { return }

  // Undo, or another tab, can take the wall past its limit.
  must_go = @keys.size + 1 - most_prints
  if must_go > 0 { warn_of_full_wall(must_go) } else { announce(take_print()) }
}

// Returns its number.
fn take_print() -> Int {
  // What's saved has every height of the skin.
  claim before saving.add(_, print) {
    last toy.skin() returned skin and print.heights == skin.heights
  }

  print = Print.of(toy.skin(), saving.numbers.values() + @thrown_numbers)
  saving.add(Chance.new_key(), print)
  print.number
}

// A plain toast can't be withdrawn, so this presses Dismiss on the last print's, which is the only
// one of its kind. A toast with a button could be, but it would take F8 away from an Undo.
fn announce(number: Int) {
  toasts.show("You pressed print {number}.", kind: :success, duration: 2s)

  // This happens once the new one has been drawn, at the top of the list.
  Window.click_match(".toast[data-kind=success] button", 1)
}

// Plain warnings would pile up. One with a button goes when its action restarts.
action warn_of_full_wall(must_go: Int) {
  restart if running

  wanted = if must_go == 1 { "a print" } else { "{must_go} prints" }
  warning = "The wall is full. Throw {wanted} away to make room."
  _ = await toasts.show_with_button(warning, "OK", kind: :warning, duration: 5s)
}

pub fn put_back(key: Str) {
  // The fingertip is given the print that has this key, and no other.
  claim before toy.put_back(given) { last saving.find(key) returned found and found == given }

  // It changes and removes no saved print.
  claim never uses Storage
  claim never uses saving.add
  claim never uses saving.remove

  print = saving.find(key) else return
  toy.put_back(print)
  toasts.show("Print {print.number} is back on the finger.")

  // This dismisses the last such notice, as `announce` does. An offer of Undo is of the same kind,
  // but has a second button.
  Window.click_match(".toast[data-kind=info] button:only-of-type", 1)
}

pub action throw_away(key: Text) {
  overlap if running

  print = saving.find(key) else return
  saving.remove(key)
  @thrown_numbers.push(print.number)
  if await toasts.show_with_button("You threw print {print.number} away.", "Undo") {
    saving.add(key, print)
  }
}
