// The prints that are saved in this browser.
import storage
import widgets/toasts
import ./chance { Chance }
import ./print { Print }
import ./toy

// All the prints are read each time that the page opens, so there's a limit.
const most_prints = 24

live saved = storage.records<Print>("prints")

// These aren't given out again, since Undo may bring their prints back.
var thrown_numbers = List<Int>()

pub live is_loading = @saved.is_loading
pub live is_storage_refused = @saved.is_unavailable
pub live unreadable_count = @saved.unreadable.size

// The newest is first. Two tabs can give out the same number, so the key settles a tie.
pub live keys = @saved.all.keys().sorted_by(key => (@saved.all[key].number, key[..])).reversed()

pub fn find(key: Str) -> Print? { @saved.all.get(key) }

// This is apart so that a claim can name it, which it can't do with the storage's own `set`.
fn save_new(print: Print) { @saved.set(Chance.new_key(), print) }

pub fn press() {
  claim never uses save_new except [take_print]

  if @is_loading { return }

  // Undo, or another tab, can take the wall past its limit.
  must_go = @saved.all.size + 1 - most_prints
  if must_go > 0 { warn_of_full_wall(must_go) } else { announce(take_print()) }
}

// Returns its number.
fn take_print() -> Int {
  // What's saved has every height of the skin.
  claim before save_new(print) {
    last toy.skin() returned skin and print.heights == skin.heights
  }

  print = Print.of(toy.skin(), @saved.all.map((_, other) => other.number) + @thrown_numbers)
  save_new(print)
  print.number
}

// A plain toast can't be withdrawn, so this presses Dismiss on the last print's, which is the only
// one of its kind. A toast with a button could be, but it would take F8 away from an Undo.
fn announce(number: Int) {
  toasts.show("You pressed print {number}.", kind: :success, duration: 2s)

  // This happens once the new one has been drawn, at the top of the list.
  Window.click_match(".toast[data-kind=success] button", 1)
}

// Plain warnings would pile up. One with a button goes when its action restarts.
action warn_of_full_wall(must_go: Int) {
  restart if running

  wanted = if must_go == 1 { "a print" } else { "{must_go} prints" }
  warning = "The wall is full. Throw {wanted} away to make room."
  _ = await toasts.show_with_button(warning, "OK", kind: :warning, duration: 5s)
}

pub fn put_back(key: Str) {
  // The fingertip is given the print that has this key, and no other.
  claim before toy.put_back(given) { last find(key) returned found and found == given }

  // It changes and removes no saved print.
  claim never uses Storage

  print = find(key) else return
  toy.put_back(print)
  toasts.show("Print {print.number} is back on the finger.")

  // This dismisses the last such notice, as `announce` does. An offer of Undo is of the same kind,
  // but has a second button.
  Window.click_match(".toast[data-kind=info] button:only-of-type", 1)
}

pub action throw_away(key: Text) {
  overlap if running

  print = find(key) else return
  @saved.remove(key)
  @thrown_numbers.push(print.number)
  if await toasts.show_with_button("You threw print {print.number} away.", "Undo") {
    @saved.set(key, print)
  }
}

pub fn forget_unreadable() {
  for key in copy @saved.unreadable { @saved.remove(key) }
}
