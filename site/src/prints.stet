// The prints that are saved in this browser.
import page
import storage
import widgets/toasts
import ./print { Print }
import ./toy

// All the prints are read each time that the page opens, so there's a limit.
const most_prints = 24

live saved = storage.records<Print>("prints")

// These aren't given out again, since Undo may bring their prints back.
var thrown_numbers = List<Int>()

pub live is_loading = @saved.is_loading

// The newest is first. Two tabs can give out the same number, so the key settles a tie.
pub live keys = @saved.all.keys().sorted_by(key => (@saved.all[key].number, key[..])).reversed()

pub fn find(key: Str) -> Print? { @saved.all.get(key) }

pub fn press() {
  if @is_loading { return }
  if @saved.all.size >= most_prints {
    toasts.show("The wall is full. Throw a print away to make room.", kind: :warning)
    return
  }

  print = Print.of(toy.finger.skin, @saved.all.map((_, other) => other.number) + @thrown_numbers)
  toasts.show("You pressed print {print.number}.", duration: 2s)
  @saved.set(page.uuid(), print)
}

pub action throw_away(key: Text) {
  overlap if running

  print = find(key) else return
  @saved.remove(key)
  @thrown_numbers.push(print.number)
  if await toasts.show_with_button("You threw print {print.number} away.", "Undo") {
    @saved.set(key, print)
  }
}
