// Keeps the wall's prints in this browser, and holds on to those that it has no room for.
import browser
import storage
import ./notices
import ./print { Print }

const time_between_tries = 5s

// A removal needs no room, so one that hasn't worked after this long has failed for another reason.
const removal_time = 2s

// Its own notice would come back at every try.
live saved = storage.records<Print>("prints", shows_notice: false)

// A print that's on the wall, and not yet on disk.
data Waiting { print: Print, has_failed: Bool = false }

var waiting = Map<Text, Waiting>()

pub live is_loading = @saved.is_loading
pub live is_refused = @saved.is_unavailable
pub live unreadable_count = @saved.unreadable.size

// Each print's number, by its key, whether or not it has been saved.
pub live numbers = Map.of(
  @saved.all.map((key, print) => (key, print.number))
    + @waiting.map((key, it) => (key, it.print.number)),
  entry => entry,
)

pub live failed_numbers =
  @waiting.filter((_, it) => it.has_failed).map((_, it) => it.print.number).sorted()

pub fn find(key: Str) -> Print? {
  if @waiting.get(key) is some(it) { it.print } else { @saved.all.get(key) }
}

pub fn add(key: Str, print: Print) { @waiting[key] = Waiting { print } }

pub fn remove(key: Str) {
  _ = @waiting.swap_remove(key)
  @saved.remove(key)
}

pub fn forget_unreadable() {
  for key in copy @saved.unreadable { @saved.remove(key) }
}

task save_waiting {
  run while not @waiting.is_empty()

  // This has the browser ask before the page is left.
  window.on_beforeunload(event => event.prevent_default())
  loop {
    for key in @waiting.keys() { await save(key) }

    // A new print goes at once. Nothing tells a page that there's room for the others.
    await race(
      () => { await until @waiting.any((_, it) => not it.has_failed) },
      () => await sleep(time_between_tries),
    )
  }
}

// The records store all of their unsaved changes or none. So they're given one print at a time, and
// one that doesn't fit is taken back, or it would hold up every other change.
fn save(key: Str) {
  // Until the last one has been taken back, this one would seem to have failed too.
  await race(() => { await until not @saved.has_failed }, () => await sleep(removal_time))
  print = @waiting.get(key)?.print else return
  @saved.set(key, print)
  await until @saved.is_saved or @saved.has_failed
  if @saved.has_failed {
    @saved.remove(key)
    if edit @waiting.get(key) is some(it) and not it.has_failed {
      it.has_failed = true
      warn()
    }
  } else if @saved.all.has(key) {
    // The records haven't got one that was thrown away meanwhile, even if Undo has brought it back.
    _ = @waiting.swap_remove(key)
  }
}

task warn_of_failed_removal {
  run while @saved.has_failed

  await sleep(removal_time)
  warn()
}

// If the browser refuses its storage, the line by the wall says all that there is to say.
fn warn() {
  if @is_refused { notices.warn_of_failed_save.stop() } else { notices.warn_of_failed_save() }
}
