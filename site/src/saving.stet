// Keeps the wall's prints in this browser, and holds on to those that it has no room for.
//
// The store writes all of its pending changes or none. One print that didn't fit would hold up
// every other change, even a removal that would make room for it. So the store is given one print
// at a time, and a print that's pressed, or brought back by Undo, goes through these states:
//
// - Untried. It's on the wall at once, but only in `unsaved`, where it waits for its turn.
// - Being written. It's in the store too. It stays in `unsaved`, in case the write fails.
// - Stored. The write worked, so it leaves `unsaved`. Only now would it survive a reload.
// - Failed. It's taken back out of the store, and the line by the wall names it. It's written
//   again every few seconds, and stays named until it's stored.
//
// A print can be thrown away in any state, which removes it from both places.
import browser
import storage
import ./notices
import ./print { Print }

const time_between_tries = 5s

// A removal needs no room, so one that hasn't worked after this long has failed for another reason.
const removal_time = 2s

// The store would show a notice for every write that fails, and so one at each try. This file warns
// once for each print instead.
live store = storage.records<Print>("prints", shows_notice: false)

// A print keeps its status while it's being written.
type Status = untried | failed
data Unsaved { print: Print, status: Status = :untried }

// The prints that are on the wall and not yet on disk, by key.
var unsaved = Map<Text, Unsaved>()

pub live is_loading = @store.is_loading
pub live is_refused = @store.is_unavailable
pub live unreadable_count = @store.unreadable.size

// Each print's number, by its key, whether or not it has been saved.
pub live numbers = Map.of(
  @store.all.map((key, print) => (key, print.number))
    + @unsaved.map((key, it) => (key, it.print.number)),
  entry => entry,
)

pub live failed_numbers =
  @unsaved.filter((_, it) => it.status == :failed).map((_, it) => it.print.number).sorted()

pub fn find(key: Str) -> Print? {
  if @unsaved.get(key) is some(it) { it.print } else { @store.all.get(key) }
}

pub fn add(key: Str, print: Print) { @unsaved[key] = Unsaved { print } }

pub fn remove(key: Str) {
  _ = @unsaved.swap_remove(key)
  @store.remove(key)
}

pub fn forget_unreadable() {
  for key in copy @store.unreadable { @store.remove(key) }
}

task save_in_turn {
  run while not @unsaved.is_empty()

  // This has the browser ask before the page is left.
  window.on_beforeunload(event => event.prevent_default())
  loop {
    for key in @unsaved.keys() {
      await wait_for_store_to_recover()
      await try_to_save(key)
    }

    await wait_for_next_try()
  }
}

// After a write fails, the store goes on saying so until it has taken that print back. A print that
// was written before then would seem to have failed too. Broken storage never recovers, so this
// gives up in the end.
fn wait_for_store_to_recover() {
  await race(() => { await until not @store.has_failed }, () => await sleep(removal_time))
}

// A new print goes at once. Nothing tells a page that there's room for one that has failed.
fn wait_for_next_try() {
  await race(
    () => { await until @unsaved.any((_, it) => it.status == :untried) },
    () => await sleep(time_between_tries),
  )
}

fn try_to_save(key: Str) {
  // It may have been thrown away while it waited for its turn.
  print = @unsaved.get(key)?.print else return
  @store.set(key, print)
  await until @store.is_saved or @store.has_failed
  match outcome_of_write(key) {
    :stored => _ = @unsaved.swap_remove(key)
    :failed => {
      @store.remove(key)
      mark_failed(key)
    }

    // If Undo has brought it back since, it's untried again, and has to stay in `unsaved`.
    :thrown_away => {}
  }
}

type Outcome = stored | failed | thrown_away

// Throwing a print away during its write removes it from the store. The store then finishes with
// nothing left to save, and yet the print isn't on disk.
fn outcome_of_write(key: Str) -> Outcome {
  if @store.has_failed { return :failed }
  if @store.all.has(key) { :stored } else { :thrown_away }
}

// Only a print's first failure gets a notice.
fn mark_failed(key: Str) {
  if edit @unsaved.get(key) is some(it) and it.status == :untried {
    it.status = :failed
    warn()
  }
}

// A print that fails is taken back at once, so a failure that lasts is a removal's.
task warn_of_failed_removal {
  run while @store.has_failed

  await sleep(removal_time)
  warn()
}

// If the browser refuses its storage, the line by the wall says all that there is to say.
fn warn() {
  if @is_refused { notices.warn_of_failed_save.stop() } else { notices.warn_of_failed_save() }
}
