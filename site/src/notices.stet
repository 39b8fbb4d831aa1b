// Every notice that the page shows. app.stet's claims keep one from being shown in any other way.
//
// News and warnings each replace the last of their own, or they would pile up. Stet's toasts have
// no call for that, so each has a trick.
import widgets/toasts
import ./grip { peg_count }

// News has no button, since one would take F8 away from an offer of Undo.
table News | kind: toasts.Kind | duration: Duration {
  pressed  | :success          | 2s
  put_back | :info             | 5s
}

// `tell` finds the last notice by its kind, so two that shared one would dismiss each other.
claim every one: News {
  every other: News { one == other or one.kind != other.kind }
}

// A toast with no button can't be withdrawn, so this clicks the last one's Dismiss.
fn tell(news: News, text: Str) {
  toasts.show(text, kind: news.kind, duration: news.duration)

  // The click comes once the new toast is drawn at the top, so the last one is match 1. Dismiss is
  // the only button on news, which tells it from an offer or a warning of the same kind.
  Window.click_match(".toast[data-kind={news.kind.name}] button:only-of-type", 1)
}

pub fn tell_of_press(number: Int) { tell(:pressed, "You pressed print {number}.") }
pub fn tell_of_put_back(number: Int) { tell(:put_back, "Print {number} is back on the finger.") }

// A toast with a button goes when the action that's waiting for it is stopped. So a warning has an
// OK, and an action of its own, which restarts to replace it and leaves the other warnings alone.
fn warn(text: Str, kind: toasts.Kind = :warning, duration: Duration = 5s) {
  _ = await toasts.show_with_button(text, "OK", kind: kind, duration: duration)
}

pub action warn_of_no_peg() {
  restart if running

  await warn("All {peg_count} pegs are in use. Take one off first.")
}

pub action warn_of_full_wall(must_go: Int) {
  restart if running

  wanted = if must_go == 1 { "a print" } else { "{must_go} prints" }
  await warn("The wall is full. Throw {wanted} away to make room.")
}

pub action warn_of_failed_save() {
  restart if running

  await warn("Your changes couldn't be saved on this device.", kind: :error, duration: 10s)
}

// Returns true if Undo is pressed in time. Each offer is for its own print, so none is replaced.
pub fn offer_undo(number: Int) -> Bool {
  await toasts.show_with_button("You threw print {number} away.", "Undo", duration: 10s)
}
