// Steps and questions about the wall of prints, the notices and what's in storage.
import json
import test_tabs { BrowserTab, css, wait }
import ../print { Print }
import ../skin { Height }
import ./playing { make_pattern, wait_until_soaked }

// A click also shows that nothing covers its button. Enter reaches a button that's under a notice,
// and isn't ignored straight after a dialog has closed.
pub type Way = click | enter

fn Way.press(self, tab: BrowserTab, button: Str) {
  if self == :click { tab.click(button) } else { tab.press_in(button, "enter") }
}

// Waits until it has finished opening. By then, a click on the button that closed the last one is
// no longer ignored.
pub fn open_dialog(tab: BrowserTab, button: Str, way: Way = :click) {
  way.press(tab, button)
  wait(600ms)
}

// No time passes in these two, so the skin takes no step, and storage has yet to hear of it.
pub fn throw_out(tab: BrowserTab, number: Int, way: Way = :click) {
  for button in ["Print {number}", "Throw away"] { way.press(tab, button) }
}

pub fn put_back(tab: BrowserTab, number: Int, way: Way = :click) {
  for button in ["Print {number}", "Put it back on"] { way.press(tab, button) }
}

// The newest is first.
pub fn numbers(tab: BrowserTab) -> List<Text> { tab.texts(css(".pinned")) }

// The words of each line by the wall, without its button.
pub fn troubles(tab: BrowserTab) -> List<Text> { tab.texts(css(".trouble p")) }

// The words of each notice, or each of one kind, without its buttons. The newest is first.
pub fn notices(tab: BrowserTab, kind: Str = "") -> List<Text> {
  tab.texts(css(if kind.is_empty() { ".toast span" } else { ".toast[data-kind={kind}] span" }))
}

pub fn stored_text(tab: BrowserTab, key: Str) -> Text? { tab.stored_file("prints/{key}")?.text() }

pub fn stored_print(tab: BrowserTab, key: Str) -> Print? {
  json.decode<Print>(try stored_text(tab, key))
}

// This needs a ChosenChance, which stores the first print that's pressed under 1, and so on.
pub fn stored_heights(tab: BrowserTab, key: Int) -> List<Height> {
  stored_print(tab, "{key}")?.heights else panic("print {key} wasn't saved")
}

// Reads the skin by pressing a print of it.
pub fn printed(tab: BrowserTab) -> List<Height> {
  tab.press("p")
  wait(100ms)
  stored_heights(tab, numbers(tab).size)
}

// Soaks a toy that has just opened, twists a spiral into it, and presses a print of that.
pub fn print_spiral(tab: BrowserTab) -> List<Height> {
  wait_until_soaked()
  make_pattern(tab, "Twist")
  printed(tab)
}
