// The keyboard's shortcuts.
import widgets/shortcuts { Command }
import ./fingertip { Treatment }
import ./grip { Tool }
import ./prints
import ./toy

pub type Action = pick(Tool) | toggle(Treatment) | press_print

pub const all: List<Command<Action>> = [
  Command { id: :pick(:push), label: "Push", keys: "1" },
  Command { id: :pick(:pinch), label: "Pinch", keys: "2" },
  Command { id: :pick(:twist), label: "Twist", keys: "3" },
  Command { id: :pick(:squeeze), label: "Squeeze", keys: "4" },
  Command { id: :toggle(:soaking), label: "Soak", keys: "s" },
  Command { id: :toggle(:drying), label: "Dry", keys: "d" },
  Command { id: :press_print, label: "Press a print", keys: "p" },
]

var listener = shortcuts.Listener()

pub fn hear(event: KeyEvent) {
  // A key that's held down would fill the wall with prints.
  if event.repeat { return }
  command = @listener.press(event, all) else return
  match command {
    :pick(tool) => toy.pick_tool(tool)
    :toggle(treatment) => toy.toggle(treatment)
    :press_print => prints.press()
  }
}
