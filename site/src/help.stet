// Why fingers wrinkle, and things to try.
import icons { Icon }
import widgets/dialog
import widgets/shortcuts
import ./closing { ClosingButton }
import ./commands

pub view Help() {
  var is_open = false

  <button class="plain big why" on.click={@is_open = true}>
    <Icon name={icons.lightbulb}/>
    "Why does it wrinkle?"
  </button>
  if @is_open {
    <dialog.Dialog class="help" aria-labelledby="help-title" on.close={@is_open = false}>
      <header>
        <h2 id="help-title">"Why does it wrinkle?"</h2>
        <ClosingButton class="ghost icon" aria-label="Close" on.press={@is_open = false}>
          <Icon name={icons.x}/>
        </ClosingButton>
      </header>
      <Explanation/>
    </dialog.Dialog>
  }
}

view Explanation() {
  <p>
    "Your fingertip is a stiff skin on a soft pad. In the bath, the tiny blood vessels in the pad "
    "tighten, and the pad shrinks. The skin doesn’t, so now there’s too much of it. It can stand a "
    "little squeezing, but then it has to buckle, like a rug that’s pushed against a wall."
  </p>
  <h3>"Things to try"</h3>
  <ul>
    <li>"Pinch a maze and keep holding. Watch the ridges line up and zip together."</li>
    <li>"Make the skin thicker. Thick skin is harder to bend, so its ridges are further apart."</li>
    <li>"Drag the lamp to the middle. Without shadows, the folds are harder to see."</li>
    <li>"Twist a dry fingertip, and then a soaked one. Which one keeps the spiral?"</li>
    <li>
      "Make a face on a dry fingertip. Switch Pegs on, and leave two Small twists for eyes and a "
      "Medium pinch, dragged down, for a mouth. Shift them about by their heads, and press a print."
    </li>
    <li>
      "Print a spiral, and then spoil it. Open the print and choose “Put it back on”. The finger "
      "comes back soaked, with your spiral on it, ready for the lamp."
    </li>
    <li>"On a touch screen, push with two fingers at once."</li>
  </ul>
  <div class="wide-only">
    <h3>"Keys"</h3>
    <p>"Tab to the fingertip, move with the arrow keys, and hold Space to grip."</p>
    <p>"Tab on to a peg. The arrow keys move it, and Delete takes it off."</p>
    <shortcuts.Sheet commands={commands.all}/>
  </div>
}
