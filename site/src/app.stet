import site
import widgets/toasts
import ./bath { Bath }
import ./chance { Chance, RealChance }
import ./commands
import ./gallery { Gallery }
import ./help { Help }
import ./inside { Inside }
import ./notices
import ./scenery { Weather }
import ./stage { Stage }
import ./toolbox { Toolbox }
import ./tones { Tones }
import ./toy

const config = site.Config { wasm: ["site/src/engine"] }

// A notice is replaced by finding it among the others, so they all go through notices.stet.
claim never uses toasts.show except [notices.tell]
claim never uses toasts.show_with_button except [notices.warn, notices.offer_undo]

with Chance = RealChance {}

view Page() {
  <main class="bathroom dark {toy.finger.treatment.name}" on.keydown={commands.hear(event)}>
    <div class="scene">
      <Stage/>
      <Weather/>
    </div>
    <div class="side left">
      <header>
        <h1>"Bath Wrinkles"</h1>
        <p>"A giant soggy fingertip. Give it a squash."</p>
      </header>
      <Toolbox/>
      <Bath/>
      <Tones/>
      <Help/>
    </div>
    <div class="side right">
      <Inside/>
      <Gallery/>
    </div>
    <toasts.ToastList/>
  </main>
}
