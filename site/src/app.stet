import site
import ./stage { Stage }
import ./toolbox { Toolbox }

const config = site.Config { wasm: ["site/src/engine"] }

view Page() {
  <main class="bathroom dark">
    <Stage/>
    <div class="side left">
      <header>
        <h1>"Bath Wrinkles"</h1>
        <p>"A giant soggy fingertip. Give it a squash."</p>
      </header>
      <Toolbox/>
    </div>
  </main>
}
