import site
import ./stage { Stage }

const config = site.Config { wasm: ["site/src/engine"] }

view Page() {
  <main class="bathroom dark">
    <h1>"Bath Wrinkles"</h1>
    <Stage/>
  </main>
}
