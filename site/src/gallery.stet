// The wall of prints, and a close look at one of them.
import browser
import icons { Icon }
import widgets/dialog
import ./closing { ClosingButton }
import ./grid { height, width }
import ./inking
import ./print { Print }
import ./prints
import ./saving
import ./stage
import ./tapping { TapButton }

pub view Gallery() {
  var open_key: Text? = none

  // A print's close look ends when it's thrown away, here or in another tab.
  task close_when_gone {
    run while @open_key is some(key) and not prints.keys.has(key)

    @open_key = none
  }

  fn put_back(key: Str) {
    prints.put_back(key)
    @open_key = none
    stage.focus_skin()
  }

  <section class="gallery" aria-label="Your prints">
    <TapButton class="plain big press" disabled={saving.is_loading} on.press={prints.press()}>
      <Icon name={icons.stamp}/>
      "Press a print"
    </TapButton>
    <Troubles/>
    if prints.keys.is_empty() {
      <p class="note">
        "Made a pattern that you like? Press a print of it before you dry it smooth."
      </p>
    }
    <ul class="wall" tabindex="-1">
      for key in prints.keys {
        print = saving.find(key) else continue
        <li>
          <button class="plain pinned" aria-label="Print {print.number}" on.click={@open_key = key}>
            <Inked print={print} zoom={1}/>
            <span>{print.number}</span>
          </button>
        </li>
      }
    </ul>
  </section>
  if @open_key is some(key) and saving.find(key) is some(print) {
    <CloseLook
      print={print}
      on.close={@open_key = none}
      on.put_back={put_back(key)}
      on.throw_away={prints.throw_away(key)}
    />
  }
}

// Why the wall may not have all the prints that were pressed.
view Troubles() {
  if saving.is_refused {
    <div class="trouble" role="status">
      <p>"This browser can't keep prints. Download any that you want to keep."</p>
    </div>
  } else if not saving.failed_numbers.is_empty() {
    <div class="trouble" role="alert"><p>{unsaved_line(saving.failed_numbers)}</p></div>
  }
  if saving.unreadable_count > 0 {
    <div class="trouble" role="status">
      <p>"{saving.unreadable_count.with_noun("saved print", "saved prints")} can't be read."</p>
      <button class="small" on.click={saving.forget_unreadable()}>
        if saving.unreadable_count == 1 { "Forget it" } else { "Forget them" }
      </button>
    </div>
  }
}

fn unsaved_line(numbers: [Int]) -> Text {
  words = numbers.map(number => "{number}")
  last = words.size - 1
  (prints_named, them) = if last == 0 {
    ("Print {words[0]}", "it")
  } else {
    ("Prints {words[..last].join(", ")} and {words[last]}", "them")
  }

  "{prints_named} couldn't be saved. Throw some away to make room, or download {them}."
}

view CloseLook(print: Print, on.close, on.put_back, on.throw_away) {
  var picture: HTMLCanvasElement? = none

  fn download() {
    canvas = @picture else return
    png = await canvas.blob("image/png") else panic("the browser couldn't make the picture")
    Files.download(File([png], "wrinkle-print-{print.number}.png"))
  }

  <dialog.Dialog
    class="close-look"
    aria-label="Print {print.number}, close up"
    on.close={on.close()}
  >
    <header>
      <h2>"Print {print.number}"</h2>
      <ClosingButton class="ghost icon" aria-label="Close" on.press={on.close()}>
        <Icon name={icons.x}/>
      </ClosingButton>
    </header>
    <Inked print={print} zoom={4} on.ready={@picture = value}/>
    <footer>
      <ClosingButton class="put-back" on.press={on.put_back()}>
        <Icon name={icons.fingerprint}/>
        "Put it back on"
      </ClosingButton>
      <ClosingButton on.press={on.throw_away()}>
        <Icon name={icons.trash}/>
        "Throw away"
      </ClosingButton>
      <button class="primary" disabled={@picture is none} on.click={await download()}>
        <Icon name={icons.download}/>
        "Download"
      </button>
    </footer>
  </dialog.Dialog>
}

// A print never changes, so it's painted once.
view Inked(print: Print, zoom: Size, on.ready: HTMLCanvasElement) {
  fn paint(canvas: HTMLCanvasElement) {
    await inking.paint(canvas, print, zoom)
    await on.ready(canvas)
  }

  <canvas
    width={width * zoom}
    height={height * zoom}
    role="img"
    aria-label="The ridges in ink"
    on.mount={await paint(element)}
  ></canvas>
}
