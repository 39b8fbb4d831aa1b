import ./portrait { Tone }
import ./tapping { TapButton }
import ./toy

pub view Tones() {
  <section class="tones" role="group" aria-label="Skin color">
    <h2>"Color"</h2>
    for tone in Tone.all {
      color = tone.color * 255.0
      <TapButton
        class="plain tone"
        aria-label={tone.label}
        aria-pressed={toy.tone == tone}
        style.background="rgb({color.r} {color.g} {color.b})"
        on.press={toy.pick_tone(tone)}
      ></TapButton>
    }
  </section>
}
