// The buttons that soak and dry the fingertip.
import icons { Icon }
import ./fingertip { Treatment, soaked }
import ./tapping { TapButton }
import ./toy

pub view Bath() {
  // It says 0% only when it's quite dry, and 100% only when it's quite soaked.
  live percent = if toy.finger.wetness == 0 { 0 } else { max(toy.finger.wetness * 100 / soaked, 1) }

  <section class="bath">
    <TreatmentButton treatment={:soaking}><Icon name={icons.bath}/>"Soak"</TreatmentButton>
    <TreatmentButton treatment={:drying}><Icon name={icons.wind}/>"Dry"</TreatmentButton>
    <div class="wetness">
      <div class="bar" aria-hidden="true"><div style.width="{@percent}%"></div></div>
      <span>"{@percent}% soaked"</span>
    </div>
  </section>
}

// A finished treatment's button isn't really disabled, since it would lose the keyboard's focus.
view TreatmentButton(treatment: Treatment, children: view()) {
  <TapButton
    class="plain big"
    aria-pressed={toy.finger.treatment == treatment}
    aria-disabled={toy.finger.is_done_with(treatment)}
    on.press={toy.toggle(treatment)}
  >
    children()
  </TapButton>
}
