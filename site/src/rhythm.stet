// The controls that show the hand's rhythm, and keep one going for it.
import icons { Icon }
import ./play
import ./tempo { per_minute, top_notch }

pub view RhythmControls() {
  <section>
    <header>
      <h2>"Rhythm"</h2>
      <p class="tempo"><b>"{per_minute(play.notch)}"</b>" shakes a minute"</p>
    </header>
    <div class="scale">
      <input
        type="range"
        min="0"
        max={top_notch}
        aria-label="Tempo"
        aria-valuetext="{per_minute(play.notch)} shakes a minute"
        value={Int(play.notch)}
        on.input={play.set_notch(value)}
      />
      <p class="legend"><small>"slow heave"</small><small>"quick shiver"</small></p>
    </div>
    <div class="buttons">
      <button class="primary" on.click={play.toggle_steady_hand()}>
        if play.is_steady {
          <Icon name={icons.square}/> "Stop shaking"
        } else {
          <Icon name={icons.play}/> "Shake for me"
        }
      </button>
      <button on.click={play.next_grip()}><Icon name={icons.hand}/>"Next bough"</button>
    </div>
  </section>
}
