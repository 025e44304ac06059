// The controls that show the hand's rhythm, and keep one going for it.
import icons { Icon }
import ./ear { full_swing }
import ./play
import ./tempo { per_minute, top_notch }

pub view RhythmControls() {
  <section class="rhythm">
    <header>
      <h2>"Rhythm"</h2>
      <p class="tempo"><b>"{per_minute(play.notch)}"</b>" shakes a minute"</p>
    </header>
    <div class="scale">
      <AnswerChart/>
      <input
        type="range"
        min="0"
        max={top_notch}
        aria-label="Tempo"
        aria-valuetext="{per_minute(play.notch)} shakes a minute"
        value={Int(play.notch)}
        on.input={play.set_notch(value)}
      />
      <p class="legend"><small>"slow heave"</small><small>"quick shiver"</small></p>
    </div>
    <div class="buttons">
      <button class="primary" on.click={play.toggle_steady_hand()}>
        if play.is_steady {
          <Icon name={icons.square}/> "Stop shaking"
        } else {
          <Icon name={icons.play}/> "Shake for me"
        }
      </button>
      <button on.click={play.next_grip()}><Icon name={icons.hand}/>"Next bough"</button>
    </div>
  </section>
}

const chart_height = 20.0

// A bar for each rhythm that has been tried, in the color of any branch that swung alone to it.
view AnswerChart() {
  live answers = play.harvest.ear.answers

  <svg
    viewBox="-0.5 0 {top_notch + 1} {chart_height}"
    role="img"
    aria-label="How far the tree has swung at each tempo"
  >
    <rect class="cursor" x={F64(play.notch) - 1.0} width="2" height={chart_height} rx="0.6"/>
    for notch, answer in @answers key notch {
      height = (chart_height * answer.swing / full_swing).clamp(0.6, chart_height)
      <rect
        class="bar"
        x={F64(notch) - 0.4}
        y={chart_height - height}
        width="0.8"
        height={height}
        rx="0.3"
        fill={answer.soloist?.color else "#66806b"}
      />
    }
  </svg>
}
