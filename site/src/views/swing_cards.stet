// A card for each swing: its period and decay, how well they fit, and who moves with whom.
import icons { Icon }
import ../analysis/study { Study }
import ../analysis/swings { Mode }
import ../session
import ../warnings
import ../wording
import ./swing_pictures { FitPicture, ShapePicture }

pub view SwingCards(found: Study) {
  var is_moving = false

  <section class="sheet modes">
    <hgroup>
      <h2>"How the regions swung"</h2>
      <p>{(introduction(found) + warnings.about_fit(session.recording, found)).join(" ")}</p>
    </hgroup>
    if found.swings is some(swings) and not swings.modes.is_empty() {
      <button
        class="small set-swinging"
        aria-pressed={@is_moving}
        on.click={@is_moving = not @is_moving}
      >
        <Icon name={if @is_moving { icons.pause } else { icons.play }}/>"Set them swinging"
      </button>
      for i, mode in swings.modes key i {
        <Card
          mode={mode}
          start_seconds={session.recording.seconds_in(swings.first_sample - found.listed_at)}
          is_moving={@is_moving}
        />
      }
    }
  </section>
}

fn introduction(found: Study) -> List<Text> {
  swings = found.swings else return []
  seconds = "{swings.seconds.to_fixed(0)} s"
  if swings.modes.is_empty() {
    [
      "With the common frequency taken out, no swing stands clear of the noise in the next {seconds}.",
    ]
  } else {
    [
      "With the common frequency taken out, {swings.modes.size.with_noun("pattern of swinging stands", "patterns of swinging stand")} clear of the noise in the next {seconds}. One with a damping ratio under 5% dies out too slowly.",
    ]
  }
}

fn period_text(mode: Mode) -> Text {
  if mode.verdict.finding == :withheld(:poor_fit) {
    "Roughly every {mode.period_seconds.to_fixed(1)} s"
  } else {
    "Every {mode.period_seconds.to_fixed(2)} s"
  }
}

fn percent(permille: Int) -> Text { "{wording.percent(permille).replace("-", "−")}%" }

view Card(mode: Mode, start_seconds: F64, is_moving: Bool) {
  <article class="mode">
    <header>
      <h3>
        {period_text(mode)}
        <small>"{(1.0 / mode.period_seconds).to_fixed(2)} Hz"</small>
      </h3>
      if mode.verdict.decay() is some(it) {
        <strong>"{percent(it.damping_permille)} damping"</strong>
        <span class="range">"{percent(it.low_permille)} to {percent(it.high_permille)}"</span>
      }
      pace = mode.verdict.decay()?.pace()
      <span
        class="badge"
        class.success={pace == :fast_enough}
        class.warning={pace == :too_close}
        class.danger={pace is some(:too_slow | :growing)}
      >
        {wording.pace(pace)}
      </span>
    </header>
    <div class="fit">
      <p class="decay">{wording.decay_finding(mode.verdict)}</p>
      <FitPicture mode={mode} start_seconds={start_seconds}/>
    </div>
    <div class="shape">
      <p class="sides">{wording.sides(session.recording, mode, session.regions)}</p>
      <ShapePicture mode={mode} is_moving={is_moving}/>
    </div>
  </article>
}
