// The list of what was found, and the setting that decides how small a jump counts.
import page
import ../analysis/disturbances { Disturbance }
import ../analysis/noise { thresholds }
import ../analysis/sighting { jump_seconds }
import ../analysis/study { Study }
import ../session
import ../warnings
import ../wording

// A list that's no longer than this hardly scrolls, and is left where it is.
const short_list = 12

pub view DisturbanceList() {
  task follow_selection {
    restart on session.selected

    id = session.selected else return
    if session.disturbances.size <= short_list { return }
    await next_draw()
    if not is_selection_in_sight() { Window.scroll_to_row("entries", "{id}", 0.0) }
  }

  <aside class="found" aria-label="Disturbances">
    <h2>{session.disturbances.size.with_noun("disturbance", "disturbances")}</h2>
    if warnings.about_silences(session.recording, session.silences) is some(note) {
      <p class="alert warning">{note}</p>
    }
    <ol id="entries">
      for disturbance in session.disturbances row_height 64 {
        <li><Entry disturbance={disturbance}/></li>
      }
    </ol>
    <label>
      "Smallest jump"
      <select value={session.threshold} on.change={session.set_threshold(value)}>
        for threshold in thresholds {
          <option value="{threshold}">"{threshold / 1000} mHz in {jump_seconds} s"</option>
        }
      </select>
    </label>
    for note in warnings.about_noise(session.threshold, session.noise_microhertz) {
      <p class="alert warning">{note}</p>
    }
  </aside>
}

fn is_selection_in_sight() -> Bool {
  entry = page.rect("#entries [aria-current=true]") else return false
  box = page.rect("#entries") else return false
  box.y <= entry.y and entry.y + entry.height <= box.y + box.height
}

// On a narrow screen the list is below the chart, so a choice would otherwise seem to do nothing.
fn choose(disturbance: Disturbance) {
  session.select(disturbance.id)
  if Window.matches_media("(width < 62rem)") { Window.scroll_to("findings") }
}

view Entry(disturbance: Disturbance) {
  label = session.label_of(disturbance)

  <button
    class="plain entry"
    aria-current={session.selected == disturbance.id}
    on.click={choose(disturbance)}
  >
    <span class="pin {disturbance.sighting.scope.name}">"{disturbance.id + 1}"</span>
    <strong>{label.title}</strong>
    <small>"{session.start_of(disturbance)} · {label.seen_at}"</small>
    if session.studies.get(disturbance.id) is some(found) { <Highlights found={found}/> }
  </button>
}

view Highlights(found: Study) {
  if found.fall is some(fall) {
    <span class="size">{wording.change(fall.change_hertz())}</span>
  }

  paces = found.modes().filter_map(mode => mode.verdict.decay()?.pace())

  if paces.has(:growing) {
    <span class="badge danger">"A swing grows"</span>
  } else if paces.has(:too_slow) {
    <span class="badge danger">"Swings die too slowly"</span>
  } else if paces.has(:too_close) {
    <span class="badge warning">"Swings may die too slowly"</span>
  }
}
