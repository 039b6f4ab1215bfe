// The heading of the selected disturbance, and its main figures.
import icons { Icon }
import ../analysis/fall { Fall }
import ../analysis/power { power_lost }
import ../analysis/sighting { jump_seconds }
import ../analysis/study { Study }
import ../analysis/trace { Point }
import ../readings/made_up_day { own_regions }
import ../session
import ../warnings
import ../wording

const slope_windows_ms: List<Int> = [500, 1000, 2000]

// A planted incident belongs to a disturbance that's found within this time of it.
const story_seconds = 30

pub view Heading(found: Study) {
  id = found.disturbance.id

  <header class="heading">
    <hgroup>
      <h2>"{wording.title(found)} at {session.recording.clock_at(found.listed_at)}"</h2>
      <p>{wording.explanation(session.recording, found.sighting, session.threshold)}</p>
      if session.source is some(source) {
        for incident in source.incidents key incident.sample {
          if (incident.sample - found.listed_at).abs() <= story_seconds * session.recording.rate {
            <p class="story">"What was made up: {incident.story}"</p>
            if incident.inertia_story() is some(story) { <p class="inertia-story">{story}</p> }
          }
        }
      }
    </hgroup>
    <button
      class="ghost icon"
      aria-label="Previous disturbance"
      data-tip="Previous disturbance"
      disabled={id == 0}
      on.click={session.step(-1)}
    >
      <Icon name={icons.chevron_left}/>
    </button>
    <button
      class="ghost icon"
      aria-label="Next disturbance"
      data-tip="Next disturbance"
      disabled={id + 1 >= session.disturbances.size}
      on.click={session.step(1)}
    >
      <Icon name={icons.chevron_right}/>
    </button>
  </header>
}

pub view NothingFound() {
  <header class="heading">
    <hgroup>
      <h2>"No disturbances"</h2>
      <p>
        "No station moved by {session.threshold / 1000} mHz in {jump_seconds} s. You can still zoom and measure, or look for smaller jumps."
      </p>
    </hgroup>
  </header>
}

pub view Figures(found: Study) {
  if found.fall is some(it) {
    <dl class="figures">
      <Slope found={found}/>
      <div>
        <dt>"{wording.words_for(it.direction).lowest_label} point"</dt>
        <dd class="figure">{wording.hertz(it.extreme.hertz)}</dd>
        <dd>"{wording.change(it.change_hertz())}, after {since_onset(it, it.extreme)}"</dd>
        if it.is_cut_short {
          <dd class="warning">"So far. {warnings.unturned}"</dd>
        }
      </div>
      <Recovery it={it} end={found.common.end()} label="Halfway back" reached={it.half_back}/>
      <Recovery it={it} end={found.common.end()} label="90% back" reached={it.nine_tenths_back}/>
    </dl>
  }
  for note in warnings.under_figures(session.recording, found, session.slope_samples) {
    <p class="alert warning">{note}</p>
  }
}

fn since_onset(it: Fall, point: Point) -> Text {
  wording.duration(session.recording.seconds_in(point.sample - it.onset))
}

view Slope(found: Study) {
  <div>
    <dt>"Initial slope"</dt>
    <dd class="figure">
      if session.slope is some(line) {
        {wording.slope(line.hertz_per_second(session.recording.rate))}
      } else {
        "Unknown"
      }
    </dd>
    <dd>
      if session.slope is not none {
        "over the first "
      } else {
        "{warnings.why_no_slope(found)} in the first "
      }
      <select
        aria-label="Slope window"
        value={session.slope_ms}
        on.change={session.set_slope_ms(value)}
      >
        for ms in slope_windows_ms { <option value="{ms}">"{F64(ms) / 1000.0} s"</option> }
      </select>
    </dd>
    if power_lost(session.recording, found, session.slope_samples) is some(lost) {
      <dd class="power">{wording.loss(lost, found.sighting.direction)}</dd>
    }
  </div>
}

view Recovery(it: Fall, end: Int, label: Str, reached: Point?) {
  <div>
    <dt>{label}</dt>
    if reached is some(point) {
      <dd class="figure">{since_onset(it, point)}</dd>
      <dd>"at {wording.hertz(point.hertz)}"</dd>
    } else {
      <dd class="figure">"Not yet"</dd>
      <dd>"after {wording.duration(session.recording.seconds_in(end - it.onset))}"</dd>
    }
  </div>
}

pub view WeightingNote() {
  if not session.regions.is_empty() {
    weights = session.regions.map(it => "{it.name} {wording.inertia(it.inertia)} GW·s")
    <p class="weighting">
      "The figures, chart, ruler and swings use a common frequency that's weighted by inertia: {wording.list(weights)}."
    </p>
  }
  if session.source is some(source)
      and not source.incidents.is_empty()
      and session.roster != own_regions() {
    <p class="offer">
      "This made-up day has three regions of its own. "
      <button class="link" on.click={session.set_roster(own_regions())}>
        if session.roster.is_empty() { "Use its regions" } else { "Use them in place of yours" }
      </button>
    </p>
  }
}

pub view LeftOutNote(found: Study) {
  for note in warnings.about_left_out(session.recording, found.left_out) {
    <p class="left-out">{note}</p>
  }
}
