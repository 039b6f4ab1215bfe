import uploads
import widgets/tooltips
import ./loading
import ./session
import ./views/arrival_table { Arrivals }
import ./views/chart { Chart }
import ./views/day_strip { DayStrip }
import ./views/disturbance_list { DisturbanceList }
import ./views/masthead { Masthead }
import ./views/overview { Figures, Heading, LeftOutNote, NothingFound }
import ./views/swing_cards { SwingCards }

view Page() {
  <uploads.DropZone class="page" on.files={loading.open(value)}>
    <Masthead/>
    <Notices/>
    if session.source is not none {
      <DayStrip/>
      <div class="desk">
        <DisturbanceList/>
        <Findings/>
      </div>
    }
    <tooltips.Tooltips/>
  </uploads.DropZone>
}

view Findings() {
  <main>
    <section class="sheet">
      if session.current is some(found) {
        <Heading found={found}/>
        <Figures found={found}/>
      } else {
        <NothingFound/>
      }
      <Chart/>
      if session.current is some(found) { <LeftOutNote found={found}/> }
    </section>
    if session.current is some(found) {
      scope = found.disturbance.sighting.scope
      if scope != :one_station { <SwingCards found={found}/> }
      if scope == :grid_wide { <Arrivals found={found}/> }
    }
  </main>
}

view Notices() {
  <p class="busy" role="status">
    if loading.open_files.running {
      <span class="spinner"></span>"Reading…"
    } else if loading.make_up_day.running {
      <span class="spinner"></span>"Making up a day…"
    }
  </p>
  if loading.problem is some(problem) {
    <div class="alert danger notice" role="alert">
      <span>{problem}</span>
      <button class="ghost small" on.click={loading.dismiss_problem()}>"Dismiss"</button>
    </div>
  }
  if session.source is some(source) and not source.notes.is_empty() {
    <div class="alert warning notice">
      <ul>
        for i, note in source.notes key i { <li>{note}</li> }
      </ul>
    </div>
  }
}
