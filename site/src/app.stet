import uploads
import widgets/shortcuts
import widgets/tooltips
import ./loading
import ./session
import ./views/arrival_table { Arrivals }
import ./views/chart { Chart }
import ./views/day_strip { DayStrip }
import ./views/disturbance_list { DisturbanceList }
import ./views/help { Help, Shortcut }
import ./views/masthead { Masthead }
import ./views/overview { Figures, Heading, LeftOutNote, NothingFound, WeightingNote }
import ./views/region_table { RegionTable }
import ./views/regions_dialog { RegionsDialog }
import ./views/ruler
import ./views/swing_cards { SwingCards }
import ./warnings

var is_help_open = false
var is_setting_regions = false

fn run(shortcut: Shortcut) {
  match shortcut {
    :previous => session.step(-1)
    :next => session.step(1)
    :show(framing) => session.frame(framing)
    :measure => ruler.toggle()
    :help => @is_help_open = true
  }
}

view Page() {
  var keys = shortcuts.Listener()

  <uploads.DropZone
    class="page"
    on.files={loading.open(value)}
    on.keydown={if @keys.press(event, help.commands) is some(shortcut) { run(shortcut) }}
  >
    <Masthead on.help={run(:help)} on.regions={@is_setting_regions = true}/>
    <Notices/>
    if session.source is not none {
      <DayStrip/>
      <div class="desk">
        <DisturbanceList/>
        <Findings/>
      </div>
    }
    if @is_help_open { <Help on.close={@is_help_open = false}/> }
    <tooltips.Tooltips/>
  </uploads.DropZone>

  // It's outside the page's drop zone, so that a file that's dropped on it isn't taken for
  // readings.
  if @is_setting_regions { <RegionsDialog on.close={@is_setting_regions = false}/> }
}

view Findings() {
  <main id="findings">
    <section class="sheet">
      if session.current is some(found) {
        <Heading found={found}/>
        <Figures found={found}/>
      } else {
        <NothingFound/>
      }
      <WeightingNote/>
      <Chart/>
      if session.current is some(found) { <LeftOutNote found={found}/> }
    </section>
    if session.current is some(found) {
      scope = found.disturbance.sighting.scope
      if found.fall is some(fall) and not found.regions.is_empty() {
        <RegionTable found={found} fall={fall}/>
      }
      if scope != :one_station { <SwingCards found={found}/> }
      if scope == :grid_wide { <Arrivals found={found}/> }
    }
  </main>
}

view Notices() {
  <p class="busy" role="status">
    if loading.open_files.running {
      <span class="spinner"></span>"Reading…"
    } else if loading.make_up_day.running {
      <span class="spinner"></span>"Making up a day…"
    }
  </p>
  if loading.problem is some(problem) {
    <div class="alert danger notice" role="alert">
      <span>{problem}</span>
      <button class="ghost small" on.click={loading.dismiss_problem()}>"Dismiss"</button>
    </div>
  }
  if session.source is some(source) and not source.notes.is_empty() {
    <div class="alert warning notice">
      <ul>
        for i, note in source.notes key i { <li>{note}</li> }
      </ul>
    </div>
  }
  if warnings.about_unplaced(session.recording, session.roster) is some(note) {
    <div class="alert warning notice">
      <span class="unplaced">{note}</span>
      <button class="ghost small" on.click={@is_setting_regions = true}>"Set regions"</button>
    </div>
  }
}
