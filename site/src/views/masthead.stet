// The page's title, what's open, and the buttons that bring readings in and take findings out.
import icons { Icon }
import uploads
import widgets/menus
import ../exports
import ../loading
import ../readings/roster_file { roster_csv }
import ../session
import ../wording

pub view Masthead(on.help, on.regions) {
  <header class="masthead">
    <hgroup>
      <h1>"After the Generator Trips"</h1>
      if session.source is some(source) {
        <p><strong>{source.title}</strong>" · {wording.summary(session.recording)}"</p>
      }
    </hgroup>
    <div class="row">
      <button class="ghost" on.click={on.help()}>
        <Icon name={icons.book_open}/>"How it works"
      </button>
      <button class="ghost" on.click={on.regions()}><Icon name={icons.map}/>"Regions"</button>
      <Downloads/>
      <button class="ghost" on.click={loading.make_up_day()}>
        <Icon name={icons.dices}/>"Make up a day"
      </button>
      <uploads.FileButton class="primary" accept=".csv,.tsv,.txt" on.files={loading.open(value)}>
        <Icon name={icons.folder_open}/>"Open readings"
      </uploads.FileButton>
    </div>
  </header>
}

view Downloads() {
  <menus.Menu class="ghost" disabled={session.current is none and session.roster.is_empty()}>
    view label() { <Icon name={icons.download}/>"Download" }
    <menus.MenuItem
      disabled={session.current is none or not session.is_studied}
      on.click={download_findings()}
    >
      "Findings for every disturbance"
    </menus.MenuItem>
    <menus.MenuItem disabled={session.current is none} on.click={download_readings()}>
      "Readings round this disturbance"
    </menus.MenuItem>
    <menus.MenuItem disabled={session.roster.is_empty()} on.click={download_regions()}>
      "Regions and their inertia"
    </menus.MenuItem>
  </menus.Menu>
}

fn download_findings() {
  text = exports.findings_csv(
    session.recording, session.disturbances, session.studies, session.threshold,
    session.slope_samples, session.regions,
  )
  Files.download(Files.from_bytes("findings.csv", "text/csv", text.bytes))
}

fn download_regions() {
  Files.download(Files.from_bytes("regions.csv", "text/csv", roster_csv(session.roster).bytes))
}

fn download_readings() {
  found = session.current else return
  name = "disturbance-{session.start_of(found.disturbance).replace(":", "")}.csv"
  Files.download(
    Files.from_bytes(name, "text/csv", exports.readings_csv(session.recording, found).bytes)
  )
}
