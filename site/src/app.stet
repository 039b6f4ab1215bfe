import icons { Icon }
import widgets/tooltips
import ./loading
import ./session
import ./views/day_strip { DayStrip }
import ./views/disturbance_list { DisturbanceList }
import ./wording

view Page() {
  <div class="page">
    <Masthead/>
    if session.source is none {
      <p class="empty" role="status">"Making up a day…"</p>
    } else {
      <DayStrip/>
      <div class="desk">
        <DisturbanceList/>
        <main></main>
      </div>
    }
    <tooltips.Tooltips/>
  </div>
}

view Masthead() {
  <header class="masthead">
    <hgroup>
      <h1>"After the Generator Trips"</h1>
      if session.source is some(source) {
        <p><strong>{source.title}</strong>" · {wording.summary(session.recording)}"</p>
      }
    </hgroup>
    <div class="row">
      <button
        class="ghost"
        aria-busy={loading.make_up_day.running}
        on.click={loading.make_up_day()}
      >
        <Icon name={icons.dices}/>"Make up a day"
      </button>
    </div>
  </header>
}
