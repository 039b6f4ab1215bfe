// Brings readings into the page.
import ./readings/made_up_day
import ./session { Source }

// The first day was picked for having a good example of everything.
const first_day = 7

var day_count = 0

task start { make_up_day() }

pub action make_up_day() {
  restart if running

  // This lets the page say that it's busy before it gets to work.
  await sleep(30ms)
  seed = first_day + @day_count
  @day_count += 1
  source = Source { title: "Made-up day {@day_count}", incidents: made_up_day.incidents(seed) }
  session.open(source, made_up_day.made_up_day(seed))
}
