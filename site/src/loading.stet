// Brings readings into the page. Whichever was asked for last is the one that's shown.
import worker
import ./readings/assembly { Assembled, assemble }
import ./readings/made_up_day
import ./readings/sheet { Sheet, read_sheet }
import ./session { Source }

// The first day was picked for having a good example of everything.
const first_day = 7

// A browser can't hold much more than this as text.
const most_megabytes = 400

var day_count = 0

// Why the last files couldn't be opened. What was open before stays as it was.
pub var problem: Text? = none

task start { make_up_day() }

pub action make_up_day() {
  restart if running

  open_files.stop()
  @problem = none

  // This lets the page say that it's busy before it gets to work.
  await sleep(50ms)
  seed = first_day + @day_count
  @day_count += 1
  source = Source { title: "Made-up day {@day_count}", incidents: made_up_day.incidents(seed) }
  session.open(source, made_up_day.made_up_day(seed))
}

data NamedText { name: Text, text: Text }
type Outcome = opened(Assembled) | refused(Text)

// A paste or a drop may have no files in it.
pub fn open(files: List<File>) {
  if not files.is_empty() { open_files(files) }
}

pub action open_files(files: List<File>) {
  restart if running

  make_up_day.stop()
  @problem = none
  title = if files.size == 1 { Files.name(files[0]) } else { "{files.size} files" }
  match take await outcome_of(files) {
    :opened(it) => session.open(Source { title, notes: it.notes }, it.recording)
    :refused(message) => @problem = message
  }
}

fn outcome_of(files: [File]) -> Outcome {
  if files.sum(file => Files.size(file)) > most_megabytes * 1_000_000 {
    return :refused("That's over {most_megabytes} MB. Open a shorter stretch, or fewer stations.")
  }

  var texts = List<NamedText>()
  for file in files {
    name = Files.name(file)
    text = await Files.read_text(file) else return :refused("{name} isn't a text file in UTF-8.")
    texts.push(NamedText { name, text })
  }

  // A whole day takes seconds to read, so that's done on another core if there's one to be had.
  await worker.run(() => read_all(texts)) else read_all(texts)
}

fn read_all(texts: [NamedText]) -> Outcome {
  var sheets = List<Sheet>()
  for file in texts {
    sheets.push(read_sheet(file.name, file.text) catch refusal { return :refused(refusal.message) })
  }

  :opened(assemble(sheets) catch refusal { return :refused(refusal.message) })
}

pub fn dismiss_problem() { @problem = none }
