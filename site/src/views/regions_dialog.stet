// Where the analyst sets the regions. Whatever is refused leaves them as they were.
import icons { Icon }
import uploads
import widgets/dialog
import ../readings/roster { Roster }
import ../readings/roster_file { read_roster }
import ../session

pub view RegionsDialog(on.close) {
  var problem: Text? = none

  fn use(given: Roster) {
    session.set_roster(given)
    on.close()
  }

  action open(files: List<File>) {
    restart if running

    if files.size > 1 { @problem = "Open one file of regions at a time." }
    [file] = files else return
    name = Files.name(file)
    text = await Files.read_text(file) else {
      @problem = "{name} isn't a text file in UTF-8."
      return
    }

    session.set_roster(read_roster(name, text) catch refusal {
      @problem = refusal.message
      return
    })

    await on.close()
  }

  <dialog.Dialog class="regions-dialog" aria-label="Set the regions" on.close={on.close()}>
    <uploads.DropZone class="regions-zone" on.files={open(value)}>
      <header>
        <h2>"Regions"</h2>
        <uploads.FileButton
          class="ghost"
          accept=".csv,.tsv,.txt"
          multiple={false}
          on.files={open(value)}
        >
          <Icon name={icons.folder_open}/>"Open regions"
        </uploads.FileButton>
      </header>
      <p class="muted">
        "Put each station in a region, and give each region its inertia. Or open a CSV file that's headed "
        <code>"station,region,inertia"</code>". They're kept until a reload."
      </p>
      if @problem is some(problem) {
        <p class="alert danger" role="alert">"{problem} Nothing was changed."</p>
      }
      <footer>
        <button
          type="button"
          class="ghost"
          disabled={session.roster.is_empty()}
          on.click={use(Roster())}
        >
          "Clear regions"
        </button>
        <button type="button" on.click={on.close()}>"Cancel"</button>
      </footer>
    </uploads.DropZone>
  </dialog.Dialog>
}
