// Where the analyst sets the regions. Whatever is refused leaves them as they were.
import icons { Icon }
import uploads
import widgets/combobox
import widgets/dialog
import ../readings/roster { Roster, key_of }
import ../readings/roster_draft { RosterDraft }
import ../readings/roster_file { read_roster }
import ../session

pub view RegionsDialog(on.close) {
  var draft = RosterDraft(session.roster, session.recording)
  var problem: Text? = none

  fn use(given: Roster) {
    session.set_roster(given)
    on.close()
  }

  fn apply() {
    use(@draft.finish() catch refusal {
      @problem = refusal.problem
      return
    })
  }

  action open(files: List<File>) {
    restart if running

    if files.size > 1 { @problem = "Open one file of regions at a time." }
    [file] = files else return
    name = Files.name(file)
    text = await Files.read_text(file) else {
      @problem = "{name} isn't a text file in UTF-8."
      return
    }

    session.set_roster(read_roster(name, text) catch refusal {
      @problem = refusal.message
      return
    })

    await on.close()
  }

  <dialog.Dialog class="regions-dialog" aria-label="Set the regions" on.close={on.close()}>
    <uploads.DropZone class="regions-zone" on.files={open(value)}>
      <header>
        <h2>"Regions"</h2>
        <uploads.FileButton
          class="ghost"
          accept=".csv,.tsv,.txt"
          multiple={false}
          on.files={open(value)}
        >
          <Icon name={icons.folder_open}/>"Open regions"
        </uploads.FileButton>
      </header>
      <p class="muted">
        "Put each station in a region, and give each region its inertia. Or open a CSV file that's headed "
        <code>"station,region,inertia"</code>". They're kept until a reload."
      </p>
      <form on.submit={apply()}>
        <Fields draft={edit @draft}/>
        if @problem is some(problem) {
          <p class="alert danger" role="alert">"{problem} The regions are as they were."</p>
        }
        <footer>
          <button
            type="button"
            class="ghost"
            disabled={session.roster.is_empty()}
            on.click={use(Roster())}
          >
            "Clear regions"
          </button>
          <button type="button" on.click={on.close()}>"Cancel"</button>
          <button class="primary">"Apply"</button>
        </footer>
      </form>
    </uploads.DropZone>
  </dialog.Dialog>
}

view Fields(edit draft: RosterDraft) {
  live names = @draft.region_names()

  <div class="lists">
    <fieldset>
      <legend>"Each station's region"</legend>
      for it in @draft.placings {
        <div class="field">
          <span>
            {it.station} if not it.is_open { <small>" not open"</small> }
          </span>
          <combobox.Combobox
            aria-label="Region of {it.station}"
            text={it.region}
            options={@names.filter(name => key_of(name) != key_of(it.region))}
            no_options=""
            on.input={@draft.place(it.station, value)}
            on.pick={@draft.place(it.station, value)}
          >
            view row(name) { {name} }
          </combobox.Combobox>
          if not it.is_open {
            <button
              type="button"
              class="ghost icon"
              aria-label="Remove {it.station}"
              on.click={@draft.placings.retain(other => other.station != it.station)}
            >
              <Icon name={icons.x}/>
            </button>
          }
        </div>
      }
    </fieldset>
    <fieldset>
      <legend>"Each region's inertia, in GW·s"</legend>
      for name in @names {
        <div class="field">
          <span>{name}</span>
          <input
            inputmode="decimal"
            aria-label="Inertia of {name}"
            value={@draft.inertia_of(name)}
            on.input={@draft.inertias[key_of(name)] = value}
          />
        </div>
      }
      if @names.is_empty() {
        <p class="muted">"A region is listed here once it's been named."</p>
      }
    </fieldset>
  </div>
}
