// Each region's own slope and lowest point.
import fields
import extra/data_table
import ../analysis/fall { Fall }
import ../analysis/regional { RegionFigures, region_figures }
import ../analysis/study { Study }
import ../session
import ../wording

data Row { name: Text, slope: F64?, hertz: F64?, seconds: F64?, is_farthest: Bool }
Row is fields.Fields

fn row_of(it: RegionFigures, fall: Fall) -> Row {
  Row {
    name: it.region.name,
    slope: it.slope?.hertz_per_second(session.recording.rate),
    hertz: it.extreme?.hertz,
    seconds: it.extreme.map(point => session.recording.seconds_in(point.sample - fall.onset)),
    is_farthest: it.is_farthest,
  }
}

pub view RegionTable(found: Study, fall: Fall) {
  live words = wording.words_for(fall.direction)
  live columns = [
    data_table.column("name", "Region", cell_class: "wrap"),
    data_table.column("slope", "Initial slope", numeric: true),
    data_table.column("hertz", "{@words.lowest_label} point", numeric: true),
    data_table.column("seconds", "After", numeric: true),
  ]
  live rows = region_figures(found, session.slope_samples).map(it => row_of(it, fall))
  live table = data_table.table(@rows, row => row.name, @columns)

  <section class="sheet region-table">
    <hgroup>
      <h2>"How {@words.low} each region went"</h2>
      <p>
        "A region's frequency is the plain average of its stations. A figure that it lacks the readings for is blank."
      </p>
    </hgroup>
    <data_table.Table table={@table} label="Each region's figures" cards={false}>
      view cell(row, field) {
        match field {
          "name" => <span>
            {row.name}
            if row.is_farthest {
              " " <span class="badge primary">{@words.lowest_label}</span>
            }
          </span>
          "slope" => "{row.slope.map(it => wording.slope(it)) else ""}"
          "hertz" => "{row.hertz.map(it => wording.hertz(it)) else ""}"
          else => "{row.seconds.map(it => wording.duration(it)) else ""}"
        }
      }
    </data_table.Table>
    if @table.page_count > 1 { <data_table.Footer table={@table}/> }
  </section>
}
