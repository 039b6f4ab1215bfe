// The order in which a disturbance reached the stations.
import fields
import extra/data_table
import ../analysis/ranking { Ranked }
import ../analysis/study { Study }
import ../readings/recording { Recording }
import ../session
import ../warnings
import ../wording
import ./plot_parts { StationName, hue_of }

// `delay` is the number of samples since the first arrival.
data Row { place: Int, station: Int, name: Text, delay: Int, tied_with: Text }
Row is fields.Fields

fn row_of(recording: Recording, ranked: Ranked, first_sample: Int) -> Row {
  Row {
    place: ranked.place,
    station: ranked.arrival.station,
    name: recording.stations[ranked.arrival.station].name,
    delay: ranked.arrival.sample - first_sample,
    tied_with: wording.list(recording.names(ranked.tied_with.sorted())),
  }
}

live columns = [
  data_table.column("place", "Place"),
  data_table.column("name", "Station"),
  data_table.column("delay", "Delay"),
  data_table.column("track", "Sample by sample", has_data: false),
  data_table.column("tied_with", "Tied with", sortable: false, cell_class: "wrap"),
]

pub view Arrivals(found: Study) {
  live rows =
    found.arrivals.map(it => row_of(session.recording, it, found.arrivals[0].arrival.sample))
  live longest = max(@rows.map(row => row.delay).max() else 0, 4)
  live table = data_table.table(@rows, row => "{row.station}", @columns, default_sort: "delay")

  <section class="sheet arrivals">
    <hgroup>
      <h2>"Where it arrived first"</h2>
      <p>
        "A station's arrival is when it left its course by {(1000.0 * found.band_hertz).to_fixed(0)} mHz. "
        "Arrivals within one sample, or {wording.exact_seconds(session.recording, 1)}, can't be told apart, so they're tied. The view of the first seconds has a ring at each."
      </p>
    </hgroup>
    <data_table.Table
      table={@table}
      label="Arrivals"
      cards={false}
      empty="No arrival could be timed."
    >
      view cell(row, field) { <Cell row={row} field={field} longest={@longest}/> }
    </data_table.Table>
    for note in warnings.about_arrivals(session.recording, found) { <p class="footnote">{note}</p> }
  </section>
}

view Cell(row: Row, field: Str, longest: Int) {
  match field {
    "place" => <span class="place">
      if row.tied_with.is_empty() { "{row.place}" } else { "={row.place}" }
    </span>
    "name" => <StationName station={row.station}/>
    "delay" => <span class="delay">{wording.exact_seconds(session.recording, row.delay)}</span>
    "track" => {
      <span class="track" style.--samples={longest}>
        <i
          class="station"
          style.--hue={hue_of(row.station)}
          style.left="{100.0 * F64(row.delay) / F64(longest)}%"
        ></i>
      </span>
    }
    else => <span class="ties">
      if row.tied_with.is_empty() { "—" } else { {row.tied_with} }
    </span>
  }
}
