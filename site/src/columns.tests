// Exports often have columns that aren't frequencies, though their numbers are near enough to pass.
import test_tabs { css }
import ./fixtures { download, figures, file_of, listed, page_with, page_with_regions }
import ./readings/signals { four_and_two, trip }

with test_tabs

test "a column of 69 kV doesn't make one station's dip grid-wide" {
  rows = List.filled_by(1500, sample => {
    "{F64(sample) / 10.0},{if 200 <= sample < 210 { "59.950,68.9" } else { "60.000,69.0" }}"
  })

  tab = page_with("time,Ayr,kV\n{rows.join("\n")}")
  expect listed(tab) == ["Jump at one station"]
  expect tab.has_text(css(".notice"), "kV doesn't hold frequencies, so it's left out.")
}

test "columns at 66 and 45 are named as left out, and the findings are as they are without them" {
  set_time_limit(120s)
  file = file_of((_, time) => trip(time - 20.0))
  lines = file.lines()
  tab = page_with("{lines[0]},kV,Heat\n{lines[1..].map(it => "{it},66.0,45.0").join("\n")}")
  for name in ["kV", "Heat"] {
    expect tab.has_text(css(".notice"), "{name} doesn't hold frequencies, so it's left out.")
  }

  expect download(tab, "Findings for every disturbance")
    == download(page_with(file), "Findings for every disturbance")
}

test "stations that fall to 46 Hz keep all of their readings" {
  set_time_limit(120s)
  tab = page_with_regions(four_and_two, file_of((_, time) => {
    max(-400.0 * max(time - 20.0, 0.0), min(-4000.0 + 100.0 * (time - 30.0), 0.0))
  }))

  expect listed(tab) == ["Grid-wide fall"] and figures(tab)[1] == "46.000 Hz"
}
