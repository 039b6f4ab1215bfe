// A swing that outlasts a trip's time, as the page lists it and as it's downloaded.
import csv
import test_tabs { css }
import ./fixtures { download, heading, listed, page_of }
import ./readings/signals { trip, wide_swing }

with test_tabs

test "a swing that begins late in a trip's time and never dies out is listed by itself" {
  set_time_limit(300s)
  begins = each(65.0, 70.0, 89.0)
  tab = page_of(700, (station, time) => {
    swing = wide_swing(station % 2, time - 20.0, fading: 0.17)
      + 3.0 * wide_swing(station % 2, time - begins, fading: 0.0)
    trip(time - 20.0) + if station < 2 { swing } else { -swing }
  })

  expect listed(tab) == ["Grid-wide fall", "Regional disturbance"]
  expect tab.has_text(css(".mode"), "8.0% damping") and tab.is_visible("Dies out fast enough")
  tab.click("Next disturbance")

  // The swing keeps the fall from being grid-wide until 21 s, so its time is up at 91 s.
  expect heading(tab).starts_with("Regional disturbance at 12:01:31.")
  expect tab.has_text(css(".mode h3"), "Every 3.00 s")
  expect tab.texts(css(".sides")) == ["Ayr and Bude swing against Crewe and Deal."]
  verdicts = csv.rows(download(tab, "Findings for every disturbance"), ',').map(row => row[16])
  expect verdicts is ["Decay", "Dies out fast enough", "Doesn't die out" | "Dies out too slowly"]
}
