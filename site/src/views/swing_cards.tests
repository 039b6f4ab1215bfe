import math { tau }
import test_tabs { BrowserTab, css, role, wait }
import ../fixtures {
  between_labels, corners, csv_of, findings, page_of, page_with, style_percent, trip_file,
}
import ../readings/signals { record, ringing, trip }

with test_tabs

fn on_card(tab: BrowserTab, selector: Str) -> List<Text> { tab.texts(css(".mode {selector}")) }

// Whether any figure for a decay shows anywhere on the page.
fn quotes_decay(tab: BrowserTab) -> Bool {
  screen = tab.screen()
  [
    "% damping", "halves every", "doubles every", "Dies out", "Swings die", "% to ", "Too close",
    "Swings may",
  ].any(it => screen.contains(it))
}

test "a swing's card has the period, the decay and the sides that it was made with" {
  // It decays at 0.0325 × 2π / 2.5 = 0.0817 a second, and so halves in 8.5 s.
  tab = page_with(trip_file())
  expect on_card(tab, "h3") == ["Every 2.50 s0.40 Hz"] and quotes_decay(tab)
  expect on_card(tab, "header strong") == ["3.2% damping"]
  expect on_card(tab, ".badge") == ["Dies out too slowly"]
  expect on_card(tab, ".decay")[0].starts_with("Its height halves every 8.5 s. The model fits 1")
  expect on_card(tab, ".sides") == ["Ayr and Bude swing against Crewe and Deal."]
  expect on_card(tab, ".height") == ["±40.0 mHz", "±20.0 mHz", "±24.0 mHz", "±36.0 mHz"]
}

test "the pictures show the swing's height, and a bar on the right side for each station" {
  tab = page_with(trip_file())
  crest = corners(tab, "path.seen")[6]
  expect crest.0.is_near(
    between_labels(tab, ".mode .time-axis span", "left", "5 s", "10 s", -2.4 / 5.0),
    0.02,
  )
  expect crest.1.is_near(
    between_labels(tab, ".mode .value-axis div", "top", "0", "20", 38.0 / 20.0),
    0.1,
  )
  expect corners(tab, "path.model")[6].1.is_near(crest.1, 0.2)

  bars = tab.bounding_boxes(css(".beam i"))
  for station, share in [1.0, 0.5, 0.6, 0.9] {
    expect (bars[station].width / bars[0].width).is_near(share, 0.01)
    expect (bars[station].x < bars[0].x - 1.0) == (station >= 2)
  }
}

test "the verdict changes at 5% damping, and again where the swing grows" {
  (damping, badge) = each(
    (0.0485, "Dies out too slowly"),
    (0.0495, "Too close to call"),
    (0.0505, "Dies out fast enough"),
    (-0.005, "Doesn't die out"),
  )
  expect on_card(page_with(trip_file(damping: damping)), ".badge") == [badge]
}

test "with too few full swings, the period is given and the decay is nowhere to be seen" {
  tab = page_with(trip_file(damping: 0.2))
  expect on_card(tab, "h3") == ["Every 2.50 s0.40 Hz"]
    and on_card(tab, ".badge") == ["Decay not quoted"]
  expect on_card(tab, ".decay")
    == ["The model fits 3 of 3 clear full swings well, and it takes 4 to quote a decay."]
  expect tab.count(css(".grades .good")) == 3 and tab.count(css(".grades .poor")) == 0
  expect style_percent(tab, css(".grades i:first-child"), "width").is_near(100.0 * 2.5 / 40.0, 0.01)
  expect not quotes_decay(tab)
}

test "the keyboard can read each full swing's score too" {
  tab = page_with(trip_file(damping: 0.2))

  // Going to the button scrolls the page, and a scroll that's reported late would close the
  // tooltip.
  tab.focus("Set them swinging")
  wait(1s)
  tab.press("tab")
  wait(1s)
  expect tab.has_text(
    role(:tooltip),
    "accounts for 99% of swing 1, 99% of swing 2 and 99% of swing 3.",
  )
  expect tab.has_text(role(:tooltip), " {tab.count(css(".grades .faint"))} are lost in the noise.")
}

test "a swing that's kicked again fits badly, and its decay is nowhere to be seen" {
  tab = page_with(csv_of(record(2, 80, (station, time) => {
    swing = ringing(time - 22.0, 3.0, 0.03) + ringing(time - 38.5, 3.0, 0.03)
    trip(time - 20.0) + [20.0, -20.0][station] * swing
  })))

  expect on_card(tab, ".decay")[0].contains("too poor to quote a decay")
  expect on_card(tab, "h3")[0].starts_with("Roughly every")
  expect on_card(tab, ".sides") == ["Ayr swings against Bude."]
  expect tab.count(css(".grades .poor")) > 0 and not quotes_decay(tab)
}

test "a fall with no swing says so" {
  tab = page_with(csv_of(record(2, 80, (station, time) => F64(station) + trip(time - 20.0))))
  expect tab.has_text(css(".modes"), "no swing stands clear of the noise in the next 40 s")
  expect tab.count(css(".mode")) == 0
}

test "the bars can be set swinging, and stopped" {
  tab = page_with(trip_file())
  tab.click("Set them swinging")
  expect tab.count(css(".parts.moving")) == 1
  tab.click("Set them swinging")
  expect tab.count(css(".parts.moving")) == 0
}

// The swing shrinks at `decay` a second. All through the file the grid also rings by itself, at
// `share` of the swing's first height.
fn ringing_grid(decay: F64, share: F64) -> BrowserTab {
  page_of(150, (station, time) => {
    height = share + if time < 22.0 { 0.0 } else { (-decay * (time - 22.0)).exp() }
    trip(time - 20.0)
      + [40.0, 20.0, -24.0, -36.0][station] * height * (tau * (time - 22.0) / 2.5).sin()
  })
}

fn range_in(row: Map<Text, Text>) -> (F64, F64) {
  ends = ["Damping from (%)", "Damping to (%)"].map(
    name => row.get(name)?.to_float() else panic("there's a range")
  )
  (ends[0], ends[1])
}

test "a swing on a grid that rings by itself is too close to call, and its range holds the truth" {
  (decay, share, percent) = each((0.151, 0.08, 6.0), (0.1006, -0.1, 4.0))
  tab = ringing_grid(decay, share)
  expect on_card(tab, ".badge") == ["Too close to call"]
  expect tab.texts(css(".entry .badge")) == ["Swings may die too slowly"]
  row = findings(tab)
  (low, high) = range_in(row)
  expect low <= percent <= high and row.get("Decay") == "Too close to call"
  expect on_card(tab, ".range") == ["{low.to_fixed(1)}% to {high.to_fixed(1)}%"]
}

test "a swing on a quiet grid has a narrow range, and its verdict" {
  (decay, percent, verdict) = each(
    (0.08, 3.2, "Dies out too slowly"),
    (0.151, 6.0, "Dies out fast enough"),
    (0.1006, 4.0, "Dies out too slowly"),
  )

  tab = ringing_grid(decay, 0.0)
  expect on_card(tab, ".badge") == [verdict] and tab.count(css(".warning")) == 0
  row = findings(tab)
  (low, high) = range_in(row)
  expect low <= percent <= high <= low + 0.25
  expect row.get("Decay") == verdict and row.get("Notes") == ""
}

test "the list only says that swings may die too slowly if none certainly does" {
  (damping, badge) = each((0.0205, "Swings die too slowly"), (0.0605, "Swings may die too slowly"))
  tab = page_of(80, (station, time) => {
    trip(time - 20.0)
      + [40.0, 40.0, -40.0, -40.0][station] * ringing(time - 22.0, 4.0, 0.0495)
      + [20.0, -20.0, 0.0, 0.0][station] * ringing(time - 22.0, 1.5, damping)
  })

  expect on_card(tab, ".badge")[0] == "Too close to call" and tab.count(css(".range")) == 2
  expect tab.texts(css(".entry .badge")) == [badge]
}
