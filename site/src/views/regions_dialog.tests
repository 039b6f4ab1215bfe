import test_tabs { BrowserTab, css, role, wait }
import ../fixtures {
  corners, down, download, expect_the_true_figures, figures, northern_file, open_file, open_regions,
  page_with, page_with_regions, point_at_time, power, set_fields,
}
import ../readings/signals { three_and_one }

with test_tabs

test "regions change the figures, the page says so, and clearing them puts all back as it was" {
  set_time_limit(120s)
  tab = page_with(northern_file())
  expect figures(tab)[..2] == ["−77.4 mHz/s", "49.684 Hz"]
  expect tab.has_text(css(".figures"), "after 5.6 s")
  (before, arrivals) =
    (download(tab, "Findings for every disturbance"), tab.texts(css(".arrivals")))
  screen = tab.screen()

  open_regions(tab)
  expect_the_true_figures(tab)
  expect tab.texts(css(".entry .size")) == ["−300 mHz"] and tab.texts(css(".arrivals")) == arrivals
  expect tab.has_text(css(".weighting"), "weighted by inertia: North 100 GW·s and South 200 GW·s.")

  tab.click("Regions")
  tab.click("Clear regions")
  wait(100ms)
  expect tab.screen() == screen and download(tab, "Findings for every disturbance") == before
}

test "the chart, its key and a ruler that was already out use the weighted frequency" {
  set_time_limit(120s)
  tab = page_with(northern_file())
  tab.click("Measure")
  for (field, seconds) in [("From, in seconds", "0"), ("To, in seconds", "1")] {
    tab.type(field, seconds)
    tab.press("enter")
  }

  expect tab.texts(css(".readout dd"))[0] == "−77.4 mHz/s"
  open_regions(tab)
  expect tab.texts(css(".readout dd"))[0] == "−60.0 mHz/s"
  lowest = corners(tab, "path.common").map(corner => corner.1).max() else 0.0
  expect lowest.is_near(down(tab, 49.7), 0.1)
  point_at_time(tab, 3.0)
  expect tab.texts(css(".key div small")) == ["49.820"]
}

test "a bad file of regions is refused with its line, and the regions stay as they were" {
  set_time_limit(120s)
  tab = page_with_regions(three_and_one, northern_file())
  for (sound, bad, line) in [
    ("Deal,South,200", "Deal,South,200\nAyr,South,200", 6),
    ("Bude,North,100", "Bude,North,150", 3),
    ("200", "0", 5),
    ("200", "10000.1", 5),
    ("200", "high", 5),
  ] {
    open_regions(tab, three_and_one.replace(sound, bad))
    expect tab.has_text(role(:alert), "regions.csv, line {line}: ")
    tab.click("Cancel")
    expect_the_true_figures(tab)
  }

  open_regions(tab, three_and_one.replace("100", "0.1").replace("200", "10000"))
  expect tab.has_text(css(".weighting"), "North 0.1 GW·s and South 10000 GW·s.")
  expect figures(tab)[..2] == ["−46.1 mHz/s", "49.695 Hz"]
}

test "the regions stay for other readings, and are used only while every open station has one" {
  set_time_limit(120s)
  tab = page_with_regions(three_and_one, northern_file())
  open_file(tab, "dover.csv", northern_file().replace("Deal", "Dover"))
  expect tab.texts(css(".unplaced"))
    == ["Dover has no region, so the regions aren't used, and every station counts alike."]
  expect figures(tab)[0] == "−77.4 mHz/s"
    and tab.count(css(".weighting, .region-table, .power")) == 0

  open_file(tab, "two.csv", northern_file([1, 3]))
  expect_the_true_figures(tab)
  expect tab.count(css(".warning")) == 0

  tab.reload()
  open_file(tab, "again.csv", northern_file())
  expect figures(tab)[0] == "−77.4 mHz/s" and tab.count(css(".unplaced")) == 0
}

test "the regions can be downloaded, even with no disturbance" {
  set_time_limit(120s)
  tab = page_with_regions(three_and_one, "time,Ayr\n0,50\n0.1,50\n")
  expect download(tab, "Regions and their inertia").lines() == three_and_one.lines()
}

test "the regions can be typed from nothing, and aren't used until the last station has one" {
  set_time_limit(120s)
  tab = page_with(northern_file())
  set_fields(tab, [
    ("Region of Ayr", "North"),
    ("Region of Bude", "north "),
    ("Inertia of North", "100"),
  ])
  expect tab.has_text(css(".unplaced"), "Crewe and Deal have no region")
  expect figures(tab)[0] == "−77.4 mHz/s"
  set_fields(tab, [
    ("Region of Crewe", "North"),
    ("Region of Deal", "South"),
    ("Inertia of South", "200"),
  ])
  expect_the_true_figures(tab)
  expect tab.has_text(css(".weighting"), "North 100 GW·s and South 200 GW·s.")
}

test "a station can be moved, and the download gives the same again after a reload" {
  set_time_limit(120s)
  tab = page_with_regions(three_and_one, northern_file())
  set_fields(tab, [("Region of Crewe", "South")])
  expect figures(tab)[..2] == ["−73.1 mHz/s", "49.689 Hz"]
  expect power(tab) == "About 880 MW of generation lost"
  expect tab.has_text(css(".figures"), "after 5.6 s")
  (shown, saved) = (tab.texts(css("main")), download(tab, "Regions and their inertia"))

  tab.reload()
  open_file(tab, "noon.csv", northern_file())
  open_regions(tab, saved)
  expect tab.texts(css("main")) == shown
}

test "a blank name or a bad inertia on the page is refused, and the regions stay as they were" {
  set_time_limit(120s)
  (field, text, problem) = each(
    ("Region of Bude", "", "For Bude, the region's name is blank."),
    ("Region of Bude", "West", "For Bude, West's inertia has to be a plain number"),
    ("Inertia of South", "0", "For Deal, South's inertia has to be a plain number"),
  )

  tab = page_with_regions(three_and_one, northern_file())
  set_fields(tab, [(field, text)])
  expect tab.has_text(role(:alert), problem)
  tab.click("Cancel")
  expect_the_true_figures(tab)
}

test "a new station is put in a region from the list, and one that isn't open can be removed" {
  set_time_limit(120s)
  tab = page_with_regions(three_and_one, northern_file())
  open_file(tab, "dover.csv", northern_file().replace("Deal", "Dover"))
  tab.click("Set regions")
  tab.type("Region of Dover", "S")
  tab.click(role(:option, "South"))
  tab.click("Apply")
  expect_the_true_figures(tab)
  expect tab.count(css(".warning")) == 0

  tab.click("Regions")
  tab.click("Remove Deal")
  tab.click("Apply")
  expect download(tab, "Regions and their inertia").lines()
    == three_and_one.replace("Deal", "Dover").lines()
}
