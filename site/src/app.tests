import test_tabs { css, open_tab, wait }

with test_tabs

test "the page opens on a made-up day, with its largest trip selected" {
  set_time_limit(120s)
  tab = open_tab("/")
  wait(1s)
  expect tab.texts(css(".masthead p"))
    == ["Made-up day 1 · 8 stations, 10 readings a second, 24 h 0 min"]
  kinds = tab.texts(css(".entry strong"))
  expect kinds.size == 8 and tab.count(css(".pins button")) == 8
  expect kinds.count(it => it == "Grid-wide fall") == 4
    and kinds.count(it => it == "Jump at one station") == 2
  expect tab.has_text(css(".entry[aria-current=true]"), "Swings die too slowly")
}
