import test_tabs { css, open_tab }

with test_tabs

test "counters show today's figure, and whether its change is for the worse" {
  tab = open_tab("/")
  expect tab.texts(css("#wide .counter"))
    == ["12,840 ▲ 8.0% vs Thu", "96.4% ▲ 1.3% vs Thu", "318 ▲ 15.6% vs Thu", "4m 07s ▼ 4.6% vs Thu"]
  expect tab.texts(css("#wide .worse strong")) == ["318"]
  expect tab.attribute(css("#tile-backlog polyline"), "points")
    == "0.0,68.7 16.7,80.2 33.3,0.0 50.0,12.2 66.7,41.2 83.3,34.4 100.0,23.4"
}

test "the line chart draws each day against its axes" {
  tab = open_tab("/")
  expect tab.texts(css("#tile-throughput .legend span")) == ["Today 12,840", "Thu 11,890"]
  expect tab.texts(css("#tile-throughput .amounts")) == ["1,600 1,200 800 400 0"]
  expect tab.texts(css("#tile-throughput .hours")) == ["6:00 9:00 12:00 15:00 18:00"]

  // At 15:00, which is three quarters of the way across, there were 1,480 today and 1,250 on
  // Thursday.
  for (day, peak) in [("today", " 75.0,7.5 "), ("yesterday", " 75.0,21.9 ")] {
    expect (tab.attribute(css("#tile-throughput polyline.{day}"), "points") else "").contains(peak)
  }
}
