import test_tabs { css, open_tab }

with test_tabs

test "counters show today's figure, and whether its change is for the worse" {
  tab = open_tab("/")
  expect tab.texts(css("#wide .counter"))
    == ["12,840 ▲ 8.0% vs Thu", "96.4% ▲ 1.3% vs Thu", "318 ▲ 15.6% vs Thu", "4m 07s ▼ 4.6% vs Thu"]
  expect tab.texts(css("#wide .worse strong")) == ["318"]
  expect tab.attribute(css("#tile-backlog polyline"), "points")
    == "0.0,68.7 16.7,80.2 33.3,0.0 50.0,12.2 66.7,41.2 83.3,34.4 100.0,23.4"
}

test "the line chart draws each day against its axes" {
  tab = open_tab("/")
  expect tab.texts(css("#tile-throughput .legend span")) == ["Today 12,840", "Thu 11,890"]
  expect tab.texts(css("#tile-throughput .amounts")) == ["1,600 1,200 800 400 0"]
  expect tab.texts(css("#tile-throughput .hours")) == ["6:00 9:00 12:00 15:00 18:00"]

  // At 15:00, which is three quarters of the way across, there were 1,480 today and 1,250 on
  // Thursday.
  for (day, peak) in [("today", " 75.0,7.5 "), ("yesterday", " 75.0,21.9 ")] {
    expect (tab.attribute(css("#tile-throughput polyline.{day}"), "points") else "").contains(peak)
  }
}

test "the ring's arcs and its legend give each carrier's share" {
  tab = open_tab("/")
  expect tab.name_of(css("#tile-carriers .ring svg")) == "12,840 parcels"
  expect tab.texts(css("#tile-carriers li"))
    == ["Swiftpost 42%", "Redline 27%", "Tern Air 19%", "Own vans 12%"]
  third = css("#tile-carriers circle.series-2")
  expect tab.attribute(third, "stroke-dasharray") == "19.0 100"
  expect tab.attribute(third, "stroke-dashoffset") == "-69.0"
}

test "the columns are as high as their figures" {
  tab = open_tab("/")
  expect tab.texts(css("#tile-volume li"))
    == ["7.4k Sat", "6.2k Sun", "14.0k Mon", "12.3k Tue", "11.3k Wed", "11.9k Thu", "12.8k Fri"]
  bars = tab.bounding_boxes(css("#tile-volume .bar"))
  expect bars.map(bar => (bar.height * 100.0 / bars[2].height).to_fixed(0)).join(" ")
    == "53 44 100 88 81 85 92"
}

test "the heat map has a row for each dock" {
  expect open_tab("/").texts(css("#tile-docks .heat")) == [
    "Dock 1 2 6 7 4 9 5 Dock 2 1 4 8 5 8 6 Dock 3 3 5 4 2 7 9 Dock 4 0 2 5 3 6 3 Hour 6 8 10 12 14 16",
  ]
}

test "a table shows the entries that fit, and counts the rest" {
  tab = open_tab("/")
  expect tab.texts(css("#tile-incidents tbody tr")) == [
    "Sorter 2 belt jam High 12m",
    "Chiller too warm High 40m",
    "Dock 3 door stuck Mid 2h",
    "Late Redline trailer Mid 3h",
    "Label printer down Low 5h",
  ]
  expect tab.texts(css(".report > p")) == ["and 2 more", "and 2 more"]
}

test "the tiles that aren't there at first show their own figures" {
  tab = open_tab("/")
  tab.click("Start from")
  tab.click("Control room")
  expect tab.texts(css(":is(#tile-returns, #tile-staff) .counter:not(.worse)"))
    == ["173 ▼ 11.7% vs Thu", "86 ▲ 4.9% vs Thu"]
  expect tab.texts(css("#tile-capacity li"))
    == ["Ambient 51%", "Chilled 20%", "Bulky 12%", "Empty 17%"]
  expect tab.texts(css(":is(#tile-depots, #tile-stock) tbody tr:first-child"))
    == ["Northgate Good 4,120", "Small cartons Now 180"]
  expect tab.count(css("#tile-incidents tbody tr")) == 7
    and tab.count(css("#tile-incidents .report > p")) == 0

  expect tab.texts(css("#tile-delays b")).join(" ") == "164 118 87 59 34"
  bars = tab.bounding_boxes(css("#tile-delays .bar"))
  expect bars.map(bar => (bar.width * 100.0 / bars[0].width).to_fixed(0)).join(" ")
    == "100 72 53 36 21"
}
