// The display, the ledger and the chart.
import test_tabs { BrowserTab, css, wait }
import ./helpers { click_each, clock, figures, is_on, ledger, open_kitchen, wait_for_clock }

with test_tabs

// The points of one of the chart's lines, whose time axis is 250 long.
fn points_of(tab: BrowserTab, line: Str) -> List<Text> {
  (tab.attribute(css(line), "points") else "").split(' ').list().map(it => "{it}")
}

test "the display keeps the oven's time, and starts afresh with a new dish" {
  set_time_limit(8m)
  tab = open_kitchen()
  wait(1s)
  expect figures(tab) == ["−18°", "−18°", "0%"] and tab.is_visible("Choose a power")

  tab.click("Full")
  wait(2s)
  expect clock(tab) == "0:12"
  tab.click("Rest")
  tab.click("Hurry")
  wait(1s)
  expect clock(tab) == "0:30" and tab.is_visible("Resting")

  tab.click("Stew")
  wait(1s)
  expect clock(tab) == "0:00" and is_on(tab, "Stew")
}

test "the ledger adds up, and the chart shows the hottest bite running away from the coldest" {
  set_time_limit(8m)
  tab = open_kitchen()
  expect ledger(tab) == ["0 kJ", "0 in food", "0 to air", "0 to steam"]

  click_each(tab, ["Hurry", "Full"])
  wait(15s)
  kilojoules = ledger(tab).filter_map(text => text.cut(' ').0.to_int())
  [absorbed, in_food, air, steam] = kilojoules else panic("the ledger has four figures")

  // In 270 seconds the oven sends out 216 kJ.
  expect 180 < absorbed <= 216 and absorbed == in_food + air + steam
  expect in_food > steam > air > 0
  expect figures(tab)[..2] == ["0°", "100°"]

  // The chart has 100° at a height of 6, and 0° at 90.7.
  expect (tab.attribute(css(".hottest"), "points") else "").contains(",6.")
  expect (tab.attribute(css(".coldest"), "points") else "").ends_with(",90.7")
}

test "the chart's time axis runs to par, and then stretches to hold the whole dinner" {
  set_time_limit(40m)
  tab = open_kitchen()
  click_each(tab, ["Hurry", "Full"])
  for (minutes, seconds, share) in [(4, 15, 0.5), (12, 0, 1.0)] {
    wait_for_clock(tab, minutes, seconds)
    for line in [".hottest", ".coldest"] {
      points = points_of(tab, line)
      end = points[points.size - 1].cut(',').0.to_float() else panic("it's a number")

      // The chart has −18° at a height of 106.
      expect points[0] == "0.0,106.0" and (end / 250.0 - share).abs() <= 0.02
    }
  }
}
