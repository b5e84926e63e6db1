// The cook on the page, and what sends it away. What its help costs is in stars.tests.
import test_tabs { css, wait }
import ./helpers {
  caption, click_each, clock, headline, is_about, is_on, menu, open_page, point_in_oven,
  press_in_oven, status, wait_for_status,
}

with test_tabs

test "the cook is at work when the page opens, until someone presses the food" {
  set_time_limit(8m)
  tab = open_page()
  wait(2s)
  expect tab.is_visible("Heating") and tab.has_text(css(".caption"), "The hasty cook")
  expect clock(tab).starts_with("1:3")

  press_in_oven(tab, 0.0, 0.0)
  wait(200ms)
  expect not is_on(tab, "Auto cook")

  tab.pointer_up()
  tab.click("Stew")
  wait(200ms)
  tab.click("Auto cook")
  wait(1s)
  expect tab.has_text(css(".caption"), "The careful cook digs a hole")
}

test "left alone, the cook rushes the lasagne, tells each step of a second try, and saves no stars" {
  set_time_limit(40m)
  tab = open_page()
  tab.click("Hurry")
  wait_for_status(tab, "Served")
  expect headline(tab) == "Frozen in the middle" and is_about(tab, 3, 15)

  // The cook only turns to admiring on the step after it serves.
  wait(100ms)
  expect caption(tab).starts_with("The hasty cook will try again, with more care.")

  wait_for_status(tab, "Choose a power")
  var captions: List<Text> = [caption(tab)]
  while not caption(tab).contains("has served") {
    wait(100ms)
    if not captions.has(caption(tab)) { captions.push(caption(tab)) }
  }

  steps = [
    "digs a hole",
    "spreads the food into a ring",
    "eases off the power",
    "stirs the hottest food into the coldest",
    "has served",
  ]

  expect captions.size == steps.size and every k, step in steps { captions[k].contains(step) }
  expect headline(tab) == "Lovely, but late" and is_about(tab, 8, 43) and menu(tab)[0] == "Lasagne"
}

test "watching leaves the cook at work, and an arrow key or a right click takes over" {
  set_time_limit(20m)
  tab = open_page()
  wait(200ms)
  click_each(tab, ["Heat map", "Hurry"])
  point_in_oven(tab, 0.0, 0.0)
  for key in ["m", "h", "z", "5", "ctrl+left", "ctrl+space"] { tab.press_in(css("#oven"), key) }
  expect status(tab, after: 200ms) == "Heating" and is_on(tab, "Auto cook")

  tab.press("left")
  expect status(tab, after: 200ms) == "Heating" and not is_on(tab, "Auto cook")

  tab.reload()
  expect status(tab, after: 200ms) == "Heating" and is_on(tab, "Auto cook")
  tab.right_click(css("#oven"))
  expect status(tab, after: 200ms) == "Heating" and not is_on(tab, "Auto cook")
}
