// Same again, by its button and by G. What it does to the food is in rules/again.tests.
import test_tabs { wait }
import ./helpers {
  check_is_fresh, choose, click_each, hold_tool, is_about, is_on, lid_gauge, menu, open_kitchen,
  open_page, says_cook_helped, seconds_on_clock, serve, settings, wait_for_clock, wait_for_status,
  whole_panel,
}

with test_tabs

test "Same again gives a served lasagne back with its hole, and a better timing saves three stars" {
  set_time_limit(40m)
  tab = open_kitchen()
  hold_tool(tab, 0.0, 0.0)
  click_each(tab, ["Hurry", "Full"])
  wait_for_status(tab, "Ready")
  serve(tab)
  expect is_about(tab, 7, 48)
  expect menu(tab)[0] == "Lasagne ★☆☆"

  tab.click("Same again")
  wait(1s)
  check_is_fresh(tab)
  click_each(tab, ["Lid", "Full"])
  wait_for_clock(tab, 6, 40)
  tab.click("Rest")
  wait_for_status(tab, "Ready")
  serve(tab)
  expect is_about(tab, 7, 47)
  expect menu(tab)[0] == "Lasagne ★★★"
}

test "Same again resets the oven's controls and not the others, even while the GPU is away" {
  set_time_limit(20m)
  tab = open_kitchen()
  click_each(tab, ["Lid", "Hurry", "Full"])
  wait(20s)
  expect lid_gauge(tab) == ["Under the lid: 31 of 40 kJ"]
  click_each(tab, ["Turntable", "Heat map", "Stir", "Same again"])
  wait(1s)
  check_is_fresh(tab)
  fresh = whole_panel(tab)
  expect settings(tab) == ["Lasagne", "Rest", "Stir", "Heat map", "Turntable", "Hurry"]

  tab.click("Full")
  wait(1s)
  tab.lose_gpu(missing_for: 10m)
  wait(200ms)
  tab.press("g")
  wait(200ms)
  expect whole_panel(tab) == fresh
}

test "G only sends the cook away until the clock starts, and then brings back the cook's layout" {
  set_time_limit(20m)
  tab = open_page()
  choose(tab, "Stew")
  click_each(tab, ["Lid", "Auto cook"])
  wait(2s)
  expect tab.is_disabled("Same again")
  tab.press("g")
  wait(200ms)
  expect settings(tab)[1..] == ["Rest", "Dig", "Turntable", "Lid"]

  // The clock has started, though it still reads 0:00.
  tab.click("Full")
  wait(100ms)
  expect seconds_on_clock(tab) == 0 and tab.is_enabled("Same again")
  always(
    () => says_cook_helped(tab),
    () => {
      tab.press("g")
      wait(200ms)
    },
  )

  check_is_fresh(tab)
}

test "the lasagne that the page opens with is the player's once it's begun again" {
  set_time_limit(20m)
  tab = open_page()
  wait(200ms)
  always(
    () => not says_cook_helped(tab),
    () => {
      tab.click("Same again")
      wait(1s)
    },
  )

  check_is_fresh(tab)
  expect not is_on(tab, "Auto cook")
}
