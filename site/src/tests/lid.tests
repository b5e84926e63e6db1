// The lid's switch and its gauge. Whole dinners under it are in rules/lid.tests.
import test_tabs { open_tab, wait }
import ./helpers {
  click_each, close_guide, is_on, lid_gauge, open_page, press_times, says_cook_helped,
}

with test_tabs

test "L takes over from the cook and puts the lid on, but not in the guide or on the table" {
  set_time_limit(20m)
  tab = open_page()
  wait(200ms)
  expect not is_on(tab, "Lid") and lid_gauge(tab).is_empty()
  tab.press("l")
  wait(200ms)
  expect is_on(tab, "Lid") and not is_on(tab, "Auto cook") and says_cook_helped(tab)
  expect lid_gauge(tab) == ["Under the lid: 0 of 40 kJ"]

  tab.click("How it works")
  tab.press("l")
  close_guide(tab, :button)
  wait(200ms)
  expect is_on(tab, "Lid")

  tab.click("Serve")
  tab.press("l")
  wait(200ms)
  expect is_on(tab, "Lid") and tab.is_disabled("Lid")

  tab.click("Next dish")
  wait(200ms)
  expect not is_on(tab, "Lid") and lid_gauge(tab).is_empty()

  // Serving early saves waiting for the whole dinner. The cook then admires it for nine seconds.
  click_each(tab, ["Lid", "Auto cook"])
  wait(2s)
  expect is_on(tab, "Lid") and is_on(tab, "Auto cook")
  click_each(tab, ["Serve", "Auto cook"])
  wait(8s)
  expect is_on(tab, "Lid") and is_on(tab, "Curry and rice")
  wait(2s)
  expect not is_on(tab, "Lid") and is_on(tab, "Stew")
}

test "two presses of L within one frame leave the lid as it was" {
  tab = open_tab("/")
  for (presses, has_lid) in [(1, true), (2, true), (3, false)] {
    press_times(tab, "l", presses)
    wait(200ms)
    expect is_on(tab, "Lid") == has_lid
  }
}
