// The cook on the page, and what sends it away. What its help costs is in stars.tests.
import test_tabs { css, role, wait }
import ./helpers { is_on, open_page, press_in_oven }

with test_tabs

test "the cook is at work when the page opens, until someone presses the food" {
  set_time_limit(8m)
  tab = open_page()
  wait(2s)
  expect tab.is_visible("Heating") and tab.has_text(css(".caption"), "The hasty cook")
  expect tab.texts(role(:timer))[0].starts_with("1:3")

  press_in_oven(tab, 0.0, 0.0)
  wait(200ms)
  expect not is_on(tab, "Auto cook")

  tab.pointer_up()
  tab.click("Stew")
  wait(200ms)
  tab.click("Auto cook")
  wait(1s)
  expect tab.has_text(css(".caption"), "The careful cook digs a hole")
}
