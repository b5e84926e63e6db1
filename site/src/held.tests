// Tests of a tool that's held down while a dinner is begun.
import test_tabs { BrowserTab, becomes_true, css, wait }
import ./helpers { open_kitchen, oven_pixel, point_in_oven, seconds_on_clock }

with test_tabs

fn state(tab: BrowserTab) -> Text {
  wait(200ms)
  tab.texts(css(".state"))[0]
}

// One morsel out of place would change the ledger or the time.
fn cook_until_ready(tab: BrowserTab) -> List<Text> {
  expect becomes_true(40s, () => tab.texts(css(".state")) == ["Ready"])
  tab.texts(css(".display, .ledger"))
}

test "a tool that's held through Same again leaves the lasagne with just its first hole" {
  set_time_limit(40m)
  tab = open_kitchen()
  point_in_oven(tab, 0.0, 0.0)
  tab.pointer_down()
  wait(5s)
  tab.pointer_up()
  wait(100ms)
  for key in ["h", "4"] { tab.press(key) }
  first = cook_until_ready(tab)
  expect (seconds_on_clock(tab) - (7 * 60 + 48)).abs() <= 5
  expect any percent in 37..=41 { tab.texts(css(".display dd"))[2] == "{percent}%" }

  point_in_oven(tab, 8.0, 0.0)
  tab.pointer_down()
  expect state(tab) == "Ready"
  tab.press("g")
  for k in 0..10 {
    point_in_oven(tab, 8.0 - F64(k), 3.0)
    wait(100ms)
  }

  tab.press("4")
  expect state(tab) == "Heating"
  expect cook_until_ready(tab) == first
  tab.pointer_up()

  tab.key_down("space")
  wait(200ms)
  tab.press("g")
  for _ in 0..10 {
    tab.key_repeat("space")
    wait(100ms)
  }

  tab.press("4")
  tab.key_repeat("space")
  expect state(tab) == "Heating"
  expect cook_until_ready(tab) == first

  tab.press("g")
  tab.key_up("space")
  tab.pointer_down()
  expect state(tab) == "Door open"
}

test "a held mouse doesn't dig a stew that's chosen by the keyboard, until it's pressed again" {
  set_time_limit(8m)
  tab = open_kitchen()
  point_in_oven(tab, 0.0, 0.0)
  tab.pointer_down()
  expect state(tab) == "Door open"
  tab.press_in("Stew", "enter")
  for _ in 0..5 { expect state(tab) == "Choose a power" }

  tab.pointer_up()
  tab.pointer_down()
  expect state(tab) == "Door open"
  tab.press("g")
  expect state(tab) == "Door open"
}
