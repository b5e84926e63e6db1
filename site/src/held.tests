// Tests of a tool that's held down while a dinner is begun.
import test_tabs { BrowserTab, css, wait }
import ./tests/helpers {
  figures, hold_tool, is_about, open_kitchen, oven_pixel, point_in_oven, press_in_oven, status,
  touch_in_oven, wait_for_status, whole_panel,
}

with test_tabs

test "a tool that's held through Same again leaves the lasagne with just its first hole" {
  set_time_limit(40m)
  tab = open_kitchen()
  hold_tool(tab, 0.0, 0.0)
  wait(100ms)
  for key in ["h", "4"] { tab.press(key) }
  wait_for_status(tab, "Ready", within: 40s)

  // One morsel out of place would change the ledger or the time.
  first = whole_panel(tab)
  expect is_about(tab, 7, 48)
  expect any percent in 37..=41 { figures(tab)[2] == "{percent}%" }

  press_in_oven(tab, 8.0, 0.0)
  expect status(tab, after: 200ms) == "Ready"
  tab.press("g")
  for k in 0..10 {
    point_in_oven(tab, 8.0 - F64(k), 3.0)
    wait(100ms)
  }

  tab.press("4")
  expect status(tab, after: 200ms) == "Heating"
  wait_for_status(tab, "Ready", within: 40s)
  expect whole_panel(tab) == first
  tab.pointer_up()

  tab.key_down("space")
  wait(200ms)
  tab.press("g")
  for _ in 0..10 {
    tab.key_repeat("space")
    wait(100ms)
  }

  tab.press("4")
  tab.key_repeat("space")
  expect status(tab, after: 200ms) == "Heating"
  wait_for_status(tab, "Ready", within: 40s)
  expect whole_panel(tab) == first

  tab.press("g")
  tab.key_up("space")
  tab.pointer_down()
  expect status(tab, after: 200ms) == "Door open"
}

test "a held mouse doesn't dig a stew that's chosen by the keyboard, until it's pressed again" {
  set_time_limit(8m)
  tab = open_kitchen()
  press_in_oven(tab, 0.0, 0.0)
  expect status(tab, after: 200ms) == "Door open"
  tab.press_in("Stew", "enter")
  for _ in 0..5 { expect status(tab, after: 200ms) == "Choose a power" }

  tab.pointer_up()
  tab.pointer_down()
  expect status(tab, after: 200ms) == "Door open"
  tab.press("g")
  expect status(tab, after: 200ms) == "Door open"
}

type Holder = mouse | finger | space

// `waiting_g` is G before the clock has started, which begins no dinner.
type Beginning = g | same_again | dish | next_dish | waiting_g

fn press(tab: BrowserTab, holder: Holder) {
  match holder {
    :mouse => press_in_oven(tab, 0.0, 0.0)
    :finger => touch_in_oven(tab, 0.0, 0.0)
    :space => {
      tab.focus(css("#oven"))
      tab.key_down("space")
    }
  }
}

fn keep_holding(tab: BrowserTab, holder: Holder) {
  (left, top) = oven_pixel(tab, 3.0, 1.0)
  match holder {
    :mouse => tab.point_at(css("#oven"), left, top)
    :finger => tab.finger_move(css("#oven"), left, top)
    :space => {
      tab.focus(css("#oven"))
      tab.key_repeat("space")
    }
  }
}

fn lift(tab: BrowserTab, holder: Holder) {
  match holder {
    :mouse => tab.pointer_up()
    :finger => tab.finger_up()
    :space => tab.key_up("space")
  }
}

fn prepare_for(tab: BrowserTab, beginning: Beginning) {
  tab.click("Lasagne")
  if beginning != :waiting_g { tab.press("4") }
  wait(200ms)
  if beginning == :next_dish { tab.press("s") }
  wait(100ms)
}

fn begin(tab: BrowserTab, beginning: Beginning) {
  match beginning {
    :g | :waiting_g => tab.press("g")
    :same_again => tab.press_in("Same again", "enter")
    :dish => tab.press_in("Stew", "enter")
    :next_dish => tab.press_in("Next dish", "enter")
  }
}

// Food only moves while the door is open, which is proved. The press may come in the very same
// frame as the new dinner, before it or after.
test "however a dinner is begun, its door opens for just the presses that came after" {
  set_time_limit(40m)
  tab = open_kitchen()
  for holder in Holder.all {
    for beginning in Beginning.all {
      for gap in [0ms, 200ms] {
        prepare_for(tab, beginning)
        press(tab, holder)
        wait(gap)
        begin(tab, beginning)
        for _ in 0..2 {
          expect status(tab, after: 200ms)
            == (if beginning == :waiting_g { "Door open" } else { "Choose a power" })
          keep_holding(tab, holder)
        }

        lift(tab, holder)
        prepare_for(tab, beginning)
        begin(tab, beginning)
        wait(gap)
        press(tab, holder)
        expect status(tab, after: 200ms) == "Door open"
        lift(tab, holder)
      }
    }
  }
}

test "a finger from before a dinner doesn't get the tool from a later one, or back after it" {
  set_time_limit(8m)
  tab = open_kitchen()
  tab.press("4")
  wait(200ms)
  press(tab, :finger)

  // The second G finds the clock waiting, though the page hasn't yet shown that.
  tab.press("g")
  touch_in_oven(tab, 5.0, 0.0, finger: 2)
  tab.press("g")
  expect status(tab, after: 200ms) == "Door open"
  tab.finger_up(finger: 2)
  expect status(tab, after: 200ms) == "Choose a power"
}
