// Holding the tool down with a mouse, fingers or the keyboard, and what ends a press.
import random
import test_tabs { BrowserTab, css, wait }
import ./helpers {
  click_each, close_guide, hold_tool, is_about, is_dried_by, open_kitchen, oven_pixel,
  point_in_oven, press_in_oven, press_times, seconds_on_clock, status, tab_to, touch_in_oven,
  wait_for_status, whole_panel,
}

with test_tabs

type Holder = mouse | finger | space

fn press(tab: BrowserTab, holder: Holder) {
  match holder {
    :mouse => press_in_oven(tab, 0.0, 0.0)
    :finger => touch_in_oven(tab, 0.0, 0.0)
    :space => {
      tab.focus(css("#oven"))
      tab.key_down("space")
    }
  }
}

fn keep_holding(tab: BrowserTab, holder: Holder) {
  (left, top) = oven_pixel(tab, 3.0, 1.0)
  match holder {
    :mouse => tab.point_at(css("#oven"), left, top)
    :finger => tab.finger_move(css("#oven"), left, top)
    :space => {
      tab.focus(css("#oven"))
      tab.key_repeat("space")
    }
  }
}

fn lift(tab: BrowserTab, holder: Holder) {
  match holder {
    :mouse => tab.pointer_up()
    :finger => tab.finger_up()
    :space => tab.key_up("space")
  }
}

// `waiting_g` is G before the clock has started, which begins no dinner.
type Beginning = g | same_again | dish | next_dish | waiting_g

fn prepare_for(tab: BrowserTab, beginning: Beginning) {
  tab.click("Lasagne")
  if beginning != :waiting_g { tab.press("4") }
  wait(200ms)
  if beginning == :next_dish { tab.press("s") }
  wait(100ms)
}

fn begin(tab: BrowserTab, beginning: Beginning) {
  match beginning {
    :g | :waiting_g => tab.press("g")
    :same_again => tab.press_in("Same again", "enter")
    :dish => tab.press_in("Stew", "enter")
    :next_dish => tab.press_in("Next dish", "enter")
  }
}

test "the clock runs on while the door is open, and no heat goes in" {
  set_time_limit(8m)
  tab = open_kitchen()
  click_each(tab, ["Full", "Hurry"])
  wait(1s)
  press_in_oven(tab, 0.0, 0.0)
  wait(200ms)
  (absorbed, seconds) = (tab.texts(css(".ledger b")), seconds_on_clock(tab))
  expect absorbed != ["0 kJ"]

  // Hurrying waits while a tool is in use.
  wait(2s)
  expect tab.is_visible("Door open") and tab.texts(css(".ledger b")) == absorbed
  expect seconds_on_clock(tab) == seconds + 12
}

test "a second finger that comes and goes doesn't take the tool from the first" {
  set_time_limit(8m)
  tab = open_kitchen()
  tab.click("Full")
  touch_in_oven(tab, 0.0, 0.0)
  tab.finger_down(css("#oven"), 20.0, 20.0, finger: 2)
  tab.finger_up(finger: 2)
  expect status(tab, after: 200ms) == "Door open"
}

// Two fingers land on the food, and the third on the oven's floor.
test "however fingers land, slide and lift, the door is open just while one is on the food" {
  set_time_limit(40m)
  tab = open_kitchen()
  places = [oven_pixel(tab, -4.0, 0.0), oven_pixel(tab, 5.0, 2.0), oven_pixel(tab, 28.0, -15.0)]
  var rng = random.new(1), is_down = [false; 3]
  for _ in 0..60 {
    k = rng.below(3)
    (left, top) = places[k]
    if not is_down[k] {
      tab.finger_down(css("#oven"), left, top, finger: k + 1)
      is_down[k] = true
    } else if rng.below(3) == 0 {
      tab.finger_move(css("#oven"), left + rng.float() * 20.0, top, finger: k + 1)
    } else {
      tab.finger_up(finger: k + 1)
      is_down[k] = false
    }

    expect status(tab, after: 100ms)
      == (if is_down[0] or is_down[1] { "Door open" } else { "Choose a power" })
  }
}

test "someone with only a keyboard can dig" {
  set_time_limit(8m)
  tab = open_kitchen()
  tab_to(tab, css("#oven"))
  tab.key_down("space")
  expect status(tab, after: 200ms) == "Door open"
}

test "the keyboard reaches every control, and takes each tool to the plate's edge and off it" {
  set_time_limit(40m)
  tab = open_kitchen()
  var reached = Set<Text>()
  for _ in 0..30 {
    tab.press("tab")
    if tab.count(css("main :focus")) == 1 { reached.add(tab.name_of(css("main :focus"))) }
  }

  expect reached.size == tab.count(css("button:enabled, #oven"))

  tab_to(tab, css("#oven"))
  for (tool, out, back) in [
    ("q", "left", "right"),
    ("w", "up", "down"),
    ("e", "right", "left"),
    ("r", "down", "up"),
  ] {
    tab.press(tool)
    tab.key_down("space")
    press_times(tab, out, 16)
    expect status(tab, after: 100ms) == "Door open"
    press_times(tab, out, 7)
    expect status(tab, after: 100ms) == "Choose a power"
    press_times(tab, back, 23)
    expect status(tab, after: 100ms) == "Door open"
    tab.key_up("space")
    expect status(tab, after: 100ms) == "Choose a power"
  }

  // A key that's let go somewhere else is never heard.
  tab.key_down("space")
  tab.press("tab")
  expect status(tab, after: 100ms) == "Choose a power"
}

test "a press outlasts the guide, unless it's lifted while the guide is open" {
  set_time_limit(8m)
  tab = open_kitchen()
  for holder in [Holder.finger, :mouse] {
    point_in_oven(tab, 0.0, 0.0)
    press(tab, holder)
    for is_lifted in [false, true] {
      wait(100ms)
      tab.press_in("How it works", "enter")
      wait(200ms)
      if is_lifted { lift(tab, holder) }
      close_guide(tab, :escape)
      expect status(tab, after: 100ms) == (if is_lifted { "Choose a power" } else { "Door open" })
    }
  }
}

test "a tool that's held through Same again leaves the lasagne with just its first hole" {
  set_time_limit(40m)
  tab = open_kitchen()
  hold_tool(tab, 0.0, 0.0)
  wait(100ms)
  for key in ["h", "4"] { tab.press(key) }
  wait_for_status(tab, "Ready", within: 40s)

  // One morsel out of place would change the ledger or the time.
  first = whole_panel(tab)
  expect is_about(tab, 7, 48) and is_dried_by(tab, 39)

  press_in_oven(tab, 8.0, 0.0)
  expect status(tab, after: 200ms) == "Ready"
  tab.press("g")
  for k in 0..10 {
    point_in_oven(tab, 8.0 - F64(k), 3.0)
    wait(100ms)
  }

  tab.press("4")
  expect status(tab, after: 200ms) == "Heating"
  wait_for_status(tab, "Ready", within: 40s)
  expect whole_panel(tab) == first
  tab.pointer_up()

  tab.key_down("space")
  wait(200ms)
  tab.press("g")
  for _ in 0..10 {
    tab.key_repeat("space")
    wait(100ms)
  }

  tab.press("4")
  tab.key_repeat("space")
  expect status(tab, after: 200ms) == "Heating"
  wait_for_status(tab, "Ready", within: 40s)
  expect whole_panel(tab) == first

  tab.press("g")
  tab.key_up("space")
  tab.pointer_down()
  expect status(tab, after: 200ms) == "Door open"
}

test "a held mouse doesn't dig a stew that's chosen by the keyboard, until it's pressed again" {
  set_time_limit(8m)
  tab = open_kitchen()
  press_in_oven(tab, 0.0, 0.0)
  expect status(tab, after: 200ms) == "Door open"
  tab.press_in("Stew", "enter")
  for _ in 0..5 { expect status(tab, after: 200ms) == "Choose a power" }

  tab.pointer_up()
  tab.pointer_down()
  expect status(tab, after: 200ms) == "Door open"
  tab.press("g")
  expect status(tab, after: 200ms) == "Door open"
}

// Food only moves while the door is open, which is proved. The press may come in the very same
// frame as the new dinner, before it or after.
test "however a dinner is begun, its door opens for just the presses that came after" {
  set_time_limit(40m)
  tab = open_kitchen()
  for holder in Holder.all {
    for beginning in Beginning.all {
      for gap in [0ms, 200ms] {
        prepare_for(tab, beginning)
        press(tab, holder)
        wait(gap)
        begin(tab, beginning)
        for _ in 0..2 {
          expect status(tab, after: 200ms)
            == (if beginning == :waiting_g { "Door open" } else { "Choose a power" })
          keep_holding(tab, holder)
        }

        lift(tab, holder)
        prepare_for(tab, beginning)
        begin(tab, beginning)
        wait(gap)
        press(tab, holder)
        expect status(tab, after: 200ms) == "Door open"
        lift(tab, holder)
      }
    }
  }
}

test "a finger from before a dinner doesn't get the tool from a later one, or back after it" {
  set_time_limit(8m)
  tab = open_kitchen()
  tab.press("4")
  wait(200ms)
  press(tab, :finger)

  // The second G finds the clock waiting, though the page hasn't yet shown that.
  tab.press("g")
  touch_in_oven(tab, 5.0, 0.0, finger: 2)
  tab.press("g")
  expect status(tab, after: 200ms) == "Door open"
  tab.finger_up(finger: 2)
  expect status(tab, after: 200ms) == "Choose a power"
}
