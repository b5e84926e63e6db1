// The keyboard's shortcuts. The keys that work the tool are in presses.tests.
import test_tabs { open_tab, wait }
import ./helpers { headline, is_on, open_kitchen, settings }

with test_tabs

test "the keys work the oven" {
  set_time_limit(8m)
  tab = open_kitchen()
  for key in ["3", "e", "m"] { tab.press(key) }
  wait(200ms)
  expect settings(tab)[1..] == ["Pulse", "Stir", "Heat map", "Turntable"]
}

test "each key does the same as its button" {
  set_time_limit(8m)
  tab = open_kitchen()
  for (keys, pressed) in [
    ("2 q", "Defrost, Spread, Turntable"),
    ("4 r h", "Full, Heap, Turntable, Hurry"),
    ("1 w h", "Rest, Dig, Turntable"),
    ("a", "Full, Dig, Turntable, Auto cook"),
    ("e", "Full, Stir, Turntable"),
  ] {
    for key in keys.split(' ') { tab.press(key) }
    wait(100ms)
    expect settings(tab)[1..].join(", ") == pressed
  }

  tab.press("s")
  wait(200ms)
  expect headline(tab) == "Frozen in the middle"
}

test "holding M down leaves the heat map on" {
  tab = open_tab("/")
  tab.key_down("m")
  tab.key_repeat("m")
  tab.key_up("m")
  expect is_on(tab, "Heat map")
}

test "a shortcut that's held down does no more than one that's tapped" {
  tab = open_tab("/")
  tab.set_frame_rate(10)
  for byte in "abcdefghijklmnopqrstuvwxyz0123456789".bytes {
    key = "{Char(byte)}"
    tab.key_down(key)
    wait(200ms)
    tapped = tab.screen()
    tab.key_repeat(key)
    wait(200ms)
    expect tab.screen() == tapped
    tab.key_up(key)
  }
}
