// When the bell rings.
import test_tabs { becomes_true, wait }
import ../page/bell { Bell }
import ./helpers {
  caption, choose, click_each, dry_hint, headline, hold_tool, is_about, menu, open_kitchen,
  seconds_on_clock, serve, status, wait_for_clock, wait_for_status,
}

with test_tabs

type SilentBell {}

SilentBell is Bell {
  fn ring(self) {}
}

test "the bell rings once, when the player's dinner is ready" with Bell = SilentBell {} {
  set_time_limit(40m)
  tab = open_kitchen()
  click_each(tab, ["Stew", "Hurry", "Full"])
  expect becomes_true(60s, () => Bell.ring.calls.size > 0 or status(tab) == "Ready")
  expect Bell.ring.calls.size == 1 and status(tab) == "Ready"
  wait(2s)
  expect Bell.ring.calls.size == 1
}

test "a dry dinner rings the bell, is advised to rest under the lid, and wins a star by it"
    with Bell = SilentBell {} {
  set_time_limit(40m)
  tab = open_kitchen()
  hold_tool(tab, 0.0, 0.0)
  click_each(tab, ["Lid", "Hurry", "Full"])
  wait_for_status(tab, "Ready", within: 30s)
  expect is_about(tab, 7, 22)
  expect Bell.ring.calls.size == 1 and caption(tab) == dry_hint

  tab.click("Rest")
  expect becomes_true(10s, () => seconds_on_clock(tab) >= 9 * 60)
  expect caption(tab) == "Every bite has reached 70°. Serve it now!"
  serve(tab)
  expect Bell.ring.calls.size == 1 and menu(tab)[0] == "Lasagne ★★☆"
}

test "the bell rings each time a dinner becomes ready between pulses, but never for the cook"
    with Bell = SilentBell {} {
  set_time_limit(80m)
  tab = open_kitchen()
  choose(tab, "Curry and rice")
  hold_tool(tab, 0.0, 0.0)
  click_each(tab, ["Hurry", "Defrost"])
  wait_for_clock(tab, 22, 50)
  tab.click("Hurry")
  for rings, (minutes, seconds) in [(23, 5), (23, 23), (23, 42), (24, 0), (25, 1)] {
    expect becomes_true(15s, () => Bell.ring.calls.size > rings)
    expect is_about(tab, minutes, seconds)
  }

  wait_for_clock(tab, 25, 30)
  choose(tab, "Stew")
  click_each(tab, ["Hurry", "Auto cook"])
  wait_for_status(tab, "Served")
  expect headline(tab) == "Piping hot all through" and Bell.ring.calls.size == 5
}
