// When the bell rings.
import test_tabs { becomes_true, wait }
import ../page/bell { Bell }
import ./helpers {
  caption, click_each, dry_hint, hold_tool, is_about, menu, open_kitchen, seconds_on_clock, serve,
  status, wait_for_status,
}

with test_tabs

type SilentBell {}

SilentBell is Bell {
  fn ring(self) {}
}

test "the bell rings once, when the player's dinner is ready" with Bell = SilentBell {} {
  set_time_limit(40m)
  tab = open_kitchen()
  click_each(tab, ["Stew", "Hurry", "Full"])
  expect becomes_true(60s, () => Bell.ring.calls.size > 0 or status(tab) == "Ready")
  expect Bell.ring.calls.size == 1 and status(tab) == "Ready"
  wait(2s)
  expect Bell.ring.calls.size == 1
}

test "a dry dinner rings the bell, is advised to rest under the lid, and wins a star by it"
    with Bell = SilentBell {} {
  set_time_limit(40m)
  tab = open_kitchen()
  hold_tool(tab, 0.0, 0.0)
  click_each(tab, ["Lid", "Hurry", "Full"])
  wait_for_status(tab, "Ready", within: 30s)
  expect is_about(tab, 7, 22)
  expect Bell.ring.calls.size == 1 and caption(tab) == dry_hint

  tab.click("Rest")
  expect becomes_true(10s, () => seconds_on_clock(tab) >= 9 * 60)
  expect caption(tab) == "Every bite has reached 70°. Serve it now!"
  serve(tab)
  expect Bell.ring.calls.size == 1 and menu(tab)[0] == "Lasagne ★★☆"
}
