// Serving dinner: what the verdict says, and how it comes into view.
import test_tabs { BrowserTab, becomes_true, css, wait }
import ./helpers {
  caption, choose, click_each, click_twice, clock, figures, headline, hold_tool, is_about,
  is_dried_by, is_on, menu, middle_of, open_kitchen, open_page, remarks, seconds_on_clock, serve,
  settings, status, tab_to, top_of, wait_for_clock, wait_for_status,
}

with test_tabs

// Scrolls the page until the top of the target is this far down the screen, or as near as it can.
fn scroll_until(tab: BrowserTab, target: Str, top: F64) {
  tab.scroll_by(css("main"), 0.0, (top_of(tab, target) - top).ceil())
  wait(100ms)
}

// The finger lands on whatever is at this point of the screen.
fn tap_at(tab: BrowserTab, x: F64, y: F64) {
  tab.finger_down(css("main"), x, y - top_of(tab, css("main")))
  tab.finger_up()
}

// The table's picture is at least 45 by 37, and the plate's front edge is 17.6 below its center.
fn shows_result(tab: BrowserTab, height: Int) -> Bool {
  (picture, verdict) = (tab.bounding_box(css("#oven")), tab.bounding_box(css(".headline")))
  plate_bottom = middle_of(picture).1 + min(picture.width / 45.0, picture.height / 37.0) * 17.6
  verdict.y >= 0.0 and max(plate_bottom, verdict.y + verdict.height) <= F64(height)
}

test "README.md's dinner goes as it says" {
  set_time_limit(40m)
  tab = open_kitchen()
  click_each(tab, ["Sausage and mash", "Lid", "Hurry", "Full"])
  wait_for_clock(tab, 7, 30)
  tab.click("Rest")
  wait_for_status(tab, "Ready")
  serve(tab)
  expect is_about(tab, 10, 40) and is_dried_by(tab, 1)
  expect headline(tab) == "Piping hot all through" and menu(tab)[4] == "Sausage and mash ★★★"
  expect remarks(tab)
    == "The coldest bite is 70°, and it took {clock(tab)}, against a par of 13:00."
  expect caption(tab) == "Move over the plate to cut somewhere else."

  tab.click("Next dish")
  expect status(tab, after: 200ms) == "Choose a power" and is_on(tab, "Lasagne")
}

test "the diner says what's wrong with a dinner that's frozen, cold or dry" {
  set_time_limit(40m)
  tab = open_kitchen()
  serve(tab)
  expect remarks(tab)
    == "The hottest bite is −18°, and there's still ice. Dig a hole, or stir it in."

  choose(tab, "Lasagne")
  hold_tool(tab, 0.0, 0.0)
  click_each(tab, ["Hurry", "Full"])
  wait_for_clock(tab, 7, 30)
  tab.click("Hurry")
  expect becomes_true(5s, () => figures(tab)[0] == "69°")
  serve(tab)
  expect remarks(tab) == "The coldest bite is 69°, and needs to be 70°. Stir it, or give it longer."

  tab.click("Put it back")
  wait(200ms)
  tab.click("Full")
  wait_for_status(tab, "Ready")
  serve(tab)
  expect remarks(tab) == "{figures(tab)[2]} of it dried out. Pulse the power, or stir sooner."
  expect is_dried_by(tab, 39)
}

test "a double click on Serve doesn't throw the dinner away" {
  set_time_limit(8m)
  tab = open_kitchen()
  tab.click("Full")
  wait(1s)
  box = tab.bounding_box("Serve")
  tab.point_at("Serve", box.width * 0.75, box.height / 2.0)
  click_twice(tab)
  expect is_on(tab, "Lasagne") and seconds_on_clock(tab) >= 6
  expect status(tab) == "Served"

  // Serve had the focus and is now disabled, but the keyboard still works.
  tab.press("m")
  expect is_on(tab, "Heat map")
  tab_to(tab, "Put it back")
}

test "on a phone, a tap or two on Serve brings the result into view, and does nothing else" {
  set_time_limit(8m)
  for (width, height) in [(390, 844), (320, 800), (667, 375)] {
    tab = open_page(width, height, has_touch: true, has_gpu: false)
    for taps in [1, 2] {
      for button in ["Lasagne", "Full"] { tab.tap(button) }
      scroll_until(tab, "Serve", F64(height) - tab.bounding_box("Serve").height)
      (x, y) = middle_of(tab.bounding_box("Serve"))
      for _ in 0..taps {
        tap_at(tab, x, y)
        wait(200ms)
      }

      wait(1s - 200ms * taps)
      expect headline(tab) == "Frozen in the middle"
      expect shows_result(tab, height)
      expect settings(tab) == ["Lasagne", "Rest", "Dig", "Turntable"]
    }

    tab.close()
  }
}

test "wherever the page is scrolled to, serving shows the result, and moves it only if it must" {
  set_time_limit(20m)
  tab = open_page(has_touch: true, has_gpu: false)
  tab.press("s")
  wait(1s)
  var moves = 0, stays = 0
  for (width, height) in [(320, 568), (390, 844), (760, 900), (568, 320), (844, 390), (960, 600)] {
    tab.resize(width, height)
    for picture_top in [200.0, 0.0, -8.0, -20.0, -200.0, -2000.0] {
      // The last dinner shows whether a result would be in view from here.
      scroll_until(tab, css("#oven"), picture_top)
      (was_shown, before) = (shows_result(tab, height), top_of(tab, css("main")))
      tab.click("Put it back")
      scroll_until(tab, css("main"), before)
      expect top_of(tab, css("main")) == before

      tab.press("s")
      wait(1s)
      expect shows_result(tab, height)
      expect (top_of(tab, css("main")) == before) == was_shown
      if was_shown { stays += 1 } else { moves += 1 }
    }
  }

  expect moves > 10 and stays > 10
}

test "wherever Serve is on the screen, the second half of a slow double tap does nothing" {
  set_time_limit(20m)
  tab = open_page(390, 500, has_touch: true, has_gpu: false)
  for top in [450.0, 400.0, 350.0, 300.0, 250.0, 200.0] {
    for button in ["Stew", "Full"] { tab.tap(button) }
    scroll_until(tab, "Serve", top)
    (x, y) = middle_of(tab.bounding_box("Serve"))
    tap_at(tab, x, y)
    wait(400ms)
    expect middle_of(tab.bounding_box("Serve")) == (x, y)
    tap_at(tab, x, y)
    wait(600ms)
    expect shows_result(tab, 500) and settings(tab) == ["Stew", "Rest", "Dig", "Turntable"]
  }
}

test "the page stays where it is for the cook's dinner, and for one that has left the table" {
  set_time_limit(20m)
  tab = open_page(390, 844, has_touch: true)
  tab.press("h")
  scroll_until(tab, css(".ledger"), 0.0)
  before = top_of(tab, css("main"))
  expect becomes_true(20s, () => tab.count(css(".headline")) == 1)
  wait(1s)
  expect top_of(tab, css("main")) == before and not shows_result(tab, 844)

  // The first S finds the cook's dinner already served.
  for key in ["s", "g", "4", "s", "g"] {
    tab.press(key)
    wait(200ms)
  }

  wait(1s)
  expect top_of(tab, css("main")) == before
}
