import random
import test_tabs { BoundingBox, BrowserTab, becomes_true, css, open_tab, role, wait }
import ./maps
import ./tests/helpers {
  Exit, caption, check_is_fresh, choose, click_each, click_twice, close_guide, dry_hint, figures,
  headline, hold_tool, is_about, is_on, ledger, lid_gauge, menu, open_kitchen, open_page,
  oven_pixel, point_in_oven, press_in_oven, press_times, says_cook_helped, seconds_on_clock, serve,
  settings, status, tab_to, touch_in_oven, wait_for_clock, wait_for_status, whole_panel,
}
import ./tests/pixels {
  colors_around, cutaway_color, frost_around, is_dried_brown, is_hot_gold, is_ice_blue, look,
  oven_color, table_color,
}

with test_tabs

test "a browser with no GPU is told what it lacks" {
  tab = open_tab("/")
  wait(100ms)
  expect tab.is_visible("This page needs WebGPU.")
}

test "the display keeps the oven's time, and starts afresh with a new dish" {
  set_time_limit(8m)
  tab = open_kitchen()
  wait(1s)
  expect figures(tab) == ["−18°", "−18°", "0%"] and tab.is_visible("Choose a power")

  tab.click("Full")
  wait(2s)
  expect tab.texts(role(:timer)) == ["0:12"]
  tab.click("Rest")
  tab.click("Hurry")
  wait(1s)
  expect tab.texts(role(:timer)) == ["0:30"] and tab.is_visible("Resting")

  tab.click("Stew")
  wait(1s)
  expect tab.texts(role(:timer)) == ["0:00"] and is_on(tab, "Stew")
}

test "the cook is at work when the page opens, until someone presses the food" {
  set_time_limit(8m)
  tab = open_page()
  wait(2s)
  expect tab.is_visible("Heating") and tab.has_text(css(".caption"), "The hasty cook")
  expect tab.texts(role(:timer))[0].starts_with("1:3")

  press_in_oven(tab, 0.0, 0.0)
  wait(200ms)
  expect not is_on(tab, "Auto cook")

  tab.pointer_up()
  tab.click("Stew")
  wait(200ms)
  tab.click("Auto cook")
  wait(1s)
  expect tab.has_text(css(".caption"), "The careful cook digs a hole")
}

test "the ledger adds up, and the chart shows the hottest bite running away from the coldest" {
  set_time_limit(8m)
  tab = open_kitchen()
  expect ledger(tab) == ["0 kJ", "0 in food", "0 to air", "0 to steam"]

  click_each(tab, ["Hurry", "Full"])
  wait(15s)
  kilojoules = ledger(tab).filter_map(text => text.cut(' ').0.to_int())
  [absorbed, in_food, air, steam] = kilojoules else panic("the ledger has four figures")

  // In 270 seconds the oven sends out 216 kJ.
  expect 180 < absorbed <= 216 and absorbed == in_food + air + steam
  expect in_food > steam > air > 0
  expect figures(tab)[..2] == ["0°", "100°"]

  // The chart has 100° at a height of 6, and 0° at 90.7.
  expect (tab.attribute(css(".hottest"), "points") else "").contains(",6.")
  expect (tab.attribute(css(".coldest"), "points") else "").ends_with(",90.7")
}

test "the keys work the oven, and the guide lists them" {
  set_time_limit(8m)
  tab = open_kitchen()
  for key in ["3", "e", "m"] { tab.press(key) }
  wait(200ms)
  expect settings(tab)[1..] == ["Pulse", "Stir", "Heat map", "Turntable"]

  tab.click("How it works")
  expect tab.is_visible("Why is it frozen in the middle?") and tab.count(css(".shortcuts dt")) == 14
  expect tab.has_text(css(".shortcuts"), "Lid") and tab.has_text(css(".help"), "The lid holds")
  expect tab.texts(css(".shortcuts dt"))[10] == "Same again"
    and tab.texts(css(".shortcuts dd"))[10] == "G"
  expect tab.has_text(css(".help"), "Same again, or G,")

  expect tab.bounding_box(css(".help h2")).y > tab.bounding_box(css(".help")).y + 16.0
  tab.click("Close")
  expect not tab.is_visible("Why is it frozen in the middle?")
}

test "the oven waits while the guide is open, however it's closed, and doesn't catch up" {
  set_time_limit(20m)
  tab = open_kitchen()
  tab.click("Full")
  wait(2s)
  for gain in [6, 18] {
    for way in Exit.all {
      tab.click("How it works")
      (panel, seconds) = (whole_panel(tab), seconds_on_clock(tab))
      wait(10s)
      expect whole_panel(tab) == panel

      close_guide(tab, way)
      wait(1s)
      expect seconds_on_clock(tab) == seconds + gain
      expect is_on(tab, "Full")
    }

    tab.click("Hurry")
  }
}

test "the cook serves the very same dinner, however often the guide is read" {
  set_time_limit(20m)
  tab = open_page()
  tab.click("Hurry")
  wait_for_status(tab, "Served", within: 20s)
  usual = whole_panel(tab)

  tab.reload()
  tab.click("Hurry")
  for way in Exit.all {
    wait(1s)
    tab.click("How it works")
    panel = whole_panel(tab)
    wait(10s)
    expect whole_panel(tab) == panel
    close_guide(tab, way)
    expect is_on(tab, "Auto cook")
  }

  wait_for_status(tab, "Served", within: 20s)
  expect whole_panel(tab) == usual and headline(tab) == "Frozen in the middle"
}

test "no key changes the dinner or its settings while the guide is open" {
  set_time_limit(8m)
  tab = open_page()
  wait(200ms)
  tab.click("How it works")
  panel = whole_panel(tab)
  for key in "1 2 3 4 q w e r l s g m h a left up".split(' ') {
    tab.press(key)
    wait(100ms)
    expect whole_panel(tab) == panel
  }

  close_guide(tab, :escape)
  wait(200ms)
  expect settings(tab)[1..] == ["Full", "Dig", "Turntable", "Auto cook"]
}

test "a press outlasts the guide, unless it's lifted while the guide is open" {
  set_time_limit(8m)
  tab = open_kitchen()
  (left, top) = oven_pixel(tab, 0.0, 0.0)
  for is_finger in [true, false] {
    tab.point_at(css("#oven"), left, top)
    if is_finger { tab.finger_down(css("#oven"), left, top) } else { tab.pointer_down() }
    for is_lifted in [false, true] {
      wait(100ms)
      tab.press_in("How it works", "enter")
      wait(200ms)
      if is_lifted {
        if is_finger { tab.finger_up() } else { tab.pointer_up() }
      }

      close_guide(tab, :escape)
      expect status(tab, after: 100ms) == (if is_lifted { "Choose a power" } else { "Door open" })
    }
  }
}

test "each key does the same as its button" {
  set_time_limit(8m)
  tab = open_kitchen()
  for (keys, pressed) in [
    ("2 q", "Defrost, Spread, Turntable"),
    ("4 r h", "Full, Heap, Turntable, Hurry"),
    ("1 w h", "Rest, Dig, Turntable"),
    ("a", "Full, Dig, Turntable, Auto cook"),
    ("e", "Full, Stir, Turntable"),
  ] {
    for key in keys.split(' ') { tab.press(key) }
    wait(100ms)
    expect settings(tab)[1..].join(", ") == pressed
  }

  tab.press("s")
  wait(200ms)
  expect headline(tab) == "Frozen in the middle"
}

test "holding M down leaves the heat map on" {
  tab = open_tab("/")
  tab.key_down("m")
  tab.key_repeat("m")
  tab.key_up("m")
  expect is_on(tab, "Heat map")
}

test "a shortcut that's held down does no more than one that's tapped" {
  tab = open_tab("/")
  tab.set_frame_rate(10)
  for byte in "abcdefghijklmnopqrstuvwxyz0123456789".bytes {
    key = "{Char(byte)}"
    tab.key_down(key)
    wait(200ms)
    tapped = tab.screen()
    tab.key_repeat(key)
    wait(200ms)
    expect tab.screen() == tapped
    tab.key_up(key)
  }
}

test "the clock runs on while the door is open, and no heat goes in" {
  set_time_limit(8m)
  tab = open_kitchen()
  click_each(tab, ["Full", "Hurry"])
  wait(1s)
  press_in_oven(tab, 0.0, 0.0)
  wait(200ms)
  (absorbed, seconds) = (tab.texts(css(".ledger b")), seconds_on_clock(tab))
  expect absorbed != ["0 kJ"]

  // Hurrying waits while a tool is in use.
  wait(2s)
  expect tab.is_visible("Door open") and tab.texts(css(".ledger b")) == absorbed
  expect seconds_on_clock(tab) == seconds + 12
}

test "a second finger that comes and goes doesn't take the tool from the first" {
  set_time_limit(8m)
  tab = open_kitchen()
  tab.click("Full")
  touch_in_oven(tab, 0.0, 0.0)
  tab.finger_down(css("#oven"), 20.0, 20.0, finger: 2)
  tab.finger_up(finger: 2)
  expect status(tab, after: 200ms) == "Door open"
}

// Two fingers land on the food, and the third on the oven's floor.
test "however fingers land, slide and lift, the door is open just while one is on the food" {
  set_time_limit(40m)
  tab = open_kitchen()
  places = [oven_pixel(tab, -4.0, 0.0), oven_pixel(tab, 5.0, 2.0), oven_pixel(tab, 28.0, -15.0)]
  var rng = random.new(1), is_down = [false; 3]
  for _ in 0..60 {
    k = rng.below(3)
    (left, top) = places[k]
    if not is_down[k] {
      tab.finger_down(css("#oven"), left, top, finger: k + 1)
      is_down[k] = true
    } else if rng.below(3) == 0 {
      tab.finger_move(css("#oven"), left + rng.float() * 20.0, top, finger: k + 1)
    } else {
      tab.finger_up(finger: k + 1)
      is_down[k] = false
    }

    expect status(tab, after: 100ms)
      == (if is_down[0] or is_down[1] { "Door open" } else { "Choose a power" })
  }
}

test "someone with only a keyboard can dig" {
  set_time_limit(8m)
  tab = open_kitchen()
  tab_to(tab, css("#oven"))
  tab.key_down("space")
  expect status(tab, after: 200ms) == "Door open"
}

test "the keyboard reaches every control, and takes each tool to the plate's edge and off it" {
  set_time_limit(40m)
  tab = open_kitchen()
  var reached = Set<Text>()
  for _ in 0..30 {
    tab.press("tab")
    if tab.count(css("main :focus")) == 1 { reached.add(tab.name_of(css("main :focus"))) }
  }

  expect reached.size == tab.count(css("button:enabled, #oven"))

  tab_to(tab, css("#oven"))
  for (tool, out, back) in [
    ("q", "left", "right"),
    ("w", "up", "down"),
    ("e", "right", "left"),
    ("r", "down", "up"),
  ] {
    tab.press(tool)
    tab.key_down("space")
    press_times(tab, out, 16)
    expect status(tab, after: 100ms) == "Door open"
    press_times(tab, out, 7)
    expect status(tab, after: 100ms) == "Choose a power"
    press_times(tab, back, 23)
    expect status(tab, after: 100ms) == "Door open"
    tab.key_up("space")
    expect status(tab, after: 100ms) == "Choose a power"
  }

  // A key that's let go somewhere else is never heard.
  tab.key_down("space")
  tab.press("tab")
  expect status(tab, after: 100ms) == "Choose a power"
}

test "a double click on Serve doesn't throw the dinner away" {
  set_time_limit(8m)
  tab = open_kitchen()
  tab.click("Full")
  wait(1s)
  box = tab.bounding_box("Serve")
  tab.point_at("Serve", box.width * 0.75, box.height / 2.0)
  click_twice(tab)
  expect is_on(tab, "Lasagne") and seconds_on_clock(tab) >= 6
  expect status(tab) == "Served"

  // Serve had the focus and is now disabled, but the keyboard still works.
  tab.press("m")
  expect is_on(tab, "Heat map")
  tab_to(tab, "Put it back")
}

test "no click leaves another button under the pointer, with dinner in the oven or on the table" {
  set_time_limit(40m)
  tab = open_kitchen()
  buttons = css(".menu button, aside button")
  for is_served in [false, true] {
    for name in tab.texts(buttons) {
      if tab.count(css(".headline")) != (if is_served { 1 } else { 0 }) {
        tab.click(if is_served { "Serve" } else { "Put it back" })
        wait(100ms)
      }

      if tab.is_disabled(name) { continue }
      clicked = tab.bounding_box(name)
      tab.click(name)
      wait(100ms)
      names = tab.texts(buttons)
      for at, box in tab.bounding_boxes(buttons) {
        if box.overlaps(clicked) { expect names[at] == name }
      }
    }
  }
}

test "a cook who's called to a new dish while the GPU is away still arranges it" {
  set_time_limit(8m)
  tab = open_page()
  wait(200ms)
  tab.lose_gpu(missing_for: 1s)
  for button in ["Stew", "Auto cook"] {
    tab.click(button)
    wait(200ms)
  }

  wait(3s)
  expect tab.has_text(css(".caption"), "The careful cook digs a hole")
}

test "any buttons set the controls just the same while the GPU is away" {
  set_time_limit(40m)
  tab = open_kitchen()
  usual = settings_after_random_clicks(tab)
  expect Set.of(usual).size > 10

  tab.reload()
  tab.click("Lasagne")
  wait(500ms)
  tab.lose_gpu(missing_for: 10m)
  for k, settings in settings_after_random_clicks(tab) { expect settings == usual[k] }
}

// The cook and Same again are left out. One only plays while there's a picture, and the other waits
// for the clock, which does too.
fn settings_after_random_clicks(tab: BrowserTab) -> List<Text> {
  names = tab.texts(css(".menu button, aside button"))
    .filter(it => it != "Auto cook" and it != "Same again")
  var rng = random.new(1), seen = List<Text>()
  for _ in 0..25 {
    name = names[rng.below(names.size)]
    if not tab.is_disabled(name) { tab.click(name) }
    wait(100ms)
    settings = tab.texts(css("[aria-pressed=true], button:disabled"))
    seen.push(settings.filter(it => it != "Same again").join(", "))
  }

  seen
}

test "the page goes on through random clicks, keys and reloads" {
  set_time_limit(20m)
  tab = open_kitchen()
  tab.run_random_steps(80)

  // A panic in the game's loop would leave the keys dead.
  tab.press("escape")
  tab.click("Stew")
  tab.press("3")
  expect status(tab, after: 200ms) == "Heating" and is_on(tab, "Stew")
}

test "L takes over from the cook and puts the lid on, but not in the guide or on the table" {
  set_time_limit(20m)
  tab = open_page()
  wait(200ms)
  expect not is_on(tab, "Lid") and lid_gauge(tab).is_empty()
  tab.press("l")
  wait(200ms)
  expect is_on(tab, "Lid") and not is_on(tab, "Auto cook") and says_cook_helped(tab)
  expect lid_gauge(tab) == ["Under the lid: 0 of 40 kJ"]

  tab.click("How it works")
  tab.press("l")
  close_guide(tab, :button)
  wait(200ms)
  expect is_on(tab, "Lid")

  tab.click("Serve")
  tab.press("l")
  wait(200ms)
  expect is_on(tab, "Lid") and tab.is_disabled("Lid")

  tab.click("Next dish")
  wait(200ms)
  expect not is_on(tab, "Lid") and lid_gauge(tab).is_empty()

  // Serving early saves waiting for the whole dinner. The cook then admires it for nine seconds.
  click_each(tab, ["Lid", "Auto cook"])
  wait(2s)
  expect is_on(tab, "Lid") and is_on(tab, "Auto cook")
  click_each(tab, ["Serve", "Auto cook"])
  wait(8s)
  expect is_on(tab, "Lid") and is_on(tab, "Curry and rice")
  wait(2s)
  expect not is_on(tab, "Lid") and is_on(tab, "Stew")
}

test "two presses of L within one frame leave the lid as it was" {
  tab = open_tab("/")
  for (presses, has_lid) in [(1, true), (2, true), (3, false)] {
    press_times(tab, "l", presses)
    wait(200ms)
    expect is_on(tab, "Lid") == has_lid
  }
}

test "on any screen the lid and its gauge fit across it, and no button moves when that appears" {
  set_time_limit(20m)
  tab = open_kitchen()
  for (width, height) in [(320, 800), (844, 390), (960, 600), (1280, 800)] {
    tab.resize(width, height)

    // A click scrolls down to the switch.
    tab.click("Lid")
    wait(200ms)
    (buttons, gauge) = (tab.bounding_boxes(css("button")), tab.bounding_box(css(".lid-gauge p")))
    expect 0.0 < gauge.y < F64(height) and gauge.x + gauge.width < F64(width)
    expect not tab.overflows_horizontally(css("html, aside, .lid-gauge"))
    expect not buttons.any(it => it.overlaps(gauge))

    tab.press("l")
    wait(200ms)
    expect lid_gauge(tab).is_empty() and tab.bounding_boxes(css("button")) == buttons
  }
}

test "Same again gives a served lasagne back with its hole, and a better timing saves three stars" {
  set_time_limit(40m)
  tab = open_kitchen()
  hold_tool(tab, 0.0, 0.0)
  click_each(tab, ["Hurry", "Full"])
  wait_for_status(tab, "Ready")
  serve(tab)
  expect is_about(tab, 7, 48)
  expect menu(tab)[0] == "Lasagne ★☆☆"

  tab.click("Same again")
  wait(1s)
  check_is_fresh(tab)
  click_each(tab, ["Lid", "Full"])
  wait_for_clock(tab, 6, 40)
  tab.click("Rest")
  wait_for_status(tab, "Ready")
  serve(tab)
  expect is_about(tab, 7, 47)
  expect menu(tab)[0] == "Lasagne ★★★"
}

test "Same again resets the oven's controls and not the others, even while the GPU is away" {
  set_time_limit(20m)
  tab = open_kitchen()
  click_each(tab, ["Lid", "Hurry", "Full"])
  wait(20s)
  expect lid_gauge(tab) == ["Under the lid: 31 of 40 kJ"]
  click_each(tab, ["Turntable", "Heat map", "Stir", "Same again"])
  wait(1s)
  check_is_fresh(tab)
  fresh = whole_panel(tab)
  expect settings(tab) == ["Lasagne", "Rest", "Stir", "Heat map", "Turntable", "Hurry"]

  tab.click("Full")
  wait(1s)
  tab.lose_gpu(missing_for: 10m)
  wait(200ms)
  tab.press("g")
  wait(200ms)
  expect whole_panel(tab) == fresh
}

test "G only sends the cook away until the clock starts, and then brings back the cook's layout" {
  set_time_limit(20m)
  tab = open_page()
  choose(tab, "Stew")
  click_each(tab, ["Lid", "Auto cook"])
  wait(2s)
  expect tab.is_disabled("Same again")
  tab.press("g")
  wait(200ms)
  expect settings(tab)[1..] == ["Rest", "Dig", "Turntable", "Lid"]

  // The clock has started, though it still reads 0:00.
  tab.click("Full")
  wait(100ms)
  expect seconds_on_clock(tab) == 0 and tab.is_enabled("Same again")
  always(
    () => says_cook_helped(tab),
    () => {
      tab.press("g")
      wait(200ms)
    },
  )

  check_is_fresh(tab)
}

test "the lasagne that the page opens with is the player's once it's begun again" {
  set_time_limit(20m)
  tab = open_page()
  wait(200ms)
  always(
    () => not says_cook_helped(tab),
    () => {
      tab.click("Same again")
      wait(1s)
    },
  )

  check_is_fresh(tab)
  expect not is_on(tab, "Auto cook")
}

test "on any screen Same again fits across it, and no button moves when the clock starts" {
  set_time_limit(20m)
  tab = open_kitchen()
  for (width, height) in [(320, 800), (844, 390), (960, 600), (1280, 800)] {
    tab.resize(width, height)
    tab.press("4")
    wait(200ms)

    // A click scrolls down to the button.
    tab.click("Same again")
    wait(200ms)
    (buttons, again) = (tab.bounding_boxes(css("button")), tab.bounding_box("Same again"))
    expect tab.is_disabled("Same again") and 0.0 < again.y < F64(height)
    expect 0.0 < again.x and again.x + again.width < F64(width)
    expect not tab.overflows_horizontally(css("html, aside, .serving, .serving button"))

    // The button had the focus and is now disabled, but the keyboard still works.
    tab.press("4")
    wait(200ms)
    expect tab.is_enabled("Same again") and tab.bounding_boxes(css("button")) == buttons
  }

  (ledger, panel) = (tab.bounding_box(css(".ledger")), tab.bounding_box(css("aside")))
  expect ledger.y + ledger.height < panel.y + panel.height
}

// One stew is served again and again, since cooking it is the slow part.
test "a dish keeps the stars of the best dinner that the player has served" {
  set_time_limit(80m)
  tab = open_kitchen()
  click_each(tab, ["Stew", "Hurry", "Defrost"])
  wait_for_status(tab, "Ready")
  serve(tab)
  expect is_about(tab, 23, 10, within: 10)
  expect headline(tab) == "Lovely, but late"
  expect tab.texts(css(".headline p"))[0]
    .starts_with("It took {tab.texts(role(:timer))[0]}, and par is 8:00.")
  expect tab.texts(css(".headline .stars")) == ["★★☆"] and stew_in_menu(tab) == "Stew ★★☆"

  serve_again(tab, "Full", 12s)
  expect tab.texts(css(".headline .stars")) == ["★☆☆"] and stew_in_menu(tab) == "Stew ★★☆"

  // A tab with an earlier version of the page has just earned more, and this one hasn't heard yet.
  tab.store(:local, "scores", `{"stars":{"curry":2}}`)
  tab.store(:local, "scores", `{"stars":{"curry":2,"stew":3}}`, is_heard: false)
  serve_again(tab, "Full", 200ms)
  expect tab.texts(css(".headline .stars")) == ["★☆☆"]
  tab.reload()
  expect menu(tab)[..3] == ["Lasagne", "Curry and rice ★★☆", "Stew ★★★"]

  // With just the player's two stars left, the cook's three add nothing, and take nothing away.
  tab.store(:local, "scores", none)
  tab.click("Hurry")
  let_cook_serve_stew(tab)
  put_back_and_serve(tab)
  expect tab.texts(css(".headline .stars")) == ["★★★"] and stew_in_menu(tab) == "Stew ★★☆"
}

test "the cook's dinner is judged, but wins nothing however it's served" {
  set_time_limit(40m)
  tab = open_kitchen()
  tab.click("Hurry")
  let_cook_serve_stew(tab)
  expect tab.texts(css(".stars")) == ["★★★"] and not says_cook_helped(tab)

  tab.press("s")
  wait(200ms)
  expect tab.texts(css(".menu .stars")).is_empty()

  put_back_and_serve(tab)
  expect headline(tab) == "Piping hot all through"
  expect tab.texts(css(".stars")) == ["★★★"] and says_cook_helped(tab)
  tab.reload()
  wait(200ms)
  expect stew_in_menu(tab) == "Stew"
}

test "the lasagne that the page opens with wins nothing, and the player's own does" {
  set_time_limit(40m)
  tab = open_page()
  wait(100ms)
  tab.click("Full")
  expect says_cook_helped(tab)
  tab.click("Hurry")
  wait_for_status(tab, "Ready")
  serve(tab)
  expect headline(tab) == "Hot, but leathery" and says_cook_helped(tab)
  expect tab.texts(css(".stars")) == ["★☆☆"] and menu(tab)[0] == "Lasagne"

  choose(tab, "Lasagne")
  expect not says_cook_helped(tab)
  tab.click("Full")
  wait_for_status(tab, "Ready")
  serve(tab)
  expect is_about(tab, 10, 2, within: 10)
  expect menu(tab)[0] == "Lasagne ★☆☆"
}

test "a cook who only sees the player's dinner on the table doesn't cost it its stars" {
  set_time_limit(40m)
  tab = open_page()
  wait(200ms)
  always(
    () => not says_cook_helped(tab),
    () => {
      choose(tab, "Stew")
      tab.click("Full")
      wait(10s)
      click_each(tab, ["Serve", "Auto cook"])
      wait(2s)
      tab.click("Put it back")
      wait(200ms)
      click_each(tab, ["Full", "Hurry"])
      wait_for_status(tab, "Ready")
      serve(tab)
    },
  )

  expect is_about(tab, 11, 51, within: 10) and stew_in_menu(tab) == "Stew ★☆☆"
}

test "two seconds of the cook's help in the oven cost a dinner its stars" {
  set_time_limit(40m)
  tab = open_page()
  choose(tab, "Stew")
  tab.click("Full")
  wait(10s)
  tab.click("Auto cook")
  wait(2s)
  click_each(tab, ["Auto cook", "Full", "Hurry"])
  wait_for_status(tab, "Ready")
  serve(tab)
  expect tab.texts(css(".stars")) == ["★☆☆"] and stew_in_menu(tab) == "Stew"
  expect says_cook_helped(tab)

  tab.click("Next dish")
  wait(200ms)
  expect not says_cook_helped(tab)
}

test "on a phone, the note that the cook helped fits under the picture, and moves nothing" {
  set_time_limit(20m)
  tab = open_page()
  for width in [320, 390] {
    tab.resize(width, 800)
    choose(tab, "Stew")
    tab.click("Auto cook")
    wait(200ms)
    (picture, before) = (tab.bounding_box(css("#oven")), room_below_picture(tab))

    // The hint is longest while the clock waits, which it does until the cook has dug its hole.
    for button in ["Auto cook", "Full", "Serve"] {
      tab.click(button)
      wait(200ms)
      (caption, note) = (tab.bounding_box(css(".caption")), tab.bounding_box(css(".caption small")))
      now = tab.bounding_box(css("#oven"))
      expect says_cook_helped(tab) and not tab.overflows_horizontally(css("html, .caption"))
      expect caption.y > now.y + now.height - 1.0
      expect note.y + note.height <= caption.y + caption.height
      expect now.height == picture.height and room_below_picture(tab) == before
    }
  }
}

test "on a phone held either way, the longest captions fit and cover none of the picture" {
  set_time_limit(40m)
  tab = open_page()
  choose_with_cooks_help(tab, "Curry and rice")
  click_each(tab, ["Lid", "Hurry", "Full"])
  expect becomes_true(40s, () => tab.has_text(css(".caption"), dry_hint))
  check_caption_is_clear(tab)

  choose_with_cooks_help(tab, "Stew")
  expect tab.has_text(css(".caption"), "Arrange the food")
  check_caption_is_clear(tab)
}

// The cook is sent away before it has reached the food, so the clock still waits.
fn choose_with_cooks_help(tab: BrowserTab, dish: Str) {
  choose(tab, dish)
  for _ in 0..2 {
    tab.click("Auto cook")
    wait(200ms)
  }
}

fn check_caption_is_clear(tab: BrowserTab) {
  expect says_cook_helped(tab)
  for (width, height) in [(320, 800), (844, 390), (667, 375), (932, 430), (780, 300)] {
    tab.resize(width, height)
    (caption, note) = (tab.bounding_box(css(".caption")), tab.bounding_box(css(".caption small")))
    picture = tab.bounding_box(css("#oven"))
    expect caption.y > picture.y + picture.height - 1.0
      or caption.x + caption.width < picture.x + 1.0
    expect note.y + note.height <= caption.y + caption.height and picture.width > 170.0
    expect not tab.overflows_horizontally(css("html, .caption"))
  }
}

// The lasagne is past saving by the time that it's ready, so it gets the usual hint.
test "on a phone, the display's labels are apart and each on one line, early and late" {
  set_time_limit(40m)
  tab = open_kitchen()
  click_each(tab, ["Lid", "Hurry", "Full"])
  wait_for_clock(tab, 10, 26)
  expect caption(tab) == "Every bite has reached 70°. Serve it now!"
  expect figures(tab)[1] == "100°"
  check_labels_are_apart(tab)

  // This has the longest par, and starts with the widest temperatures and status.
  choose(tab, "Sausage and mash")
  check_labels_are_apart(tab)
}

fn check_labels_are_apart(tab: BrowserTab) {
  for width in [320, 360, 380, 381, 390, 760] {
    tab.resize(width, 800)
    expect not tab.overflows_horizontally(css("html, .display, .display :is(p, dl, dt, dd)"))
    boxes = tab.bounding_boxes(css(".clock small, .state, .display dt"))
    for k, box in boxes {
      expect box.height < 18.0
      expect not boxes[..k].any(it => it.overlaps(BoundingBox {
        ..box,
        x: box.x - 7.0,
        width: box.width + 14.0,
      }))
    }
  }
}

fn room_below_picture(tab: BrowserTab) -> F64 {
  (tab.bounding_box(css("aside")).y - tab.bounding_box(css("#oven")).y).round()
}

fn let_cook_serve_stew(tab: BrowserTab) {
  choose(tab, "Stew")
  tab.click("Auto cook")
  expect becomes_true(60s, () => tab.is_visible("Piping hot all through"))
}

fn put_back_and_serve(tab: BrowserTab) {
  for button in ["Put it back", "Serve"] {
    tab.click(button)
    wait(100ms)
  }
}

// The other tab has an earlier version of the page, which saves all the stars that it knows of.
test "stars outlast a save by another tab that hadn't seen them" {
  set_time_limit(40m)
  tab = open_kitchen()
  click_each(tab, ["Stew", "Hurry", "Full"])
  wait_for_status(tab, "Ready", within: 60s)
  serve(tab)
  expect stew_in_menu(tab) == "Stew ★☆☆"

  tab.store(:local, "scores", `{"stars":{"curry":2}}`)
  tab.reload()
  wait(200ms)
  expect menu(tab)[..3] == ["Lasagne", "Curry and rice ★★☆", "Stew ★☆☆"]
}

test "two tabs that serve in the same frame both keep their stars" {
  set_time_limit(40m)
  tabs = [open_kitchen(), open_kitchen()]
  tabs[1].click("Stew")
  for tab in tabs { click_each(tab, ["Hurry", "Full"]) }

  expect becomes_true(60s, () => tabs.all(it => status(it) == "Ready"))
  for tab in tabs { tab.click("Serve") }
  wait(500ms)
  for tab in tabs {
    expect menu(tab)[..3] == ["Lasagne ★☆☆", "Curry and rice", "Stew ★☆☆"]
  }
}

type SilentBell {}

SilentBell is Bell {
  fn ring(self) {}
}

test "the bell rings once, when the player's dinner is ready" with Bell = SilentBell {} {
  set_time_limit(40m)
  tab = open_kitchen()
  click_each(tab, ["Stew", "Hurry", "Full"])
  expect becomes_true(60s, () => Bell.ring.calls.size > 0 or status(tab) == "Ready")
  expect Bell.ring.calls.size == 1 and status(tab) == "Ready"
  wait(2s)
  expect Bell.ring.calls.size == 1
}

test "a dry dinner rings the bell, is advised to rest under the lid, and wins a star by it"
    with Bell = SilentBell {} {
  set_time_limit(40m)
  tab = open_kitchen()
  hold_tool(tab, 0.0, 0.0)
  click_each(tab, ["Lid", "Hurry", "Full"])
  wait_for_status(tab, "Ready", within: 30s)
  expect is_about(tab, 7, 22)
  expect Bell.ring.calls.size == 1 and caption(tab) == dry_hint

  tab.click("Rest")
  expect becomes_true(10s, () => seconds_on_clock(tab) >= 9 * 60)
  expect caption(tab) == "Every bite has reached 70°. Serve it now!"
  serve(tab)
  expect Bell.ring.calls.size == 1 and menu(tab)[0] == "Lasagne ★★☆"
}

fn serve_again(tab: BrowserTab, power: Str, after: Duration) {
  tab.click("Put it back")
  wait(200ms)
  tab.click(power)
  wait(after)
  serve(tab)
}

fn stew_in_menu(tab: BrowserTab) -> Text { menu(tab)[2] }

// Software GPUs that draw at the same time slow each other tenfold, and tests run side by side. So
// all the checks that draw are in this one test. Overcooking leaves a star in the menu.
test "each thing that the viewer watches is drawn" {
  set_time_limit(100m)
  in_new_kitchen(check_oven)
  in_new_kitchen(check_frost)
  in_new_kitchen(check_digging)
  in_new_kitchen(check_keyboard)
  in_new_kitchen(check_guide)
  in_new_kitchen(check_cutaway)
  in_new_kitchen(check_serving)
  in_new_kitchen(check_dried_sausages)
  in_new_kitchen(check_ready_stew)
  in_new_kitchen(check_peas)
  in_new_kitchen(check_phone)
  in_new_kitchen(check_lost_gpu)
  in_new_kitchen(check_turning)
  in_new_kitchen(check_markers)
  in_new_kitchen(check_lid)
  in_new_kitchen(check_holes_are_kept)
  in_new_kitchen(check_again_from_table)
  in_new_kitchen(check_overcooking)
  in_new_kitchen(maps.check_stirred_lasagne)
  in_new_kitchen(maps.check_stirred_stew)
  in_new_kitchen(maps.check_last_degree)
  in_new_kitchen(maps.check_every_color)
}

fn in_new_kitchen(check: fn(BrowserTab)) {
  tab = open_kitchen()
  check(tab)
  tab.close()
}

// The oven has a teal plate, and glows only where the waves are strong.
fn check_oven(tab: BrowserTab) {
  tab.click("Full")
  wait(1s)
  look(tab)
  (plate, strong, weak) =
    (oven_color(tab, 0.0, 16.0), oven_color(tab, -18.7, -13.8), oven_color(tab, -24.0, 7.0))
  expect plate.b > plate.r + 30
  expect strong.r > 120 and weak.r < 50

  // The rings of a strong spot show over the plate too.
  expect every k in 0..30 { oven_color(tab, -1.5 + F64(k) * 0.1, 13.0).r < 70 }
  expect any k in 0..30 { oven_color(tab, -7.0 + F64(k) * 0.1, -13.2).r > 100 }
}

// The lasagne starts frosty, and thaws at the edge before the middle.
fn check_frost(tab: BrowserTab) {
  look(tab)
  expect frost_around(tab, 5.0) > 10 and frost_around(tab, 1.0) > 10

  tab.click("Full")
  wait(14s)
  look(tab)
  expect frost_around(tab, 5.0) == 0 and frost_around(tab, 1.0) > 5
  edge = oven_color(tab, 0.0, 5.5)
  expect edge.r > edge.b + 90
}

// Digging opens the door, shows the spoon, and leaves a hole down to the plate.
fn check_digging(tab: BrowserTab) {
  tab.click("Full")
  press_in_oven(tab, 0.0, 0.0)
  wait(2s)
  expect tab.is_visible("Door open")
  look(tab)
  handle = oven_color(tab, 8.7, 11.0)
  expect handle.r > handle.b + 50

  tab.pointer_up()
  point_in_oven(tab, 5.0, -20.0)
  look(tab)
  moved_handle = oven_color(tab, 13.7, -9.0)
  expect moved_handle.r > moved_handle.b + 50
  hole = oven_color(tab, 0.0, 0.0)
  expect tab.is_visible("Heating") and hole.b > hole.r + 20 and hole.r < 70
}

// The arrows take the spoon up and to the left, and the cutaway shows the hole that it digs there.
fn check_keyboard(tab: BrowserTab) {
  tab_to(tab, css("#oven"))
  for _ in 0..4 {
    tab.press("left")
    tab.press("up")
  }

  tab.key_down("space")
  wait(2s)
  tab.key_up("space")
  press_times(tab, "right", 17)
  wait(1s)
  look(tab)

  // The dashes of the slice run through the very middle of the hole.
  hole = oven_color(tab, -4.0, -3.5)
  expect hole.b > hole.r + 20 and hole.r < 70 and oven_color(tab, -4.0, 4.0).r > 100
  expect cutaway_color(tab, -4.0, 2.0).b < 60 and is_ice_blue(cutaway_color(tab, 4.0, 2.0))
}

// While the guide is open the plate stands still, and a finger that's held down digs no hole.
fn check_guide(tab: BrowserTab) {
  tab.click("Full")
  wait(1s)
  touch_in_oven(tab, 0.0, 0.0)
  tab.press_in("How it works", "enter")
  look(tab)
  before = colors_around(tab, 8.0)
  wait(3s)
  look(tab)
  expect colors_around(tab, 8.0) == before and is_ice_blue(cutaway_color(tab, 0.0, 5.0))

  close_guide(tab, :escape)
  wait(3s)
  look(tab)
  expect cutaway_color(tab, 0.0, 5.0).b < 60
}

// The cutaway and the heat map show ice in the middle of a dinner that's boiling.
// With the turntable off, the lasagne has a strong spot under its left end.
fn check_cutaway(tab: BrowserTab) {
  click_each(tab, ["Turntable", "Heat map", "Hurry", "Full"])
  wait(8s)
  point_in_oven(tab, 15.0, 0.5)
  wait(1s)
  look(tab)
  expect is_ice_blue(cutaway_color(tab, 0.0, 2.0)) and is_hot_gold(cutaway_color(tab, -8.0, 2.0))
  expect cutaway_color(tab, 0.0, 9.0).b < 60
  expect is_ice_blue(cutaway_color(tab, 2.5, 0.5)) and cutaway_color(tab, 2.5, 6.0).g < 140
  expect is_ice_blue(oven_color(tab, 0.0, 2.0)) and is_hot_gold(oven_color(tab, -8.0, 2.0))
}

// A dinner that's served too soon is cut open on the cloth, and can be put back.
fn check_serving(tab: BrowserTab) {
  click_each(tab, ["Turntable", "Hurry", "Full"])
  wait(9s)
  tab.click("Serve")
  wait(5s)
  expect headline(tab) == "Frozen in the middle"
  expect tab.is_visible(role(:img, "0 stars")) and tab.is_disabled("Full")

  // The pointer takes the slice to the center of the plate.
  box = tab.bounding_box(css("#oven"))
  tab.point_at(css("#oven"), box.width / 2.0, box.height * (0.5 + 4.0 / 37.0))
  wait(1s)
  look(tab)
  (cheese, cloth) = (table_color(tab, 6.0, -7.0), table_color(tab, 22.0, 9.0))
  expect is_ice_blue(table_color(tab, 0.0, -3.0)) and is_hot_gold(table_color(tab, -8.0, -3.0))
  expect is_ice_blue(table_color(tab, 0.0, 2.0))
  expect cheese.r > cheese.b + 60 and cloth.r > cloth.b + 20

  tab.click("Put it back")
  wait(1s)
  expect tab.count(css(".headline")) == 0 and tab.is_visible("Resting")
}

// After five minutes on full power the sausages are leather, in the heat map and on the table. The
// plate has turned them upright, on the right, with the mash and the peas to their left.
fn check_dried_sausages(tab: BrowserTab) {
  click_each(tab, ["Sausage and mash", "Heat map", "Hurry", "Full"])
  wait(16700ms)
  expect seconds_on_clock(tab) == 300
  tab.click("Rest")
  wait(300ms)
  look(tab)
  for x in [5.8, 12.0] {
    expect [-4.0, 0.0, 4.0].all(y => is_dried_brown(oven_color(tab, x, y)))
  }

  expect every x in -7..=-1 { not is_dried_brown(oven_color(tab, F64(x), 10.0)) }
  expect is_hot_gold(oven_color(tab, -4.0, 13.5)) and is_ice_blue(oven_color(tab, -5.5, -3.0))

  // The pointer takes the slice through the sausages.
  tab.click("Serve")
  box = tab.bounding_box(css("#oven"))
  tab.point_at(css("#oven"), box.width / 2.0, box.height * (0.5 + 3.0 / 37.0))
  wait(4s)
  look(tab)
  expect [5.8, 12.0].all(x => is_dried_brown(table_color(tab, x, 2.0)))
  expect is_hot_gold(table_color(tab, -4.0, 13.5 * 0.62))
}

// A stew that has hardly dried at all is in the colors for Ready.
fn check_ready_stew(tab: BrowserTab) {
  click_each(tab, ["Stew", "Heat map", "Hurry", "Defrost"])
  expect status(tab, after: 78s) == "Ready" and figures(tab)[2] == "1%"
  look(tab)
  for radius in [2.0, 6.0, 9.0] { expect colors_around(tab, radius).count(is_hot_gold) >= 18 }
}

// Peas are drawn one by one.
fn check_peas(tab: BrowserTab) {
  click_each(tab, ["Sausage and mash", "Hurry", "Full"])

  // Four whole turns thaw the peas, and bring them back to where they were.
  wait(16s)
  tab.click("Rest")
  wait(1s)
  look(tab)

  // What shows between the peas is much darker than they are.
  across = List.filled_by(30, k => oven_color(tab, 4.0 + F64(k) * 0.2, 8.5))
  expect across.count(color => color.g > 130 and color.g > color.b + 50) > 8
  expect List.filled_by(29, k => (across[k + 1].g - across[k].g).abs()).count(jump => jump > 20) > 6
}

// The page fits a phone, where a finger digs and then leaves no tool behind.
fn check_phone(tab: BrowserTab) {
  tab.resize(390, 800)
  expect not tab.overflows_horizontally(css("html"))

  box = tab.bounding_box(css("#oven"))
  tab.finger_down(css("#oven"), box.width / 2.0, box.height / 2.0)
  wait(2s)
  tab.finger_up()
  look(tab)
  hole = oven_color(tab, 0.0, 0.5)
  expect hole.b > hole.r + 20 and hole.r < 70
}

// The dinner waits while the GPU is away, and is drawn again when it's back.
fn check_lost_gpu(tab: BrowserTab) {
  tab.click("Full")
  wait(5s)
  tab.lose_gpu(missing_for: 5s)
  wait(4s)
  expect tab.texts(role(:timer)) == ["0:30"]

  wait(4s)
  look(tab)
  plate = oven_color(tab, 0.0, 16.0)
  expect tab.texts(role(:timer))[0].starts_with("0:4") and plate.b > plate.r + 30
}

// The food turns clockwise with the plate.
fn check_turning(tab: BrowserTab) {
  tab.click("Sausage and mash")
  wait(200ms)
  tab.click("Full")
  wait(3s)
  tab.click("Rest")
  wait(1s)
  look(tab)

  // A quarter turn takes the mash from the bottom left to the top left, and the bare part of the
  // plate from the top left to the top right.
  expect oven_color(tab, -9.0, -7.0).r > 100 and oven_color(tab, 3.0, -13.0).r < 70
  expect oven_color(tab, 7.0, -11.0).r < 70 and oven_color(tab, -7.0, 11.0).g > 110
}

// The heat map rings the coldest bite, and dashes show where the cutaway is taken.
fn check_markers(tab: BrowserTab) {
  tab.click("Heat map")
  wait(2s)
  look(tab)

  // All the morsels are as cold as each other, so the ring is on the tall stack at the center.
  expect is_ringed(tab, 0.0, 0.0) and is_sliced_at(tab, 0.0)

  choose(tab, "Stew")
  wait(2s)
  look(tab)
  expect is_ringed(tab, 0.0, 0.0) and is_sliced_at(tab, 0.0)
  expect is_ice_blue(cutaway_color(tab, 0.0, 8.4)) and cutaway_color(tab, 0.0, 9.3).b < 60

  // The mash is nine high within 2.15 of (-6, 4.5), and no stack there is nearer the center.
  choose(tab, "Sausage and mash")
  wait(2s)
  look(tab)
  expect is_ringed(tab, -5.5, 2.6) and is_sliced_at(tab, 2.6) and not is_ringed(tab, 0.0, 0.0)
  expect is_ice_blue(cutaway_color(tab, -6.0, 8.0))
}

// The ring is white, and frozen food is blue.
fn is_ringed(tab: BrowserTab, x: F64, y: F64) -> Bool {
  [-1.0, 1.0].all(side => any k in 0..12 {
    oven_color(tab, x, y + side * (0.5 + F64(k) * 0.1)).r > 200
  })
}

fn is_sliced_at(tab: BrowserTab, y: F64) -> Bool {
  along_slice = List.filled_by(12, k => oven_color(tab, 14.0 + F64(k) * 0.1, y))
  along_slice.any(color => color.r > 80) and along_slice.any(color => color.r < 50)
}

// The lid starts clear, mists up and vents. The heat map has no mist, and a tool lifts the lid.
fn check_lid(tab: BrowserTab) {
  click_each(tab, ["Lid", "Hurry", "Full"])
  look_at(tab, 120)
  expect has_rim(tab) and pale_places(tab) <= 4

  look_at(tab, 360)
  expect lid_gauge(tab) == ["Under the lid: 31 of 40 kJ"]
  expect ledger(tab) == ["280 kJ", "240 in food", "40 to air", "0 to steam"]
  expect pale_places(tab) == 20 and colors_around(tab, 4.5).all(it => it.r > it.b + 40)
  expect oven_color(tab, -0.8, 9.8).r < 140

  // A quarter turn has taken the vent from the bottom to the left, and its steam drifts upward.
  look_at(tab, 450)
  expect oven_color(tab, -13.3, -2.7).r > 170 and oven_color(tab, 11.7, -2.7).r < 150

  tab.click("Heat map")
  wait(1s)
  look(tab)
  expect colors_around(tab, 14.5).count(it => it.r < 35) >= 10

  click_each(tab, ["Heat map", "Rest"])
  press_in_oven(tab, 0.0, 0.0)
  wait(400ms)
  look(tab)

  // The puff pales the plate, and then is gone.
  expect not has_rim(tab) and pale_places(tab) >= 8
  wait(2s)
  look(tab)
  expect not has_rim(tab) and pale_places(tab) <= 4

  tab.pointer_up()
  look(tab)
  expect has_rim(tab) and lid_gauge(tab) == ["Under the lid: 0 of 40 kJ"]
}

// With Hurry on, the oven's clock gains 18 seconds in each real one.
fn look_at(tab: BrowserTab, seconds: Int) {
  wait_for_clock(tab, 0, seconds - 4)
  look(tab)
}

// The plate's own edge is teal, and the lid's rim is pale.
fn has_rim(tab: BrowserTab) -> Bool { colors_around(tab, 20.8).count(it => it.r > 95) > 15 }

// Mist and steam pale the bare plate. So do the waves' rings, in a few places.
fn pale_places(tab: BrowserTab) -> Int { colors_around(tab, 14.5).count(it => it.r > 80) }

// Each Same again keeps one more hole, where it was dug. A dish's button forgets them.
fn check_holes_are_kept(tab: BrowserTab) {
  choose(tab, "Stew")
  for x in [0.0, 6.0] {
    hold_tool(tab, x, 0.0)
    again_after_half_a_minute(tab)
  }

  expect has_hole(tab, 0.0) and has_hole(tab, 6.0) and not has_hole(tab, -6.0)

  choose(tab, "Stew")
  again_after_half_a_minute(tab)
  expect not has_hole(tab, 0.0) and not has_hole(tab, 6.0)
}

fn again_after_half_a_minute(tab: BrowserTab) {
  tab.click("Full")
  wait(5s)
  tab.press("g")
  look_through_middle(tab)
}

// The pointer takes the cutaway through the holes. Digging one throws a little food into the other,
// so this looks two morsels above the plate.
fn look_through_middle(tab: BrowserTab) {
  point_in_oven(tab, 15.0, 0.0)
  wait(1s)
  look(tab)
}

fn has_hole(tab: BrowserTab, x: F64) -> Bool { cutaway_color(tab, x, 2.0).b < 60 }

// G does nothing before the clock starts or in the guide, and a double click starts over only once.
fn check_again_from_table(tab: BrowserTab) {
  choose(tab, "Stew")
  hold_tool(tab, 0.0, 0.0)
  tab.press("g")
  look_through_middle(tab)
  check_is_fresh(tab)
  expect has_hole(tab, 0.0)

  tab.click("Full")
  wait(10s)
  tab.click("How it works")
  panel = whole_panel(tab)
  tab.press("g")
  close_guide(tab, :button)
  expect whole_panel(tab) == panel and seconds_on_clock(tab) == 60

  for button in ["Serve", "Auto cook"] {
    tab.click(button)
    wait(100ms)
  }

  tab.point_at("Same again", 20.0, 10.0)
  click_twice(tab)
  look_through_middle(tab)
  check_is_fresh(tab)
  expect has_hole(tab, 0.0) and not is_on(tab, "Auto cook") and not says_cook_helped(tab)
}

// A dinner that's left on full power gets ready, steams, and earns one star, which is kept.
fn check_overcooking(tab: BrowserTab) {
  click_each(tab, ["Hurry", "Full"])
  wait(30s)
  expect tab.is_visible("Heating")
  expect status(tab, after: 8s) == "Ready"

  // The top of it has burnt. Steam drifts up the picture, and pales the plate there.
  look(tab)
  expect colors_around(tab, 4.5).count(color => color.g < 130 and color.r > color.b) > 10
  (above, below) = (oven_color(tab, -2.0, -12.5), oven_color(tab, -2.0, 13.5))
  expect above.r > below.r + 15

  serve(tab)
  expect headline(tab) == "Hot, but leathery"
  tab.click("Next dish")
  wait(200ms)
  expect is_on(tab, "Curry and rice")
  tab.reload()
  expect menu(tab)[..2] == ["Lasagne ★☆☆", "Curry and rice"]
}
