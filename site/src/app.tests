import random
import test_tabs { BrowserTab, becomes_true, css, open_tab, role, wait }
import ./tests/helpers {
  caption, check_is_fresh, choose, click_each, close_guide, dry_hint, figures, headline, hold_tool,
  is_about, is_on, ledger, lid_gauge, menu, open_kitchen, open_page, press_in_oven, press_times,
  says_cook_helped, seconds_on_clock, serve, settings, status, wait_for_clock, wait_for_status,
  whole_panel,
}

with test_tabs

test "a browser with no GPU is told what it lacks" {
  tab = open_tab("/")
  wait(100ms)
  expect tab.is_visible("This page needs WebGPU.")
}

test "the display keeps the oven's time, and starts afresh with a new dish" {
  set_time_limit(8m)
  tab = open_kitchen()
  wait(1s)
  expect figures(tab) == ["−18°", "−18°", "0%"] and tab.is_visible("Choose a power")

  tab.click("Full")
  wait(2s)
  expect tab.texts(role(:timer)) == ["0:12"]
  tab.click("Rest")
  tab.click("Hurry")
  wait(1s)
  expect tab.texts(role(:timer)) == ["0:30"] and tab.is_visible("Resting")

  tab.click("Stew")
  wait(1s)
  expect tab.texts(role(:timer)) == ["0:00"] and is_on(tab, "Stew")
}

test "the cook is at work when the page opens, until someone presses the food" {
  set_time_limit(8m)
  tab = open_page()
  wait(2s)
  expect tab.is_visible("Heating") and tab.has_text(css(".caption"), "The hasty cook")
  expect tab.texts(role(:timer))[0].starts_with("1:3")

  press_in_oven(tab, 0.0, 0.0)
  wait(200ms)
  expect not is_on(tab, "Auto cook")

  tab.pointer_up()
  tab.click("Stew")
  wait(200ms)
  tab.click("Auto cook")
  wait(1s)
  expect tab.has_text(css(".caption"), "The careful cook digs a hole")
}

test "the ledger adds up, and the chart shows the hottest bite running away from the coldest" {
  set_time_limit(8m)
  tab = open_kitchen()
  expect ledger(tab) == ["0 kJ", "0 in food", "0 to air", "0 to steam"]

  click_each(tab, ["Hurry", "Full"])
  wait(15s)
  kilojoules = ledger(tab).filter_map(text => text.cut(' ').0.to_int())
  [absorbed, in_food, air, steam] = kilojoules else panic("the ledger has four figures")

  // In 270 seconds the oven sends out 216 kJ.
  expect 180 < absorbed <= 216 and absorbed == in_food + air + steam
  expect in_food > steam > air > 0
  expect figures(tab)[..2] == ["0°", "100°"]

  // The chart has 100° at a height of 6, and 0° at 90.7.
  expect (tab.attribute(css(".hottest"), "points") else "").contains(",6.")
  expect (tab.attribute(css(".coldest"), "points") else "").ends_with(",90.7")
}

test "a cook who's called to a new dish while the GPU is away still arranges it" {
  set_time_limit(8m)
  tab = open_page()
  wait(200ms)
  tab.lose_gpu(missing_for: 1s)
  for button in ["Stew", "Auto cook"] {
    tab.click(button)
    wait(200ms)
  }

  wait(3s)
  expect tab.has_text(css(".caption"), "The careful cook digs a hole")
}

test "any buttons set the controls just the same while the GPU is away" {
  set_time_limit(40m)
  tab = open_kitchen()
  usual = settings_after_random_clicks(tab)
  expect Set.of(usual).size > 10

  tab.reload()
  tab.click("Lasagne")
  wait(500ms)
  tab.lose_gpu(missing_for: 10m)
  for k, settings in settings_after_random_clicks(tab) { expect settings == usual[k] }
}

// The cook and Same again are left out. One only plays while there's a picture, and the other waits
// for the clock, which does too.
fn settings_after_random_clicks(tab: BrowserTab) -> List<Text> {
  names = tab.texts(css(".menu button, aside button"))
    .filter(it => it != "Auto cook" and it != "Same again")
  var rng = random.new(1), seen = List<Text>()
  for _ in 0..25 {
    name = names[rng.below(names.size)]
    if not tab.is_disabled(name) { tab.click(name) }
    wait(100ms)
    settings = tab.texts(css("[aria-pressed=true], button:disabled"))
    seen.push(settings.filter(it => it != "Same again").join(", "))
  }

  seen
}

test "the page goes on through random clicks, keys and reloads" {
  set_time_limit(20m)
  tab = open_kitchen()
  tab.run_random_steps(80)

  // A panic in the game's loop would leave the keys dead.
  tab.press("escape")
  tab.click("Stew")
  tab.press("3")
  expect status(tab, after: 200ms) == "Heating" and is_on(tab, "Stew")
}

test "L takes over from the cook and puts the lid on, but not in the guide or on the table" {
  set_time_limit(20m)
  tab = open_page()
  wait(200ms)
  expect not is_on(tab, "Lid") and lid_gauge(tab).is_empty()
  tab.press("l")
  wait(200ms)
  expect is_on(tab, "Lid") and not is_on(tab, "Auto cook") and says_cook_helped(tab)
  expect lid_gauge(tab) == ["Under the lid: 0 of 40 kJ"]

  tab.click("How it works")
  tab.press("l")
  close_guide(tab, :button)
  wait(200ms)
  expect is_on(tab, "Lid")

  tab.click("Serve")
  tab.press("l")
  wait(200ms)
  expect is_on(tab, "Lid") and tab.is_disabled("Lid")

  tab.click("Next dish")
  wait(200ms)
  expect not is_on(tab, "Lid") and lid_gauge(tab).is_empty()

  // Serving early saves waiting for the whole dinner. The cook then admires it for nine seconds.
  click_each(tab, ["Lid", "Auto cook"])
  wait(2s)
  expect is_on(tab, "Lid") and is_on(tab, "Auto cook")
  click_each(tab, ["Serve", "Auto cook"])
  wait(8s)
  expect is_on(tab, "Lid") and is_on(tab, "Curry and rice")
  wait(2s)
  expect not is_on(tab, "Lid") and is_on(tab, "Stew")
}

test "two presses of L within one frame leave the lid as it was" {
  tab = open_tab("/")
  for (presses, has_lid) in [(1, true), (2, true), (3, false)] {
    press_times(tab, "l", presses)
    wait(200ms)
    expect is_on(tab, "Lid") == has_lid
  }
}

test "Same again gives a served lasagne back with its hole, and a better timing saves three stars" {
  set_time_limit(40m)
  tab = open_kitchen()
  hold_tool(tab, 0.0, 0.0)
  click_each(tab, ["Hurry", "Full"])
  wait_for_status(tab, "Ready")
  serve(tab)
  expect is_about(tab, 7, 48)
  expect menu(tab)[0] == "Lasagne ★☆☆"

  tab.click("Same again")
  wait(1s)
  check_is_fresh(tab)
  click_each(tab, ["Lid", "Full"])
  wait_for_clock(tab, 6, 40)
  tab.click("Rest")
  wait_for_status(tab, "Ready")
  serve(tab)
  expect is_about(tab, 7, 47)
  expect menu(tab)[0] == "Lasagne ★★★"
}

test "Same again resets the oven's controls and not the others, even while the GPU is away" {
  set_time_limit(20m)
  tab = open_kitchen()
  click_each(tab, ["Lid", "Hurry", "Full"])
  wait(20s)
  expect lid_gauge(tab) == ["Under the lid: 31 of 40 kJ"]
  click_each(tab, ["Turntable", "Heat map", "Stir", "Same again"])
  wait(1s)
  check_is_fresh(tab)
  fresh = whole_panel(tab)
  expect settings(tab) == ["Lasagne", "Rest", "Stir", "Heat map", "Turntable", "Hurry"]

  tab.click("Full")
  wait(1s)
  tab.lose_gpu(missing_for: 10m)
  wait(200ms)
  tab.press("g")
  wait(200ms)
  expect whole_panel(tab) == fresh
}

test "G only sends the cook away until the clock starts, and then brings back the cook's layout" {
  set_time_limit(20m)
  tab = open_page()
  choose(tab, "Stew")
  click_each(tab, ["Lid", "Auto cook"])
  wait(2s)
  expect tab.is_disabled("Same again")
  tab.press("g")
  wait(200ms)
  expect settings(tab)[1..] == ["Rest", "Dig", "Turntable", "Lid"]

  // The clock has started, though it still reads 0:00.
  tab.click("Full")
  wait(100ms)
  expect seconds_on_clock(tab) == 0 and tab.is_enabled("Same again")
  always(
    () => says_cook_helped(tab),
    () => {
      tab.press("g")
      wait(200ms)
    },
  )

  check_is_fresh(tab)
}

test "the lasagne that the page opens with is the player's once it's begun again" {
  set_time_limit(20m)
  tab = open_page()
  wait(200ms)
  always(
    () => not says_cook_helped(tab),
    () => {
      tab.click("Same again")
      wait(1s)
    },
  )

  check_is_fresh(tab)
  expect not is_on(tab, "Auto cook")
}

// One stew is served again and again, since cooking it is the slow part.
test "a dish keeps the stars of the best dinner that the player has served" {
  set_time_limit(80m)
  tab = open_kitchen()
  click_each(tab, ["Stew", "Hurry", "Defrost"])
  wait_for_status(tab, "Ready")
  serve(tab)
  expect is_about(tab, 23, 10, within: 10)
  expect headline(tab) == "Lovely, but late"
  expect tab.texts(css(".headline p"))[0]
    .starts_with("It took {tab.texts(role(:timer))[0]}, and par is 8:00.")
  expect tab.texts(css(".headline .stars")) == ["★★☆"] and stew_in_menu(tab) == "Stew ★★☆"

  serve_again(tab, "Full", 12s)
  expect tab.texts(css(".headline .stars")) == ["★☆☆"] and stew_in_menu(tab) == "Stew ★★☆"

  // A tab with an earlier version of the page has just earned more, and this one hasn't heard yet.
  tab.store(:local, "scores", `{"stars":{"curry":2}}`)
  tab.store(:local, "scores", `{"stars":{"curry":2,"stew":3}}`, is_heard: false)
  serve_again(tab, "Full", 200ms)
  expect tab.texts(css(".headline .stars")) == ["★☆☆"]
  tab.reload()
  expect menu(tab)[..3] == ["Lasagne", "Curry and rice ★★☆", "Stew ★★★"]

  // With just the player's two stars left, the cook's three add nothing, and take nothing away.
  tab.store(:local, "scores", none)
  tab.click("Hurry")
  let_cook_serve_stew(tab)
  put_back_and_serve(tab)
  expect tab.texts(css(".headline .stars")) == ["★★★"] and stew_in_menu(tab) == "Stew ★★☆"
}

test "the cook's dinner is judged, but wins nothing however it's served" {
  set_time_limit(40m)
  tab = open_kitchen()
  tab.click("Hurry")
  let_cook_serve_stew(tab)
  expect tab.texts(css(".stars")) == ["★★★"] and not says_cook_helped(tab)

  tab.press("s")
  wait(200ms)
  expect tab.texts(css(".menu .stars")).is_empty()

  put_back_and_serve(tab)
  expect headline(tab) == "Piping hot all through"
  expect tab.texts(css(".stars")) == ["★★★"] and says_cook_helped(tab)
  tab.reload()
  wait(200ms)
  expect stew_in_menu(tab) == "Stew"
}

test "the lasagne that the page opens with wins nothing, and the player's own does" {
  set_time_limit(40m)
  tab = open_page()
  wait(100ms)
  tab.click("Full")
  expect says_cook_helped(tab)
  tab.click("Hurry")
  wait_for_status(tab, "Ready")
  serve(tab)
  expect headline(tab) == "Hot, but leathery" and says_cook_helped(tab)
  expect tab.texts(css(".stars")) == ["★☆☆"] and menu(tab)[0] == "Lasagne"

  choose(tab, "Lasagne")
  expect not says_cook_helped(tab)
  tab.click("Full")
  wait_for_status(tab, "Ready")
  serve(tab)
  expect is_about(tab, 10, 2, within: 10)
  expect menu(tab)[0] == "Lasagne ★☆☆"
}

test "a cook who only sees the player's dinner on the table doesn't cost it its stars" {
  set_time_limit(40m)
  tab = open_page()
  wait(200ms)
  always(
    () => not says_cook_helped(tab),
    () => {
      choose(tab, "Stew")
      tab.click("Full")
      wait(10s)
      click_each(tab, ["Serve", "Auto cook"])
      wait(2s)
      tab.click("Put it back")
      wait(200ms)
      click_each(tab, ["Full", "Hurry"])
      wait_for_status(tab, "Ready")
      serve(tab)
    },
  )

  expect is_about(tab, 11, 51, within: 10) and stew_in_menu(tab) == "Stew ★☆☆"
}

test "two seconds of the cook's help in the oven cost a dinner its stars" {
  set_time_limit(40m)
  tab = open_page()
  choose(tab, "Stew")
  tab.click("Full")
  wait(10s)
  tab.click("Auto cook")
  wait(2s)
  click_each(tab, ["Auto cook", "Full", "Hurry"])
  wait_for_status(tab, "Ready")
  serve(tab)
  expect tab.texts(css(".stars")) == ["★☆☆"] and stew_in_menu(tab) == "Stew"
  expect says_cook_helped(tab)

  tab.click("Next dish")
  wait(200ms)
  expect not says_cook_helped(tab)
}

fn let_cook_serve_stew(tab: BrowserTab) {
  choose(tab, "Stew")
  tab.click("Auto cook")
  expect becomes_true(60s, () => tab.is_visible("Piping hot all through"))
}

fn put_back_and_serve(tab: BrowserTab) {
  for button in ["Put it back", "Serve"] {
    tab.click(button)
    wait(100ms)
  }
}

// The other tab has an earlier version of the page, which saves all the stars that it knows of.
test "stars outlast a save by another tab that hadn't seen them" {
  set_time_limit(40m)
  tab = open_kitchen()
  click_each(tab, ["Stew", "Hurry", "Full"])
  wait_for_status(tab, "Ready", within: 60s)
  serve(tab)
  expect stew_in_menu(tab) == "Stew ★☆☆"

  tab.store(:local, "scores", `{"stars":{"curry":2}}`)
  tab.reload()
  wait(200ms)
  expect menu(tab)[..3] == ["Lasagne", "Curry and rice ★★☆", "Stew ★☆☆"]
}

test "two tabs that serve in the same frame both keep their stars" {
  set_time_limit(40m)
  tabs = [open_kitchen(), open_kitchen()]
  tabs[1].click("Stew")
  for tab in tabs { click_each(tab, ["Hurry", "Full"]) }

  expect becomes_true(60s, () => tabs.all(it => status(it) == "Ready"))
  for tab in tabs { tab.click("Serve") }
  wait(500ms)
  for tab in tabs {
    expect menu(tab)[..3] == ["Lasagne ★☆☆", "Curry and rice", "Stew ★☆☆"]
  }
}

type SilentBell {}

SilentBell is Bell {
  fn ring(self) {}
}

test "the bell rings once, when the player's dinner is ready" with Bell = SilentBell {} {
  set_time_limit(40m)
  tab = open_kitchen()
  click_each(tab, ["Stew", "Hurry", "Full"])
  expect becomes_true(60s, () => Bell.ring.calls.size > 0 or status(tab) == "Ready")
  expect Bell.ring.calls.size == 1 and status(tab) == "Ready"
  wait(2s)
  expect Bell.ring.calls.size == 1
}

test "a dry dinner rings the bell, is advised to rest under the lid, and wins a star by it"
    with Bell = SilentBell {} {
  set_time_limit(40m)
  tab = open_kitchen()
  hold_tool(tab, 0.0, 0.0)
  click_each(tab, ["Lid", "Hurry", "Full"])
  wait_for_status(tab, "Ready", within: 30s)
  expect is_about(tab, 7, 22)
  expect Bell.ring.calls.size == 1 and caption(tab) == dry_hint

  tab.click("Rest")
  expect becomes_true(10s, () => seconds_on_clock(tab) >= 9 * 60)
  expect caption(tab) == "Every bite has reached 70°. Serve it now!"
  serve(tab)
  expect Bell.ring.calls.size == 1 and menu(tab)[0] == "Lasagne ★★☆"
}

fn serve_again(tab: BrowserTab, power: Str, after: Duration) {
  tab.click("Put it back")
  wait(200ms)
  tab.click(power)
  wait(after)
  serve(tab)
}

fn stew_in_menu(tab: BrowserTab) -> Text { menu(tab)[2] }
