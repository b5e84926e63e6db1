// Which dinners win stars, and how those are saved.
import test_tabs { BrowserTab, becomes_true, css, wait }
import ./helpers {
  choose, click_each, clock, headline, is_about, menu, open_kitchen, open_page, remarks,
  says_cook_helped, serve, status, wait_for_status,
}

with test_tabs

fn stew_in_menu(tab: BrowserTab) -> Text { menu(tab)[2] }

fn let_cook_serve_stew(tab: BrowserTab) {
  choose(tab, "Stew")
  tab.click("Auto cook")
  expect becomes_true(60s, () => tab.is_visible("Piping hot all through"))
}

fn put_back_and_serve(tab: BrowserTab) {
  for button in ["Put it back", "Serve"] {
    tab.click(button)
    wait(100ms)
  }
}

fn serve_again(tab: BrowserTab, power: Str, after: Duration) {
  tab.click("Put it back")
  wait(200ms)
  tab.click(power)
  wait(after)
  serve(tab)
}

// One stew is served again and again, since cooking it is the slow part.
test "a dish keeps the stars of the best dinner that the player has served" {
  set_time_limit(80m)
  tab = open_kitchen()
  click_each(tab, ["Stew", "Hurry", "Defrost"])
  wait_for_status(tab, "Ready")
  serve(tab)
  expect is_about(tab, 23, 10, within: 10)
  expect headline(tab) == "Lovely, but late"
  expect remarks(tab).starts_with("It took {clock(tab)}, and par is 8:00.")
  expect tab.texts(css(".headline .stars")) == ["★★☆"] and stew_in_menu(tab) == "Stew ★★☆"

  serve_again(tab, "Full", 12s)
  expect tab.texts(css(".headline .stars")) == ["★☆☆"] and stew_in_menu(tab) == "Stew ★★☆"

  // A tab with an earlier version of the page has just earned more, and this one hasn't heard yet.
  tab.store(:local, "scores", `{"stars":{"curry":2}}`)
  tab.store(:local, "scores", `{"stars":{"curry":2,"stew":3}}`, is_heard: false)
  serve_again(tab, "Full", 200ms)
  expect tab.texts(css(".headline .stars")) == ["★☆☆"]
  tab.reload()
  expect menu(tab)[..3] == ["Lasagne", "Curry and rice ★★☆", "Stew ★★★"]

  // With just the player's two stars left, the cook's three add nothing, and take nothing away.
  tab.store(:local, "scores", none)
  tab.click("Hurry")
  let_cook_serve_stew(tab)
  put_back_and_serve(tab)
  expect tab.texts(css(".headline .stars")) == ["★★★"] and stew_in_menu(tab) == "Stew ★★☆"
}

// The other tab has an earlier version of the page, which saves all the stars that it knows of.
test "stars outlast a save by another tab that hadn't seen them" {
  set_time_limit(40m)
  tab = open_kitchen()
  click_each(tab, ["Stew", "Hurry", "Full"])
  wait_for_status(tab, "Ready", within: 60s)
  serve(tab)
  expect stew_in_menu(tab) == "Stew ★☆☆"

  tab.store(:local, "scores", `{"stars":{"curry":2}}`)
  tab.reload()
  wait(200ms)
  expect menu(tab)[..3] == ["Lasagne", "Curry and rice ★★☆", "Stew ★☆☆"]
}

test "two tabs that serve in the same frame both keep their stars" {
  set_time_limit(40m)
  tabs = [open_kitchen(), open_kitchen()]
  tabs[1].click("Stew")
  for tab in tabs { click_each(tab, ["Hurry", "Full"]) }

  expect becomes_true(60s, () => tabs.all(it => status(it) == "Ready"))
  for tab in tabs { tab.click("Serve") }
  wait(500ms)
  for tab in tabs {
    expect menu(tab)[..3] == ["Lasagne ★☆☆", "Curry and rice", "Stew ★☆☆"]
  }
}

test "the cook's dinner is judged, but wins nothing however it's served" {
  set_time_limit(40m)
  tab = open_kitchen()
  tab.click("Hurry")
  let_cook_serve_stew(tab)
  expect tab.texts(css(".stars")) == ["★★★"] and not says_cook_helped(tab)

  tab.press("s")
  wait(200ms)
  expect tab.texts(css(".menu .stars")).is_empty()

  put_back_and_serve(tab)
  expect headline(tab) == "Piping hot all through"
  expect tab.texts(css(".stars")) == ["★★★"] and says_cook_helped(tab)
  tab.reload()
  wait(200ms)
  expect stew_in_menu(tab) == "Stew"
}

test "the lasagne that the page opens with wins nothing, and the player's own does" {
  set_time_limit(40m)
  tab = open_page()
  wait(100ms)
  tab.click("Full")
  expect says_cook_helped(tab)
  tab.click("Hurry")
  wait_for_status(tab, "Ready")
  serve(tab)
  expect headline(tab) == "Hot, but leathery" and says_cook_helped(tab)
  expect tab.texts(css(".stars")) == ["★☆☆"] and menu(tab)[0] == "Lasagne"

  choose(tab, "Lasagne")
  expect not says_cook_helped(tab)
  tab.click("Full")
  wait_for_status(tab, "Ready")
  serve(tab)
  expect is_about(tab, 10, 2, within: 10)
  expect menu(tab)[0] == "Lasagne ★☆☆"
}

test "a cook who only sees the player's dinner on the table doesn't cost it its stars" {
  set_time_limit(40m)
  tab = open_page()
  wait(200ms)
  always(
    () => not says_cook_helped(tab),
    () => {
      choose(tab, "Stew")
      tab.click("Full")
      wait(10s)
      click_each(tab, ["Serve", "Auto cook"])
      wait(2s)
      tab.click("Put it back")
      wait(200ms)
      click_each(tab, ["Full", "Hurry"])
      wait_for_status(tab, "Ready")
      serve(tab)
    },
  )

  expect is_about(tab, 11, 51, within: 10) and stew_in_menu(tab) == "Stew ★☆☆"
}

test "two seconds of the cook's help in the oven cost a dinner its stars" {
  set_time_limit(40m)
  tab = open_page()
  choose(tab, "Stew")
  tab.click("Full")
  wait(10s)
  tab.click("Auto cook")
  wait(2s)
  click_each(tab, ["Auto cook", "Full", "Hurry"])
  wait_for_status(tab, "Ready")
  serve(tab)
  expect tab.texts(css(".stars")) == ["★☆☆"] and stew_in_menu(tab) == "Stew"
  expect says_cook_helped(tab)

  tab.click("Next dish")
  wait(200ms)
  expect not says_cook_helped(tab)
}
