// The guide, "How it works": where it opens, and what waits while it's open.
import test_tabs { BrowserTab, css, wait }
import ./helpers {
  Exit, close_guide, headline, is_on, open_kitchen, open_page, seconds_on_clock, settings, top_of,
  wait_for_status, whole_panel,
}

with test_tabs

// Whether all of the target shows, in the guide and on the screen.
fn guide_shows(tab: BrowserTab, target: Str, height: Int) -> Bool {
  (box, guide) = (tab.bounding_box(target), tab.bounding_box(css(".help")))
  box.y >= max(guide.y, 0.0) and box.y + box.height <= min(guide.y + guide.height, F64(height))
}

test "the guide explains the game, and lists the shortcuts" {
  set_time_limit(8m)
  tab = open_kitchen()
  tab.click("How it works")
  expect tab.is_visible("Why is it frozen in the middle?") and tab.count(css(".shortcuts dt")) == 14
  expect tab.has_text(css(".shortcuts"), "Lid") and tab.has_text(css(".help"), "The lid holds")
  expect tab.texts(css(".shortcuts dt"))[10] == "Same again"
    and tab.texts(css(".shortcuts dd"))[10] == "G"
  expect tab.has_text(css(".help"), "Same again, or G,")

  expect tab.bounding_box(css(".help h2")).y > tab.bounding_box(css(".help")).y + 16.0
  tab.click("Close")
  expect not tab.is_visible("Why is it frozen in the middle?")
}

test "on a phone the guide opens at its heading, and does again after it's read to the end" {
  set_time_limit(20m)
  tab = open_page(has_touch: true)
  for (width, height) in [(320, 800), (390, 844), (844, 390)] {
    tab.resize(width, height)
    wait(200ms)
    time = tab.texts(css(".clock"))
    for is_read in [true, false] {
      tab.tap("How it works")
      wait(1s)
      expect guide_shows(tab, css(".help h2"), height)
      expect guide_shows(tab, css(".help li:first-child"), height)
      if is_read { tab.tap("Close") } else { tab.press("escape") }
      expect tab.count(css(".help")) == 0 and tab.texts(css(".clock")) == time
    }
  }
}

test "in any window, and however it's opened, the guide starts at its very top" {
  set_time_limit(20m)
  tab = open_page(has_gpu: false)
  for width in [240, 320, 667, 960, 1920] {
    for height in [200, 375, 600, 1080] {
      tab.resize(width, height)
      for key in [none, some("enter"), "space"] {
        if key is some(it) { tab.press_in("How it works", it) } else { tab.click("How it works") }
        wait(300ms)
        heading = top_of(tab, css(".help h2"))
        expect guide_shows(tab, css(".help h2"), height)
        tab.scroll_by(css(".help"), 0.0, -5000.0)
        expect top_of(tab, css(".help h2")) == heading
        tab.click("Close")
      }
    }
  }
}

test "the oven waits while the guide is open, however it's closed, and doesn't catch up" {
  set_time_limit(20m)
  tab = open_kitchen()
  tab.click("Full")
  wait(2s)
  for gain in [6, 18] {
    for way in Exit.all {
      tab.click("How it works")
      (panel, seconds) = (whole_panel(tab), seconds_on_clock(tab))
      wait(10s)
      expect whole_panel(tab) == panel

      close_guide(tab, way)
      wait(1s)
      expect seconds_on_clock(tab) == seconds + gain
      expect is_on(tab, "Full")
    }

    tab.click("Hurry")
  }
}

test "the cook serves the very same dinner, however often the guide is read" {
  set_time_limit(20m)
  tab = open_page()
  tab.click("Hurry")
  wait_for_status(tab, "Served", within: 20s)
  usual = whole_panel(tab)

  tab.reload()
  tab.click("Hurry")
  for way in Exit.all {
    wait(1s)
    tab.click("How it works")
    panel = whole_panel(tab)
    wait(10s)
    expect whole_panel(tab) == panel
    close_guide(tab, way)
    expect is_on(tab, "Auto cook")
  }

  wait_for_status(tab, "Served", within: 20s)
  expect whole_panel(tab) == usual and headline(tab) == "Frozen in the middle"
}

test "no key changes the dinner or its settings while the guide is open" {
  set_time_limit(8m)
  tab = open_page()
  wait(200ms)
  tab.click("How it works")
  panel = whole_panel(tab)
  for key in "1 2 3 4 q w e r l s g m h a left up".split(' ') {
    tab.press(key)
    wait(100ms)
    expect whole_panel(tab) == panel
  }

  close_guide(tab, :escape)
  wait(200ms)
  expect settings(tab)[1..] == ["Full", "Dig", "Turntable", "Auto cook"]
}
