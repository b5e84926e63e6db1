// What fits, and what stays where it is, on screens of many sizes.
import test_tabs { BoundingBox, BrowserTab, becomes_true, css, wait }
import ./helpers {
  caption, choose, click_each, dry_hint, figures, is_on, lid_gauge, middle_of, open_kitchen,
  open_page, says_cook_helped, wait_for_clock, wait_for_status,
}

with test_tabs

// The picture, the cutaway and the panel, and each button.
fn layout(tab: BrowserTab) -> List<BoundingBox> {
  tab.bounding_boxes(css("#oven, #cutaway, aside, button"))
}

fn picture_height(tab: BrowserTab) -> F64 { tab.bounding_box(css("#oven")).height.round() }

fn room_below_picture(tab: BrowserTab) -> F64 {
  (tab.bounding_box(css("aside")).y - tab.bounding_box(css("#oven")).y).round()
}

// The cook is sent away before it has reached the food, so the clock still waits.
fn choose_with_cooks_help(tab: BrowserTab, dish: Str) {
  choose(tab, dish)
  for _ in 0..2 {
    tab.click("Auto cook")
    wait(200ms)
  }
}

fn check_caption_is_clear(tab: BrowserTab) {
  expect says_cook_helped(tab)
  for (width, height) in [(320, 800), (844, 390), (667, 375), (932, 430), (780, 300)] {
    tab.resize(width, height)
    (caption, note) = (tab.bounding_box(css(".caption")), tab.bounding_box(css(".caption small")))
    picture = tab.bounding_box(css("#oven"))
    expect caption.y > picture.y + picture.height - 1.0
      or caption.x + caption.width < picture.x + 1.0
    expect note.y + note.height <= caption.y + caption.height and picture.width > 170.0
    expect not tab.overflows_horizontally(css("html, .caption"))
  }
}

fn check_labels_are_apart(tab: BrowserTab) {
  for width in [320, 360, 380, 381, 390, 760] {
    tab.resize(width, 800)
    expect not tab.overflows_horizontally(css("html, .display, .display :is(p, dl, dt, dd)"))
    boxes = tab.bounding_boxes(css(".clock small, .state, .display dt"))
    for k, box in boxes {
      expect box.height < 18.0
      expect not boxes[..k].any(it => it.overlaps(BoundingBox {
        ..box,
        x: box.x - 7.0,
        width: box.width + 14.0,
      }))
    }
  }
}

const saved_stars = [
  `{"stars":{"stew":1}}`,
  `{"stars":{"lasagne":2,"sausages":3}}`,
  `{"stars":{"lasagne":3,"curry":2,"stew":3,"macaroni":1,"sausages":3}}`,
]

test "no click leaves another button under the pointer, with dinner in the oven or on the table" {
  set_time_limit(40m)
  tab = open_kitchen()
  buttons = css(".menu button, aside button")
  for is_served in [false, true] {
    for name in tab.texts(buttons) {
      if tab.count(css(".headline")) != (if is_served { 1 } else { 0 }) {
        tab.click(if is_served { "Serve" } else { "Put it back" })
        wait(100ms)
      }

      if tab.is_disabled(name) { continue }
      clicked = tab.bounding_box(name)
      tab.click(name)
      wait(100ms)
      names = tab.texts(buttons)
      for at, box in tab.bounding_boxes(buttons) {
        if box.overlaps(clicked) { expect names[at] == name }
      }
    }
  }
}

test "on any screen the lid and its gauge fit across it, and no button moves when that appears" {
  set_time_limit(20m)
  tab = open_kitchen()
  for (width, height) in [(320, 800), (844, 390), (960, 600), (1280, 800)] {
    tab.resize(width, height)

    // A click scrolls down to the switch.
    tab.click("Lid")
    wait(200ms)
    (buttons, gauge) = (tab.bounding_boxes(css("button")), tab.bounding_box(css(".lid-gauge p")))
    expect 0.0 < gauge.y < F64(height) and gauge.x + gauge.width < F64(width)
    expect not tab.overflows_horizontally(css("html, aside, .lid-gauge"))
    expect not buttons.any(it => it.overlaps(gauge))

    tab.press("l")
    wait(200ms)
    expect lid_gauge(tab).is_empty() and tab.bounding_boxes(css("button")) == buttons
  }
}

test "on any screen Same again fits across it, and no button moves when the clock starts" {
  set_time_limit(20m)
  tab = open_kitchen()
  for (width, height) in [(320, 800), (844, 390), (960, 600), (1280, 800)] {
    tab.resize(width, height)
    tab.press("4")
    wait(200ms)

    // A click scrolls down to the button.
    tab.click("Same again")
    wait(200ms)
    (buttons, again) = (tab.bounding_boxes(css("button")), tab.bounding_box("Same again"))
    expect tab.is_disabled("Same again") and 0.0 < again.y < F64(height)
    expect 0.0 < again.x and again.x + again.width < F64(width)
    expect not tab.overflows_horizontally(css("html, aside, .serving, .serving button"))

    // The button had the focus and is now disabled, but the keyboard still works.
    tab.press("4")
    wait(200ms)
    expect tab.is_enabled("Same again") and tab.bounding_boxes(css("button")) == buttons
  }

  (ledger, panel) = (tab.bounding_box(css(".ledger")), tab.bounding_box(css("aside")))
  expect ledger.y + ledger.height < panel.y + panel.height
}

test "on a phone, the note that the cook helped fits under the picture, and moves nothing" {
  set_time_limit(20m)
  tab = open_page()
  for width in [320, 390] {
    tab.resize(width, 800)
    choose(tab, "Stew")
    tab.click("Auto cook")
    wait(200ms)
    (picture, before) = (tab.bounding_box(css("#oven")), room_below_picture(tab))

    // The hint is longest while the clock waits, which it does until the cook has dug its hole.
    for button in ["Auto cook", "Full", "Serve"] {
      tab.click(button)
      wait(200ms)
      (caption, note) = (tab.bounding_box(css(".caption")), tab.bounding_box(css(".caption small")))
      now = tab.bounding_box(css("#oven"))
      expect says_cook_helped(tab) and not tab.overflows_horizontally(css("html, .caption"))
      expect caption.y > now.y + now.height - 1.0
      expect note.y + note.height <= caption.y + caption.height
      expect now.height == picture.height and room_below_picture(tab) == before
    }
  }
}

test "on a phone held either way, the longest captions fit and cover none of the picture" {
  set_time_limit(40m)
  tab = open_page()
  choose_with_cooks_help(tab, "Curry and rice")
  click_each(tab, ["Lid", "Hurry", "Full"])
  expect becomes_true(40s, () => tab.has_text(css(".caption"), dry_hint))
  check_caption_is_clear(tab)

  choose_with_cooks_help(tab, "Stew")
  expect tab.has_text(css(".caption"), "Arrange the food")
  check_caption_is_clear(tab)
}

// The lasagne is past saving by the time that it's ready, so it gets the usual hint.
test "on a phone, the display's labels are apart and each on one line, early and late" {
  set_time_limit(40m)
  tab = open_kitchen()
  click_each(tab, ["Lid", "Hurry", "Full"])
  wait_for_clock(tab, 10, 26)
  expect caption(tab) == "Every bite has reached 70°. Serve it now!"
  expect figures(tab)[1] == "100°"
  check_labels_are_apart(tab)

  // This has the longest par, and starts with the widest temperatures and status.
  choose(tab, "Sausage and mash")
  check_labels_are_apart(tab)
}

test "a first star moves nothing on a phone that's held sideways" {
  set_time_limit(20m)
  tab = open_page(844, 390, has_touch: true)
  for button in ["Stew", "Hurry", "Full"] { tab.tap(button) }
  wait_for_status(tab, "Ready", within: 60s)
  tab.hover("Serve")
  before = layout(tab)
  tab.tap("Serve")
  wait(1s)
  expect tab.texts(css(".menu .stars")) == ["★☆☆"]
  expect picture_height(tab) == 212.0 and layout(tab) == before
}

test "no saved stars move or resize anything, in any window, with a finger or a mouse" {
  set_time_limit(20m)
  for has_touch in [true, false] {
    tab = open_page(has_touch: has_touch, has_gpu: false)
    for width in [320, 390, 560, 667, 760, 761, 820, 844, 860, 960, 1024, 1100, 1280] {
      for height in [390, 800] {
        tab.resize(width, height)
        tab.store(:local, "scores", none)
        bare = layout(tab)
        expect tab.count(css(".menu .stars")) == 0
        for stars in saved_stars {
          tab.store(:local, "scores", stars)
          expect tab.count(css(".menu .stars")) > 0 and layout(tab) == bare
        }
      }
    }

    tab.close()
  }
}

test "with stars for every dish, each can be pressed, and has its stars inside it under its name" {
  set_time_limit(20m)
  for (width, height, has_touch, picture) in [
    (844, 390, true, 212.0),
    (960, 600, false, 403.0),
    (390, 844, true, 362.0),
  ] {
    tab = open_page(width, height, has_touch, has_gpu: false)
    tab.store(:local, "scores", saved_stars[2])
    expect picture_height(tab) == picture
    for k, count in ["★★★", "★★☆", "★★★", "★☆☆", "★★★"] {
      dish = ".menu button:nth-child({k + 1})"
      tab.click(css(dish))
      wait(200ms)
      expect is_on(tab, css(dish))
      expect tab.texts(css("{dish} .stars")) == [count]
      (button, name) = (tab.bounding_box(css(dish)), tab.bounding_box(css("{dish} .dish")))
      for star in tab.bounding_boxes(css("{dish} .stars span")) {
        expect star.width > 8.0 and star.y > middle_of(name).1 + 4.0
        expect star.x > max(button.x, 0.0) and star.y + star.height <= button.y + button.height
        expect star.x + star.width < min(button.x + button.width, F64(width))
      }
    }

    tab.close()
  }
}
