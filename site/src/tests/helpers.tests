// What the page's tests share: ways to open it, read it, work it and wait for it.
import test_tabs { BoundingBox, BrowserTab, becomes_true, css, open_blank_tab, role, wait }

// The GPU is drawn in software, so it draws only when a test is about to look. A page without one
// is much quicker still, and is laid out the same, but its clock never runs. Tabs in the same
// `browser` share their saved stars.
pub fn open_page(
  width: Int = 960,
  height: Int = 600,
  has_touch: Bool = false,
  has_gpu: Bool = true,
  browser: Str = "tab",
) -> BrowserTab {
  tab = open_blank_tab(browser: if has_touch { "phone" } else { browser })
  if has_touch { tab.add_touch_screen() }
  if has_gpu { tab.add_gpu() }
  tab.resize(width, height)
  tab.set_frame_rate(10)
  if has_gpu { tab.set_gpu_drawing(false) }
  tab.visit("/")
  tab
}

// Choosing a dish takes over from the cook.
pub fn open_kitchen(browser: Str = "tab") -> BrowserTab {
  tab = open_page(browser: browser)
  tab.click("Lasagne")
  wait(500ms)
  tab
}

fn text_of(tab: BrowserTab, target: Str) -> Text {
  [text] = tab.texts(target) else panic("there isn't just one")
  text
}

pub fn status(tab: BrowserTab, after: Duration = 0ms) -> Text {
  if after > 0ms { wait(after) }
  text_of(tab, css(".state"))
}

pub fn headline(tab: BrowserTab) -> Text { text_of(tab, css(".headline h2")) }

pub fn remarks(tab: BrowserTab) -> Text { text_of(tab, css(".headline p")) }

pub fn caption(tab: BrowserTab) -> Text { text_of(tab, css(".caption")) }

pub const dry_hint = "Hot enough, but dry. Rest it under the lid, and the steam will drip back."

pub fn says_cook_helped(tab: BrowserTab) -> Bool {
  tab.has_text(
    css(".caption"),
    "The cook helped, so this dinner's stars won't be kept. Choose a dish to start your own.",
  )
}

pub fn clock(tab: BrowserTab) -> Text { text_of(tab, role(:timer)) }

pub fn seconds_on_clock(tab: BrowserTab) -> Int {
  parts = clock(tab).split(':').list().filter_map(it => it.to_int())
  parts[0] * 60 + parts[1]
}

pub fn is_about(tab: BrowserTab, minutes: Int, seconds: Int, within: Int = 5) -> Bool {
  (seconds_on_clock(tab) - minutes * 60 - seconds).abs() <= within
}

// The coldest and hottest bites, and the share that has dried out.
pub fn figures(tab: BrowserTab) -> List<Text> { tab.texts(css(".display dd")) }

pub fn is_dried_by(tab: BrowserTab, percent: Int) -> Bool {
  any near in percent - 2..=percent + 2 { figures(tab)[2] == "{near}%" }
}

pub fn ledger(tab: BrowserTab) -> List<Text> { tab.texts(css(".ledger b, .ledger span")) }

pub fn lid_gauge(tab: BrowserTab) -> List<Text> { tab.texts(css(".lid-gauge p")) }

// Each dish's name, with its saved stars.
pub fn menu(tab: BrowserTab) -> List<Text> { tab.texts(css(".menu button")) }

pub fn is_on(tab: BrowserTab, button: Str) -> Bool {
  pressed = tab.attribute(button, "aria-pressed")
  expect pressed == "true" or pressed == "false"
  pressed == "true"
}

// The dish, and then the panel's buttons that are on.
pub fn settings(tab: BrowserTab) -> List<Text> { tab.texts(css("[aria-pressed=true]")) }

// The clock, the temperatures, the ledger and the settings.
pub fn whole_panel(tab: BrowserTab) -> List<Text> {
  tab.texts(css(".display, .ledger, [aria-pressed=true]"))
}

pub fn check_is_fresh(tab: BrowserTab) {
  expect seconds_on_clock(tab) == 0 and status(tab) == "Choose a power"
  expect figures(tab) == ["−18°", "−18°", "0%"] and tab.is_disabled("Same again")
  expect ledger(tab) == ["0 kJ", "0 in food", "0 to air", "0 to steam"]
  expect tab.attribute(css(".hottest"), "points") == "0.0,106.0"
  expect lid_gauge(tab).is_empty() and tab.count(css(".headline")) == 0
}

pub fn top_of(tab: BrowserTab, target: Str) -> F64 { tab.bounding_box(target).y }

pub fn middle_of(box: BoundingBox) -> (F64, F64) {
  (box.x + box.width / 2.0, box.y + box.height / 2.0)
}

pub fn click_each(tab: BrowserTab, buttons: [Str]) {
  for button in buttons { tab.click(button) }
}

// The page is redrawn between a person's clicks, which it isn't in `double_click`.
pub fn click_twice(tab: BrowserTab) {
  for _ in 0..2 {
    tab.pointer_down()
    tab.pointer_up()
    wait(100ms)
  }
}

// A dish's button has its stars in its label.
pub fn choose(tab: BrowserTab, dish: Str) {
  tab.click(css(".menu button", showing: dish))
  wait(200ms)
}

pub fn serve(tab: BrowserTab) {
  tab.click("Serve")
  wait(200ms)
}

pub fn press_times(tab: BrowserTab, key: Str, times: Int) {
  for _ in 0..times { tab.press(key) }
}

pub fn tab_to(tab: BrowserTab, target: Str) {
  for _ in 0..30 {
    if tab.is_focused(target) { break }
    tab.press("tab")
  }

  expect tab.is_focused(target)
}

pub type Exit = button | escape | click_outside

pub fn close_guide(tab: BrowserTab, way: Exit) {
  match way {
    :button => tab.click("Close")
    :escape => tab.press("escape")
    :click_outside => {
      // This is over the picture of the oven, to the left of the guide.
      tab.point_at(css(".help"), -60.0, 200.0)
      tab.pointer_down()
      tab.pointer_up()
    }
  }

  expect tab.count(css(".help")) == 0
}

// The pixel for a place in the oven, in morsel widths from its center. The picture is 46 high.
pub fn oven_pixel(tab: BrowserTab, x: F64, y: F64) -> (F64, F64) {
  box = tab.bounding_box(css("#oven"))
  (box.width / 2.0 + x * box.height / 46.0, box.height / 2.0 + y * box.height / 46.0)
}

pub fn point_in_oven(tab: BrowserTab, x: F64, y: F64) {
  (left, top) = oven_pixel(tab, x, y)
  tab.point_at(css("#oven"), left, top)
}

pub fn press_in_oven(tab: BrowserTab, x: F64, y: F64) {
  point_in_oven(tab, x, y)
  tab.pointer_down()
}

pub fn touch_in_oven(tab: BrowserTab, x: F64, y: F64, finger: Int = 1) {
  (left, top) = oven_pixel(tab, x, y)
  tab.finger_down(css("#oven"), left, top, finger: finger)
}

pub fn hold_tool(tab: BrowserTab, x: F64, y: F64) {
  press_in_oven(tab, x, y)
  wait(5s)
  tab.pointer_up()
}

pub fn wait_for_status(tab: BrowserTab, wanted: Str, within: Duration = 90s) {
  expect becomes_true(within, () => status(tab) == wanted)
}

pub fn wait_for_clock(tab: BrowserTab, minutes: Int, seconds: Int) {
  while seconds_on_clock(tab) < minutes * 60 + seconds { wait(100ms) }
}
