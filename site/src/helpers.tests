// Ways for the page's tests to open it, point at it and read its pictures.
import test_tabs { BrowserTab, TestColor, css, open_blank_tab, role, wait }

// The GPU is drawn in software, so it draws only when a test is about to look. A page without one
// is much quicker still, and is laid out the same, but its clock never runs.
pub fn open_page(
  width: Int = 960,
  height: Int = 600,
  has_touch: Bool = false,
  has_gpu: Bool = true,
) -> BrowserTab {
  tab = open_blank_tab(browser: if has_touch { "phone" } else { "tab" })
  if has_touch { tab.add_touch_screen() }
  if has_gpu { tab.add_gpu() }
  tab.resize(width, height)
  tab.set_frame_rate(10)
  if has_gpu { tab.set_gpu_drawing(false) }
  tab.visit("/")
  tab
}

// Choosing a dish takes over from the cook.
pub fn open_kitchen() -> BrowserTab {
  tab = open_page()
  tab.click(css(".menu button", showing: "Lasagne"))
  wait(500ms)
  tab
}

pub fn seconds_on_clock(tab: BrowserTab) -> Int {
  parts = tab.texts(role(:timer))[0].split(':').list().filter_map(it => it.to_int())
  parts[0] * 60 + parts[1]
}

pub fn look(tab: BrowserTab) {
  tab.set_gpu_drawing(true)
  wait(200ms)
  tab.set_gpu_drawing(false)
}

// The pixel for a place in the oven, in morsel widths from its center. The picture is 46 high.
pub fn oven_pixel(tab: BrowserTab, x: F64, y: F64) -> (F64, F64) {
  box = tab.bounding_box(css("#oven"))
  (box.width / 2.0 + x * box.height / 46.0, box.height / 2.0 + y * box.height / 46.0)
}

pub fn oven_color(tab: BrowserTab, x: F64, y: F64) -> TestColor {
  (left, top) = oven_pixel(tab, x, y)
  tab.color_at(css("#oven"), left, top)
}

pub fn point_in_oven(tab: BrowserTab, x: F64, y: F64) {
  (left, top) = oven_pixel(tab, x, y)
  tab.point_at(css("#oven"), left, top)
}

// The colors at 20 places on a circle around the center of the plate.
pub fn colors_around(tab: BrowserTab, radius: F64) -> List<TestColor> {
  List.filled_by(20, k => {
    angle = F64(k) * 0.314
    oven_color(tab, angle.cos() * radius, angle.sin() * radius)
  })
}

// Frost is patchy, so this counts it at several places.
pub fn frost_around(tab: BrowserTab, radius: F64) -> Int {
  colors_around(tab, radius)
    .count(color => color.b > 160 and color.r > 120 and color.b > color.r - 15)
}

// The color in the cutaway, at a distance from its center and a height above the plate.
pub fn cutaway_color(tab: BrowserTab, x: F64, height: F64) -> TestColor {
  box = tab.bounding_box(css("#cutaway"))
  scale = box.height / 9.6
  (left, top) = (box.width / 2.0 + x * scale, box.height / 2.0 + (3.7 - height * 0.8) * scale)
  tab.color_at(css("#cutaway"), left, top)
}

pub fn is_ice_blue(color: TestColor) -> Bool {
  color.b > 200 and color.b > color.r + 20 and color.g > 140
}

pub fn is_hot_gold(color: TestColor) -> Bool { color.r > 200 and color.g > 120 and color.b < 170 }

// The legend's color for Dried is (122, 69, 36), and the maps shade it a little.
pub fn is_dried_brown(color: TestColor) -> Bool {
  100 < color.r < 135 and 55 < color.g < 76 and 25 < color.b < 45
}

// The color on the table, whose picture is 37 high, and has the plate's center 4 below its own.
pub fn table_color(tab: BrowserTab, x: F64, y: F64) -> TestColor {
  box = tab.bounding_box(css("#oven"))
  scale = box.height / 37.0
  tab.color_at(css("#oven"), box.width / 2.0 + x * scale, box.height / 2.0 + (y + 4.0) * scale)
}
