// Ways for the drawing checks to read the pictures.
import test_tabs { BrowserTab, TestColor, css, wait }
import ./helpers { oven_pixel }

pub fn look(tab: BrowserTab) {
  tab.set_gpu_drawing(true)
  wait(200ms)
  tab.set_gpu_drawing(false)
}

pub fn oven_color(tab: BrowserTab, x: F64, y: F64) -> TestColor {
  (left, top) = oven_pixel(tab, x, y)
  tab.color_at(css("#oven"), left, top)
}

// The colors at 20 places on a circle around the center of the plate.
pub fn colors_around(tab: BrowserTab, radius: F64) -> List<TestColor> {
  List.filled_by(20, k => {
    angle = F64(k) * 0.314
    oven_color(tab, angle.cos() * radius, angle.sin() * radius)
  })
}

// Frost is patchy, so this counts it at several places.
pub fn frost_around(tab: BrowserTab, radius: F64) -> Int {
  colors_around(tab, radius)
    .count(color => color.b > 160 and color.r > 120 and color.b > color.r - 15)
}

// The color in the cutaway, at a distance from its center and a height above the plate.
pub fn cutaway_color(tab: BrowserTab, x: F64, height: F64) -> TestColor {
  box = tab.bounding_box(css("#cutaway"))
  scale = box.height / 9.6
  (left, top) = (box.width / 2.0 + x * scale, box.height / 2.0 + (3.7 - height * 0.8) * scale)
  tab.color_at(css("#cutaway"), left, top)
}

// The color on the table, whose picture is 37 high, and has the plate's center 4 below its own.
pub fn table_color(tab: BrowserTab, x: F64, y: F64) -> TestColor {
  box = tab.bounding_box(css("#oven"))
  scale = box.height / 37.0
  tab.color_at(css("#oven"), box.width / 2.0 + x * scale, box.height / 2.0 + (y + 4.0) * scale)
}

pub fn is_ice_blue(color: TestColor) -> Bool {
  color.b > 200 and color.b > color.r + 20 and color.g > 140
}

pub fn is_hot_gold(color: TestColor) -> Bool { color.r > 200 and color.g > 120 and color.b < 170 }

// The legend's color for Dried is (122, 69, 36), and the maps shade it a little.
pub fn is_dried_brown(color: TestColor) -> Bool {
  100 < color.r < 135 and 55 < color.g < 76 and 25 < color.b < 45
}
