// Ways for the drawing checks to read the pictures.
import test_tabs { BrowserTab, TestColor, css, wait }
import ./helpers { oven_pixel, point_in_oven, wait_for_clock }

pub fn look(tab: BrowserTab) {
  tab.set_gpu_drawing(true)
  wait(200ms)
  tab.set_gpu_drawing(false)
}

// With Hurry on, the oven's clock gains 18 seconds in each real one.
pub fn look_at(tab: BrowserTab, seconds: Int) {
  wait_for_clock(tab, 0, seconds - 4)
  look(tab)
}

// The pointer takes the cutaway through the center of the plate.
pub fn look_through_middle(tab: BrowserTab) {
  point_in_oven(tab, 15.0, 0.0)
  wait(1s)
  look(tab)
}

pub fn oven_color(tab: BrowserTab, x: F64, y: F64) -> TestColor {
  (left, top) = oven_pixel(tab, x, y)
  tab.color_at(css("#oven"), left, top)
}

// The colors at 20 places on a circle around the center of the plate.
pub fn colors_around(tab: BrowserTab, radius: F64) -> List<TestColor> {
  List.filled_by(20, k => {
    angle = F64(k) * 0.314
    oven_color(tab, angle.cos() * radius, angle.sin() * radius)
  })
}

// Frost is patchy, so this counts it at several places.
pub fn frost_around(tab: BrowserTab, radius: F64) -> Int {
  colors_around(tab, radius)
    .count(color => color.b > 160 and color.r > 120 and color.b > color.r - 15)
}

// The color in the cutaway, at a distance from its center and a height above the plate.
pub fn cutaway_color(tab: BrowserTab, x: F64, height: F64) -> TestColor {
  box = tab.bounding_box(css("#cutaway"))
  scale = box.height / 9.6
  (left, top) = (box.width / 2.0 + x * scale, box.height / 2.0 + (3.7 - height * 0.8) * scale)
  tab.color_at(css("#cutaway"), left, top)
}

// The color on the table, whose picture is 37 high, and has the plate's center 4 below its own.
pub fn table_color(tab: BrowserTab, x: F64, y: F64) -> TestColor {
  box = tab.bounding_box(css("#oven"))
  scale = box.height / 37.0
  tab.color_at(css("#oven"), box.width / 2.0 + x * scale, box.height / 2.0 + (y + 4.0) * scale)
}

// Points at the table, this far down the picture from the plate's center.
pub fn point_on_table(tab: BrowserTab, y: F64) {
  box = tab.bounding_box(css("#oven"))
  tab.point_at(css("#oven"), box.width / 2.0, box.height * (0.5 + (y + 4.0) / 37.0))
}

pub fn is_bare_plate(color: TestColor) -> Bool { color.b > color.r + 20 and color.r < 70 }

pub fn is_ice_blue(color: TestColor) -> Bool {
  color.b > 200 and color.b > color.r + 20 and color.g > 140
}

pub fn is_hot_gold(color: TestColor) -> Bool { color.r > 200 and color.g > 120 and color.b < 170 }

// The legend's color for Dried is (122, 69, 36), and the maps shade it a little.
pub fn is_dried_brown(color: TestColor) -> Bool {
  100 < color.r < 135 and 55 < color.g < 76 and 25 < color.b < 45
}

// The ring is white, and frozen food is blue.
pub fn is_ringed(tab: BrowserTab, x: F64, y: F64) -> Bool {
  [-1.0, 1.0].all(side => any k in 0..12 {
    oven_color(tab, x, y + side * (0.5 + F64(k) * 0.1)).r > 200
  })
}

pub fn is_sliced_at(tab: BrowserTab, y: F64) -> Bool {
  along_slice = List.filled_by(12, k => oven_color(tab, 14.0 + F64(k) * 0.1, y))
  along_slice.any(color => color.r > 80) and along_slice.any(color => color.r < 50)
}

// The plate's own edge is teal, and the lid's rim is pale.
pub fn has_rim(tab: BrowserTab) -> Bool { colors_around(tab, 20.8).count(it => it.r > 95) > 15 }

// Mist and steam pale the bare plate. So do the waves' rings, in a few places.
pub fn pale_places(tab: BrowserTab) -> Int { colors_around(tab, 14.5).count(it => it.r > 80) }

// Digging one hole throws a little food into another, so this looks two morsels above the plate.
pub fn has_hole(tab: BrowserTab, x: F64) -> Bool { cutaway_color(tab, x, 2.0).b < 60 }
