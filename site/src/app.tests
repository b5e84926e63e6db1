import test_tabs { BrowserTab, TestColor, css, open_blank_tab, open_tab, wait }

with test_tabs

// The GPU is drawn in software, so it draws only when a test is about to look.
fn open_kitchen() -> BrowserTab {
  tab = open_blank_tab()
  tab.add_gpu()
  tab.resize(960, 600)
  tab.set_frame_rate(10)
  tab.visit("/")
  tab.set_gpu_drawing(false)
  tab
}

fn look(tab: BrowserTab) {
  tab.set_gpu_drawing(true)
  wait(200ms)
  tab.set_gpu_drawing(false)
}

// The color at a place in the oven, in morsel widths from its center. The picture is 48 high.
fn oven_color(tab: BrowserTab, x: F64, y: F64) -> TestColor {
  box = tab.bounding_box(css("#oven"))
  scale = box.height / 48.0
  tab.color_at(css("#oven"), box.width / 2.0 + x * scale, box.height / 2.0 + y * scale)
}

test "the oven has a teal plate, and glows only where the waves are strong" {
  set_time_limit(120s)
  tab = open_kitchen()
  wait(1s)
  look(tab)
  (plate, strong, weak) =
    (oven_color(tab, 0.0, 16.0), oven_color(tab, -30.4, -13.8), oven_color(tab, -24.0, 7.0))
  expect plate.b > plate.r + 30
  expect strong.r > 120 and weak.r < 50
}

test "a browser with no GPU is told what it lacks" {
  tab = open_tab("/")
  wait(100ms)
  expect tab.is_visible("This page needs WebGPU.")
}

test "the lasagne starts frosty, and thaws at the edge before the middle" {
  set_time_limit(120s)
  tab = open_kitchen()
  look(tab)
  frozen = oven_color(tab, 0.0, 5.0)
  expect frozen.b > 170 and frozen.r > 120

  wait(22s)
  look(tab)
  (middle, edge) = (oven_color(tab, 0.0, 0.0), oven_color(tab, 0.0, 5.5))
  expect middle.b > 130 and edge.r > edge.b + 90
}
