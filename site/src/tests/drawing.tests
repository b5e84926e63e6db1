// The test that reads pixels, and its checks. Those that need to know every morsel are in
// maps.tests.
import test_tabs { BrowserTab, css, role, wait }
import ./helpers {
  check_is_fresh, choose, click_each, click_twice, clock, close_guide, figures, headline, hold_tool,
  is_on, ledger, lid_gauge, menu, open_kitchen, point_in_oven, press_in_oven, press_times,
  says_cook_helped, seconds_on_clock, serve, status, tab_to, touch_in_oven, whole_panel,
}
import ./maps
import ./pixels {
  colors_around, cutaway_color, frost_around, has_hole, has_rim, is_bare_plate, is_dried_brown,
  is_hot_gold, is_ice_blue, is_ringed, is_sliced_at, look, look_at, look_through_middle, oven_color,
  pale_places, point_on_table, table_color,
}

with test_tabs

// Software GPUs that draw at the same time slow each other tenfold, and tests run side by side. So
// all the checks that draw are in this one test.
test "each thing that the viewer watches is drawn" {
  set_time_limit(100m)
  in_new_browser("oven", check_oven)
  in_new_browser("frost", check_frost)
  in_new_browser("digging", check_digging)
  in_new_browser("keyboard", check_keyboard)
  in_new_browser("guide", check_guide)
  in_new_browser("cutaway", check_cutaway)
  in_new_browser("serving", check_serving)
  in_new_browser("dried_sausages", check_dried_sausages)
  in_new_browser("ready_stew", check_ready_stew)
  in_new_browser("peas", check_peas)
  in_new_browser("phone", check_phone)
  in_new_browser("lost_gpu", check_lost_gpu)
  in_new_browser("turning", check_turning)
  in_new_browser("markers", check_markers)
  in_new_browser("lid", check_lid)
  in_new_browser("holes_are_kept", check_holes_are_kept)
  in_new_browser("again_from_table", check_again_from_table)
  in_new_browser("overcooking", check_overcooking)
  in_new_browser("stirred_lasagne", maps.check_stirred_lasagne)
  in_new_browser("stirred_stew", maps.check_stirred_stew)
  in_new_browser("last_degree", maps.check_last_degree)
  in_new_browser("every_color", maps.check_every_color)
}

// A browser of its own keeps each check clear of the stars that the others have won.
fn in_new_browser(name: Str, check: fn(BrowserTab)) {
  tab = open_kitchen(browser: name)
  expect tab.count(css(".menu .stars")) == 0
  check(tab)
  tab.close()
}

// The oven has a teal plate, and glows only where the waves are strong.
fn check_oven(tab: BrowserTab) {
  tab.click("Full")
  wait(1s)
  look(tab)
  (plate, strong, weak) =
    (oven_color(tab, 0.0, 16.0), oven_color(tab, -18.7, -13.8), oven_color(tab, -24.0, 7.0))
  expect plate.b > plate.r + 30
  expect strong.r > 120 and weak.r < 50

  // The rings of a strong spot show over the plate too.
  expect every k in 0..30 { oven_color(tab, -1.5 + F64(k) * 0.1, 13.0).r < 70 }
  expect any k in 0..30 { oven_color(tab, -7.0 + F64(k) * 0.1, -13.2).r > 100 }
}

// The lasagne starts frosty, and thaws at the edge before the middle.
fn check_frost(tab: BrowserTab) {
  look(tab)
  expect frost_around(tab, 5.0) > 10 and frost_around(tab, 1.0) > 10

  tab.click("Full")
  wait(14s)
  look(tab)
  expect frost_around(tab, 5.0) == 0 and frost_around(tab, 1.0) > 5
  edge = oven_color(tab, 0.0, 5.5)
  expect edge.r > edge.b + 90
}

// Digging opens the door, shows the spoon, and leaves a hole down to the plate.
fn check_digging(tab: BrowserTab) {
  tab.click("Full")
  press_in_oven(tab, 0.0, 0.0)
  wait(2s)
  expect tab.is_visible("Door open")
  look(tab)
  handle = oven_color(tab, 8.7, 11.0)
  expect handle.r > handle.b + 50

  tab.pointer_up()
  point_in_oven(tab, 5.0, -20.0)
  look(tab)
  moved_handle = oven_color(tab, 13.7, -9.0)
  expect moved_handle.r > moved_handle.b + 50
  expect tab.is_visible("Heating") and is_bare_plate(oven_color(tab, 0.0, 0.0))
}

// The arrows take the spoon up and to the left, and the cutaway shows the hole that it digs there.
fn check_keyboard(tab: BrowserTab) {
  tab_to(tab, css("#oven"))
  for _ in 0..4 {
    tab.press("left")
    tab.press("up")
  }

  tab.key_down("space")
  wait(2s)
  tab.key_up("space")
  press_times(tab, "right", 17)
  wait(1s)
  look(tab)

  // The dashes of the slice run through the very middle of the hole.
  expect is_bare_plate(oven_color(tab, -4.0, -3.5)) and oven_color(tab, -4.0, 4.0).r > 100
  expect cutaway_color(tab, -4.0, 2.0).b < 60 and is_ice_blue(cutaway_color(tab, 4.0, 2.0))
}

// While the guide is open the plate stands still, and a finger that's held down digs no hole.
fn check_guide(tab: BrowserTab) {
  tab.click("Full")
  wait(1s)
  touch_in_oven(tab, 0.0, 0.0)
  tab.press_in("How it works", "enter")
  look(tab)
  before = colors_around(tab, 8.0)
  wait(3s)
  look(tab)
  expect colors_around(tab, 8.0) == before and is_ice_blue(cutaway_color(tab, 0.0, 5.0))

  close_guide(tab, :escape)
  wait(3s)
  look(tab)
  expect cutaway_color(tab, 0.0, 5.0).b < 60
}

// The cutaway and the heat map show ice in the middle of a dinner that's boiling.
// With the turntable off, the lasagne has a strong spot under its left end.
fn check_cutaway(tab: BrowserTab) {
  click_each(tab, ["Turntable", "Heat map", "Hurry", "Full"])
  wait(8s)
  point_in_oven(tab, 15.0, 0.5)
  wait(1s)
  look(tab)
  expect is_ice_blue(cutaway_color(tab, 0.0, 2.0)) and is_hot_gold(cutaway_color(tab, -8.0, 2.0))
  expect cutaway_color(tab, 0.0, 9.0).b < 60
  expect is_ice_blue(cutaway_color(tab, 2.5, 0.5)) and cutaway_color(tab, 2.5, 6.0).g < 140
  expect is_ice_blue(oven_color(tab, 0.0, 2.0)) and is_hot_gold(oven_color(tab, -8.0, 2.0))
}

// A dinner that's served too soon is cut open on the cloth, and can be put back.
fn check_serving(tab: BrowserTab) {
  click_each(tab, ["Turntable", "Hurry", "Full"])
  wait(9s)
  tab.click("Serve")
  wait(5s)
  expect headline(tab) == "Frozen in the middle"
  expect tab.is_visible(role(:img, "0 stars")) and tab.is_disabled("Full")

  // The pointer takes the slice to the center of the plate.
  point_on_table(tab, 0.0)
  wait(1s)
  look(tab)
  (cheese, cloth) = (table_color(tab, 6.0, -7.0), table_color(tab, 22.0, 9.0))
  expect is_ice_blue(table_color(tab, 0.0, -3.0)) and is_hot_gold(table_color(tab, -8.0, -3.0))
  expect is_ice_blue(table_color(tab, 0.0, 2.0))
  expect cheese.r > cheese.b + 60 and cloth.r > cloth.b + 20

  tab.click("Put it back")
  wait(1s)
  expect tab.count(css(".headline")) == 0 and tab.is_visible("Resting")
}

// After five minutes on full power the sausages are leather, in the heat map and on the table. The
// plate has turned them upright, on the right, with the mash and the peas to their left.
fn check_dried_sausages(tab: BrowserTab) {
  click_each(tab, ["Sausage and mash", "Heat map", "Hurry", "Full"])
  wait(16700ms)
  expect seconds_on_clock(tab) == 300
  tab.click("Rest")
  wait(300ms)
  look(tab)
  for x in [5.8, 12.0] {
    expect [-4.0, 0.0, 4.0].all(y => is_dried_brown(oven_color(tab, x, y)))
  }

  expect every x in -7..=-1 { not is_dried_brown(oven_color(tab, F64(x), 10.0)) }
  expect is_hot_gold(oven_color(tab, -4.0, 13.5)) and is_ice_blue(oven_color(tab, -5.5, -3.0))

  // The pointer takes the slice through the sausages.
  tab.click("Serve")
  point_on_table(tab, -1.0)
  wait(4s)
  look(tab)
  expect [5.8, 12.0].all(x => is_dried_brown(table_color(tab, x, 2.0)))
  expect is_hot_gold(table_color(tab, -4.0, 13.5 * 0.62))
}

// A stew that has hardly dried at all is in the colors for Ready.
fn check_ready_stew(tab: BrowserTab) {
  click_each(tab, ["Stew", "Heat map", "Hurry", "Defrost"])
  expect status(tab, after: 78s) == "Ready" and figures(tab)[2] == "1%"
  look(tab)
  for radius in [2.0, 6.0, 9.0] { expect colors_around(tab, radius).count(is_hot_gold) >= 18 }
}

// Peas are drawn one by one.
fn check_peas(tab: BrowserTab) {
  click_each(tab, ["Sausage and mash", "Hurry", "Full"])

  // Four whole turns thaw the peas, and bring them back to where they were.
  wait(16s)
  tab.click("Rest")
  wait(1s)
  look(tab)

  // What shows between the peas is much darker than they are.
  across = List.filled_by(30, k => oven_color(tab, 4.0 + F64(k) * 0.2, 8.5))
  expect across.count(color => color.g > 130 and color.g > color.b + 50) > 8
  expect List.filled_by(29, k => (across[k + 1].g - across[k].g).abs()).count(jump => jump > 20) > 6
}

// The page fits a phone, where a finger digs and then leaves no tool behind.
fn check_phone(tab: BrowserTab) {
  tab.resize(390, 800)
  expect not tab.overflows_horizontally(css("html"))

  box = tab.bounding_box(css("#oven"))
  tab.finger_down(css("#oven"), box.width / 2.0, box.height / 2.0)
  wait(2s)
  tab.finger_up()
  look(tab)
  expect is_bare_plate(oven_color(tab, 0.0, 0.5))
}

// The dinner waits while the GPU is away, and is drawn again when it's back.
fn check_lost_gpu(tab: BrowserTab) {
  tab.click("Full")
  wait(5s)
  tab.lose_gpu(missing_for: 5s)
  wait(4s)
  expect clock(tab) == "0:30"

  wait(4s)
  look(tab)
  plate = oven_color(tab, 0.0, 16.0)
  expect clock(tab).starts_with("0:4") and plate.b > plate.r + 30
}

// The food turns clockwise with the plate.
fn check_turning(tab: BrowserTab) {
  tab.click("Sausage and mash")
  wait(200ms)
  tab.click("Full")
  wait(3s)
  tab.click("Rest")
  wait(1s)
  look(tab)

  // A quarter turn takes the mash from the bottom left to the top left, and the bare part of the
  // plate from the top left to the top right.
  expect oven_color(tab, -9.0, -7.0).r > 100 and oven_color(tab, 3.0, -13.0).r < 70
  expect oven_color(tab, 7.0, -11.0).r < 70 and oven_color(tab, -7.0, 11.0).g > 110
}

// The heat map rings the coldest bite, and dashes show where the cutaway is taken.
fn check_markers(tab: BrowserTab) {
  tab.click("Heat map")
  wait(2s)
  look(tab)

  // All the morsels are as cold as each other, so the ring is on the tall stack at the center.
  expect is_ringed(tab, 0.0, 0.0) and is_sliced_at(tab, 0.0)

  choose(tab, "Stew")
  wait(2s)
  look(tab)
  expect is_ringed(tab, 0.0, 0.0) and is_sliced_at(tab, 0.0)
  expect is_ice_blue(cutaway_color(tab, 0.0, 8.4)) and cutaway_color(tab, 0.0, 9.3).b < 60

  // The mash is nine high within 2.15 of (-6, 4.5), and no stack there is nearer the center.
  choose(tab, "Sausage and mash")
  wait(2s)
  look(tab)
  expect is_ringed(tab, -5.5, 2.6) and is_sliced_at(tab, 2.6) and not is_ringed(tab, 0.0, 0.0)
  expect is_ice_blue(cutaway_color(tab, -6.0, 8.0))
}

// The lid starts clear, mists up and vents. The heat map has no mist, and a tool lifts the lid.
fn check_lid(tab: BrowserTab) {
  click_each(tab, ["Lid", "Hurry", "Full"])
  look_at(tab, 120)
  expect has_rim(tab) and pale_places(tab) <= 4

  look_at(tab, 360)
  expect lid_gauge(tab) == ["Under the lid: 31 of 40 kJ"]
  expect ledger(tab) == ["280 kJ", "240 in food", "40 to air", "0 to steam"]
  expect pale_places(tab) == 20 and colors_around(tab, 4.5).all(it => it.r > it.b + 40)
  expect oven_color(tab, -0.8, 9.8).r < 140

  // A quarter turn has taken the vent from the bottom to the left, and its steam drifts upward.
  look_at(tab, 450)
  expect oven_color(tab, -13.3, -2.7).r > 170 and oven_color(tab, 11.7, -2.7).r < 150

  tab.click("Heat map")
  wait(1s)
  look(tab)
  expect colors_around(tab, 14.5).count(it => it.r < 35) >= 10

  click_each(tab, ["Heat map", "Rest"])
  press_in_oven(tab, 0.0, 0.0)
  wait(400ms)
  look(tab)

  // The puff pales the plate, and then is gone.
  expect not has_rim(tab) and pale_places(tab) >= 8
  wait(2s)
  look(tab)
  expect not has_rim(tab) and pale_places(tab) <= 4

  tab.pointer_up()
  look(tab)
  expect has_rim(tab) and lid_gauge(tab) == ["Under the lid: 0 of 40 kJ"]
}

// Each Same again keeps one more hole, where it was dug. A dish's button forgets them.
fn check_holes_are_kept(tab: BrowserTab) {
  choose(tab, "Stew")
  for x in [0.0, 6.0] {
    hold_tool(tab, x, 0.0)
    again_after_half_a_minute(tab)
  }

  expect has_hole(tab, 0.0) and has_hole(tab, 6.0) and not has_hole(tab, -6.0)

  choose(tab, "Stew")
  again_after_half_a_minute(tab)
  expect not has_hole(tab, 0.0) and not has_hole(tab, 6.0)
}

fn again_after_half_a_minute(tab: BrowserTab) {
  tab.click("Full")
  wait(5s)
  tab.press("g")
  look_through_middle(tab)
}

// G does nothing before the clock starts or in the guide, and a double click starts over only once.
fn check_again_from_table(tab: BrowserTab) {
  choose(tab, "Stew")
  hold_tool(tab, 0.0, 0.0)
  tab.press("g")
  look_through_middle(tab)
  check_is_fresh(tab)
  expect has_hole(tab, 0.0)

  tab.click("Full")
  wait(10s)
  tab.click("How it works")
  panel = whole_panel(tab)
  tab.press("g")
  close_guide(tab, :button)
  expect whole_panel(tab) == panel and seconds_on_clock(tab) == 60

  for button in ["Serve", "Auto cook"] {
    tab.click(button)
    wait(100ms)
  }

  tab.point_at("Same again", 20.0, 10.0)
  click_twice(tab)
  look_through_middle(tab)
  check_is_fresh(tab)
  expect has_hole(tab, 0.0) and not is_on(tab, "Auto cook") and not says_cook_helped(tab)
}

// A dinner that's left on full power gets ready, steams, and earns one star, which is kept.
fn check_overcooking(tab: BrowserTab) {
  click_each(tab, ["Hurry", "Full"])
  wait(30s)
  expect tab.is_visible("Heating")
  expect status(tab, after: 8s) == "Ready"

  // The top of it has burnt. Steam drifts up the picture, and pales the plate there.
  look(tab)
  expect colors_around(tab, 4.5).count(color => color.g < 130 and color.r > color.b) > 10
  (above, below) = (oven_color(tab, -2.0, -12.5), oven_color(tab, -2.0, 13.5))
  expect above.r > below.r + 15

  serve(tab)
  expect headline(tab) == "Hot, but leathery"
  tab.click("Next dish")
  wait(200ms)
  expect is_on(tab, "Curry and rice")
  tab.reload()
  expect menu(tab)[..2] == ["Lasagne ★☆☆", "Curry and rice"]
}
