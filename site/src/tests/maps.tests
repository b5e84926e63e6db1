// Checks that read the heat map, the served plate and both cuts back from the drawn picture. Each
// dinner is cooked on the page and in a kitchen of the test's own, which knows every morsel.
import random
import shading { Vec2, vec2 }
import test_tabs { BrowserTab, TestColor, css, role, wait }
import ../page/readout { clock, degrees }
import ../rules/dishes { Dish }
import ../rules/heaps
import ../rules/kitchen { Hand, Kitchen }
import ../rules/morsel { Morsel }
import ../rules/orders { Order }
import ../rules/plate
import ../rules/survey
import ../rules/tools { Tool }
import ../rules/verdict
import ./helpers { click_each, figures, headline, press_times }
import ./pixels { cutaway_color, oven_color, point_on_table, table_color }

// The colors in the legend. `neither` is any that isn't there.
type Swatch = ice | warming | ready | dried | neither

// The maps shade their colors a little, so this goes mostly by the hue.
fn swatch_of(color: TestColor) -> Swatch {
  TestColor { r, g, b, .. } = color
  if b > 170 and b > r + 10 and g * 2 > b { return :ice }
  if max(r, b) > 90 and b >= g and g * 5 < max(r, b) * 2 { return :warming }
  if r > 170 and r > g > b and g * 2 > r { return :ready }
  if 90 < r < 145 and r > g > b and g * 2 > r { :dried } else { :neither }
}

type Twins { tab: BrowserTab, kitchen: Kitchen, is_hurrying: Bool = false }

fn Twins.new(tab: BrowserTab, dish: Dish) -> Twins {
  click_each(tab, [dish.title, "Heat map"])
  Twins { tab, kitchen: Kitchen(dish) }
}

fn Twins.order(edit self, key: Str, order: Order) {
  @tab.press(key)
  @kitchen.obey(order)
}

// The page has ten frames a second, and each is six steps unless it's hurrying.
fn Twins.run(edit self, frames: Int, hand: Hand? = none) {
  wait(100ms * frames)
  for _ in 0..frames {
    steps = if @is_hurrying and not @kitchen.oven.is_door_open { 18 } else { 6 }
    for _ in 0..steps { @kitchen.step(hand) }
  }
}

fn Twins.heat_until(edit self, minutes: Int, seconds: Int) {
  @order("4", :set_power(:full))
  for is_hurrying in [true, false] {
    @tab.press("h")
    @is_hurrying = is_hurrying
    @run(((minutes * 60 + seconds) * 10 - @kitchen.oven.steps) / (if is_hurrying { 18 } else { 6 }))
  }
}

// The keyboard finds an exact place, and leaves no tool over the plate once it has gone.
fn Twins.hold(edit self, frames: Int, across: Int = 0, down: Int = 0) {
  @tab.focus(css("#oven"))
  press_times(@tab, if across < 0 { "left" } else { "right" }, across.abs())
  press_times(@tab, if down < 0 { "up" } else { "down" }, down.abs())
  @tab.key_down("space")
  @run(frames, hand: Hand { at: vec2(F32(across), F32(down)), is_pressed: true })
  @tab.key_up("space")
  @tab.focus("Hurry")
}

// The display shows that the two dinners are still the same.
fn Twins.look(edit self) {
  @tab.set_gpu_drawing(true)
  @run(1)
  @tab.set_gpu_drawing(false)
  expect @tab.texts(role(:timer)) == [clock(@kitchen.oven.seconds())]
  expect figures(@tab)[0] == degrees(@kitchen.oven.meal.lowest_temperature())
}

// The cut takes a few seconds to reach the coldest bite.
fn Twins.serve(edit self) {
  @order("s", :serve)
  @run(30)
  @look()
}

fn Twins.put_back(edit self) {
  @tab.click("Put it back")
  @kitchen.obey(:put_back)
}

// A morsel, with the place in the oven and the height of its middle.
data Placed { morsel: Morsel, x: F64, y: F64, height: F64 }

fn Twins.morsels(self) -> List<Placed> {
  var all = List<Placed>()
  for id, position in heaps.positions(@kitchen.oven.pile) {
    at = position.place.rotate(@kitchen.oven.turn())
    all.push(Placed {
      morsel: @kitchen.oven.meal.morsels[id],
      x: F64(at.x),
      y: F64(at.y),
      height: F64(position.layer) + 0.5,
    })
  }

  all
}

fn Twins.coldest(self) -> Placed {
  @morsels()[survey.coldest_bite(@kitchen.oven.meal, @kitchen.oven.pile).id]
}

// The tipped plate is drawn 0.62 as deep as it's wide, and each layer on it 0.9 high.
fn Twins.color_on_table(self, x: F64, y: F64, height: F64) -> TestColor {
  table_color(@tab, x, y * 0.62 - height * 0.9)
}

// The colors of the coldest bite, in the middle of the table's ring and in the cutaway.
fn Twins.swatches_of_coldest(self) -> List<Swatch> {
  bite = @coldest()
  [@color_on_table(bite.x, bite.y, bite.height), cutaway_color(@tab, bite.x, bite.height)].map(
    swatch_of
  )
}

fn cold_swatch_of(morsel: Morsel) -> Swatch? {
  if morsel.has_ice() { return :ice }
  if morsel.temperature() < 700 { :warming } else { none }
}

// A stack's place in the oven, and the color that README.md promises for it.
data Promise { x: F64, y: F64, color: Swatch }

fn Twins.promises(self) -> List<Promise> {
  var promises = List<Promise>()
  for spot in plate.spots {
    stack = @kitchen.oven.pile.stacks[spot].map(id => @kitchen.oven.meal.morsels[id])
    if stack.is_empty() { continue }
    is_dried = stack.count(verdict.is_dried) * 2 >= stack.size
    color = stack.filter_map(cold_swatch_of).min_by(it => Int(it))
      else (if is_dried { Swatch.dried } else { Swatch.ready })
    at = plate.place_of(spot).rotate(@kitchen.oven.turn())
    promises.push(Promise { x: F64(at.x), y: F64(at.y), color })
  }

  promises
}

// The ring is drawn over whatever is about a morsel's width from its middle.
fn is_under_ring(across: F64, down: F64) -> Bool {
  0.6 < (across * across + down * down).sqrt() < 1.45
}

// Dinner has to be resting in the oven. A stack whose color is just changing is left to catch up.
fn Twins.check_heat_map(edit self) {
  before = @promises()
  @run(4)
  @look()
  ring = @coldest()
  settled = @promises().filter(it => before.has(it))
  expect settled.size * 2 > before.size
  expect settled.filter(
    it => not is_under_ring(it.x - ring.x, it.y - ring.y)
      and swatch_of(oven_color(@tab, it.x, it.y)) != it.color
  ) == []
}

// Checks each stack that's in front of the cut at `y`, and each morsel that it goes through.
fn Twins.check_table(self, y: F64) {
  ring = @coldest()
  is_ringed = (ring.y - y).abs() < 1.0
  ring_y = ring.y * 0.62 - ring.height * 0.9
  expect @promises().filter(
    it => it.y > y + 0.3
      and not (is_ringed and is_under_ring(it.x - ring.x, it.y * 0.62 - ring_y))
      and swatch_of(@color_on_table(it.x, it.y, 0.0)) != it.color
  ) == []

  // A ready morsel that's only grazed may give way to a cold one.
  cut = @morsels()
    .filter(it => (it.y - y).abs() < (if it.morsel.temperature() < 700 { 0.45 } else { 0.2 }))
  expect cut.filter(it => not it.is_shown_by(cutaway_color(@tab, it.x, it.height))) == []
  expect cut.filter(
    it => not (is_ringed and is_under_ring(it.x - ring.x, y * 0.62 - it.height * 0.9 - ring_y))
      and not it.is_shown_by(@color_on_table(it.x, y, it.height))
  ) == []
}

// In a cut, food that's ready may be charred to any brown.
fn Placed.is_shown_by(self, color: TestColor) -> Bool {
  if cold_swatch_of(@morsel) is some(cold) { return swatch_of(color) == cold }
  swatch_of(color) is not :ice | :warming and color.r > color.b
}

// Dinner has to be on the table. This checks the cut through the coldest bite, and then one that
// the pointer makes at the back of the plate, which leaves most of the stacks in front of it.
fn Twins.check_cuts(edit self) {
  @check_table(@coldest().y)
  y = -5.6
  point_on_table(@tab, y * 0.62)
  @run(10)
  @look()
  @check_table(y)
}

fn stirred(tab: BrowserTab, dish: Dish, minutes: Int) -> Twins {
  var twins = Twins(tab, dish)
  twins.order("e", :pick(:stir))
  twins.heat_until(minutes, 0)
  twins.hold(20)
  twins
}

// A lasagne that's stirred and served shows its cold bite, and so does the heat map.
pub fn check_stirred_lasagne(tab: BrowserTab) {
  var twins = stirred(tab, :lasagne, 8)
  twins.serve()
  expect headline(tab) == "Not hot enough"
  expect 400 <= twins.coldest().morsel.temperature() <= 550
  expect twins.swatches_of_coldest() == [:warming, :warming]
  twins.check_table(twins.coldest().y)

  twins.put_back()
  twins.order("4", :set_power(:full))
  twins.run(4)
  twins.look()
  bite = twins.coldest()
  expect bite.morsel.temperature() < 700 and swatch_of(oven_color(tab, bite.x, bite.y)) == :warming
}

// A stew that's stirred and served shows the last of its ice.
pub fn check_stirred_stew(tab: BrowserTab) {
  var twins = stirred(tab, :stew, 7)
  twins.serve()
  expect headline(tab) == "Frozen in the middle"
  expect twins.morsels().count(it => it.morsel.has_ice()) < 10
  expect twins.swatches_of_coldest() == [:ice, :ice]
  twins.check_table(twins.coldest().y)
}

// A lasagne shows its last cold bite at 69°, and nothing cold as soon as it's ready.
pub fn check_last_degree(tab: BrowserTab) {
  var twins = Twins(tab, :lasagne)
  twins.hold(50)
  twins.heat_until(7, 45)
  while twins.kitchen.oven.meal.lowest_temperature() < 690 { twins.run(1) }
  twins.serve()
  expect figures(tab)[0] == "69°"
  expect twins.morsels().count(it => it.morsel.temperature() < 700) <= 2
  expect twins.swatches_of_coldest() == [:warming, :warming]

  twins.put_back()
  twins.order("4", :set_power(:full))
  while not twins.kitchen.oven.meal.is_ready() { twins.run(1) }
  twins.serve()
  expect twins.swatches_of_coldest() == [:ready, :ready]
  twins.check_cuts()
}

// Every stack, and every morsel that's cut, has its own color. The tools leave spikes, holes and
// lone morsels, and mix ice with food that has dried out.
pub fn check_every_color(tab: BrowserTab) {
  var twins = Twins(tab, :sausages), rng = random.new(1)
  twins.heat_until(5, 0)
  twins.order("1", :set_power(:rest))
  for (key, tool) in [("q", Tool.spread), ("r", :heap), ("w", :dig), ("e", :stir)] {
    twins.order(key, :pick(tool))
    for _ in 0..2 {
      twins.hold(4, across: rng.below(17) - 8, down: rng.below(17) - 8)
    }
  }

  twins.check_heat_map()
  twins.serve()
  expect Set.of(twins.promises().map(it => it.color)).size == 4
  twins.check_cuts()
}
