import ../rules/cooking { hold, on_full, run, run_until }
import ../rules/heaps
import ./heat { Heat }

// A dinner that's been dug into and turned, and has both ice and boiling food in it.
fn half_cooked() -> Kitchen {
  var kitchen = on_full(:curry)
  hold(edit kitchen, 5, 0, steps: 60)
  run(edit kitchen, 2000)
  kitchen
}

// The scene begins with another dish, and has five seconds to catch up.
fn scene_of(kitchen: Kitchen) -> Scene {
  var scene = Scene(Kitchen(:stew))
  scene.follow(Kitchen(kitchen.dish), false, 0.1)
  for _ in 0..50 { scene.follow(kitchen, false, 0.1) }
  scene
}

test "each morsel is drawn where it is, with its own heat and its stack's coldest" {
  kitchen = half_cooked()
  (scene, morsels) = (scene_of(kitchen), kitchen.oven.meal.morsels)
  expect morsels.any(it => it.has_ice()) and morsels.any(it => it.steamed > 0)
  expect scene.crumbs.map(it => it.food) == morsels.map(it => it.food)

  for spot in plate.spots {
    stack = kitchen.oven.pile.stacks[spot]
    least = stack.map(id => Heat.of(morsels[id]).warmth).min() else continue
    for layer, id in stack {
      (crumb, morsel) = (scene.crumbs[id], morsels[id])
      errors = [
        (crumb.at - plate.place_of(spot)).length(),
        crumb.level - F32(layer) - 0.5,
        crumb.celsius - F32(morsel.temperature()) / 10,
        crumb.ice * 100 - F32(100 - morsel.thaw()),
        crumb.heat.warmth - Heat.of(morsel).warmth,
        crumb.stack_heat.warmth - least,
      ]

      expect errors.all(it => it.abs() < 0.01)
      expect (crumb.on_top > 0.5) == (stack.last() == id)
        and (crumb.heat.dryness > 0) == (morsel.steamed > 0)
    }
  }
}

test "a crumb is marked as dried just when its stack is hot all through and half dried out" {
  var kitchen = on_full(:sausages)
  run(edit kitchen, 3000)
  scene = scene_of(kitchen)
  for stack in kitchen.oven.pile.stacks {
    morsels = stack.map(id => kitchen.oven.meal.morsels[id])
    dried = morsels.count(it => it.steamed * 10 >= it.food.drying_heat())
    is_dried = morsels.all(it => it.temperature() >= 700) and dried >= morsels.size - dried
    expect stack.all(id => (scene.crumbs[id].stack_heat.dryness > 0.5) == is_dried)
  }

  expect scene.crumbs.all(it => it.food != :sausage or it.stack_heat.dryness > 0.99)
  peas = scene.crumbs.filter(it => it.food == :peas)
  expect peas.count(it => it.stack_heat.dryness > 0.01) * 20 < peas.size

  // The same dish, fresh from the freezer, uses the same crumbs.
  var fresh = copy scene
  for _ in 0..10 { fresh.follow(Kitchen(:sausages), false, 0.1) }
  expect fresh.crumbs.all(it => it.stack_heat.dryness < 0.01)
}

test "the slice goes through the coldest bite on the turned plate, unless a hand is over the plate" {
  var kitchen = half_cooked()
  oven = copy kitchen.oven
  least = oven.meal.morsels.map(it => Heat.of(it).warmth).min() else panic("a meal is never empty")
  marked = scene_of(kitchen).coldest_place()
  id = heaps.morsel_at(
    heaps.positions(oven.pile),
    marked.xy().rotate(oven.turn() * vec2(1, -1)),
    marked.z.to_int_clamped(),
  ) else panic("the marker is on no morsel")

  expect Heat.of(oven.meal.morsels[id]).warmth == least

  kitchen.obey(:serve)
  for (at, slice_y) in [(vec2(0, 17), marked.y), (vec2(3, 9), F32(9))] {
    kitchen.step(Hand { at, is_pressed: false })
    expect (scene_of(kitchen).slice_y - slice_y).abs() < 0.01
  }
}

// The mash is well off the center, so the plate carries it quickly.
test "the slice keeps up with the coldest bite while the plate turns, even in a hurry" {
  var kitchen = Kitchen(:sausages)
  var scene = scene_of(kitchen)
  kitchen.obey(:set_power(:defrost))
  var frames_on_bite = 0, checked = 0
  for _ in 0..400 {
    bite = scene.coldest
    run(edit kitchen, 3)
    scene.follow(kitchen, false, 1.0 / 60)
    frames_on_bite = if scene.coldest == bite { frames_on_bite + 1 } else { 0 }
    if frames_on_bite < 40 { continue }
    expect (scene.slice_y - scene.coldest_place().y).abs() < 0.25
    checked += 1
  }

  expect checked > 40
}

test "a fresh dish is cut where it's thickest, even if the last dinner was the same dish" {
  for dish in Dish.all {
    var kitchen = on_full(dish)
    run(edit kitchen, 600)
    var scene = scene_of(kitchen)
    kitchen.obey(:choose(dish))
    for _ in 0..15 { scene.follow(kitchen, false, 0.1) }

    (marked, pile) = (scene.coldest_place().xy(), kitchen.oven.pile)
    spot = plate.spot_at(marked) else panic("it's off the plate")
    expect pile.stacks.all(it => it.size <= pile.height(spot))
    expect (scene.slice_y - marked.y).abs() < 0.01
    if dish == :stew { expect marked.length() < 0.01 and pile.height(spot) == 9 }
    if dish == :sausages {
      expect scene.crumbs[scene.coldest].food == :mash and pile.height(spot) == 9
    }
  }
}

fn lasagne_under_lid_at(seconds: Int) -> Kitchen {
  var kitchen = on_full(:lasagne, has_lid: true)
  run_until(edit kitchen, 0, seconds)
  kitchen
}

// The same dinner, after each way of lifting its lid.
fn lifted(kitchen: Kitchen) -> List<Kitchen> {
  var switched = copy kitchen, opened = copy kitchen, served = copy kitchen
  switched.obey(:flip_lid)
  hold(edit opened, 0, 0, steps: 1)
  served.obey(:serve)
  [switched, opened, served]
}

test "the lid is as misty as it's full, and is gone in the very frame that it's lifted" {
  expect scene_of(lasagne_under_lid_at(120)).mist == F32(0)
  kitchen = lasagne_under_lid_at(360)
  covered = scene_of(kitchen)
  expect 0.72 < (covered.mist else 0) < 0.82
  for uncovered in lifted(kitchen) {
    var scene = copy covered
    scene.follow(uncovered, false, 0.01)
    expect scene.mist is none
  }
}

fn wisps_of(scene: Scene) -> List<Wisp> { scene.wisps(scene.crumbs, scene.stage(0.1)) }

test "steam rises from a covered dinner only by the vent, and only while some is escaping" {
  expect wisps_of(scene_of(lasagne_under_lid_at(360))).is_empty()

  var kitchen = lasagne_under_lid_at(450)
  var scene = scene_of(kitchen)
  vent = vec2(0, 12.5).rotate(kitchen.oven.turn())
  expect wisps_of(scene).size > 10
  expect wisps_of(scene).all(it => (it.at - vent).length() <= it.age * 10.2 + 0.01)

  kitchen.obey(:set_power(:rest))
  run(edit kitchen, 5)
  for _ in 0..5 { scene.follow(kitchen, false, 0.1) }
  expect wisps_of(scene).is_empty()
}

test "a lid with steam in it puffs once however it's lifted, even if it's put straight back" {
  kitchen = lasagne_under_lid_at(360)
  covered = scene_of(kitchen)
  var flicked = copy kitchen
  for _ in 0..2 { flicked.obey(:flip_lid) }
  for after in lifted(kitchen) + [flicked] {
    var scene = copy covered
    scene.follow(after, false, 0.1)
    expect 0.72 < (scene.puff?.size else 0) < 0.82

    var next_dinner = copy scene
    next_dinner.follow(Kitchen(:lasagne), false, 0.1)
    expect next_dinner.puff is none

    // What's left is the steam from hot food that's in the open.
    puffing = wisps_of(scene).size
    for _ in 0..20 { scene.follow(after, false, 0.1) }
    expect scene.puff is none and wisps_of(scene).size < puffing
    expect wisps_of(scene).is_empty() == after.oven.meal.is_covered
  }
}

test "there's no puff from an empty lid, or from a dinner that's thrown away" {
  empty = lasagne_under_lid_at(120)
  steaming = lasagne_under_lid_at(360)
  var repeated = copy steaming
  repeated.obey(:same_again)
  for (before, after) in lifted(empty).map(it => (empty, it))
      + [(steaming, Kitchen(:stew)), (steaming, repeated)] {
    var scene = scene_of(before)
    scene.follow(after, false, 0.1)
    expect scene.puff is none
  }
}
