import ../rules/cooking { hold, is_about, is_dried_by, on_full, run, run_until, run_until_ready }

expect [0, 59, 605].map(clock) == ["0:00", "0:59", "10:05"]
expect degrees(-1) == "−1°" and degrees(0) == "0°" and degrees(699) == "69°"

test "every temperature is shown rounded down, so 70° always means hot enough" {
  for temperature in -180..=1000 {
    digits = degrees(temperature).replace("°", "").replace("−", "-")
    shown = digits.to_int() else panic("it's a whole number")
    expect shown * 10 <= temperature < shown * 10 + 10
  }
}

fn label_after(edit kitchen: Kitchen, steps: Int) -> Text {
  run(edit kitchen, steps)
  Readout.of(kitchen).status.label
}

test "the display says what the oven is doing" {
  var kitchen = Kitchen(:curry)
  expect label_after(edit kitchen, 10) == "Choose a power"

  // Defrost is on for the first six seconds of every twenty.
  kitchen.obey(:set_power(:defrost))
  expect label_after(edit kitchen, 59) == "Heating"
  expect label_after(edit kitchen, 1) == "Between pulses"
  expect label_after(edit kitchen, 140) == "Heating"
  hold(edit kitchen, 0, 0, steps: 1)
  expect label_after(edit kitchen, 0) == "Door open"

  kitchen.obey(:set_power(:rest))
  expect label_after(edit kitchen, 1) == "Resting"
  kitchen.obey(:serve)
  expect label_after(edit kitchen, 1) == "Served"
}

test "the lid's gauge is to the nearest kilojoule, and its steam is in the food" {
  var kitchen = on_full(:lasagne, has_lid: true)
  run(edit kitchen, 3600)
  expect Readout.of(kitchen).books
    == Books { absorbed: 280, in_food: 240, air: 40, steam: 0, under_lid: 31 }

  // The two losses now come to just over 71 kJ, and it's that total that's rounded.
  kitchen.obey(:flip_lid)
  expect Readout.of(kitchen).books
    == Books { absorbed: 280, in_food: 209, air: 41, steam: 30, under_lid: 0 }
}

test "a rest is advised only for a ready dinner that's over 10% dried, with steam on the gauge" {
  fresh = Readout.of(Kitchen(:stew))
  for (status, dried_percent, under_lid, is_advised) in [
    (Status.ready, 11, 1, true),
    (Status.ready, 10, 40, false),
    (Status.ready, 60, 0, false),
    (Status.resting, 60, 40, false),
  ] {
    books = Books { ..fresh.books, under_lid }
    expect Readout { ..fresh, status, dried_percent, books }.needs_rest() == is_advised
  }
}

// The share that would still be dried out with all the held water back.
fn percent_past_saving(kitchen: Kitchen) -> Int {
  morsels = kitchen.oven.meal.morsels
  morsels.count(it => it.steamed - it.held >= it.food.water * 452) * 100 / morsels.size
}

test "a rest isn't advised for a lasagne that has lost too much steam" {
  set_time_limit(2m)
  var kitchen = on_full(:lasagne, has_lid: true)
  run_until_ready(edit kitchen)
  expect is_about(kitchen, 10, 1) and is_dried_by(kitchen, 57)
  expect (percent_past_saving(kitchen) - 28).abs() <= 2 and not Readout.of(kitchen).needs_rest()
}

test "a rest is advised for a curry that it can save, and wins a second star" {
  set_time_limit(2m)
  var kitchen = on_full(:curry, has_lid: true)
  run_until_ready(edit kitchen)
  expect is_about(kitchen, 10, 6) and is_dried_by(kitchen, 42)
  expect (percent_past_saving(kitchen) - 6).abs() <= 2 and Readout.of(kitchen).needs_rest()

  kitchen.obey(:set_power(:rest))
  run_until(edit kitchen, 13, 40)
  expect kitchen.obey_player(:serve) == 2
}

test "on full power, a rest is advised from when dinner is ready until too much steam has escaped" {
  set_time_limit(2m)
  var kitchen = on_full(:lasagne, has_lid: true, has_hole: true)
  for (is_advised, minutes, seconds) in [(false, 7, 22), (true, 9, 23), (false, 11, 0)] {
    while Readout.of(kitchen).needs_rest() == is_advised and kitchen.oven.seconds() < 660 {
      run(edit kitchen, 5)
    }

    expect is_about(kitchen, minutes, seconds) and Readout.of(kitchen).status == :ready
  }
}
