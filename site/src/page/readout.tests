import shading { vec2 }
import ../rules/kitchen { Hand }

expect [0, 59, 605].map(clock) == ["0:00", "0:59", "10:05"]
expect degrees(-1) == "−1°" and degrees(0) == "0°" and degrees(699) == "69°"

test "every temperature is shown rounded down, so 70° always means hot enough" {
  for temperature in -180..=1000 {
    digits = degrees(temperature).replace("°", "").replace("−", "-")
    shown = digits.to_int() else panic("it's a whole number")
    expect shown * 10 <= temperature < shown * 10 + 10
  }
}

fn label_after(edit kitchen: Kitchen, steps: Int, hand: Hand? = none) -> Text {
  for _ in 0..steps { kitchen.step(hand) }
  Readout.of(kitchen).status.label
}

test "the display says what the oven is doing" {
  var kitchen = Kitchen(:curry)
  expect label_after(edit kitchen, 10) == "Choose a power"

  // Defrost is on for the first six seconds of every twenty.
  kitchen.obey(:set_power(:defrost))
  expect label_after(edit kitchen, 59) == "Heating"
  expect label_after(edit kitchen, 1) == "Between pulses"
  expect label_after(edit kitchen, 140) == "Heating"
  expect label_after(edit kitchen, 1, hand: Hand { at: vec2(0, 0), is_pressed: true })
    == "Door open"

  kitchen.obey(:set_power(:rest))
  expect label_after(edit kitchen, 1) == "Resting"
  kitchen.obey(:serve)
  expect label_after(edit kitchen, 1) == "Served"
}

test "the lid's gauge is to the nearest kilojoule, and its steam is in the food" {
  var kitchen = Kitchen(:lasagne)
  kitchen.obey(:flip_lid)
  kitchen.obey(:set_power(:full))
  for _ in 0..3600 { kitchen.step(none) }
  expect Readout.of(kitchen).books
    == Books { absorbed: 280, in_food: 240, air: 40, steam: 0, under_lid: 31 }

  // The two losses now come to just over 71 kJ, and it's that total that's rounded.
  kitchen.obey(:flip_lid)
  expect Readout.of(kitchen).books
    == Books { absorbed: 280, in_food: 209, air: 41, steam: 30, under_lid: 0 }
}

test "a rest is advised only for a ready dinner that's over 10% dried, with steam on the gauge" {
  fresh = Readout.of(Kitchen(:stew))
  for (status, dried_percent, under_lid, is_advised) in [
    (Status.ready, 11, 1, true),
    (Status.ready, 10, 40, false),
    (Status.ready, 60, 0, false),
    (Status.resting, 60, 40, false),
  ] {
    books = Books { ..fresh.books, under_lid }
    expect Readout { ..fresh, status, dried_percent, books }.needs_rest() == is_advised
  }
}
