test "each spot has six neighbors, one morsel's width away" {
  for spot in spots {
    for offset in side_offsets {
      expect 0.999 < (place_of(spot + offset) - place_of(spot)).length() < 1.001
    }
  }
}

test "the spots fill a circle, and each is found at its own place" {
  for spot in 0..spot_count {
    expect holds_food(spot) == (place_of(spot).length() <= radius)
    expect spot_at(place_of(spot) + vec2(0.2, -0.2)) == (if holds_food(spot) { spot } else { none })
  }
}

test "a place far off the plate is in no spot" {
  expect [vec2(41, 0), vec2(-1e9, 3), vec2(0, 1e30)].all(place => spot_at(place) is none)
}
