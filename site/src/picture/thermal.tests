import ../rules/food { Food }

test "the heat map is blue for ice, gold for ready food, and neither in between" {
  for food in Food.all {
    var morsel = Morsel.frozen(food)
    while morsel.temperature() < 1000 {
      warmth = warmth_of(morsel)
      expect (warmth < 0) == morsel.has_ice() and (warmth >= 70) == (morsel.temperature() >= 700)

      // The colors blend over the last tenth of the melting, and half a degree on each side of 70.
      color = color_of(warmth)
      if morsel.thaw() < 90 { expect color.b > 0.8 and color.b > color.r }
      if not morsel.has_ice() and morsel.temperature() < 695 { expect color.g < 0.1 }
      if morsel.temperature() > 705 { expect color.r > 0.9 and color.g > 0.25 and color.b < 0.4 }

      _ = morsel.warm(50)
      expect warmth_of(morsel) >= warmth
    }
  }
}
