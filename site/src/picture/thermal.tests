import ../rules/food { Food }
import ../rules/morsel { Morsel }

test "the heat map is blue for ice, gold for ready food, and neither in between" {
  for food in Food.all {
    var morsel = Morsel.frozen(food)
    while morsel.temperature() < 1000 {
      warmth = Heat.of(morsel).warmth
      expect (warmth < 0) == morsel.has_ice() and (warmth >= 70) == (morsel.temperature() >= 700)

      color = color_of(Heat.of(morsel))
      if morsel.has_ice() { expect color.b > 0.8 and color.b > color.r }
      if not morsel.has_ice() and morsel.temperature() < 700 { expect color.g < 0.1 }
      if morsel.temperature() >= 700 { expect color.r > 0.9 and color.g > 0.25 and color.b < 0.4 }

      _ = morsel.warm(50)
      expect Heat.of(morsel).warmth >= warmth
    }
  }
}
