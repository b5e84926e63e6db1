// These run the shaders on the CPU, over a patch of the plate.
const patch: List<Vec2> = List.filled_by(1600, k => vec2(F32(k % 40), F32(k / 40)) * 0.2)

test "only food that's near boiling bubbles" {
  expect patch.all(at => bubbles_at(at, 85, 1).length() == 0)
  expect patch.count(at => bubbles_at(at, 100, 1).length() > 0.1) > 50
}

test "only ice sparkles" {
  expect patch.all(at => sparkle(at, 0, 1).b == 0)
  expect patch.any(at => sparkle(at, 1, 1).b > 0.2)
}
