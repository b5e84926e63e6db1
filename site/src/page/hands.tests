import shading { vec2 }

test "the tool stays with the first finger on the plate, and passes to the next when that lifts" {
  var hands = Hands()
  for id, x in [F32(25), 3, -6] { hands.press(:pointer(id), vec2(x, 0)) }
  hands.move(:pointer(1), vec2(4, 0))
  hands.move(:pointer(2), vec2(-7, 0))
  for (x, id) in [(F32(4), 1), (-7, 2), (25, 0)] {
    expect hands.on_tool() == Hand { at: vec2(x, 0), is_pressed: true }
    hands.release(:pointer(id), hover: none)
  }

  expect hands.on_tool() is none
}

test "a mouse whose release was never heard lets go after its next press" {
  var hands = Hands()
  for _ in 0..2 { hands.press(:pointer(1), vec2(0, 0)) }
  hands.release(:pointer(1), hover: vec2(2, 0))
  expect hands.on_tool() == Hand { at: vec2(2, 0), is_pressed: false }
}
