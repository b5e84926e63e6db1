// These run the shader on the CPU, at places all over the part of the plate that holds food.
import ../rules/plate

const places: List<Vec2> = plate.spots.map(plate.place_of)

fn stage_at(turn: Vec2) -> Stage { Stage { time: 0, turn, blur: 0.08, lamp: 1, waves: 0 } }

// How much of what's under the lid is hidden, on average.
fn cover(mist: F32) -> F32 {
  var total: F32 = 0
  for at in places { total += color_at(at, mist, stage_at(vec2(1, 0))).a }
  total / F32(places.size)
}

fn drops(mist: F32) -> Int {
  places.count(at => drop_at(at, mist, stage_at(vec2(1, 0))).1 > 0.05)
}

test "the lid is clear when it's empty, mists and beads as it fills, and never hides the food" {
  expect cover(0) < 0.03 and cover(0) + 0.03 < cover(0.5) < cover(1) - 0.03 and cover(1) < 0.2
  expect drops(0) == 0 and 0 < drops(0.5) < drops(1)
}

test "the rim goes round the whole plate, and the vent and the tabs turn with it" {
  for turn in [vec2(1, 0), vec2(0, 1), vec2(-0.6, 0.8)] {
    stage = stage_at(turn)
    expect every k in 0..20 {
      color_at(shading.direction(F32(k)) * 21.1, 0, stage).a > 0.15
    }

    expect color_at(vent.rotate(turn), 0, stage).a > 0.5
    expect color_at(vent.rotate(turn) * -1, 0, stage).a < 0.05
    expect color_at(turn * 22, 0, stage).a > 0.15
    expect color_at(turn.rotate(vec2(0, 22)), 1, stage).a == 0
  }
}
