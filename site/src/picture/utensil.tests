fn still_stage() -> Stage {
  Stage { time: 0, turn: vec2(1, 0), blur: 0.05, lamp: 0, waves: 0 }
}

// The tool is held at (3, -2), and its handle points down and to the right.
fn color_of(tool: Tool, along: F32, across: F32) -> Rgba {
  utensil = Utensil { tool, at: vec2(3, -2), pressed: 0 }
  utensil.color_at(utensil.at + vec2(along, across).rotate(direction(0.9)), still_stage())
}

// A line across the head, from its middle outward, with # for steel.
fn section_of(tool: Tool, along: F32) -> Text {
  List
    .filled_by(10, k => if color_of(tool, along, F32(k) * 0.4).a > 0.9 { "#" } else { "." })
    .join("")
}

test "the spatula has slots, the spoon is solid, the fork has tines, and the scraper is hollow" {
  expect Tool.all.map(tool => section_of(tool, -0.5))
    == [".##.#.....", "####......", ".#.#......", "........##"]
}

test "each tool has a wooden handle, and a dashed ring as wide as its reach" {
  for tool in Tool.all {
    handle = color_of(tool, 14, 0)
    expect handle.a == 1 and handle.r > handle.b * 3
    expect color_of(tool, -tool.reach, 0).r > 0.5 and color_of(tool, -tool.reach - 0.3, 0).r == 0
  }
}
