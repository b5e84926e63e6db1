import ../rules/oven { Oven }

test "steam rises only from hot crumbs on top of the food" {
  stage = Stage { time: 3, turn: vec2(1, 0), blur: 0.1, lamp: 1, waves: 1 }
  frozen = crumbs.crumbs_of(Oven(:stew))
  hot = frozen.map(it => Crumb { ..it, celsius: 100 })
  expect wisps(frozen, stage).is_empty()
  expect wisps(hot, stage).size == hot.count(it => it.on_top == 1 and it.id % 5 == 0) > 20
}
