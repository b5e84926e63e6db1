// These add up the slice's blots on the CPU, for any cut through a generated heap.
import shading { direction }
import ../rules/heaps { Heap }

test "a morsel that's cut has its own band around its middle, and is under the cut's outline" (
  heap: Heap,
  angle: u8,
  across: u8,
) {
  (dinner, stacks) = heap.plate_up()
  turn = direction(F32(angle))
  var crumbs = List<Crumb>()
  for id, position in heaps.positions(stacks) {
    crumbs.push(Crumb {
      id: u32(id),
      food: dinner.morsels[id].food,
      color: gray(0),
      gloss: 0,
      at: position.place,
      level: F32(position.layer) + 0.5,
      heat: Heat.of(dinner.morsels[id]),
    })
  }

  y = crumbs[0].at.rotate(turn).y + (F32(across) / 255 - 0.5) * 0.9
  specks = specks_near(crumbs, turn, y)
  for crumb in crumbs {
    // A ready morsel that's only grazed may give way to a cold one.
    reach: F32 = if crumb.heat.band == heat.number_of(:ready) { 0.2 } else { 0.46 }
    if (crumb.at.rotate(turn).y - y).abs() > reach { continue }
    for side in heaps.sides {
      at = vec2(crumb.at.rotate(turn).x, crumb.level) + side * 0.1
      var sums = shading.transparent
      for speck in specks { sums += speck.blot_at(at) }
      expect (Heat.of_blots(sums).band - crumb.heat.band).abs() < 0.35
      expect specks.any(it => it.top_at(at.x) > at.y + 0.3)
    }
  }
}
