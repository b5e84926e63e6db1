// The leftovers in the freezer, each in the shape that it froze in.
import shading { Vec2, noise, random, sqrt, vec2 }
import ./food { Food }
import ./meal { Meal }
import ./pile { Pile }
import ./plate

// `par_seconds` is the time to beat. The careful cook is usually a little inside it, but not
// always, since a stroke that falls differently can change its time by a minute.
pub table Dish | title: Str         | par_seconds: Int {
  lasagne      | "Lasagne"          | 510
  curry        | "Curry and rice"   | 510
  stew         | "Stew"             | 480
  macaroni     | "Macaroni cheese"  | 600
  sausages     | "Sausage and mash" | 780
}

pub fn Dish.next(self) -> Dish { Dish.all[(Int(self) + 1) % Dish.all.size] }

// Takes a dish out of the freezer and puts it on the plate.
pub fn Dish.plate_up(self) -> (Meal, Pile) {
  claim result.0.morsels.size == result.1.size

  var foods = List<Food>(), stacks = Pile.empty()
  for spot in plate.spots {
    for food in @stack_at(plate.place_of(spot), spot * pile.tallest) {
      foods.push(food)
      stacks.add(spot)
    }
  }

  (Meal.frozen(foods), stacks)
}

// The foods at a place on the plate, from the bottom up.
fn Dish.stack_at(self, place: Vec2, seed: Int) -> List<Food> {
  match self {
    :lasagne => lasagne(place, seed)
    :curry => curry_and_rice(place, seed)
    :sausages => sausage_and_mash(place)
    :macaroni => macaroni_cheese(place)
    :stew => stew(place, seed)
  }
}

fn lasagne(place: Vec2, seed: Int) -> List<Food> {
  outside = max(place.x.abs() - 9, place.y.abs() - 6.2)
  if outside > 0 {
    return if outside < noise(place * 0.4) * 3 - 0.4 { [:ragu] } else { [] }
  }

  topping: Food = if noise(place * 0.5) + random(seed) * 0.2 > 0.36 { :cheese } else { :ragu }
  [:pasta, :ragu, :pasta, :ragu, :pasta, :ragu, topping]
}

fn curry_and_rice(place: Vec2, seed: Int) -> List<Food> {
  rice = dome(place, vec2(-5.5, -1.5), vec2(7.5, 10), 6)
  curry = dome(place, vec2(5.5, 1.5), vec2(7.5, 9), 7)
  List.filled_by(max(rice, curry), layer => {
    if layer < rice { :rice } else if random(seed + layer) < 0.08 { :peas } else { :curry }
  })
}

fn sausage_and_mash(place: Vec2) -> List<Food> {
  along_sausages = place.rotate(vec2(0.92, -0.39))
  for middle in [vec2(0, -12), vec2(1.5, -5.7)] {
    offset = (along_sausages - middle).abs()
    height = dome(vec2(max(offset.x - 6, 0), offset.y), Vec2.zero(), vec2(2, 2), 4)
    if height > 0 { return List.filled(height, :sausage) }
  }

  mash = dome(place, vec2(-6, 4.5), vec2(7.3, 7.3), 9)
  if mash > 0 { return List.filled(mash, :mash) }
  List.filled(dome(place, vec2(7, 8), vec2(5.2, 5.2), 3), :peas)
}

fn macaroni_cheese(place: Vec2) -> List<Food> {
  List.filled_by(dome(place, Vec2.zero(), vec2(10, 10), 9), layer => {
    if noise(place * 0.45 + vec2(F32(layer / 3) * 7, 3)) > 0.72 { :broccoli } else { :macaroni }
  })
}

// The stew comes out of its tub as one block, and collapses as it thaws.
fn stew(place: Vec2, seed: Int) -> List<Food> {
  if place.length() > 7.7 { return [] }
  List.filled_by(9, layer => {
    pick = random(seed + layer)
    if pick < 0.1 { :carrot } else if pick < 0.2 { :peas } else { :gravy }
  })
}

// The height, at this place, of a rounded heap.
fn dome(place: Vec2, center: Vec2, radii: Vec2, peak: F32) -> Int {
  inside = 1 - (place - center).over(radii).length_squared()
  (sqrt(max(inside, 0)) * peak + 0.4).to_int_clamped(0, pile.tallest)
}
