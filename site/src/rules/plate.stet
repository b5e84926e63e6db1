// The plate is a honeycomb of spots. Places are measured from its center, in morsel widths.
import shading { Vec2, round, vec2 }

// Food stays within this distance of the center.
pub const radius: F32 = 16.2

// The spots are numbered in slanted rows, which form a rhombus with a margin around the plate. So
// every spot on the plate has six neighbors, each at a fixed offset from its number.
const reach = 20
const row_length = 2 * reach + 1
const row_spacing: F32 = 0.8660254

pub const spot_count = row_length * row_length
pub type Spot = Int where 0 <= it < spot_count

// The first three sides lead to lower numbers, and the last three are their opposites.
pub const side_offsets: [Int; 6] = [-1, -row_length, 1 - row_length, 1, row_length, row_length - 1]

// The spots that can hold food, in rising order.
pub const spots: List<Spot> = List.filled_by(spot_count, number => Spot(number)).filter(holds_food)

pub fn holds_food(spot: Spot) -> Bool { distance_squared(spot) <= 262 }

// The square of a spot's distance from the center.
pub fn distance_squared(spot: Spot) -> Int {
  (column, row) = (spot % row_length - reach, spot / row_length - reach)
  column * column + column * row + row * row
}

pub fn place_of(spot: Spot) -> Vec2 {
  (column, row) = (F32(spot % row_length - reach), F32(spot / row_length - reach))
  vec2(column + row / 2, row * row_spacing)
}

pub fn spots_near(place: Vec2, distance: F32) -> List<Spot> {
  spots.filter(spot => (place_of(spot) - place).length_squared() <= distance * distance)
}

// The spot that a place is in, or none if food can't go there.
pub fn spot_at(place: Vec2) -> Spot? {
  row = round(place.y / row_spacing)
  column = round(place.x - row / 2)
  if not (row.abs() <= F32(reach) and column.abs() <= F32(reach)) { return none }
  spot = try Spot.of((row.to_int_clamped() + reach) * row_length + column.to_int_clamped() + reach)
  if holds_food(spot) { spot } else { none }
}
