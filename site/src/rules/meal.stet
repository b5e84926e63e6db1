// The meal's heat, and the ledger of where it has gone. This module doesn't know where anything is
// on the plate, so no digging or stirring can upset its books.
import ./food { Food }
import ./lid
import ./morsel { Morsel, Temperature }

pub const room_temperature = 200
pub const hot_enough = 700

// A morsel's position in the meal's list, which never changes.
pub type MorselId = Size

// The totals are in millijoules. `under_lid` is the steam that's held while the meal is covered,
// which counts as heat in the food.
pub type Meal {
  pub readonly morsels: List<Morsel>,
  pub readonly absorbed: Int = 0,
  pub readonly lost_to_air: Int = 0,
  pub readonly lost_to_steam: Int = 0,
  pub readonly is_covered: Bool = false,
  pub readonly under_lid: Int = 0,
}
  // Heat absorbed always equals heat in the food plus heat lost to air and steam.
  claim @absorbed == @morsels.sum(it => it.heat) + @under_lid + @lost_to_air + @lost_to_steam
  // The losses can't balance the books by going negative.
  claim @lost_to_air >= 0 and @lost_to_steam >= 0
  // The water that the morsels lack is exactly the steam that's held plus the steam that has
  // escaped.
  claim @morsels.sum(it => it.steamed) == @under_lid + @lost_to_steam
  // The lid holds just the morsels' own steam, and none while it's off.
  claim @under_lid == @morsels.sum(it => it.held) and (@is_covered or @under_lid == 0)
  claim @morsels.size > 0
  // Heat that has been absorbed or lost stays on the books.
  claim every method {
    @absorbed >= old @absorbed
      and @lost_to_air >= old @lost_to_air
      and @lost_to_steam >= old @lost_to_steam
  }
  // A morsel only ever gets back its own held water, and never any that has escaped.
  claim every method {
    @morsels.size == old @morsels.size and every id, was in old @morsels {
      @morsels[id].steamed - @morsels[id].held >= was.steamed - was.held
    }
  }

pub fn Meal.frozen(foods: [Food]) -> Meal {
  require foods.size > 0
  claim result.morsels.size == foods.size and result.absorbed == 0

  Meal { morsels: foods.map(food => Morsel.frozen(food)) }
}

pub fn Meal.absorb(edit self, id: MorselId, amount: Int) {
  require id < @morsels.size and amount >= 0
  claim @absorbed == old @absorbed + amount and @morsels.size == old @morsels.size
  claim every other in 0..@morsels.size { other == id or @morsels[other] == (old @morsels)[other] }

  // The morsel keeps all of the heat, unless that takes it to the boil.
  claim @morsels[id].heat == old @morsels[id].heat + amount or @morsels[id].temperature() == 1000

  // The rest boils its water away, and goes to the air only when there's none left.
  claim @lost_to_air == old @lost_to_air or @morsels[id].steamed == @morsels[id].food.water * 4520

  // Under the lid, none of that steam escapes.
  claim @is_covered == old @is_covered and (not @is_covered or @lost_to_steam == old @lost_to_steam)

  overflow = @morsels[id].warm(amount, is_covered: @is_covered)
  @absorbed += amount
  if @is_covered { @under_lid += overflow.steam } else { @lost_to_steam += overflow.steam }
  @lost_to_air += overflow.air
}

// Puts the lid on, or lifts it, which lets all its steam escape.
pub fn Meal.set_covered(edit self, is_covered: Bool) {
  claim @is_covered == is_covered and @is_same_food_as(old self)
  claim @under_lid == (if is_covered { old @under_lid } else { 0 })

  if @is_covered and not is_covered {
    for edit morsel in @morsels { morsel.keep_held(0) }
    @lost_to_steam += @under_lid
    @under_lid = 0
  }

  @is_covered = is_covered
}

// Each morsel is as hot and as dry in both, so they differ only in where their steam is.
pub spec fn Meal.is_same_food_as(self, other: Meal) -> Bool {
  @absorbed == other.absorbed
    and @lost_to_air == other.lost_to_air
    and @morsels.size == other.morsels.size
    and every id, morsel in @morsels {
      morsel.food == other.morsels[id].food
        and morsel.heat == other.morsels[id].heat
        and morsel.steamed == other.morsels[id].steamed
    }
}

// For one tick, some of the held steam drips back, and its heat warms the food's surface.
// `open_faces` is listed by id.
pub fn Meal.condense(edit self, open_faces: [Int]) {
  require open_faces.size == @morsels.size and (every faces in open_faces { 0 <= faces <= 8 })
  claim @absorbed == old @absorbed and @lost_to_steam == old @lost_to_steam
  claim @is_covered == old @is_covered and @under_lid <= old @under_lid

  // Each morsel gets back a two-hundredth of its own steam, rounded up.
  claim every id, was in old @morsels {
    @morsels[id].held == was.held - (was.held + 199) / 200
      and was.steamed - @morsels[id].steamed == was.held - @morsels[id].held
  }

  // Each takes all the heat that it has room for, or else the same fraction as the others.
  spec wanted =
    range_list(0, open_faces.size).map(id => (old @morsels)[id].room_for_steam(open_faces[id]))
  claim every id, was in old @morsels {
    @morsels[id].heat
      == was.heat + lid.share_of(wanted[id], wanted.sum(), old @under_lid - @under_lid)
  }

  var released = 0
  for edit morsel in @morsels { released += morsel.condense() }
  rooms = List.filled_by(@morsels.size, id => @morsels[id].room_for_steam(open_faces[id]))
  prove released == old @under_lid - @morsels.sum(it => it.held)
  prove every id in 0..rooms.size { rooms[id] == wanted[id] }
  prove rooms.sum() == wanted.sum()
  shares = lid.ration(rooms, released)
  for id, share in shares { _ = @morsels[id].warm(share) }
  @under_lid -= released
  @lost_to_air += released - shares.sum()
}

// The steam that the lid has no room for escapes.
pub fn Meal.vent(edit self) {
  claim @under_lid <= 40_000_000 and @is_covered == old @is_covered and @is_same_food_as(old self)
  claim if old @under_lid <= 40_000_000 { identical(self, old self) }

  // Each morsel keeps the same fraction of its steam.
  claim every id, was in old @morsels {
    @morsels[id].held == lid.share_of(was.held, old @under_lid, 40_000_000)
  }

  if @under_lid <= lid.capacity { return }
  kept = lid.ration(@morsels.map(it => Size(it.held)), lid.capacity)
  for id, amount in kept { @morsels[id].keep_held(amount) }
  @lost_to_steam += @under_lid - kept.sum()
  @under_lid = kept.sum()
}

// Lets heat creep between two morsels that touch, for one tick, which is half a second.
pub fn Meal.conduct(edit self, first: MorselId, second: MorselId) {
  require first < @morsels.size and second < @morsels.size
  spec first_was = old @morsels[first]
  spec second_was = old @morsels[second]
  claim @absorbed == old @absorbed and @morsels.size == old @morsels.size
  claim @lost_to_air == old @lost_to_air and @lost_to_steam == old @lost_to_steam

  // Heat never runs from the colder morsel to the hotter.
  claim if first_was.temperature() <= second_was.temperature() {
    @morsels[first].heat >= first_was.heat and @morsels[second].heat <= second_was.heat
  }

  claim if first_was.temperature() >= second_was.temperature() {
    @morsels[first].heat <= first_was.heat and @morsels[second].heat >= second_was.heat
  }

  // It does run across any gap of 0.3 °C or more, and never so fast that the two change places.
  claim if first_was.temperature() >= second_was.temperature() + 3 {
    @morsels[second].heat > second_was.heat
      and @morsels[first].temperature() >= @morsels[second].temperature()
  }

  claim if second_was.temperature() >= first_was.temperature() + 3 {
    @morsels[first].heat > first_was.heat
      and @morsels[second].temperature() >= @morsels[first].temperature()
  }

  // What one gains the other loses, and no other morsel is touched.
  claim @morsels[first].heat + @morsels[second].heat == first_was.heat + second_was.heat
  claim every other in 0..@morsels.size {
    other == first or other == second or @morsels[other] == (old @morsels)[other]
  }

  gap = @morsels[first].temperature() - @morsels[second].temperature()
  if gap == 0 { return }
  (hotter, colder) = if gap > 0 { (first, second) } else { (second, first) }
  conductance = min(@morsels[first].food.conductance, @morsels[second].food.conductance)
  flow = gap.abs() * conductance / 20
  @morsels[hotter].cool(flow)
  _ = @morsels[colder].warm(flow)
}

// Lets one tick's heat escape from a morsel that has this many faces open to the air. The air only
// ever takes heat, so all that the meal has came from the microwaves.
pub fn Meal.air(edit self, id: MorselId, open_faces: Int) {
  require id < @morsels.size and 0 <= open_faces <= 8
  claim @absorbed == old @absorbed and @morsels.size == old @morsels.size
  claim @lost_to_air >= old @lost_to_air
  claim @morsels[id].temperature() >= min(old @morsels[id].temperature(), room_temperature)

  // What the air gains comes from this morsel alone, and open food above 22.5 °C does lose some.
  claim @morsels[id].heat == old @morsels[id].heat - (@lost_to_air - old @lost_to_air)
  claim every other in 0..@morsels.size { other == id or @morsels[other] == (old @morsels)[other] }
  claim if open_faces > 0 and old @morsels[id].temperature() >= 225 {
    @lost_to_air > old @lost_to_air
  }

  loss = max(@morsels[id].temperature() - room_temperature, 0) * open_faces / 25
  @morsels[id].cool(loss)
  @lost_to_air += loss
}

pub spec fn Meal.has_lowest(self, temperature: Int) -> Bool {
  (every it in @morsels { it.temperature() >= temperature })
    and (any it in @morsels { it.temperature() == temperature })
}

pub spec fn Meal.has_highest(self, temperature: Int) -> Bool {
  (every it in @morsels { it.temperature() <= temperature })
    and (any it in @morsels { it.temperature() == temperature })
}

pub fn Meal.lowest_temperature(self) -> Temperature {
  claim @has_lowest(result)

  var lowest = @morsels[0].temperature()
  for morsel in @morsels { lowest = min(lowest, morsel.temperature()) }
  lowest
}

pub fn Meal.highest_temperature(self) -> Temperature {
  claim @has_highest(result)

  @morsels.map(it => it.temperature()).max() else panic("a meal is never empty")
}

pub fn Meal.is_ready(self) -> Bool {
  // Dinner is ready exactly when its coldest morsel has reached 70 °C.
  claim result == (every it in @morsels { it.temperature() >= 700 })

  // Nobody is told that a dinner is ready while it has ice in it.
  claim if result {
    every it in @morsels { not it.has_ice() }
  }

  @lowest_temperature() >= hot_enough
}
