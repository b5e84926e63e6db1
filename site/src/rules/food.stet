// The kinds of food, and how each one takes heat.

// `water` is a percentage of the weight. `thirst` is how strongly the thawed food soaks up
// microwaves, and salty sauces are the thirstiest. `conductance` is the millijoules that cross into
// a neighbor in a second, for each degree between them. `steepness` is the tallest step, in
// morsels, that the thawed food can hold without sliding.
pub table Food | water: Int | thirst: Int | conductance: Int | steepness: Int {
  pasta        | 62         | 70          | 9                | 6
  ragu         | 76         | 100         | 12               | 3
  cheese       | 46         | 80          | 8                | 5
  rice         | 64         | 60          | 7                | 2
  curry        | 80         | 110         | 14               | 1
  mash         | 78         | 75          | 10               | 4
  sausage      | 54         | 95          | 10               | 6
  peas         | 80         | 65          | 7                | 1
  gravy        | 86         | 105         | 15               | 1
  carrot       | 86         | 70          | 10               | 2
  macaroni     | 66         | 80          | 9                | 2
  broccoli     | 88         | 65          | 7                | 3
}

// Heat is in millijoules, and each amount here is for one morsel, which weighs a fifth of a gram.

// Water takes 334 joules a gram to melt.
pub fn Food.melting_heat(self) -> Int { @water * 668 }

// Water takes 2,260 joules a gram to boil away.
pub fn Food.drying_heat(self) -> Int { @water * 4520 }

// The heat that warms the thawed food by a tenth of a degree.
pub fn Food.capacity(self) -> Int { 30 + @water / 2 }
