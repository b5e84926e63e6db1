// How much steam the lid holds, and how its heat and its room are shared among the morsels.

// In millijoules.
pub const capacity = 40_000_000

// If the amounts come to more than the limit, each is cut to the same fraction, and rounded down.
pub fn ration(amounts: [Size], limit: Size) -> List<Int> {
  claim result.size == amounts.size
  claim every at, share in result { share == share_of(amounts[at], amounts.sum(), limit) }

  // No more is handed out than there is, and nobody gets more than they asked for.
  claim result.sum() <= limit and (every at, share in result { 0 <= share <= amounts[at] })

  total = amounts.sum()
  if total <= limit { return amounts.map(amount => Int(amount)) }
  var shares = List<Int>()
  for at, amount in amounts {
    invariant shares.sum() * total <= limit * amounts[..at].sum()

    shares.push(amount * limit / total)
  }

  shares
}

pub spec fn share_of(amount: Int, total: Int, limit: Int) -> Int {
  if total <= limit { amount } else { amount * limit / total }
}

test ration {
  [], 0              => []
  [0, 0], 0          => [0, 0]
  [3, 0, 5], 8       => [3, 0, 5]
  [3, 0, 5], 7       => [2, 0, 4]
  [100, 300, 1], 200 => [49, 149, 0]
}
