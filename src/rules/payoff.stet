// Paying for a shortfall in money, in place of water.
import ./water { Litres, PositiveFlow }

// A makeup of fewer minutes than this isn't worth sending a rider for.
pub type ShortestMakeup = Int where 0 <= it <= 1440

// Whether an order at this flow is owed too little to be offered a makeup.
pub fn is_small(owed: Litres, flow: PositiveFlow, shortest: ShortestMakeup) -> Bool {
  claim result == (0 < owed < flow * 60 * shortest)

  // Any other debt gets a makeup that's long enough, and a canal that takes any pays for none.
  claim result or owed == 0 or owed.ceil_div(flow) >= 60 * shortest
  claim shortest > 0 or not result

  owed > 0 and owed / flow < shortest * 60
}

test is_small {
  179_999, 100, 30 => true
  180_000, 100, 30 => false
  1, 100, 0        => false
  0, 100, 30       => false
}

// The litres of each of an order's payoffs, given what each was `agreed` for, from the oldest on.
pub fn share(shortfall: Litres, agreed: [Litres]) -> List<Litres> {
  // Each has what the older ones leave of the shortfall, up to what was agreed.
  claim result.size == agreed.size
  claim every i in 0..agreed.size {
    result[i] == min(agreed[i], max(shortfall - agreed[..i].sum(), 0))
  }

  // The district never pays for more than it failed to deliver, and a farmer is never left with
  // less than was agreed while the order is still short by that much.
  claim result.sum() == min(shortfall, agreed.sum())

  var shares = List<Litres>(), left = shortfall
  for most in agreed {
    litres = min(most, left)
    shares.push(litres)
    left -= litres
  }

  shares
}

test share {
  500, []             => []
  500, [100, 300]     => [100, 300]
  400, [100, 300]     => [100, 300]
  250, [100, 300, 50] => [100, 150, 0]
  99, [100, 300]      => [99, 0]
  0, [100, 300]       => [0, 0]
}
