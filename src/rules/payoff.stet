// Paying for a shortfall in money, in place of water.
import ./water { Litres }

// A makeup of fewer minutes than this isn't worth sending a rider for.
pub type ShortestMakeup = Int where 0 <= it <= 1440

// The litres of each of an order's payoffs, given what each was `agreed` for, from the oldest on.
pub fn share(shortfall: Litres, agreed: [Litres]) -> List<Litres> {
  // Each has what the older ones leave of the shortfall, up to what was agreed.
  claim result.size == agreed.size
  claim every i in 0..agreed.size {
    result[i] == min(agreed[i], max(shortfall - agreed[..i].sum(), 0))
  }

  // The district never pays for more than it failed to deliver, and a farmer is never left with
  // less than was agreed while the order is still short by that much.
  claim result.sum() == min(shortfall, agreed.sum())

  var shares = List<Litres>(), left = shortfall
  for most in agreed {
    litres = min(most, left)
    shares.push(litres)
    left -= litres
  }

  shares
}

test share {
  500, []             => []
  500, [100, 300]     => [100, 300]
  400, [100, 300]     => [100, 300]
  250, [100, 300, 50] => [100, 150, 0]
  99, [100, 300]      => [99, 0]
  0, [100, 300]       => [0, 0]
}
