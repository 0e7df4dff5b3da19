// Paying for a shortfall in money, in place of water.

// A makeup of fewer minutes than this isn't worth sending a rider for.
pub type ShortestMakeup = Int where 0 <= it <= 1440
