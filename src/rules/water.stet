// The units that water is counted in. They're all whole numbers, so no volume is ever rounded.

// In litres a second. The largest irrigation canals carry about a million.
pub type Flow = Int where 0 <= it <= 10_000_000
pub type PositiveFlow = Flow where it > 0
