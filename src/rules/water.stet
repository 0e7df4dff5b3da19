// The units that water is counted in. They're all whole numbers, so no volume is ever rounded.

// In litres a second. The largest irrigation canals carry about a million.
pub type Flow = Int where 0 <= it <= 10_000_000
pub type PositiveFlow = Flow where it > 0

// A stretch of time, in seconds since 1970. It includes `from` but not `to`, so one can begin at
// the second that another ends.
pub data Span { from: Int, to: Int } where from < to

pub spec fn Span.covers(self, second: Int) -> Bool { @from <= second < @to }

// Water at a steady flow through one gate.
pub data Run { span: Span, flow: PositiveFlow }
