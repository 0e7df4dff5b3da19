// The units that water is counted in. They're all whole numbers, so no volume is ever rounded.

// In litres a second. The largest irrigation canals carry about a million.
pub type Flow = Int where 0 <= it <= 10_000_000
pub type PositiveFlow = Flow where it > 0

// A stretch of time, in seconds since 1970. It includes `from` but not `to`, so one can begin at
// the second that another ends.
pub data Span { from: Int, to: Int } where from < to

pub spec fn Span.covers(self, second: Int) -> Bool { @from <= second < @to }

// Water at a steady flow through one gate.
pub data Run { span: Span, flow: PositiveFlow }

pub fn Span.between(starts_at: Moment, ends_at: Moment) -> Span {
  Span { from: starts_at.seconds(), to: ends_at.seconds() }
}

pub fn Span.starts_at(self) -> Moment { Moment.from_seconds(@from) }
pub fn Span.ends_at(self) -> Moment { Moment.from_seconds(@to) }

pub type WholeSecond = Moment where it.micros() % 1_000_000 == 0, "must be a whole second"

// No order or reading is longer than this, which is 31 days.
pub const max_hours = 744

pub type Litres = Int where it >= 0

pub fn Run.litres(self) -> Litres { @flow * (@span.to - @span.from) }

// How many seconds are in both.
pub spec fn Span.overlap(self, other: Span) -> Int {
  claim result >= 0

  if @to <= other.from or other.to <= @from { return 0 }
  (@to - @from) - max(other.from - @from, 0) - max(@to - other.to, 0)
}

pub fn Span.seconds_shared(self, other: Span) -> Int {
  claim result == @overlap(other)

  max(min(@to, other.to) - max(@from, other.from), 0)
}
