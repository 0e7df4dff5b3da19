// When an order's shortfall stands, and whose doing it was.
import json { Json }
import ./water { Litres, Span }

// An order's totals, over its own hours and its makeup runs.
pub data Tally { ordered: Litres, delivered: Litres, turned_away: Litres, paid_off: Litres }
  where turned_away <= ordered - delivered and paid_off <= ordered - delivered - turned_away

// What the district failed to deliver, whether or not it has paid for that.
fn Tally.shortfall(self) -> Litres { @ordered - @delivered - @turned_away }

pub fn Tally.owed(self) -> Litres {
  claim @delivered + @turned_away + @paid_off + result == @ordered

  @shortfall() - @paid_off
}

pub type Fault = nobody | district | farmer | both
pub Fault is Json

pub fn Tally.fault(self) -> Fault {
  claim (result == :nobody) == (@delivered == @ordered)
  claim (result is :farmer | :both) == (@turned_away > 0)
  claim (result is :district | :both) == (@delivered + @turned_away < @ordered)

  fault_of(@shortfall() > 0, @turned_away > 0)
}

table fault_of(is_short: Bool, was_turned_away: Bool) -> Fault {
  false | false => :nobody
  true  | false => :district
  false | true  => :farmer
  true  | true  => :both
}

// How long riders have to send in a reading. After that, hours that nobody read count as dry.
pub const grace: Duration = 24h

// Returns none once a run can be judged, and until then the time at which to ask again.
// `seconds_read` is how much of it the gate's readings cover.
pub fn wait_for_readings(run: Span, seconds_read: Int, tally: Tally, now: Moment) -> Moment? {
  // A run isn't judged early, or called short while a reading of it may be on its way.
  claim if result is none {
    now >= run.ends_at()
      and (tally.owed() == 0 or seconds_read >= run.to - run.from or now >= run.ends_at() + 24h)
  }

  // Once it's over, it's judged as soon as it's filled or wholly read.
  claim if now >= run.ends_at() and (tally.owed() == 0 or seconds_read >= run.to - run.from) {
    result is none
  }

  // A missing reading doesn't hold it up for long.
  claim if result is some(later) { now < later <= run.ends_at() + 24h }

  if now < run.ends_at() { return run.ends_at() }
  if tally.owed() == 0 or seconds_read >= run.to - run.from { return none }

  deadline = run.ends_at() + grace
  if now < deadline { deadline } else { none }
}
