// How long a makeup run is, and when it can run.
import ./capacity { Booking, Route }
import ./shortfall { Tally }
import ./water { PositiveFlow, Run, Span }

// Like an order, a run has a longest length. What it leaves is offered after it.
const max_seconds = water.max_hours * 3600

// The earliest run at `flow`, from the second `not_before` on, that delivers what the order is
// owed.
pub fn plan(
  tally: Tally,
  flow: PositiveFlow,
  not_before: Int,
  route: Route,
  bookings: [Booking],
) -> Run? {
  spec earned = tally.ordered - tally.delivered - tally.turned_away - tally.paid_off

  // Water that was turned away or paid off earns nothing. A run is only rounded up to a second.
  claim if result is some(run) {
    earned > 0 and flow * (run.span.to - run.span.from - 1) < earned
  }

  // No section above the gate goes over its capacity, at any time during the run.
  claim if result is some(run) {
    every section in route.sections {
      every second in run.span.from..run.span.to {
        capacity.load(bookings, section, second) + run.flow <= section.capacity
      }
    }
  }

  // Nor does it share the gate with another run, whose water could then be credited to it.
  claim if result is some(run) {
    every booking in bookings {
      booking.gate_id != route.gate_id
        or every second in run.span.from..run.span.to { not booking.run.span.covers(second) }
    }
  }

  // A farmer who is owed water gets a run for all of it, whenever the canals can carry that flow.
  claim if earned > 0 and route.sections.all(section => section.capacity >= flow) {
    result is some(run)
      and run.flow == flow
      and run.span.from >= not_before
      and flow * (run.span.to - run.span.from) >= min(earned, flow * 31 * 24 * 3600)
  }

  // They don't wait longer for it than they have to.
  claim if result is some(run) {
    every start in not_before..run.span.from {
      any second in start..start + (run.span.to - run.span.from) {
        not capacity.is_free(route, bookings, flow, second)
      }
    }
  }

  if tally.owed() == 0 { return none }
  seconds = min(tally.owed().ceil_div(flow), max_seconds)
  wanted = Run { span: Span { from: not_before, to: not_before + seconds }, flow }
  Run { span: try capacity.first_opening(route, bookings, wanted), flow }
}

// When a planned run has to end, now that readings may have lowered what's owed. If that's its
// start, it mustn't run at all. The tally already counts the `seconds_read` of it that were read.
pub fn earned_end(run: Run, seconds_read: Size, tally: Tally, now: Int) -> Int {
  spec earned = tally.ordered - tally.delivered - tally.turned_away - tally.paid_off

  // A run never grows, and what has already run is left as it was.
  claim max(run.span.from, min(now, run.span.to)) <= result <= run.span.to

  // It only goes on for water that's owed, and is never cut shorter than that needs.
  claim result <= now or run.flow * (result - run.span.from - seconds_read - 1) < earned
  claim result == run.span.to or run.flow * (result - run.span.from - seconds_read) >= earned

  paid_up_at = run.span.from + seconds_read + tally.owed().ceil_div(run.flow)
  min(run.span.to, max(paid_up_at, now))
}
