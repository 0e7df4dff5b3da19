// Finds the first opening for a new run, in which its gate and the sections above it have room.
part of capacity

spec fn is_gate_running(bookings: [Booking], gate_id: Int, second: Int) -> Bool {
  any booking in bookings {
    booking.gate_id == gate_id and booking.run.span.covers(second)
  }
}

// Whether the gate is idle during this second, and each section above it can carry `flow` more.
pub spec fn is_free(route: Route, bookings: [Booking], flow: Int, second: Int) -> Bool {
  not is_gate_running(bookings, route.gate_id, second) and every section in route.sections {
    load(bookings, section, second) + flow <= section.capacity
  }
}

pub fn has_room(route: Route, bookings: [Booking], run: Run) -> Bool {
  claim result
    == every second in run.span.from..run.span.to { is_free(route, bookings, run.flow, second) }

  first_opening(route, bookings, run) == run.span
}

// Moves `wanted` later, by as little as it takes for there to be room all through it. Returns none
// if some section is too small for its flow even when it's empty.
pub fn first_opening(route: Route, bookings: [Booking], wanted: Run) -> Span? {
  claim (result is none) == route.sections.any(section => section.capacity < wanted.flow)
  claim if result is some(span) {
    span.from >= wanted.span.from and span.to - span.from == wanted.span.to - wanted.span.from
  }

  claim if result is some(span) {
    every second in span.from..span.to { is_free(route, bookings, wanted.flow, second) }
  }

  // No earlier start would do.
  claim if result is some(span) {
    every start in wanted.span.from..span.from {
      any second in start..start + (span.to - span.from) {
        not is_free(route, bookings, wanted.flow, second)
      }
    }
  }

  if route.sections.any(section => section.capacity < wanted.flow) { return none }
  first_gap(busy_times(route, bookings, wanted.flow), wanted.span)
}

fn first_gap(busy: [Span], wanted: Span) -> Span {
  claim result.from >= wanted.from and result.to - result.from == wanted.to - wanted.from
  claim every second in result.from..result.to { not is_in(busy, second) }
  claim every start in wanted.from..result.from {
    any second in start..start + (wanted.to - wanted.from) { is_in(busy, second) }
  }

  length = wanted.to - wanted.from
  var from = wanted.from
  in_order = busy.sorted_by(span => span.from)
  for at, span in in_order {
    invariant every i in 0..at { in_order[i].to <= from }

    // Each start that has been passed over would run into a busy time.
    invariant every start in wanted.from..from {
      any second in start..start + length { is_in(busy, second) }
    }

    if span.from >= from + length { break }
    prove every start in from..span.to { is_in(busy, max(start, span.from)) }
    from = max(from, span.to)
  }

  Span { from, to: from + length }
}

// The times when the gate or a section has no room for `flow`.
fn busy_times(route: Route, bookings: [Booking], flow: PositiveFlow) -> List<Span> {
  require route.sections.all(section => section.capacity >= flow)
  claim every second: Int {
    is_in(result, second) == not is_free(route, bookings, flow, second)
  }

  times_gate_runs(route.gate_id, bookings) + times_full(route.sections, bookings, flow)
}

spec fn is_full(sections: [Section], bookings: [Booking], flow: Int, second: Int) -> Bool {
  any section in sections { load(bookings, section, second) + flow > section.capacity }
}

// No booking starts or ends within one of these stretches, so its peak is its load all through.
fn times_full(sections: [Section], bookings: [Booking], flow: PositiveFlow) -> List<Span> {
  proved require sections.all(section => section.capacity >= flow)
  claim every second: Int {
    is_in(result, second) == is_full(sections, bookings, flow, second)
  }

  (changes, stretches) = (changes_of(bookings), stretches_of(bookings))
  var lacks_room = List.filled(stretches.size, false)
  for at, section in sections {
    invariant every j, stretch in stretches {
      lacks_room[j] == is_full(sections[..at], bookings, flow, stretch.from)
    }

    peaks = peaks_in(section, changes, stretches)
    prove every j, stretch in stretches { peaks[j] == load(bookings, section, stretch.from) } by {
      is_steady_in_a_stretch(bookings, section, stretch)
    }

    lacks_room =
      List.filled_by(peaks.size, j => lacks_room[j] or peaks[j] > section.capacity - flow)
  }

  prove every second: Int {
    is_in(stretches, second) or every section in sections { load(bookings, section, second) == 0 }
  }

  var full = List<Span>()
  for at, stretch in stretches {
    invariant every second: Int {
      is_in(full, second)
        == (is_in(stretches[..at], second) and is_full(sections, bookings, flow, second))
    }

    if lacks_room[at] { full.push(stretch) }
  }

  full
}

fn times_gate_runs(gate_id: Int, bookings: [Booking]) -> List<Span> {
  claim every second: Int {
    is_in(result, second) == is_gate_running(bookings, gate_id, second)
  }

  bookings.filter(booking => booking.gate_id == gate_id).map(booking => booking.run.span)
}
