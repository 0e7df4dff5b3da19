// When the canals have room for a run.
part capacity_peaks

import ./water { Flow, PositiveFlow, Run, Span }

// Its `depth` counts from the source, where it's 1. Sections that are judged together are all on
// one route, so water that passes through one of them has passed through all that are less deep.
pub data Section { id: Int, depth: Int, capacity: Flow }

// A gate, and every section that its water passes through.
pub data Route { gate_id: Int, sections: List<Section> }

// A run that's already planned. It's an order's if it has no `makeup_id`. Its water follows the
// sections that are being judged as far as the one at `depth`.
pub data Booking { gate_id: Int, depth: Int, run: Run, makeup_id: Int? = none }

fn Booking.passes(self, section: Section) -> Bool { section.depth <= @depth }

// The flow that's booked through a section during one second.
pub spec fn load(bookings: [Booking], section: Section, second: Int) -> Int {
  claim result >= 0

  bookings.sum(booking => {
    if booking.passes(section) and booking.run.span.covers(second) {
      Int(booking.run.flow)
    } else {
      0
    }
  })
}

spec fn is_open(bookings: [Booking], gate_id: Int, second: Int) -> Bool {
  any booking in bookings {
    booking.gate_id == gate_id and booking.run.span.covers(second)
  }
}

// Whether the gate is idle during this second, and each section above it can carry `flow` more.
pub spec fn is_free(route: Route, bookings: [Booking], flow: Int, second: Int) -> Bool {
  not is_open(bookings, route.gate_id, second) and every section in route.sections {
    load(bookings, section, second) + flow <= section.capacity
  }
}

pub fn has_room(route: Route, bookings: [Booking], run: Run) -> Bool {
  claim result
    == every second in run.span.from..run.span.to { is_free(route, bookings, run.flow, second) }

  first_opening(route, bookings, run) == run.span
}

// Moves `wanted` later, by as little as it takes for there to be room all through it. Returns none
// if some section is too small for its flow even when it's empty.
pub fn first_opening(route: Route, bookings: [Booking], wanted: Run) -> Span? {
  claim (result is none) == route.sections.any(section => section.capacity < wanted.flow)
  claim if result is some(span) {
    span.from >= wanted.span.from and span.to - span.from == wanted.span.to - wanted.span.from
  }

  claim if result is some(span) {
    every second in span.from..span.to { is_free(route, bookings, wanted.flow, second) }
  }

  // No earlier start would do.
  claim if result is some(span) {
    every start in wanted.span.from..span.from {
      any second in start..start + (span.to - span.from) {
        not is_free(route, bookings, wanted.flow, second)
      }
    }
  }

  if route.sections.any(section => section.capacity < wanted.flow) { return none }
  first_gap(busy_times(route, bookings, wanted.flow), wanted.span)
}

// The bookings that stand once these sections have less room than they had. Makeups that come
// earlier in the list are kept in preference to later ones. The sections are judged together, so a
// makeup that one of them can't carry takes no room in the others.
pub fn still_standing(sections: [Section], bookings: [Booking]) -> List<Booking> {
  claim every booking in bookings {
    if booking.makeup_id is none { result.has(booking) }
  }

  claim every section in sections { is_safe_for_makeups(section, result) }

  // Nothing is invented, or kept twice.
  claim every booking: Booking {
    result.count(each => each == booking) <= bookings.count(each => each == booking)
  }

  // A makeup is only dropped if orders and older makeups that stand have taken its room. So a newer
  // one never pushes it out.
  claim every at, booking in bookings {
    result.has(booking) or any count in 0..=result.size {
      crowds_out(sections, result[..count], bookings[..at], booking)
    }
  }

  var kept = bookings.filter(booking => booking.makeup_id is none)
  makeups = bookings.filter(booking => booking.makeup_id is not none)
  var loads = Loads.of(kept, sections, stretches_of(makeups))
  for at, booking in bookings {
    invariant loads.sections == sections and loads.counts(kept)
    invariant every makeup in makeups { divides(loads.stretches, makeup.run.span) }
    invariant every one: Booking {
      kept.count(each => each == one)
        <= if one.makeup_id is none {
          bookings.count(each => each == one)
        } else {
          bookings[..at].count(each => each == one)
        }
    }

    invariant every each in kept { each.makeup_id is none or bookings[..at].has(each) }
    invariant every i in 0..at {
      kept.has(bookings[i]) or any count in 0..=kept.size {
        crowds_out(sections, kept[..count], bookings[..i], bookings[i])
      }
    }

    invariant every section in sections { is_safe_for_makeups(section, kept) }

    if booking.makeup_id is none or not loads.can_carry(booking) { continue }

    prove every section in sections {
      every second in booking.run.span.from..booking.run.span.to {
        if booking.passes(section) {
          load(kept, section, second) + booking.run.flow <= section.capacity
        }
      }
    }

    prove every section in sections {
      every stretch in loads.stretches {
        peak(kept + [booking], section, stretch.from, stretch.to)
          == peak(kept, section, stretch.from, stretch.to) + load([booking], section, stretch.from)
      }
    } by {
      raises_the_peak(kept, booking, section, stretch)
    }

    kept.push(booking)
    loads.add(booking)
  }

  kept
}

// The peak flow through each section, in each stretch of time in which no makeup starts or ends. A
// makeup adds the same flow to all of a stretch, so this doesn't grow with the number of orders.
type Loads { sections: List<Section>, stretches: List<Span>, peaks: List<List<Int>> }
  claim are_in_order(@stretches) and @peaks.size == @sections.size
  claim every row in @peaks { row.size == @stretches.size }

spec fn Loads.counts(self, bookings: [Booking]) -> Bool {
  every i, section in @sections {
    every j, stretch in @stretches {
      @peaks[i][j] == peak(bookings, section, stretch.from, stretch.to)
    }
  }
}

fn Loads.of(bookings: [Booking], sections: [Section], stretches: [Span]) -> Loads {
  proved require are_in_order(stretches)
  claim result.sections == sections and result.stretches == stretches and result.counts(bookings)

  changes = changes_of(bookings)
  Loads {
    sections,
    stretches,
    peaks: sections.map(section => peaks_in(section, changes, stretches)),
  }
}

fn Loads.count_before(self, second: Int) -> Size {
  claim result <= @stretches.size
  claim every j, stretch in @stretches { (j < result) == (stretch.from < second) }

  @stretches.partition_point(stretch => stretch.from < second)
}

fn Loads.add(edit self, booking: Booking) {
  claim @sections == old @sections and @stretches == old @stretches
  claim every i, section in @sections {
    every j, stretch in @stretches {
      @peaks[i][j] == (old @peaks)[i][j] + load([booking], section, stretch.from)
    }
  }

  (first, end) = (@count_before(booking.run.span.from), @count_before(booking.run.span.to))
  for at, section in @sections {
    invariant every i in at..@sections.size { @peaks[i] == (old @peaks)[i] }

    if booking.passes(section) { raise(edit @peaks[at], first, end, booking.run.flow) }
  }
}

fn raise(edit flows: List<Int>, first: Size, end: Size, by: Flow) {
  claim flows.size == (old flows).size
  claim every j, flow in flows {
    flow == (old flows)[j] + if first <= j < end { by } else { 0 }
  }

  for j in first..end { flows[j] += by }
}

fn Loads.can_carry(self, booking: Booking) -> Bool {
  claim result == every i, section in @sections {
    every j, stretch in @stretches {
      if booking.passes(section) and booking.run.span.covers(stretch.from) {
        @peaks[i][j] + booking.run.flow <= section.capacity
      }
    }
  }

  (first, end) = (@count_before(booking.run.span.from), @count_before(booking.run.span.to))
  for i, section in @sections {
    if not booking.passes(section) { continue }

    room = section.capacity - booking.run.flow
    if @peaks[i][first..end].any(flow => flow > room) { return false }
  }

  true
}

// Whether `others` are all orders or `older` makeups, and at some time leave this one no room in a
// section that it passes through.
spec fn crowds_out(
  sections: [Section],
  others: [Booking],
  older: [Booking],
  makeup: Booking,
) -> Bool {
  (every other in others { other.makeup_id is none or older.has(other) })
    and any section in sections {
      makeup.passes(section) and any second in makeup.run.span.from..makeup.run.span.to {
        load(others, section, second) + makeup.run.flow > section.capacity
      }
    }
}

// The section is never over its capacity while a makeup is running through it.
spec fn is_safe_for_makeups(section: Section, bookings: [Booking]) -> Bool {
  every booking in bookings {
    booking.makeup_id is none
      or not booking.passes(section)
      or every second in booking.run.span.from..booking.run.span.to {
        load(bookings, section, second) <= section.capacity
      }
  }
}

spec fn is_in(spans: [Span], second: Int) -> Bool {
  any span in spans { span.covers(second) }
}

fn first_gap(busy: [Span], wanted: Span) -> Span {
  claim result.from >= wanted.from and result.to - result.from == wanted.to - wanted.from
  claim every second in result.from..result.to { not is_in(busy, second) }
  claim every start in wanted.from..result.from {
    any second in start..start + (wanted.to - wanted.from) { is_in(busy, second) }
  }

  length = wanted.to - wanted.from
  var from = wanted.from
  in_order = busy.sorted_by(span => span.from)
  for at, span in in_order {
    invariant every i in 0..at { in_order[i].to <= from }

    // Each start that has been passed over would run into a busy time.
    invariant every start in wanted.from..from {
      any second in start..start + length { is_in(busy, second) }
    }

    if span.from >= from + length { break }
    prove every start in from..span.to { is_in(busy, max(start, span.from)) }
    from = max(from, span.to)
  }

  Span { from, to: from + length }
}

// The times when the gate or a section has no room for `flow`.
fn busy_times(route: Route, bookings: [Booking], flow: PositiveFlow) -> List<Span> {
  require route.sections.all(section => section.capacity >= flow)
  claim every second: Int {
    is_in(result, second) == not is_free(route, bookings, flow, second)
  }

  times_open(route.gate_id, bookings) + times_full(route.sections, bookings, flow)
}

spec fn is_full(sections: [Section], bookings: [Booking], flow: Int, second: Int) -> Bool {
  any section in sections { load(bookings, section, second) + flow > section.capacity }
}

// No booking starts or ends within one of these stretches, so its peak is its load all through.
fn times_full(sections: [Section], bookings: [Booking], flow: PositiveFlow) -> List<Span> {
  proved require sections.all(section => section.capacity >= flow)
  claim every second: Int {
    is_in(result, second) == is_full(sections, bookings, flow, second)
  }

  (changes, stretches) = (changes_of(bookings), stretches_of(bookings))
  var lacks_room = List.filled(stretches.size, false)
  for at, section in sections {
    invariant every j, stretch in stretches {
      lacks_room[j] == is_full(sections[..at], bookings, flow, stretch.from)
    }

    peaks = peaks_in(section, changes, stretches)
    prove every j, stretch in stretches { peaks[j] == load(bookings, section, stretch.from) } by {
      is_steady_in_a_stretch(bookings, section, stretch)
    }

    lacks_room =
      List.filled_by(peaks.size, j => lacks_room[j] or peaks[j] > section.capacity - flow)
  }

  prove every second: Int {
    is_in(stretches, second) or every section in sections { load(bookings, section, second) == 0 }
  }

  var full = List<Span>()
  for at, stretch in stretches {
    invariant every second: Int {
      is_in(full, second)
        == (is_in(stretches[..at], second) and is_full(sections, bookings, flow, second))
    }

    if lacks_room[at] { full.push(stretch) }
  }

  full
}

fn times_open(gate_id: Int, bookings: [Booking]) -> List<Span> {
  claim every second: Int { is_in(result, second) == is_open(bookings, gate_id, second) }

  bookings.filter(booking => booking.gate_id == gate_id).map(booking => booking.run.span)
}
