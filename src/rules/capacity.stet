// When the canals have room for a run.
import ./water { Flow, PositiveFlow, Run, Span }

pub data Section { id: Int, capacity: Flow }

// A gate, and every section that its water passes through.
pub data Route { gate_id: Int, sections: List<Section> }

// A run that's already planned, anywhere in the district. It's an order's if it has no `makeup_id`.
pub data Booking { gate_id: Int, section_ids: List<Int>, run: Run, makeup_id: Int? = none }

// The flow that's booked through a section during one second.
pub spec fn load(bookings: [Booking], section_id: Int, second: Int) -> Int {
  claim result >= 0

  bookings.sum(booking => {
    if booking.section_ids.has(section_id) and booking.run.span.covers(second) {
      Int(booking.run.flow)
    } else {
      0
    }
  })
}

spec fn is_open(bookings: [Booking], gate_id: Int, second: Int) -> Bool {
  any booking in bookings {
    booking.gate_id == gate_id and booking.run.span.covers(second)
  }
}

// Whether the gate is idle during this second, and each section above it can carry `flow` more.
pub spec fn is_free(route: Route, bookings: [Booking], flow: Int, second: Int) -> Bool {
  not is_open(bookings, route.gate_id, second) and every section in route.sections {
    load(bookings, section.id, second) + flow <= section.capacity
  }
}

pub fn has_room(route: Route, bookings: [Booking], run: Run) -> Bool {
  claim result
    == every second in run.span.from..run.span.to { is_free(route, bookings, run.flow, second) }

  first_opening(route, bookings, run) == run.span
}

// Moves `wanted` later, by as little as it takes for there to be room all through it. Returns none
// if some section is too small for its flow even when it's empty.
pub fn first_opening(route: Route, bookings: [Booking], wanted: Run) -> Span? {
  claim (result is none) == route.sections.any(section => section.capacity < wanted.flow)
  claim if result is some(span) {
    span.from >= wanted.span.from and span.to - span.from == wanted.span.to - wanted.span.from
  }

  claim if result is some(span) {
    every second in span.from..span.to { is_free(route, bookings, wanted.flow, second) }
  }

  // No earlier start would do.
  claim if result is some(span) {
    every start in wanted.span.from..span.from {
      any second in start..start + (span.to - span.from) {
        not is_free(route, bookings, wanted.flow, second)
      }
    }
  }

  if route.sections.any(section => section.capacity < wanted.flow) { return none }
  first_gap(busy_times(route, bookings, wanted.flow), wanted.span)
}

// The bookings that stand once these sections have less room than they had. Makeups that come
// earlier in the list are kept in preference to later ones. The sections are judged together, so a
// makeup that one of them can't carry takes no room in the others.
pub fn still_standing(sections: [Section], bookings: [Booking]) -> List<Booking> {
  claim every booking in bookings {
    if booking.makeup_id is none { result.has(booking) }
  }

  claim every section in sections { is_safe_for_makeups(section, result) }

  // Nothing is invented, or kept twice.
  claim every booking: Booking {
    result.count(each => each == booking) <= bookings.count(each => each == booking)
  }

  // A makeup is only dropped if orders and older makeups that stand have taken its room. So a newer
  // one never pushes it out.
  claim every at, booking in bookings {
    result.has(booking) or any count in 0..=result.size {
      crowds_out(sections, result[..count], bookings[..at], booking)
    }
  }

  var kept = bookings.filter(booking => booking.makeup_id is none)
  var loads = Loads.at_starts(sections, bookings)
  for at, order in kept {
    invariant loads.sections == sections and loads.has_starts_of(bookings)
    invariant loads.counts(kept[..at])

    loads.add(order)
  }

  for at, booking in bookings {
    invariant loads.sections == sections and loads.has_starts_of(bookings) and loads.counts(kept)
    invariant every one: Booking {
      kept.count(each => each == one)
        <= if one.makeup_id is none {
          bookings.count(each => each == one)
        } else {
          bookings[..at].count(each => each == one)
        }
    }

    invariant every each in kept { each.makeup_id is none or bookings[..at].has(each) }
    invariant every i in 0..at {
      kept.has(bookings[i]) or any count in 0..=kept.size {
        crowds_out(sections, kept[..count], bookings[..i], bookings[i])
      }
    }

    invariant every section in sections { is_safe_for_makeups(section, kept) }

    if booking.makeup_id is none or not loads.can_carry(booking) { continue }

    prove every section in sections {
      every second in booking.run.span.from..booking.run.span.to {
        if booking.section_ids.has(section.id) {
          load(kept, section.id, second) + booking.run.flow <= section.capacity
        }
      }
    } by {
      peaks_at_a_start(kept, section.id, loads.starts, booking.run.span.from, second)
    }

    kept.push(booking)
    loads.add(booking)
  }

  kept
}

// The flow through each section at each time when a booking starts, which is when a load can rise.
// A makeup is judged by just the times in its own run, since there may be thousands of both.
type Loads { sections: List<Section>, starts: List<Int>, flows: List<List<Int>> }
  claim @starts.is_sorted() and @flows.size == @sections.size
  claim every row in @flows { row.size == @starts.size }

spec fn Loads.has_starts_of(self, bookings: [Booking]) -> Bool {
  every booking in bookings { @starts.has(booking.run.span.from) }
}

spec fn Loads.counts(self, bookings: [Booking]) -> Bool {
  every i, section in @sections {
    every j, start in @starts { @flows[i][j] == load(bookings, section.id, start) }
  }
}

// None of the bookings is counted until it's added.
fn Loads.at_starts(sections: [Section], bookings: [Booking]) -> Loads {
  claim result.sections == sections and result.has_starts_of(bookings) and result.counts([])

  starts = bookings.map(booking => booking.run.span.from).sorted()
  Loads { sections, starts, flows: List.filled(sections.size, List.filled(starts.size, 0)) }
}

fn Loads.starts_before(self, second: Int) -> Size {
  claim result <= @starts.size and every j, start in @starts { (j < result) == (start < second) }

  @starts.partition_point(start => start < second)
}

fn Loads.add(edit self, booking: Booking) {
  claim @sections == old @sections and @starts == old @starts
  claim every i, section in @sections {
    every j, start in @starts {
      @flows[i][j] == (old @flows)[i][j] + load([booking], section.id, start)
    }
  }

  (first, end) = (@starts_before(booking.run.span.from), @starts_before(booking.run.span.to))
  for at, section in @sections {
    invariant every i in at..@sections.size { @flows[i] == (old @flows)[i] }

    if booking.section_ids.has(section.id) { raise(edit @flows[at], first, end, booking.run.flow) }
  }
}

fn raise(edit flows: List<Int>, first: Size, end: Size, by: Flow) {
  claim flows.size == (old flows).size
  claim every j, flow in flows {
    flow == (old flows)[j] + if first <= j < end { by } else { 0 }
  }

  for j in first..end { flows[j] += by }
}

fn Loads.can_carry(self, booking: Booking) -> Bool {
  claim result == every i, section in @sections {
    every j, start in @starts {
      if booking.section_ids.has(section.id) and booking.run.span.covers(start) {
        @flows[i][j] + booking.run.flow <= section.capacity
      }
    }
  }

  (first, end) = (@starts_before(booking.run.span.from), @starts_before(booking.run.span.to))
  for i, section in @sections {
    if not booking.section_ids.has(section.id) { continue }

    room = section.capacity - booking.run.flow
    if @flows[i][first..end].any(flow => flow > room) { return false }
  }

  true
}

// The load at this second is no more than it was at one of the `starts` since `from`.
proof fn peaks_at_a_start(
  bookings: [Booking],
  section_id: Int,
  starts: [Int],
  from: Int,
  second: Int,
) {
  decreases second - from
  require from <= second and starts.has(from)
  require every booking in bookings { starts.has(booking.run.span.from) }
  claim any start in starts {
    from <= start <= second
      and load(bookings, section_id, second) <= load(bookings, section_id, start)
  }

  if not starts.has(second) {
    // Whatever runs in this second was already running in the one before.
    prove load(bookings, section_id, second) <= load(bookings, section_id, second - 1)
    peaks_at_a_start(bookings, section_id, starts, from, second - 1)
  }
}

// Whether `others` are all orders or `older` makeups, and at some time leave this one no room in a
// section that it passes through.
spec fn crowds_out(
  sections: [Section],
  others: [Booking],
  older: [Booking],
  makeup: Booking,
) -> Bool {
  (every other in others { other.makeup_id is none or older.has(other) })
    and any section in sections {
      makeup.section_ids.has(section.id)
        and any second in makeup.run.span.from..makeup.run.span.to {
          load(others, section.id, second) + makeup.run.flow > section.capacity
        }
    }
}

// The section is never over its capacity while a makeup is running through it.
spec fn is_safe_for_makeups(section: Section, bookings: [Booking]) -> Bool {
  every booking in bookings {
    booking.makeup_id is none
      or not booking.section_ids.has(section.id)
      or every second in booking.run.span.from..booking.run.span.to {
        load(bookings, section.id, second) <= section.capacity
      }
  }
}

spec fn is_in(spans: [Span], second: Int) -> Bool {
  any span in spans { span.covers(second) }
}

fn first_gap(busy: [Span], wanted: Span) -> Span {
  claim result.from >= wanted.from and result.to - result.from == wanted.to - wanted.from
  claim every second in result.from..result.to { not is_in(busy, second) }
  claim every start in wanted.from..result.from {
    any second in start..start + (wanted.to - wanted.from) { is_in(busy, second) }
  }

  length = wanted.to - wanted.from
  var from = wanted.from
  in_order = busy.sorted_by(span => span.from)
  for at, span in in_order {
    invariant every i in 0..at { in_order[i].to <= from }

    // Each start that has been passed over would run into a busy time.
    invariant every start in wanted.from..from {
      any second in start..start + length { is_in(busy, second) }
    }

    if span.from >= from + length { break }
    prove every start in from..span.to { is_in(busy, max(start, span.from)) }
    from = max(from, span.to)
  }

  Span { from, to: from + length }
}

// The times when the gate or a section has no room for `flow`.
fn busy_times(route: Route, bookings: [Booking], flow: PositiveFlow) -> List<Span> {
  require route.sections.all(section => section.capacity >= flow)
  claim every second: Int {
    is_in(result, second) == not is_free(route, bookings, flow, second)
  }

  var busy = times_open(route.gate_id, bookings)
  for section in route.sections {
    busy.append(times_above(changes_in(section.id, bookings), section.capacity - flow))
  }

  busy
}

fn times_open(gate_id: Int, bookings: [Booking]) -> List<Span> {
  claim every second: Int { is_in(result, second) == is_open(bookings, gate_id, second) }

  bookings.filter(booking => booking.gate_id == gate_id).map(booking => booking.run.span)
}

// A step up or down in a section's load.
data Change { at: Int, by: Int }

spec fn level(changes: [Change], second: Int) -> Int {
  changes.sum(change => if change.at <= second { change.by } else { 0 })
}

spec fn is_in_order(changes: [Change]) -> Bool {
  every i in 0..changes.size {
    every j in i..changes.size { changes[i].at <= changes[j].at }
  }
}

fn changes_in(section_id: Int, bookings: [Booking]) -> List<Change> {
  claim every second: Int { level(result, second) == load(bookings, section_id, second) }
  claim is_in_order(result) and result.sum(change => change.by) == 0

  var changes = List<Change>()
  for booking in bookings {
    invariant changes.sum(change => change.by) == 0

    if booking.section_ids.has(section_id) {
      changes.push(Change { at: booking.run.span.from, by: booking.run.flow })
      changes.push(Change { at: booking.run.span.to, by: -booking.run.flow })
    }
  }

  changes.sort_by_int(change => change.at)
  changes
}

fn times_above(changes: [Change], limit: Flow) -> List<Span> {
  proved require is_in_order(changes) and changes.sum(change => change.by) == 0
  claim every second: Int { is_in(result, second) == (level(changes, second) > limit) }

  var spans = List<Span>(), total = 0
  for i, change in changes {
    invariant total == changes[..i].sum(each => each.by)
    invariant every second: Int {
      is_in(spans, second)
        == ((i == changes.size or second < changes[i].at) and level(changes, second) > limit)
    }

    total += change.by
    if total > limit and changes.get(i + 1) is some(next) and change.at < next.at {
      spans.push(Span { from: change.at, to: next.at })
    }
  }

  spans
}
