// Finds the most that a section carries in each stretch of time, in one pass over the bookings.
part of capacity

// Whether each stretch has ended by the time that the next one starts.
spec fn follow_one_another(stretches: [Span]) -> Bool {
  every i in 0..stretches.size {
    every j in i + 1..stretches.size { stretches[i].to <= stretches[j].from }
  }
}

spec fn splits(span: Span, stretch: Span) -> Bool {
  stretch.from < span.from < stretch.to or stretch.from < span.to < stretch.to
}

// Whether `span` is made up of whole stretches.
spec fn divides(stretches: [Span], span: Span) -> Bool {
  (every second in span.from..span.to { is_in(stretches, second) })
    and every stretch in stretches { not splits(span, stretch) }
}

// Cuts up time wherever one of the bookings starts or ends.
fn stretches_of(bookings: [Booking]) -> List<Span> {
  claim follow_one_another(result)
    and every booking in bookings { divides(result, booking.run.span) }

  ends = bookings.map(each => each.run.span.from) + bookings.map(each => each.run.span.to)
  spans_between(ends.sorted())
}

fn spans_between(cuts: [Int]) -> List<Span> {
  proved require cuts.is_sorted()
  claim follow_one_another(result)
  claim every span in result {
    every cut in cuts { not (span.from < cut < span.to) }
  }

  claim cuts.is_empty() or every second in cuts[0]..cuts[cuts.size - 1] { is_in(result, second) }

  var spans = List<Span>(), from = cuts.first() else return []
  for at, to in cuts {
    invariant from == cuts[max(at - 1, 0)] and every span in spans { span.to <= from }

    if from < to { spans.push(Span { from, to }) }
    from = to
  }

  spans
}

// A step up or down in the load of each section as far as `depth`.
data Change { at: Int, depth: Int, by: Int }

fn Change.by_in(self, section: Section) -> Int {
  if section.depth <= @depth { @by } else { 0 }
}

spec fn level(changes: [Change], section: Section, second: Int) -> Int {
  changes.sum(change => if change.at <= second { change.by_in(section) } else { 0 })
}

spec fn is_sorted_by_time(changes: [Change]) -> Bool {
  every i in 0..changes.size {
    every j in i..changes.size { changes[i].at <= changes[j].at }
  }
}

fn changes_of(bookings: [Booking]) -> List<Change> {
  claim is_sorted_by_time(result)
  claim every section: Section {
    every second: Int {
      level(result, section, second) == load(bookings, section, second)
    }
  }

  var changes = List<Change>()
  changes.reserve(2 * bookings.size)
  for booking in bookings {
    Booking { depth, run, .. } = booking
    changes.push(Change { at: run.span.from, depth, by: run.flow })
    changes.push(Change { at: run.span.to, depth, by: -run.flow })
  }

  changes.sort_by_int(change => change.at)
  changes
}

spec fn peak(bookings: [Booking], section: Section, from: Int, to: Int) -> Int {
  claim result >= 0 and every second in from..to { load(bookings, section, second) <= result }
  claim to <= from or any second in from..to { load(bookings, section, second) == result }
  decreases max(to - from, 0)

  if to <= from {
    0
  } else {
    max(peak(bookings, section, from, to - 1), load(bookings, section, to - 1))
  }
}

spec fn is_peak(flow: Int, changes: [Change], section: Section, from: Int, to: Int) -> Bool {
  (every second in from..to { level(changes, section, second) <= flow })
    and (flow == 0 or any second in from..to { level(changes, section, second) == flow })
}

// The most that the section carries during each of the stretches.
fn peaks_in(section: Section, changes: [Change], stretches: [Span]) -> List<Int> {
  proved require is_sorted_by_time(changes) and follow_one_another(stretches)
  claim result.size == stretches.size
  claim every j, most in result {
    is_peak(most, changes, section, stretches[j].from, stretches[j].to)
  }

  var peaks = List<Int>(), done = 0, total = 0
  peaks.reserve(stretches.size)
  for at, stretch in stretches {
    invariant 0 <= done <= changes.size
      and total == changes[..done].sum(each => each.by_in(section))
    invariant at == stretches.size or every i in 0..done { changes[i].at <= stretches[at].from }

    var second = stretch.from, most = 0
    while second < stretch.to {
      invariant is_peak(most, changes, section, stretch.from, second)

      while done < changes.size and changes[done].at <= second {
        invariant every i in 0..done { changes[i].at <= second }

        total += changes[done].by_in(section)
        done += 1
      }

      next = if done < changes.size { min(changes[done].at, stretch.to) } else { stretch.to }
      prove every later in second..next { level(changes, section, later) == total } by {
        level_is_a_prefix_sum(changes, section, done, later)
      }

      prove level(changes, section, second) == total
      most = max(most, total)
      second = next
    }

    peaks.push(most)
  }

  peaks
}

// The peak flow through each section, in each stretch of time in which no makeup starts or ends. A
// makeup adds the same flow to all of a stretch, so this doesn't grow with the number of orders.
type Loads { sections: List<Section>, stretches: List<Span>, peaks: List<List<Int>> }
  claim follow_one_another(@stretches) and @peaks.size == @sections.size
  claim every row in @peaks { row.size == @stretches.size }

spec fn Loads.counts(self, bookings: [Booking]) -> Bool {
  every i, section in @sections {
    every j, stretch in @stretches {
      @peaks[i][j] == peak(bookings, section, stretch.from, stretch.to)
    }
  }
}

fn Loads.of(bookings: [Booking], sections: [Section], stretches: [Span]) -> Loads {
  proved require follow_one_another(stretches)
  claim result.sections == sections and result.stretches == stretches and result.counts(bookings)

  changes = changes_of(bookings)
  Loads {
    sections,
    stretches,
    peaks: sections.map(section => peaks_in(section, changes, stretches)),
  }
}

fn Loads.count_before(self, second: Int) -> Size {
  claim result <= @stretches.size
  claim every j, stretch in @stretches { (j < result) == (stretch.from < second) }

  @stretches.partition_point(stretch => stretch.from < second)
}

fn Loads.add(edit self, booking: Booking) {
  claim @sections == old @sections and @stretches == old @stretches
  claim every i, section in @sections {
    every j, stretch in @stretches {
      @peaks[i][j] == (old @peaks)[i][j] + load([booking], section, stretch.from)
    }
  }

  (first, end) = (@count_before(booking.run.span.from), @count_before(booking.run.span.to))
  for at, section in @sections {
    invariant every i in at..@sections.size { @peaks[i] == (old @peaks)[i] }

    if booking.passes(section) { raise(edit @peaks[at], first, end, booking.run.flow) }
  }
}

fn raise(edit flows: List<Int>, first: Size, end: Size, by: Flow) {
  claim flows.size == (old flows).size
  claim every j, flow in flows {
    flow == (old flows)[j] + if first <= j < end { by } else { 0 }
  }

  for j in first..end { flows[j] += by }
}

fn Loads.can_carry(self, booking: Booking) -> Bool {
  claim result == every i, section in @sections {
    every j, stretch in @stretches {
      if booking.passes(section) and booking.run.span.covers(stretch.from) {
        @peaks[i][j] + booking.run.flow <= section.capacity
      }
    }
  }

  (first, end) = (@count_before(booking.run.span.from), @count_before(booking.run.span.to))
  for i, section in @sections {
    if not booking.passes(section) { continue }

    room = section.capacity - booking.run.flow
    if @peaks[i][first..end].any(flow => flow > room) { return false }
  }

  true
}

proof fn level_is_a_prefix_sum(changes: [Change], section: Section, done: Int, second: Int) {
  require 0 <= done <= changes.size
  require every i, change in changes { (i < done) == (change.at <= second) }
  claim level(changes, section, second) == changes[..done].sum(each => each.by_in(section))
}

proof fn is_steady_in_a_stretch(bookings: [Booking], section: Section, stretch: Span) {
  require every booking in bookings { not splits(booking.run.span, stretch) }
  claim every second in stretch.from..stretch.to {
    load(bookings, section, second) == load(bookings, section, stretch.from)
  }
}

proof fn raises_the_peak(bookings: [Booking], added: Booking, section: Section, stretch: Span) {
  require not splits(added.run.span, stretch)
  claim peak(bookings + [added], section, stretch.from, stretch.to)
    == peak(bookings, section, stretch.from, stretch.to) + load([added], section, stretch.from)

  prove every second in stretch.from..stretch.to {
    load(bookings + [added], section, second)
      == load(bookings, section, second) + load([added], section, stretch.from)
  }
}
