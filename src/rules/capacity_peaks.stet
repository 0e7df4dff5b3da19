// Finds the most that a section carries in each stretch of time, in one pass over the bookings.
part of capacity

spec fn are_in_order(stretches: [Span]) -> Bool {
  every i in 0..stretches.size {
    every j in i + 1..stretches.size { stretches[i].to <= stretches[j].from }
  }
}

spec fn splits(span: Span, stretch: Span) -> Bool {
  stretch.from < span.from < stretch.to or stretch.from < span.to < stretch.to
}

// Whether `span` is made up of whole stretches.
spec fn divides(stretches: [Span], span: Span) -> Bool {
  (every second in span.from..span.to { is_in(stretches, second) })
    and every stretch in stretches { not splits(span, stretch) }
}

// Cuts up time wherever one of the bookings starts or ends.
fn stretches_of(bookings: [Booking]) -> List<Span> {
  claim are_in_order(result) and every booking in bookings { divides(result, booking.run.span) }

  ends = bookings.map(each => each.run.span.from) + bookings.map(each => each.run.span.to)
  spans_between(ends.sorted())
}

fn spans_between(cuts: [Int]) -> List<Span> {
  proved require cuts.is_sorted()
  claim are_in_order(result)
  claim every span in result {
    every cut in cuts { not (span.from < cut < span.to) }
  }

  claim cuts.is_empty() or every second in cuts[0]..cuts[cuts.size - 1] { is_in(result, second) }

  var spans = List<Span>(), from = cuts.first() else return []
  for at, to in cuts {
    invariant from == cuts[max(at - 1, 0)] and every span in spans { span.to <= from }

    if from < to { spans.push(Span { from, to }) }
    from = to
  }

  spans
}

// A step up or down in the load of each section as far as `depth`.
data Change { at: Int, depth: Int, by: Int }

fn Change.by_in(self, section: Section) -> Int {
  if section.depth <= @depth { @by } else { 0 }
}

spec fn level(changes: [Change], section: Section, second: Int) -> Int {
  changes.sum(change => if change.at <= second { change.by_in(section) } else { 0 })
}

spec fn is_in_order(changes: [Change]) -> Bool {
  every i in 0..changes.size {
    every j in i..changes.size { changes[i].at <= changes[j].at }
  }
}

fn changes_of(bookings: [Booking]) -> List<Change> {
  claim is_in_order(result)
  claim every section: Section {
    every second: Int {
      level(result, section, second) == load(bookings, section, second)
    }
  }

  var changes = List<Change>()
  changes.reserve(2 * bookings.size)
  for booking in bookings {
    Booking { depth, run, .. } = booking
    changes.push(Change { at: run.span.from, depth, by: run.flow })
    changes.push(Change { at: run.span.to, depth, by: -run.flow })
  }

  changes.sort_by_int(change => change.at)
  changes
}

spec fn peak(bookings: [Booking], section: Section, from: Int, to: Int) -> Int {
  claim result >= 0 and every second in from..to { load(bookings, section, second) <= result }
  claim to <= from or any second in from..to { load(bookings, section, second) == result }
  decreases max(to - from, 0)

  if to <= from {
    0
  } else {
    max(peak(bookings, section, from, to - 1), load(bookings, section, to - 1))
  }
}

spec fn is_peak(flow: Int, changes: [Change], section: Section, from: Int, to: Int) -> Bool {
  (every second in from..to { level(changes, section, second) <= flow })
    and (flow == 0 or any second in from..to { level(changes, section, second) == flow })
}

// The most that the section carries during each of the stretches.
fn peaks_in(section: Section, changes: [Change], stretches: [Span]) -> List<Int> {
  proved require is_in_order(changes) and are_in_order(stretches)
  claim result.size == stretches.size
  claim every j, most in result {
    is_peak(most, changes, section, stretches[j].from, stretches[j].to)
  }

  var peaks = List<Int>(), done = 0, total = 0
  peaks.reserve(stretches.size)
  for at, stretch in stretches {
    invariant 0 <= done <= changes.size
      and total == changes[..done].sum(each => each.by_in(section))
    invariant at == stretches.size or every i in 0..done { changes[i].at <= stretches[at].from }

    var second = stretch.from, most = 0
    while second < stretch.to {
      invariant is_peak(most, changes, section, stretch.from, second)

      while done < changes.size and changes[done].at <= second {
        invariant every i in 0..done { changes[i].at <= second }

        total += changes[done].by_in(section)
        done += 1
      }

      next = if done < changes.size { min(changes[done].at, stretch.to) } else { stretch.to }
      prove every later in second..next { level(changes, section, later) == total } by {
        level_is_a_prefix_sum(changes, section, done, later)
      }

      prove level(changes, section, second) == total
      most = max(most, total)
      second = next
    }

    peaks.push(most)
  }

  peaks
}

proof fn level_is_a_prefix_sum(changes: [Change], section: Section, done: Int, second: Int) {
  require 0 <= done <= changes.size
  require every i, change in changes { (i < done) == (change.at <= second) }
  claim level(changes, section, second) == changes[..done].sum(each => each.by_in(section))
}

proof fn is_steady_in_a_stretch(bookings: [Booking], section: Section, stretch: Span) {
  require every booking in bookings { not splits(booking.run.span, stretch) }
  claim every second in stretch.from..stretch.to {
    load(bookings, section, second) == load(bookings, section, stretch.from)
  }
}

proof fn raises_the_peak(bookings: [Booking], added: Booking, section: Section, stretch: Span) {
  require not splits(added.run.span, stretch)
  claim peak(bookings + [added], section, stretch.from, stretch.to)
    == peak(bookings, section, stretch.from, stretch.to) + load([added], section, stretch.from)

  prove every second in stretch.from..stretch.to {
    load(bookings + [added], section, second)
      == load(bookings, section, second) + load([added], section, stretch.from)
  }
}
