// Which orders a refusal counts against, when the water was offered after their runs had ended.
part late_refusal_lemmas

import ./matching { Order, Reading }
import ./water { Flow, Litres, Run, Span }

// What the order at `i` is still due, once each of the reading's seconds before `until` has been
// looked at. `short` is what each order was due before any of them.
pub spec fn due_at(reading: Reading, orders: [Order], short: [Int], i: Int, until: Int) -> Int {
  claim if 0 <= i < short.size { result <= max(short[i], 0) }
  decreases max(until - reading.span.from, 0)

  if i < 0 or i >= orders.size or i >= short.size { return 0 }
  if until <= reading.span.from { return short[i] }

  second = until - 1
  due = due_at(reading, orders, short, i, second)
  run = last_ended(reading, orders[i], second) else return due
  is_oldest = every older in 0..i {
    due_at(reading, orders, short, older, second) == 0
      or last_ended(reading, orders[older], second) is none
  }

  if is_oldest and runs_during(orders, second) == 0 {
    max(due - flow_refused(reading, run.flow), 0)
  } else {
    due
  }
}

// Of the order's runs that the reading overlaps, the last to have ended by this second.
spec fn last_ended(reading: Reading, order: Order, second: Int) -> Run? {
  order.runs.filter(run => reading.span.from < run.span.to <= second).max_by(run => run.span.to)
}

// How many runs have this second in their hours.
pub spec fn runs_during(orders: [Order], second: Int) -> Int {
  orders.flat_map(order => order.runs).count(run => run.span.covers(second))
}

// How much of an ordered flow was offered and not taken.
pub spec fn flow_refused(reading: Reading, ordered: Int) -> Int {
  min(reading.flow + reading.turned_away_flow, ordered) - min(reading.flow, ordered)
}

// Takes the reading's late refusals off `due`, which has an amount for each order.
pub fn take_off(edit due: List<Litres>, reading: Reading, orders: [Order]) {
  proved require due.size == orders.size
  claim due.size == orders.size
  claim every i, litres in due {
    litres == due_at(reading, orders, old due, i, reading.span.to)
  }

  spec short = due
  spec var done = reading.span.from
  gaps = gaps_in(reading.span, orders.flat_map(order => order.runs))
  for at, gap in gaps {
    invariant done == if at == 0 { reading.span.from } else { gaps[at - 1].to }
    invariant due.size == orders.size
    invariant every i, litres in due { litres == due_at(reading, orders, short, i, done) }

    proof nothing_counts_in_runs(reading, orders, short, done, gap.from)
    spec done = gap.to

    // No run ends within a gap, so the orders take its seconds in turn, until they're due nothing.
    var second = gap.from
    for i, order in orders {
      invariant gap.from <= second <= gap.to and due.size == orders.size
      invariant every j, litres in due { litres == due_at(reading, orders, short, j, second) }
      invariant second == gap.to or every older in 0..i {
        due[older] == 0 or last_ended(reading, orders[older], gap.from) is none
      }

      if second == gap.to { break }
      if due[i] == 0 { continue }

      run = last_run_before(gap, reading, order) else continue
      flow = reading.refused_of(run)
      left = gap.to - second
      seconds = if flow == 0 { left } else { min(due[i].ceil_div(flow), left) }
      proof no_run_ends_in_gap(reading, orders, gap.from, second)
      proof oldest_takes_each_second(reading, orders, short, i, run, second, second + seconds)
      due[i] -= min(flow * seconds, due[i])
      second += seconds
    }

    proof no_run_ends_in_gap(reading, orders, gap.from, second - 1)
    proof nobody_is_left(reading, orders, short, gap.from, second, gap.to)
  }

  proof nothing_counts_in_runs(reading, orders, short, done, reading.span.to)
}

fn last_run_before(gap: Span, reading: Reading, order: Order) -> Run? {
  spec ended =
    order.runs.filter(run => reading.span.overlap(run.span) > 0 and run.span.to <= gap.from)

  proved require gap.to <= reading.span.to
  claim result == last_ended(reading, order, gap.from)
  claim if result is some(last) {
    ended.has(last) and every run in ended { run.span.to <= last.span.to }
  } else {
    ended.is_empty()
  }

  order.runs.filter(run => reading.span.from < run.span.to <= gap.from).max_by(run => run.span.to)
}

// The parts of `span` that are in none of the runs, in order of time.
fn gaps_in(span: Span, runs: [Run]) -> List<Span> {
  claim every i in 0..result.size {
    every j in i + 1..result.size { result[i].to <= result[j].from }
  }

  claim every gap in result { span.from <= gap.from and gap.to <= span.to }
  claim every second in span.from..span.to {
    (any gap in result { gap.covers(second) }) == every run in runs { not run.span.covers(second) }
  }

  var gaps = List<Span>(), from = span.from
  in_order = runs.sorted_by(run => run.span.from)
  for at, run in in_order {
    invariant from >= span.from
    invariant every i in 0..at { in_order[i].span.to <= from }
    invariant every gap in gaps { span.from <= gap.from and gap.to <= min(from, span.to) }
    invariant every second in span.from..min(from, span.to) {
      (any gap in gaps { gap.covers(second) })
        == every each in runs { not each.span.covers(second) }
    }

    if run.span.from >= span.to { break }
    if from < run.span.from { gaps.push(Span { from, to: run.span.from }) }
    from = max(from, run.span.to)
  }

  if from < span.to { gaps.push(Span { from, to: span.to }) }
  gaps
}
