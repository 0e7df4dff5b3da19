// Which orders a refusal counts against, when the water was offered after their runs had ended.
import ./matching { Order, Reading }
import ./water { Flow, Litres, Run, Span }

// What the order at `i` is still due, once each of the reading's seconds before `until` has been
// looked at. `short` is what each order was due before any of them.
pub spec fn due_at(reading: Reading, orders: [Order], short: [Int], i: Int, until: Int) -> Int {
  if i < 0 or i >= orders.size or i >= short.size { return 0 }
  if until <= reading.span.from { return short[i] }

  second = until - 1
  due = due_at(reading, orders, short, i, second)
  run = last_ended(reading, orders[i], second) else return due
  is_oldest = every older in 0..i {
    due_at(reading, orders, short, older, second) == 0
      or last_ended(reading, orders[older], second) is none
  }

  if is_oldest and runs_during(orders, second) == 0 {
    max(due - flow_refused(reading, run.flow), 0)
  } else {
    due
  }
}

// Of the order's runs that the reading overlaps, the last to have ended by this second.
spec fn last_ended(reading: Reading, order: Order, second: Int) -> Run? {
  order.runs.filter(run => reading.span.from < run.span.to <= second).max_by(run => run.span.to)
}

// How many runs have this second in their hours.
pub spec fn runs_during(orders: [Order], second: Int) -> Int {
  orders.flat_map(order => order.runs).count(run => run.span.covers(second))
}

// How much of an ordered flow was offered and not taken.
pub spec fn flow_refused(reading: Reading, ordered: Int) -> Int {
  min(reading.flow + reading.turned_away_flow, ordered) - min(reading.flow, ordered)
}

// Takes the reading's late refusals off `due`, which has an amount for each order.
pub fn take_off(edit due: List<Litres>, reading: Reading, orders: [Order]) {
  proved require due.size == orders.size
  claim due.size == orders.size
  claim every i, litres in due {
    litres == due_at(reading, orders, old due, i, reading.span.to)
  }

  for gap in gaps_in(reading.span, orders.flat_map(order => order.runs)) {
    take_off_gap(edit due, reading, orders, gap)
  }
}

// No run ends within a gap, so the orders take its seconds in turn, each until it's due nothing.
fn take_off_gap(edit due: List<Litres>, reading: Reading, orders: [Order], gap: Span) {
  var second = gap.from
  for i, order in orders {
    if second == gap.to { break }
    if due[i] == 0 { continue }

    run = last_run_before(gap, reading, order) else continue
    flow = reading.refused_of(run)
    seconds = if flow == 0 { gap.to - second } else { min(due[i].ceil_div(flow), gap.to - second) }
    due[i] -= min(flow * seconds, due[i])
    second += seconds
  }
}

fn last_run_before(gap: Span, reading: Reading, order: Order) -> Run? {
  order.runs.filter(run => reading.span.from < run.span.to <= gap.from).max_by(run => run.span.to)
}

// The parts of `span` that are in none of the runs, in order of time.
fn gaps_in(span: Span, runs: [Run]) -> List<Span> {
  var gaps = List<Span>(), from = span.from
  for run in runs.sorted_by(run => run.span.from) {
    if run.span.from >= span.to { break }
    if from < run.span.from { gaps.push(Span { from, to: run.span.from }) }
    from = max(from, run.span.to)
  }

  if from < span.to { gaps.push(Span { from, to: span.to }) }
  gaps
}
