// Which orders a refusal counts against, when the water was offered after their runs had ended.
import ./matching { Order, Reading }
import ./water { Run }

// What the order at `i` is still due, once each of the reading's seconds before `until` has been
// looked at. `short` is what each order was due before any of them.
pub spec fn due_at(reading: Reading, orders: [Order], short: [Int], i: Int, until: Int) -> Int {
  if i < 0 or i >= orders.size or i >= short.size { return 0 }
  if until <= reading.span.from { return short[i] }

  second = until - 1
  due = due_at(reading, orders, short, i, second)
  run = last_ended(reading, orders[i], second) else return due
  is_oldest = every older in 0..i {
    due_at(reading, orders, short, older, second) == 0
      or last_ended(reading, orders[older], second) is none
  }

  if is_oldest and runs_during(orders, second) == 0 {
    max(due - flow_refused(reading, run.flow), 0)
  } else {
    due
  }
}

// Of the order's runs that the reading overlaps, the last to have ended by this second.
spec fn last_ended(reading: Reading, order: Order, second: Int) -> Run? {
  order.runs.filter(run => reading.span.from < run.span.to <= second).max_by(run => run.span.to)
}

// How many runs have this second in their hours.
pub spec fn runs_during(orders: [Order], second: Int) -> Int {
  orders.flat_map(order => order.runs).count(run => run.span.covers(second))
}

// How much of an ordered flow was offered and not taken.
pub spec fn flow_refused(reading: Reading, ordered: Int) -> Int {
  min(reading.flow + reading.turned_away_flow, ordered) - min(reading.flow, ordered)
}
