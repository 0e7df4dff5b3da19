// Facts about `due_at`, each shown a second at a time.
part of late_refusal

// Whether the order at `i` can't take this second, as it's due nothing or has had no run.
spec fn is_passed_over(
  reading: Reading,
  orders: [Order],
  short: [Int],
  i: Int,
  second: Int,
) -> Bool {
  due_at(reading, orders, short, i, second) == 0
    or 0 <= i < orders.size and last_ended(reading, orders[i], second) is none
}

spec fn is_gap(orders: [Order], from: Int, to: Int) -> Bool {
  every second in from..to { runs_during(orders, second) == 0 }
}

// ## Why a gap at a time comes to the same as a second at a time

proof fn nothing_counts_in_runs(
  reading: Reading,
  orders: [Order],
  short: [Int],
  from: Int,
  to: Int,
) {
  require from <= to and every second in from..to { runs_during(orders, second) > 0 }
  claim every i: Int {
    due_at(reading, orders, short, i, to) == due_at(reading, orders, short, i, from)
  }

  decreases to - from

  if from < to { nothing_counts_in_runs(reading, orders, short, from, to - 1) }
}

proof fn no_run_ends_in_gap(reading: Reading, orders: [Order], from: Int, to: Int) {
  require is_gap(orders, from, to)
  claim if from <= to {
    every order in orders {
      last_ended(reading, order, to) == last_ended(reading, order, from)
    }
  }

  if from <= to {
    prove every order in orders {
      last_ended(reading, order, to) == last_ended(reading, order, from)
    } by {
      prove every run in order.runs { not (from < run.span.to <= to) } by {
        prove runs_during(orders, run.span.to - 1) > 0
      }
    }
  }
}

proof fn oldest_takes_each_second(
  reading: Reading,
  orders: [Order],
  short: [Int],
  i: Int,
  run: Run,
  from: Int,
  to: Int,
) {
  spec due = due_at(reading, orders, short, i, from)
  spec flow = flow_refused(reading, run.flow)

  require 0 <= i < orders.size == short.size
    and reading.span.from <= from <= to
    and is_gap(orders, from, to)
  require every older in 0..i { is_passed_over(reading, orders, short, older, from) }
  require last_ended(reading, orders[i], from) == run and due > 0 and flow * (to - from - 1) < due

  claim due_at(reading, orders, short, i, to) == max(due - flow * (to - from), 0)
  claim every j in 0..orders.size {
    j == i or due_at(reading, orders, short, j, to) == due_at(reading, orders, short, j, from)
  }

  decreases to - from

  if from < to {
    oldest_takes_each_second(reading, orders, short, i, run, from, to - 1)
    no_run_ends_in_gap(reading, orders, from, to - 1)
  }
}

proof fn nobody_is_left(
  reading: Reading,
  orders: [Order],
  short: [Int],
  start: Int,
  from: Int,
  to: Int,
) {
  require reading.span.from <= start <= from <= to and is_gap(orders, start, to)
  require from == to or every i, order in orders {
    due_at(reading, orders, short, i, from) == 0 or last_ended(reading, order, start) is none
  }

  claim every i in 0..orders.size {
    due_at(reading, orders, short, i, to) == due_at(reading, orders, short, i, from)
  }

  decreases to - from

  if from < to {
    nobody_is_left(reading, orders, short, start, from, to - 1)
    no_run_ends_in_gap(reading, orders, start, to - 1)
  }
}

// ## Why no refused litre counts twice

// The seconds of the runs that are in the reading, up to `until`.
pub spec fn seconds_in_runs(reading: Reading, orders: [Order], until: Int) -> Int {
  orders
    .flat_map(order => order.runs)
    .sum(run => max(min(run.span.to, until) - max(run.span.from, reading.span.from), 0))
}

// What's been taken off the first `count` orders.
pub spec fn taken_off(
  reading: Reading,
  orders: [Order],
  short: [Int],
  count: Int,
  until: Int,
) -> Int {
  range_list(0, count).sum(i => (short.get(i) else 0) - due_at(reading, orders, short, i, until))
}

proof fn one_order_takes_a_second(
  reading: Reading,
  orders: [Order],
  short: [Int],
  most: Int,
  count: Int,
  second: Int,
) {
  spec counted = taken_off(reading, orders, short, count, second + 1)
    - taken_off(reading, orders, short, count, second)

  require 0 <= count <= orders.size == short.size and reading.span.from <= second
  require every order in orders {
    every run in order.runs { run.flow <= most }
  }

  claim counted <= flow_refused(reading, most)
  claim counted <= 0
    or runs_during(orders, second) == 0
      and any i in 0..count { not is_passed_over(reading, orders, short, i, second) }

  decreases count

  if count > 0 {
    one_order_takes_a_second(reading, orders, short, most, count - 1, second)
  }
}

pub proof fn each_second_counts_once(
  reading: Reading,
  orders: [Order],
  short: [Int],
  most: Int,
  until: Int,
) {
  require orders.size == short.size and reading.span.from <= until
  require every second: Int { runs_during(orders, second) <= 1 }
  require every order in orders {
    every run in order.runs { run.flow <= most }
  }

  claim taken_off(reading, orders, short, orders.size, until)
    <= flow_refused(reading, most)
      * (until - reading.span.from - seconds_in_runs(reading, orders, until))
  decreases until - reading.span.from

  if reading.span.from < until {
    each_second_counts_once(reading, orders, short, most, until - 1)
    one_order_takes_a_second(reading, orders, short, most, orders.size, until - 1)
    prove seconds_in_runs(reading, orders, until)
      == seconds_in_runs(reading, orders, until - 1) + runs_during(orders, until - 1)
  }
}
