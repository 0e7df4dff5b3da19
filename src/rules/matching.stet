// Which orders a reading's water is credited to, and how much of each the farmer turned away.
import ./late_refusal { due_at, flow_refused, runs_during }
import ./water { Flow, Litres, Run, Span }

// `flow` went through the gate, and the farmer was offered `turned_away_flow` more and refused it.
pub data Reading { span: Span, flow: Flow, turned_away_flow: Flow }

// `due` is what hasn't been delivered or turned away yet. `runs` are when it's meant to flow.
pub data Order { id: Int, due: Litres, runs: List<Run> }

pub data Credit { order_id: Int, delivered: Litres, turned_away: Litres }

// There's a credit for each order, in the same position.
pub data Match { credits: List<Credit>, unordered: Litres }

// The water that went through the gate during an order's runs.
spec fn measured_during(reading: Reading, order: Order) -> Int {
  claim result >= 0

  order.runs.sum(run => reading.flow * reading.span.overlap(run.span))
}

// The water that the farmer refused during an order's runs. Refusing more flow than they had
// ordered doesn't count against them.
spec fn refused_during(reading: Reading, order: Order) -> Int {
  order.runs.sum(run => flow_refused(reading, run.flow) * reading.span.overlap(run.span))
}

// What each order lacks once it has its water and the refusals during its runs. Only this much is
// left for late refusals to count against.
spec fn shortfalls(reading: Reading, orders: [Order], credits: [Credit]) -> [Int] {
  range_list(0, min(orders.size, credits.size))
    .map(i => max(orders[i].due - credits[i].delivered - refused_during(reading, orders[i]), 0))
}

// Each order gets the water that ran during its own hours first. What's left over, because the
// flow was high or the gate was open early or late, fills the orders from first to last. Then
// what was turned away late counts against those that are still short.
// `orders` are those with a run that the reading overlaps.
pub fn match_reading(reading: Reading, orders: [Order]) -> Match {
  spec short = shortfalls(reading, orders, result.credits)

  claim result.credits.size == orders.size
  claim every i, credit in result.credits { credit.order_id == orders[i].id }

  // Each litre is counted exactly once.
  claim result.credits.sum(credit => credit.delivered) + result.unordered
    == reading.flow * (reading.span.to - reading.span.from)

  // No order gets more than it's due, and no water is unordered while an order is still short.
  claim every i, credit in result.credits { credit.delivered + credit.turned_away <= orders[i].due }
  claim if result.unordered > 0 {
    every litres in short { litres == 0 }
  }

  // Nothing that the farmer refused is still due, whether it was on time or late, and they're
  // blamed for nothing else.
  claim every i, credit in result.credits {
    orders[i].due - credit.delivered - credit.turned_away
      == due_at(reading, orders, short, i, reading.span.to)
  }

  // One order doesn't take water that another needed from its own hours. The condition is true
  // unless their runs overlap, and a gate only takes one at a time.
  claim if orders.sum(order => measured_during(reading, order)) <= reading.litres() {
    every i, credit in result.credits {
      credit.delivered >= min(orders[i].due, measured_during(reading, orders[i]))
    }
  }

  // Spare water doesn't refill what the farmer refused.
  claim every i, credit in result.credits {
    credit.turned_away >= min(
      refused_during(reading, orders[i]),
      orders[i].due - measured_during(reading, orders[i]),
    )
  }

  // An order only gets water from outside its own hours once no older one is short.
  claim every i, credit in result.credits {
    if credit.delivered > measured_during(reading, orders[i]) {
      every older in 0..i { short[older] == 0 }
    }
  }

  var matched = credit_own_hours(reading, orders)
  fill_from_spare(edit matched, orders)
  spec before = matched.credits
  count_late_refusals(edit matched.credits, reading, orders)
  prove shortfalls(reading, orders, matched.credits) == shortfalls(reading, orders, before)
  matched
}

// No refused litre counts twice, and flow above the `most` that was ordered doesn't count at all.
pub proof fn refusals_count_once(reading: Reading, orders: [Order], most: Int) {
  spec credits = match_reading(reading, orders).credits
  spec flow = flow_refused(reading, most)

  require every second: Int { runs_during(orders, second) <= 1 }  // A gate takes one at a time.
  require every order in orders {
    every run in order.runs { run.flow <= most }
  }

  claim credits.sum(credit => credit.turned_away) <= flow * (reading.span.to - reading.span.from)

  spec short = shortfalls(reading, orders, credits)
  late_refusal.each_second_counts_once(reading, orders, short, most, reading.span.to)
  refused_during_is_at_most(reading, orders, most)
  prove credits.sum(credit => credit.turned_away)
    <= orders.sum(order => refused_during(reading, order))
      + late_refusal.taken_off(reading, orders, short, orders.size, reading.span.to)
}

spec fn fits(credits: [Credit], orders: [Order]) -> Bool {
  credits.size == orders.size and every i, credit in credits {
    credit.order_id == orders[i].id and credit.delivered + credit.turned_away <= orders[i].due
  }
}

spec fn is_filled(credit: Credit, order: Order) -> Bool {
  credit.delivered + credit.turned_away == order.due
}

spec fn Match.total(self) -> Int { @credits.sum(credit => credit.delivered) + @unordered }

fn credit_own_hours(reading: Reading, orders: [Order]) -> Match {
  claim fits(result.credits, orders) and result.total() == reading.litres()
  claim every i, credit in result.credits {
    credit.delivered <= measured_during(reading, orders[i])
  }

  claim every i, credit in result.credits {
    credit.turned_away == min(refused_during(reading, orders[i]), orders[i].due - credit.delivered)
  }

  claim if orders.sum(order => measured_during(reading, order)) <= reading.litres() {
    every i, credit in result.credits {
      credit.delivered == min(orders[i].due, measured_during(reading, orders[i]))
    }
  }

  var credits = List<Credit>(), left = reading.litres()
  for at, order in orders {
    invariant if orders.sum(each => measured_during(reading, each)) <= reading.litres() {
      orders[at..].sum(each => measured_during(reading, each)) <= left
        and every i, credit in credits {
          credit.delivered == min(orders[i].due, measured_during(reading, orders[i]))
        }
    }

    delivered = min(min(measured_in(reading, order), order.due), left)
    turned_away = min(refused_in(reading, order), order.due - delivered)
    credits.push(Credit { order_id: order.id, delivered, turned_away })
    left -= delivered
  }

  Match { credits, unordered: left }
}

fn fill_from_spare(edit matched: Match, orders: [Order]) {
  proved require fits(matched.credits, orders)
  claim fits(matched.credits, orders) and matched.total() == (old matched).total()
  claim every i, credit in matched.credits {
    before = (old matched).credits[i]
    credit.delivered >= before.delivered and credit.turned_away == before.turned_away
  }

  claim if matched.unordered > 0 {
    every i, credit in matched.credits { credit.delivered + credit.turned_away == orders[i].due }
  }

  claim every i, credit in matched.credits {
    if credit.delivered > (old matched).credits[i].delivered {
      every older in 0..i { is_filled(matched.credits[older], orders[older]) }
    }
  }

  for i, order in orders {
    edit credit = matched.credits[i]
    extra = min(order.due - credit.delivered - credit.turned_away, matched.unordered)
    credit.delivered += extra
    matched.unordered -= extra
  }
}

fn count_late_refusals(edit credits: List<Credit>, reading: Reading, orders: [Order]) {
  spec before = old credits
  spec short = shortfalls(reading, orders, before)

  proved require fits(credits, orders) and every i, credit in credits {
    credit.turned_away == min(refused_during(reading, orders[i]), orders[i].due - credit.delivered)
  }

  claim fits(credits, orders)
  claim credits.map(credit => credit.delivered) == before.map(credit => credit.delivered)
  claim every i, credit in credits {
    credit.delivered == before[i].delivered
      and credit.turned_away >= before[i].turned_away
      and orders[i].due - credit.delivered - credit.turned_away
        == due_at(reading, orders, short, i, reading.span.to)
  }

  var due: List<Litres> =
    List.filled_by(orders.size, i => orders[i].due - credits[i].delivered - credits[i].turned_away)
  prove due[..] == short
  late_refusal.take_off(edit due, reading, orders)
  for i, edit credit in credits {
    credit.turned_away = orders[i].due - credit.delivered - due[i]
  }
}

// The flow that was turned away, as far as this run lacked it.
pub fn Reading.refused_of(self, run: Run) -> Flow {
  claim result == flow_refused(self, run.flow)

  min(@turned_away_flow, max(run.flow - @flow, 0))
}

fn Reading.litres(self) -> Litres { @flow * (@span.to - @span.from) }

fn measured_in(reading: Reading, order: Order) -> Litres {
  claim result == measured_during(reading, order)

  order.runs.sum(run => reading.flow * reading.span.seconds_shared(run.span))
}

fn refused_in(reading: Reading, order: Order) -> Litres {
  claim result == refused_during(reading, order)

  order.runs.sum(run => reading.refused_of(run) * reading.span.seconds_shared(run.span))
}

proof fn refused_during_is_at_most(reading: Reading, orders: [Order], most: Int) {
  spec flow = flow_refused(reading, most)

  require every order in orders {
    every run in order.runs { run.flow <= most }
  }

  claim orders.sum(order => refused_during(reading, order))
    <= flow * late_refusal.seconds_in_runs(reading, orders, reading.span.to)

  decreases orders.size

  if orders.last() is some(last) {
    spec rest = orders[..orders.size - 1]
    refused_during_is_at_most(reading, rest, most)
    prove late_refusal.seconds_in_runs(reading, orders, reading.span.to)
      == late_refusal.seconds_in_runs(reading, rest, reading.span.to)
        + last.runs.sum(run => reading.span.overlap(run.span))
    prove refused_during(reading, last)
      <= last.runs.sum(run => flow * reading.span.overlap(run.span))
  }
}
