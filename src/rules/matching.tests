import ./water { PositiveFlow }

fn order(id: Int, from: Int, to: Int, flow: PositiveFlow) -> Order {
  Order { id, due: flow * (to - from), runs: [Run { span: Span { from, to }, flow }] }
}

fn reading(from: Int, to: Int, flow: Flow, turned_away_flow: Flow = 0) -> Reading {
  Reading { span: Span { from, to }, flow, turned_away_flow }
}

// What each order had delivered and turned away, and then what was unordered.
fn outcome(measured: Reading, orders: [Order]) -> Text {
  matched = match_reading(measured, orders)
  credits = matched.credits.map(credit => "{credit.delivered}/{credit.turned_away} ")
  "{credits.join("")}+{matched.unordered}"
}

test outcome {
  // A reading that runs across two orders is split where they meet.
  reading(3, 12, 10), [order(1, 0, 6, 10), order(2, 6, 12, 10)] => "30/0 60/0 +0"

  // Too little and then too much can come to the right volume, in either order.
  reading(0, 12, 15), [order(1, 0, 6, 20), order(2, 6, 12, 10)] => "120/0 60/0 +0"
  reading(0, 12, 15), [order(1, 0, 6, 10), order(2, 6, 12, 20)] => "60/0 120/0 +0"

  // So can a gate that's opened and shut late.
  reading(1, 7, 10), [order(1, 0, 6, 10)]                       => "60/0 +0"
  reading(1, 9, 10), [order(1, 0, 6, 10)]                       => "60/0 +20"
  reading(0, 5, 10), []                                         => "+50"

  // When there isn't enough to spare for both, the older order is filled first.
  reading(3, 9, 10), [order(1, 0, 4, 10), order(2, 8, 12, 10)]  => "40/0 20/0 +0"

  // A farmer may turn away all of the flow or part of it, but only what they ordered.
  reading(0, 9, 0, 10), [order(1, 0, 6, 10), order(2, 6, 12, 10)] => "0/60 0/30 +0"
  reading(0, 6, 5, 3), [order(1, 0, 6, 10)]                     => "30/18 +0"
  reading(0, 1, 0, 500), [order(1, 0, 6, 10)]                   => "0/10 +0"
  reading(0, 3, 10, 10), [order(1, 0, 6, 10)]                   => "30/0 +0"

  // Spare water doesn't refill what was turned away.
  reading(0, 9, 5, 5), [order(1, 0, 6, 10)]                     => "30/30 +15"
}

// The order, with a makeup as well.
fn made_up(short: Order, from: Int, to: Int, flow: PositiveFlow) -> Order {
  Order { ..copy short, runs: short.runs + [Run { span: Span { from, to }, flow }] }
}

test "a late second counts against one order, the oldest that's due and has had a run" {
  // The first order is due 5 of the second in which it's filled, and the other 5 aren't passed on.
  first = Order { ..order(1, 0, 2, 10), due: 25 }
  second = Order { ..order(2, 2, 4, 10), due: 100 }
  expect outcome(reading(0, 7, 0, 10), [first, second]) == "0/25 0/40 +0"

  // It's the oldest even if it was given all of its flow, so that the refusal counts for nothing.
  expect outcome(reading(0, 7, 5, 5), [Order { ..order(1, 0, 2, 5), due: 100 }, second])
    == "25/0 10/10 +0"

  // An older order whose makeup is still to come has to wait for that.
  waiting = made_up(order(1, -20, -10, 10), 6, 7, 10)
  expect outcome(reading(2, 9, 0, 10), [waiting, second]) == "0/30 0/40 +0"
}

test "a late second counts at the flow of the last run to have ended" {
  long_ago = order(1, -100, -10, 10)
  expect outcome(reading(0, 9, 0, 50), [made_up(made_up(long_ago, 5, 6, 2), 0, 1, 7)])
    == "0/{7 * 5 + 2 * 4} +0"

  // A run that ended as the reading began isn't one that it overlaps.
  expect outcome(reading(0, 4, 0, 10), [made_up(order(1, -10, 0, 10), 3, 4, 10)]) == "0/10 +0"
}

type Seconds = Int where 1 <= it <= 50

test "however late an order's whole volume is offered, none of it stays due" (
  length: Seconds,
  delay: Seconds,
  ordered: PositiveFlow,
  taken: Flow,
) {
  start = delay % length
  offer = reading(start, start + length, taken, turned_away_flow: max(ordered - taken, 0))
  credit = match_reading(offer, [order(1, 0, length, ordered)]).credits[0]
  expect credit.delivered + credit.turned_away == ordered * length
}
