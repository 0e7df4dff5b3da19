import ./capacity { Section }
import ./water { Litres }

fn tally(delivered: Litres, turned_away: Litres, paid_off: Litres = 0) -> Tally {
  Tally { ordered: 1000, delivered, turned_away, paid_off }
}

// The gate's one section carries 15 L/s, of which 10 are booked from second 50 to second 200.
fn planned(owed: Tally, flow: PositiveFlow) -> Span? {
  route = Route { gate_id: 1, sections: [Section { id: 1, depth: 1, capacity: 15 }] }
  run = Run { span: Span { from: 50, to: 200 }, flow: 10 }
  plan(owed, flow, 0, route, [Booking { gate_id: 2, depth: 1, run }]).map(each => each.span)
}

test planned {
  tally(500, 0), 10      => Span { from: 0, to: 50 }
  tally(499, 0), 10      => Span { from: 200, to: 251 }
  tally(499, 0), 5       => Span { from: 0, to: 101 }
  tally(500, 300), 10    => Span { from: 0, to: 20 }
  tally(500, 500), 10    => none
  tally(500, 0), 16      => none
  tally(500, 0, 300), 10 => Span { from: 0, to: 20 }
  tally(500, 0, 500), 10 => none
}

test "a trickle stops after 31 days" {
  owed = Tally { ordered: 1_000_000_000, delivered: 0, turned_away: 0, paid_off: 0 }
  expect planned(owed, 1) == Span { from: 0, to: 31 * 24 * 3600 }
}

fn end_of_run(seconds_read: Size, owed: Tally, now: Int) -> Int {
  earned_end(Run { span: Span { from: 100, to: 200 }, flow: 10 }, seconds_read, owed, now)
}

test end_of_run {
  0, tally(0, 0), 50      => 200
  0, tally(0, 400), 50    => 160
  0, tally(0, 1000), 50   => 100
  30, tally(300, 0), 130  => 200
  0, tally(0, 400), 130   => 160
  0, tally(0, 1000), 130  => 130
  0, tally(0, 1000), 9999 => 200
  0, tally(0, 0, 400), 50 => 160
}
