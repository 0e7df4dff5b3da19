fn run(from: Int, to: Int, flow: PositiveFlow) -> Run { Run { span: Span { from, to }, flow } }

// Gate 1 is below sections 1 and 2, and gate 2 is below section 1 alone.
fn route() -> Route {
  Route {
    gate_id: 1,
    sections: [
      Section { id: 1, depth: 1, capacity: 150 },
      Section { id: 2, depth: 2, capacity: 100 },
    ],
  }
}

fn upstream(from: Int, to: Int, flow: PositiveFlow) -> Booking {
  Booking { gate_id: 2, depth: 1, run: run(from, to, flow) }
}

test "a section may be filled exactly, and no further" {
  expect has_room(route(), [upstream(0, 10, 50)], run(0, 10, 100))
  expect not has_room(route(), [upstream(9, 20, 51)], run(0, 10, 100))
  expect not has_room(route(), [], run(0, 10, 101))
}

test "runs that only touch don't add up" {
  expect has_room(route(), [upstream(5, 10, 50), upstream(0, 5, 50)], run(0, 10, 100))
  expect has_room(route(), [upstream(0, 5, 150), upstream(10, 15, 150)], run(5, 10, 100))
}

test "a gate takes one run at a time, however small" {
  own = Booking { gate_id: 1, depth: 2, run: run(3, 8, 1) }
  expect first_opening(route(), [own], run(0, 4, 1)) == Span { from: 8, to: 12 }
}

test "an opening passes over a gap that's too short" {
  bookings = [upstream(30, 40, 60), upstream(0, 10, 60), upstream(14, 25, 60)]
  expect first_opening(route(), bookings, run(0, 5, 100)) == Span { from: 25, to: 30 }
}

test "another branch's water doesn't count" {
  elsewhere = Booking { gate_id: 3, depth: 0, run: run(0, 10, 500) }
  expect has_room(route(), [elsewhere], run(0, 10, 100))
}

test "a smaller section keeps every order, and the earliest makeups that still fit" {
  bookings = [
    Booking { gate_id: 3, depth: 1, run: run(0, 10, 30), makeup_id: 1 },
    Booking { gate_id: 4, depth: 1, run: run(9, 20, 30), makeup_id: 2 },
    Booking { gate_id: 5, depth: 1, run: run(9, 20, 10), makeup_id: 3 },
    upstream(5, 15, 60),
    upstream(20, 30, 150),
  ]
  kept = still_standing([Section { id: 1, depth: 1, capacity: 100 }], bookings)
  expect kept.map(booking => booking.gate_id) == [2, 2, 3, 5]
}

fn makeup(id: Int, depth: Int, flow: PositiveFlow) -> Booking {
  Booking { gate_id: 10 + id, depth, run: run(0, 10, flow), makeup_id: id }
}

fn makeups_kept(sections: [Section], bookings: [Booking]) -> List<Int> {
  still_standing(sections, bookings).filter_map(booking => booking.makeup_id)
}

test "a makeup that one section can't carry takes no room in another" {
  sections = each(route().sections, route().sections.reversed())
  expect makeups_kept(sections, [makeup(1, 2, 101), makeup(2, 1, 150)]) == [2]
  expect makeups_kept(sections, [makeup(1, 1, 100), makeup(2, 2, 60), makeup(3, 2, 50)]) == [1, 3]
}

test "a makeup isn't dropped for a section that it doesn't pass through" {
  too_large = Booking { gate_id: 1, depth: 2, run: run(0, 10, 120) }
  expect makeups_kept(route().sections, [too_large, makeup(1, 1, 30)]) == [1]
}
