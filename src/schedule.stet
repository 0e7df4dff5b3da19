// Loads what's planned for the canals, for the rules of capacity to judge.
import sql { Row }
import server/db { Tx }
import ./access
import ./rules/capacity { Booking, Route, Section }
import ./rules/water { Flow, PositiveFlow, Run, Span }

data SectionRow is Row { id: Int, depth: Int, capacity: Flow }

pub fn route_to(edit tx: Tx, gate_id: Int) -> Route {
  rows = tx.all<SectionRow>("""
    select id, cardinality(above) + 1 as depth, capacity from {access.sections()}
    where id in (
      select unnest(section.above || section.id)
      from {access.all_gates()} join {access.sections()} on section.id = gate.section_id
      where gate.id = {gate_id})
    """)
  Route {
    gate_id,
    sections: rows.map(row => Section { id: row.id, depth: row.depth, capacity: row.capacity }),
  }
}

data BookingRow is Row {
  gate_id: Int,
  depth: Int,
  flow: PositiveFlow,
  starts_at: Moment,
  ends_at: Moment,
  makeup_id: Int?,
}

// Every farmer's orders and open makeups that use any of `sections` in the time given. Makeups are
// in the order that they were offered.
pub fn bookings_along(
  edit tx: Tx,
  sections: [Section],
  from: Moment,
  until: Moment?,
) -> List<Booking> {
  section_ids = sections.map(section => section.id)
  rows = tx.all<BookingRow>("""
    select run.*, reach.depth
    from (
      select gate_id, flow, starts_at, ends_at, null::bigint as makeup_id from {access.all_orders()}
      where status <> 'cancelled'
      union all
      select gate_id, flow, starts_at, ends_at, id from {access.all_makeups()}
      where status in ('offered', 'accepted')
    ) run
      join {access.all_gates()} on gate.id = gate_id
      join (
        select section.id, max(passed.depth) as depth
        from {access.sections()}, unnest(section.above || section.id) with ordinality passed (id, depth)
        where passed.id = any({section_ids}) group by section.id
      ) reach on reach.id = gate.section_id
    where ends_at > {from} and starts_at < coalesce({until}::timestamptz, 'infinity')
    order by makeup_id
    """)
  rows.map(row => Booking {
    gate_id: row.gate_id,
    depth: row.depth,
    run: Run { span: Span.between(row.starts_at, row.ends_at), flow: row.flow },
    makeup_id: row.makeup_id,
  })
}

pub fn has_room(edit tx: Tx, gate_id: Int, run: Run) -> Bool {
  route = route_to(edit tx, gate_id)
  bookings = bookings_along(edit tx, route.sections, run.span.starts_at(), run.span.ends_at())
  capacity.has_room(route, bookings, run)
}
