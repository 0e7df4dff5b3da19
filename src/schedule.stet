// Loads what's planned for the canals, for the rules of capacity to judge.
import sql { Row }
import server/db { Tx }
import ./access
import ./offers
import ./rules/capacity { Booking, Route, Section }
import ./rules/makeup_run
import ./rules/shortfall { Tally }
import ./rules/water { Flow, PositiveFlow, Run, Span }

data SectionRow is Row { id: Int, depth: Int, capacity: Flow }

fn with_depths(edit tx: Tx, sections: sql.Rows<access.Sections>) -> List<Section> {
  rows = tx.all<SectionRow>("select id, cardinality(above) + 1 as depth, capacity from {sections}")
  rows.map(row => Section { id: row.id, depth: row.depth, capacity: row.capacity })
}

pub fn section(edit tx: Tx, id: Int) -> Section {
  with_depths(edit tx, access.sections().where("id = {id}"))[0]
}

pub fn route_to(edit tx: Tx, gate_id: Int) -> Route {
  passed = access.sections().where("""
    id in (
      select unnest(section.above || section.id)
      from {access.all_gates()} join {access.sections()} on section.id = gate.section_id
      where gate.id = {gate_id})
    """)
  Route { gate_id, sections: with_depths(edit tx, passed) }
}

data BookingRow is Row {
  gate_id: Int,
  depth: Int,
  flow: PositiveFlow,
  starts_at: Moment,
  ends_at: Moment,
  makeup_id: Int?,
}

// Every farmer's orders and open makeups that use any of `sections` at any of the `times`. Makeups
// are in the order that they were offered.
fn bookings_along(edit tx: Tx, sections: [Section], times: [Span]) -> List<Booking> {
  (starts, ends) = (times.map(span => span.starts_at()), times.map(span => span.ends_at()))
  section_ids = sections.map(section => section.id)
  rows = tx.all<BookingRow>("""
    select run.*, reach.depth
    from (
      select gate_id, flow, starts_at, ends_at, null::bigint as makeup_id from {access.all_orders()}
      where status <> 'cancelled'
      union all
      select gate_id, flow, starts_at, ends_at, id from {access.all_makeups()}
      where {offers.is_open}
    ) run
      join {access.all_gates()} on gate.id = gate_id
      join (
        select section.id, max(passed.depth) as depth
        from {access.sections()}, unnest(section.above || section.id) with ordinality passed (id, depth)
        where passed.id = any({section_ids}) group by section.id
      ) reach on reach.id = gate.section_id
    where tstzrange(starts_at, ends_at) && (
      select range_agg(tstzrange(span.starts_at, span.ends_at))
      from unnest({starts}::timestamptz[], {ends}::timestamptz[]) span (starts_at, ends_at))
    order by makeup_id
    """)
  rows.map(row => Booking {
    gate_id: row.gate_id,
    depth: row.depth,
    run: Run { span: Span.between(row.starts_at, row.ends_at), flow: row.flow },
    makeup_id: row.makeup_id,
  })
}

data SpanRow is Row { starts_at: Moment, ends_at: Moment }

// The open makeups that have yet to end, and the orders that could take their room.
pub fn bookings_during_makeups(edit tx: Tx, sections: [Section], now: Moment) -> List<Booking> {
  to_run = tx.all<SpanRow>("""
    select greatest(starts_at, {now}) as starts_at, ends_at from {access.all_makeups()}
    where {offers.is_open} and ends_at > {now}
    """)
  bookings_along(edit tx, sections, to_run.map(row => Span.between(row.starts_at, row.ends_at)))
}

pub fn has_room(edit tx: Tx, gate_id: Int, run: Run) -> Bool {
  route = route_to(edit tx, gate_id)
  capacity.has_room(route, bookings_along(edit tx, route.sections, [run.span]), run)
}

// This is `makeup_run.plan`, with only as many bookings loaded at a time as it takes to be sure of
// its answer. A start that some bookings rule out is ruled out by all of them, so each try can
// begin where the last one's run did.
pub fn plan_makeup(
  edit tx: Tx,
  gate_id: Int,
  tally: Tally,
  flow: PositiveFlow,
  not_before: Moment,
) -> Run? {
  route = route_to(edit tx, gate_id)
  var run = try makeup_run.plan(tally, flow, not_before.seconds(), route, [])
  look_ahead = max(run.span.to - run.span.from, 24 * 3600)
  loop {
    loaded = Span { from: run.span.from, to: run.span.to + look_ahead }
    bookings = bookings_along(edit tx, route.sections, [loaded])
    run = try makeup_run.plan(tally, flow, loaded.from, route, bookings)
    if run.span.to <= loaded.to { return run }
  }
}
