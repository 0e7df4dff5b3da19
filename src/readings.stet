// Ditch riders record what went through a gate, and what its farmer turned away.
import error
import format
import json { Json }
import sql { Row }
import server/db { Page, Tx }
import server/http { Created }
import server/row
import server/verbs { Verbs }
import ./access { Rider, User }
import ./canals { Gate }
import ./inputs { Paging, QueryOnly }
import ./ledger { Credit }
import ./rules/water { Flow, Litres, Span, WholeSecond }
import ./bills

pub fn add_routes(edit router: http.Router<Text>) {
  router.query("GET /readings", list_readings)
  router.query("GET /readings/:id", show_reading)
  router.change("POST /readings", record)
  router.change("POST /readings/:id/void", void)
}

data Reading is Json, Row {
  id: Int,
  gate_id: Int,
  starts_at: Moment,
  ends_at: Moment,
  flow: Flow,
  turned_away_flow: Flow,
  measured: Litres,
  unordered: Litres,
  recorded_by: Int,
  voided_by: Int?,
}

data Credited is Json { reading: format.Flat<Reading>, credits: List<Credit> }

fn with_credits(edit tx: Tx, user: User, readings: [Reading]) -> List<Credited> {
  credits = tx.all<Credit>("""
    select * from {access.credits(user)}
    where reading_id = any({readings.map(reading => reading.id)}) order by order_id
    """)
  readings.map(reading => Credited {
    reading: format.Flat(reading),
    credits: credits.filter(credit => credit.reading_id == reading.id),
  })
}

data Filter is http.Query { gate_id: Int? = none }

fn list_readings(
  user: User,
  edit tx: Tx,
  filter: Filter,
  paging: Paging,
  _: QueryOnly<Filter, Paging>,
) -> Page<Credited> {
  var rows = access.readings(user)
  if filter.gate_id is some(gate_id) { rows = rows.where("gate_id = {gate_id}") }
  page = tx.page<Reading>(rows, "id", paging.page())
  Page { items: with_credits(edit tx, user, page.items), next: page.next }
}

fn show_reading(user: User, edit tx: Tx, id: Int) -> Credited {
  reading = error.found(tx.find<Reading>(access.readings(user), id))
  with_credits(edit tx, user, [reading])[0]
}

data NewReading is Json {
  gate_id: Int,
  starts_at: WholeSecond,
  ends_at: WholeSecond,
  flow: Flow,
  turned_away_flow: Flow = 0,
}

fn NewReading.span(self, now: Moment) -> Span {
  error.check(@starts_at < @ends_at, "it has to end after it starts", code: "bad_times")
  error.check(@ends_at - @starts_at <= 1h * water.max_hours, "it's over 31 days", code: "too_long")
  error.check(@ends_at <= now, "it hasn't ended yet", code: "in_the_future")

  // A slip in the year would otherwise leave a long-gone month to be billed.
  error.check(@ends_at >= now - 24h * 366, "it ended over a year ago", code: "too_long_ago")
  Span.between(@starts_at, @ends_at)
}

fn check_unbilled(edit tx: Tx, ends_at: Moment) {
  if bills.is_closed(edit tx, ends_at) {
    fail error.conflict("the month in which it ends is closed", code: "month_closed")
  }
}

fn record(rider: Rider, edit tx: Tx, new: NewReading) -> Created<Credited> {
  _ = error.found(tx.find<Gate>(access.gates(rider.user), new.gate_id))
  now = Clock.now()
  span = new.span(now)
  check_unbilled(edit tx, new.ends_at)

  readings = access.recorded_readings(rider)
  overlapped = tx.one<Int>("""
    select id from {readings}
    where gate_id = {new.gate_id} and voided_by is null
      and ends_at > {new.starts_at} and starts_at < {new.ends_at}
    order by ends_at limit 1
    """)
  if overlapped is some(other) {
    fail error.conflict("reading {other} already covers some of that time", code: "overlaps")
  }

  id = row.required(tx.execute_one<Int>("""
    insert into {readings} (gate_id, starts_at, ends_at, flow, turned_away_flow, measured, recorded_by)
    values ({new.gate_id}, {new.starts_at}, {new.ends_at}, {new.flow}, {new.turned_away_flow},
      {new.flow * (span.to - span.from)}, {rider.user.id})
    returning id
    """))
  ledger.rematch(edit tx, new.gate_id, span, now)
  Created(show_reading(rider.user, edit tx, id))
}

// A wrong reading is voided and recorded again. It stays on file, and counts for nothing.
fn void(rider: Rider, edit tx: Tx, id: Int) -> Credited {
  readings = access.recorded_readings(rider)
  reading = error.found(tx.find<Reading>(readings, id))
  if reading.voided_by is none {
    check_unbilled(edit tx, reading.ends_at)
    tx.save(readings, reading, Reading { ..reading, voided_by: rider.user.id, unordered: 0 })
    span = Span.between(reading.starts_at, reading.ends_at)
    ledger.rematch(edit tx, reading.gate_id, span, Clock.now())
  }

  show_reading(rider.user, edit tx, id)
}
