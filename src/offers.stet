// The stored makeup runs. This is the only module that adds one, or changes its times.
import json { Json }
import sql { Row }
import server/db { Tx }
import server/row
import ./access
import ./coverage { RunRow }
import ./orders { Order }
import ./rules/water { Litres, PositiveFlow, Run, Span }
import ./schedule
import ./rules/capacity { Section }

// An offer holds its room in the canals, so accepting it can't fail for lack of any.
pub table Status | is_open: Bool | was_passed_up: Bool {
  offered        | true          | false
  accepted       | true          | false
  finished       | false         | false
  declined       | false         | true
  lapsed         | false         | true
  withdrawn      | false         | false
}

pub Status is Json
pub Status is Row

// `Status.is_open`, as a condition on a makeup's row. Postgres can only use its index of open
// makeups if the statuses are written out, so a test checks that the two agree.
pub const is_open: Sql = "makeup.status in ('offered', 'accepted')"

test "the statuses that are open in SQL are those in the table" {
  names = Status.all.filter(status => status.is_open).map(status => "'{status.name}'")
  expect is_open.with_placeholders() == "makeup.status in ({names.join(", ")})"
}

pub data Makeup is Json, Row {
  id: Int,
  order_id: Int,
  gate_id: Int,
  flow: PositiveFlow,
  starts_at: Moment,
  ends_at: Moment,
  litres: Litres,
  status: Status,
}

pub fn Makeup.run(self) -> Run {
  Run { span: Span.between(@starts_at, @ends_at), flow: @flow }
}

// An order has one open makeup at a time, so if it has one, that's the latest.
pub fn latest(edit tx: Tx, order_id: Int) -> Makeup? {
  tx.one<Makeup>(
    "select * from {access.all_makeups()} where order_id = {order_id} order by id desc limit 1"
  )
}

pub fn all_open_runs() -> sql.Rows<RunRow> { open_runs(access.all_makeups().read_only()) }

pub fn open_runs(makeups: sql.Rows<access.Makeups>) -> sql.Rows<RunRow> {
  "select order_id, gate_id, flow, litres, starts_at, ends_at from {makeups} where {is_open}"
}

// This leaves the farmer time to answer, and the riders time to plan.
pub fn usual_start(now: Moment) -> Moment { (now + 12h).round_up(1h) }

// Offers the first run from `soonest` on that follows the order's last request. Returns none if
// nothing is owed, or if a section is too small for the flow.
pub fn offer(edit tx: Tx, order: Order, soonest: Moment) -> Makeup? {
  flow = order.asked_flow else order.flow
  not_before = max(soonest, order.asked_not_before else soonest)
  run = try schedule.plan_makeup(edit tx, order.gate_id, order.tally(), flow, not_before)
  tx.execute_one<Makeup>("""
    insert into {access.all_makeups()} (order_id, gate_id, flow, starts_at, ends_at)
    values ({order.id}, {order.gate_id}, {run.flow}, {run.span.starts_at()}, {run.span.ends_at()})
    returning *
    """)
}

pub fn set_status(edit tx: Tx, makeup: Makeup, status: Status) -> ignorable Makeup {
  changed = Makeup { ..makeup, status }
  tx.save(access.all_makeups(), makeup, changed)
  changed
}

pub fn withdraw_open(edit tx: Tx, order_ids: [Int]) {
  tx.execute("""
    update {access.all_makeups()} set status = 'withdrawn'
    where order_id = any({order_ids}) and {is_open}
    """)
}

// Cuts the run off at this second, or withdraws it if that leaves nothing.
pub fn end_at(edit tx: Tx, makeup: Makeup, second: Int) -> ignorable Makeup {
  require second <= makeup.ends_at.seconds()

  if second == makeup.ends_at.seconds() { return copy makeup }
  if second <= makeup.starts_at.seconds() { return set_status(edit tx, makeup, :withdrawn) }
  row.required(tx.execute_one<Makeup>("""
    update {access.all_makeups()} set ends_at = {Moment.from_seconds(second)}
    where id = {makeup.id} returning *
    """))
}

// Stops the makeups that the sections no longer have room for, and returns the ids of their orders.
pub fn stop_over_capacity(edit tx: Tx, sections: [Section], now: Moment) -> List<Int> {
  bookings = schedule.bookings_during_makeups(edit tx, sections, now)
  kept = Set.of(capacity.still_standing(sections, bookings).filter_map(each => each.makeup_id))
  dropped = bookings.filter_map(each => each.makeup_id).filter(id => not kept.has(id))

  // This is `end_at` for all of them at once, since there may be thousands.
  second = Moment.from_seconds(now.seconds())
  tx.execute_all<Int>("""
    update {access.all_makeups()} set
      status = case when starts_at < {second} then status else 'withdrawn' end,
      ends_at = case when starts_at < {second} then {second} else ends_at end
    where id = any({dropped}) returning order_id
    """)
}
