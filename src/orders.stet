// Farmers order a flow at one of their gates, for a number of hours.
import error
import json { Json }
import sql { Row }
import server/db { Page, Tx }
import server/http { Created }
import server/row
import server/verbs { Verbs }
import ./access { Customer, User }
import ./canals { Gate }
import ./inputs { Paging, QueryOnly }
import ./rules/water { Litres, PositiveFlow, Run, Span, WholeSecond }
import ./schedule
import ./rules/shortfall { Fault, Tally }

pub fn add_routes(edit router: http.Router<Text>) {
  router.read("GET /orders", list_orders)
  router.read("GET /orders/:id", show_order)
  router.change("POST /orders", place)
  router.change("POST /orders/:id/cancel", cancel)
}

// An order is settled once its shortfall has been decided.
pub type Status = booked | settled | cancelled
pub Status is Json
pub Status is Row

pub data Order is Row {
  id: Int,
  gate_id: Int,
  flow: PositiveFlow,
  starts_at: Moment,
  ends_at: Moment,
  status: Status,
  ordered: Litres,
  delivered: Litres,
  turned_away: Litres,
  paid_off: Litres,
  review_at: Moment?,

  // The choices in its last request for a makeup, which later offers follow.
  asked_flow: PositiveFlow?,
  asked_not_before: Moment?,
}

pub fn Order.span(self) -> Span { Span.between(@starts_at, @ends_at) }

pub fn Order.tally(self) -> Tally {
  Tally { ordered: @ordered, delivered: @delivered, turned_away: @turned_away, paid_off: @paid_off }
}

pub fn Order.owed(self) -> Litres {
  if @status == :settled { @tally().owed() } else { 0 }
}

// `Order.owed` in SQL: which orders are owed any, and how much each of those is. The condition is
// worded like that of the index of owed orders, so that Postgres can use it.
pub const is_owed: Sql =
  "water_order.status = 'settled' and delivered + turned_away + paid_off < ordered"

pub const litres_owed: Sql = "(ordered - delivered - turned_away - paid_off)"

data OrderView is Json {
  id: Int,
  gate_id: Int,
  flow: Int,
  starts_at: Moment,
  ends_at: Moment,
  status: Status,
  ordered: Litres,
  delivered: Litres,
  turned_away: Litres,
  paid_off: Litres,
  owed: Litres,
  fault: Fault?,
}

fn Order.view(self) -> OrderView {
  OrderView {
    id: @id,
    gate_id: @gate_id,
    flow: @flow,
    starts_at: @starts_at,
    ends_at: @ends_at,
    status: @status,
    ordered: @ordered,
    delivered: @delivered,
    turned_away: @turned_away,
    paid_off: @paid_off,
    owed: @owed(),
    fault: if @status == :settled { @tally().fault() } else { none },
  }
}

data Filter is http.Query { gate_id: Int? = none, status: Status? = none }

fn list_orders(
  user: User,
  filter: Filter,
  paging: Paging,
  _: QueryOnly<Filter, Paging>,
) -> Page<OrderView> {
  var rows = access.orders(user)
  if filter.gate_id is some(gate_id) { rows = rows.where("gate_id = {gate_id}") }
  if filter.status is some(status) { rows = rows.where("status = {status}") }
  page = db.page<Order>(rows, "id", paging.page())
  Page { items: page.items.map(order => order.view()), next: page.next }
}

fn show_order(user: User, id: Int) -> OrderView {
  error.found(db.find<Order>(access.orders(user), id)).view()
}

type Hours = Int where 1 <= it <= water.max_hours

data NewOrder is Json { gate_id: Int, flow: PositiveFlow, starts_at: WholeSecond, hours: Hours }

// A run can't begin in the past, so it never changes how a stored reading was credited.
pub fn check_start(starts_at: Moment, now: Moment) {
  error.check(starts_at > now, "the start has to be in the future", code: "in_the_past")
  error.check(starts_at <= now + 24h * 366, "the start is over a year away", code: "too_far_ahead")
}

fn place(customer: Customer, edit tx: Tx, new: NewOrder) -> Created<OrderView> {
  _ = error.found(tx.find<Gate>(access.gates(customer.user), new.gate_id))
  check_start(new.starts_at, Clock.now())

  ends_at = new.starts_at + 1h * new.hours
  run = Run { span: Span.between(new.starts_at, ends_at), flow: new.flow }
  if not schedule.has_room(edit tx, new.gate_id, run) {
    fail error.conflict("the gate or a section above it is fully booked then", code: "no_room")
  }

  order = tx.execute_one<Order>("""
    insert into {access.own_orders(customer)} (gate_id, flow, starts_at, ends_at, ordered, review_at)
    values ({new.gate_id}, {new.flow}, {new.starts_at}, {ends_at}, {run.litres()}, {ends_at})
    returning *
    """)
  Created(row.required(order).view())
}

// Once its hours have begun, water that the farmer doesn't want is turned away at the gate.
fn cancel(customer: Customer, edit tx: Tx, id: Int) -> OrderView {
  order = error.found(tx.find<Order>(access.own_orders(customer), id))
  if order.status == :cancelled { return order.view() }
  if order.starts_at <= Clock.now() { fail error.conflict("it has begun", code: "already_begun") }

  cancelled = Order { ..order, status: :cancelled, review_at: none }
  tx.save(access.own_orders(customer), order, cancelled)
  cancelled.view()
}
