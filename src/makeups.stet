// Farmers answer the makeup runs that they're offered, or ask for one at another time.
import error
import json { Json }
import server/db { Page, Tx }
import server/http { Created }
import server/verbs { Verbs }
import ./access { Customer, User }
import ./inputs { Paging, QueryOnly }
import ./offers { Makeup, Status }
import ./orders { Order }
import ./rules/water { PositiveFlow, WholeSecond }
import ./settlement

pub fn add_routes(edit router: http.Router<Text>) {
  router.read("GET /makeups", list_makeups)
  router.change("POST /makeups", ask)
  router.change("POST /makeups/:id/accept", accept)
  router.change("POST /makeups/:id/decline", decline)
}

data Filter is http.Query { order_id: Int? = none, gate_id: Int? = none, status: Status? = none }

fn list_makeups(
  user: User,
  filter: Filter,
  paging: Paging,
  _: QueryOnly<Filter, Paging>,
) -> Page<Makeup> {
  var rows = access.makeups(user)
  if filter.order_id is some(order_id) { rows = rows.where("order_id = {order_id}") }
  if filter.gate_id is some(gate_id) { rows = rows.where("gate_id = {gate_id}") }
  if filter.status is some(status) { rows = rows.where("status = {status}") }
  db.page<Makeup>(rows, "id", paging.page())
}

data Wanted is Json { order_id: Int, not_before: WholeSecond?, flow: PositiveFlow? }

fn ask(customer: Customer, edit tx: Tx, wanted: Wanted) -> Created<Makeup> {
  order = error.found(tx.find<Order>(access.orders(customer.user), wanted.order_id))
  if wanted.flow is some(flow) and flow > order.flow {
    fail error.with_field(error.bad_request("can't be above the order's"), "flow")
  }

  now = Clock.now()
  not_before = wanted.not_before else offers.usual_start(now)
  orders.check_start(not_before, now)

  if order.owed() == 0 {
    fail error.conflict("that order isn't owed any", code: "nothing_owed")
  }

  if offers.latest(edit tx, order.id) is some(last) and last.status.is_open {
    fail error.conflict("makeup {last.id} is still open", code: "makeup_open")
  }

  asked = Order { ..order, asked_flow: wanted.flow, asked_not_before: wanted.not_before }
  tx.save(access.own_orders(customer), order, asked)
  makeup = offers.offer(edit tx, asked, not_before)
    else fail error.conflict("a section above the gate can't carry that flow", code: "no_room")
  settlement.review(edit tx, [order.id], now)
  Created(makeup)
}

fn accept(customer: Customer, edit tx: Tx, id: Int) -> Makeup {
  answer(customer, edit tx, id, :accepted)
}

// Declining a time isn't turning water away, so it's still owed.
fn decline(customer: Customer, edit tx: Tx, id: Int) -> Makeup {
  answer(customer, edit tx, id, :declined)
}

// An answer can't change once the run has begun, so it never alters how a reading was credited.
fn answer(customer: Customer, edit tx: Tx, id: Int, status: Status) -> Makeup {
  makeup = error.found(tx.find<Makeup>(access.makeups(customer.user), id))
  if makeup.status == status { return makeup }
  if not makeup.status.is_open {
    fail error.conflict("it's {makeup.status}", code: "not_open")
  }

  now = Clock.now()
  if makeup.starts_at <= now { fail error.conflict("it has begun", code: "already_begun") }

  answered = offers.set_status(edit tx, makeup, status)
  settlement.review(edit tx, [makeup.order_id], now)
  answered
}
