// Farmers take money in place of the water that they're owed.
import error
import server/db { Page, Tx }
import server/http { Created }
import server/row
import server/verbs { Verbs }
import ./access { Customer }
import ./debts { Payoff }
import ./inputs { Paging, QueryOnly }
import ./orders { Order }

pub fn add_routes(edit router: http.Router<Text>) {
  router.read("GET /payoffs", list_payoffs)
  router.change("POST /orders/:id/payoff", ask)
}

data Filter is http.Query { order_id: Int? = none, gate_id: Int? = none }

fn list_payoffs(
  customer: Customer,
  filter: Filter,
  paging: Paging,
  _: QueryOnly<Filter, Paging>,
) -> Page<Payoff> {
  var rows = access.payoffs(customer)
  if filter.order_id is some(order_id) { rows = rows.where("order_id = {order_id}") }
  if filter.gate_id is some(gate_id) { rows = rows.where("gate_id = {gate_id}") }
  db.page<Payoff>(rows, "id", paging.page())
}

fn ask(customer: Customer, edit tx: Tx, id: Int) -> Created<Payoff> {
  order = error.found(tx.find<Order>(access.orders(customer.user), id))
  if order.owed() == 0 {
    fail error.conflict("that order isn't owed any", code: "nothing_owed")
  }

  [debt] = debts.with_terms(edit tx, [id])
    else fail error.conflict("the gate's canal has no terms", code: "no_terms")

  // What a running makeup has brought isn't known until it's finished.
  if debt.accepted_start is some(start) and start <= Clock.now() {
    fail error.conflict("its makeup has begun", code: "already_begun")
  }

  debts.pay_off(edit tx, [debt])
  Created(
    row.required(
      tx.one<Payoff>(
        "select * from {access.payoffs(customer)} where order_id = {id} order by id desc limit 1"
      )
    )
  )
}
