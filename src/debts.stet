// Finds the orders that are owed water, and pays off those debts in money. This is the only module
// that adds a payoff, or changes what it's worth.
import json { Json }
import sql { Row }
import server/db { Tx }
import ./access
import ./offers
import ./orders { Order }
import ./rules/payoff { ShortestMakeup }
import ./rules/pricing { Money, Price }
import ./rules/water { Litres }

// `agreed` is what it was made for, and `litres` is its share of the order's shortfall now.
// `credited` is what bills have credited for it so far.
pub data Payoff is Json, Row {
  id: Int,
  order_id: Int,
  gate_id: Int,
  price: Price,
  agreed: Litres,
  litres: Litres,
  amount: Money,
  credited: Money,
}

// The ids of the orders at the canal's own gates that are owed any.
pub fn along_canal(edit tx: Tx, canal_id: Int, after: Int, limit: Int) -> List<Int> {
  tx.all<Int>("""
    select water_order.id
    from {access.all_orders()}
      join {access.all_gates()} on gate.id = water_order.gate_id
      join {access.sections()} on section.id = gate.section_id
    where section.canal_id = {canal_id} and water_order.id > {after} and {orders.is_owed}
    order by water_order.id limit {limit}
    """)
}

// The ids of the gate's newest orders that are owed any.
pub fn newest_at_gate(edit tx: Tx, gate_id: Int, limit: Int) -> List<Int> {
  tx.all<Int>("""
    select id from {access.all_orders()}
    where gate_id = {gate_id} and {orders.is_owed}
    order by id desc limit {limit}
    """)
}

// An order, with the terms of its gate's own canal.
pub data Debt is Row {
  order: Order,
  shortest_makeup: ShortestMakeup,
  payoff_price: Price,
  accepted_start: Moment?,  // When its open makeup starts, if that has been accepted.
}

// Leaves out the orders whose canals have no terms.
pub fn with_terms(edit tx: Tx, order_ids: [Int]) -> List<Debt> {
  tx.all<Debt>("""
    select water_order.*, canal.shortest_makeup, canal.payoff_price, (
      select makeup.starts_at from {access.all_makeups()}
      where makeup.order_id = water_order.id and makeup.status = 'accepted') as accepted_start
    from {access.all_orders()}
      join {access.all_gates()} on gate.id = water_order.gate_id
      join {access.sections()} on section.id = gate.section_id
      join {access.canals()} on canal.id = section.canal_id
    where water_order.id = any({order_ids}) and canal.payoff_price is not null
    order by water_order.id
    """)
}

data NewPayoff is Row {
  order_id: Int,
  gate_id: Int,
  price: Price,
  agreed: Litres,
  litres: Litres,
  amount: Money,
}

fn NewPayoff.of(debt: Debt) -> NewPayoff {
  // It's for all that's owed, and for no water that was delivered, turned away or paid for already.
  spec counted = debt.order.delivered + debt.order.turned_away + debt.order.paid_off
  claim debt.order.status != :settled or counted + result.agreed == debt.order.ordered
  claim result.litres == result.agreed and result.price == debt.payoff_price
  claim -500_000 < result.amount.units * 1_000_000 - result.litres * result.price.units <= 500_000

  (order, price, litres) = (debt.order, debt.payoff_price, debt.order.owed())
  amount = pricing.charge(litres, price)
  NewPayoff { order_id: order.id, gate_id: order.gate_id, price, agreed: litres, litres, amount }
}

// Pays for all that each order is owed, which leaves the job nothing to do for it.
pub fn pay_off(edit tx: Tx, debts: [Debt]) {
  order_ids = debts.map(debt => debt.order.id)
  offers.withdraw_open(edit tx, order_ids)
  _ = tx.insert_all(access.all_payoffs(), debts.map(debt => NewPayoff.of(debt)))
  tx.execute("""
    update {access.all_orders()} set paid_off = paid_off + {orders.litres_owed}, review_at = null
    where id = any({order_ids})
    """)
}

// Pays off those of the orders whose debts are small, and returns their ids.
pub fn pay_off_small(edit tx: Tx, order_ids: [Int]) -> ignorable Set<Int> {
  small = with_terms(edit tx, order_ids).filter(debt => {
    debt.accepted_start is none
      and payoff.is_small(debt.order.owed(), debt.order.flow, debt.shortest_makeup)
  })

  if not small.is_empty() { pay_off(edit tx, small) }
  Set.of(small.map(debt => debt.order.id))
}

// Shrinks or grows the orders' payoffs to fit their new shortfalls, which are given by order id.
pub fn resize_payoffs(edit tx: Tx, shortfalls: Map<Int, Litres>) {
  all = tx.all<Payoff>("""
    select * from {access.all_payoffs()} where order_id = any({shortfalls.keys()}) order by id
    """)
  for order_id, payoffs in all.group_by(each => each.order_id) {
    shares = payoff.share(shortfalls[order_id], payoffs.map(each => each.agreed))
    for i, before in payoffs {
      amount = pricing.charge(shares[i], before.price)
      tx.save(access.all_payoffs(), before, Payoff { ..before, litres: shares[i], amount })
    }
  }
}
