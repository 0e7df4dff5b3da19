// A manager sets the terms on which a canal's debts are paid off.
import error
import json { Json }
import server/db { Tx }
import server/http
import server/verbs { Verbs }
import ./access { Manager }
import ./canals { Canal }
import ./debts
import ./rules/payoff { ShortestMakeup }
import ./rules/pricing { Price }

pub fn add_routes(edit router: http.Router<Text>) {
  router.change("PUT /canals/:id/terms", change_terms)
}

data Terms is Json { shortest_makeup: ShortestMakeup, payoff_price: Price }

// The debts that are now small are paid off here and all at once. The job would take them one by
// one, and behind any offers that it has yet to make.
fn change_terms(manager: Manager, edit tx: Tx, id: Int, terms: Terms) -> Canal {
  canal = error.found(tx.execute_one<Canal>("""
    update {access.managed_canals(manager)}
    set shortest_makeup = {terms.shortest_makeup}, payoff_price = {terms.payoff_price}
    where id = {id} returning *
    """))

  owed_ids = tx.all<Int>("""
    select water_order.id
    from {access.orders(manager.user)}
      join {access.gates(manager.user)} on gate.id = water_order.gate_id
      join {access.sections()} on section.id = gate.section_id
    where section.canal_id = {id}
      and water_order.status = 'settled' and delivered + turned_away + paid_off < ordered
    """)
  debts.pay_off_small(edit tx, owed_ids)
  canal
}
