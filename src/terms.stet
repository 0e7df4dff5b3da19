// A manager sets the terms on which a canal's debts are paid off.
import error
import json { Json }
import server/db { Tx }
import server/http
import server/verbs { Verbs }
import ./access { Manager }
import ./canals { Canal }
import ./rules/payoff { ShortestMakeup }
import ./rules/pricing { Price }

pub fn add_routes(edit router: http.Router<Text>) {
  router.change("PUT /canals/:id/terms", change_terms)
}

data Terms is Json { shortest_makeup: ShortestMakeup, payoff_price: Price }

fn change_terms(manager: Manager, edit tx: Tx, id: Int, terms: Terms) -> Canal {
  error.found(tx.execute_one<Canal>("""
    update {access.managed_canals(manager)}
    set shortest_makeup = {terms.shortest_makeup}, payoff_price = {terms.payoff_price}
    where id = {id} returning *
    """))
}
