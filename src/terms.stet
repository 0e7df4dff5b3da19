// A manager sets the terms on which a canal's debts are paid off.
import error
import json { Json }
import server/db { Tx }
import server/http
import server/jobs_sql
import server/row
import server/verbs { Verbs }
import ./access { Manager }
import ./canals { Canal }
import ./debts
import ./rules/payoff { ShortestMakeup }
import ./rules/pricing { Price }

pub fn add_routes(edit router: http.Router<Text>) {
  router.change("PUT /canals/:id/terms", change_terms)
}

data Terms is Json { shortest_makeup: ShortestMakeup, payoff_price: Price }

fn change_terms(manager: Manager, edit tx: Tx, id: Int, terms: Terms) -> Canal {
  canal = error.found(tx.execute_one<Canal>("""
    update {access.managed_canals(manager)}
    set shortest_makeup = {terms.shortest_makeup}, payoff_price = {terms.payoff_price}
    where id = {id} returning *
    """))
  sweep(edit tx, id, after: 0)
  canal
}

// New terms can make years of debts small, and other changes mustn't wait for all of those. So a
// turn looks at this many, and leaves the rest to the canal's job, `sweep_when_due`.
const debts_per_turn = 2000

// Pays off the small debts of a gate that has just joined the canal. If it has more debts than a
// turn takes, the job goes through the canal's from the start.
pub fn apply_to_gate(edit tx: Tx, canal_id: Int, gate_id: Int) {
  order_ids = debts.newest_at_gate(edit tx, gate_id, limit: debts_per_turn)
  debts.pay_off_small(edit tx, order_ids)
  if order_ids.size < debts_per_turn { return }

  tx.execute(
    "update {access.all_canals()} set sweep_at = {Clock.now()}, swept_to = 0 where id = {canal_id}"
  )
}

pub fn sweep_when_due() {
  jobs_sql.times(access.canals_for_job(), "sweep_at", key: "id").when_due(sweep_due)
}

fn sweep_due(_: access.Job, edit tx: Tx, id: Str) {
  canal_id = id.to_int() else panic("a canal's id is a number")
  after = row.required(tx.one<Int>("select swept_to from {access.canals()} where id = {canal_id}"))
  sweep(edit tx, canal_id, after)
}

// Pays off the canal's next small debts, in order of id, and leaves any others to the job.
fn sweep(edit tx: Tx, canal_id: Int, after: Int) {
  order_ids = debts.along_canal(edit tx, canal_id, after, limit: debts_per_turn)
  debts.pay_off_small(edit tx, order_ids)

  may_have_more = order_ids.size == debts_per_turn
  sweep_at: Moment? = if may_have_more { access.next_job_turn(Clock.now()) } else { none }
  tx.execute("""
    update {access.all_canals()} set sweep_at = {sweep_at}, swept_to = {order_ids.last() else after}
    where id = {canal_id}
    """)
}
