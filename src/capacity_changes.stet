// A manager changes what a section can carry, as for weeds, a breach or a repair.
import error
import json { Json }
import server/db { Tx }
import server/http
import server/verbs { Verbs }
import ./access { Manager }
import ./canals { Section }
import ./debts
import ./offers
import ./rules/capacity
import ./rules/water { Flow }
import ./schedule
import ./settlement

pub fn add_routes(edit router: http.Router<Text>) {
  router.change("PUT /sections/:id/capacity", change_capacity)
}

data NewCapacity is Json { capacity: Flow }

// This states a fact about the canal, so it's never refused.
fn change_capacity(manager: Manager, edit tx: Tx, id: Int, new: NewCapacity) -> Section {
  section = error.found(tx.execute_one<Section>("""
    update {access.managed_sections(manager)} set capacity = {new.capacity}
    where id = {id} returning *
    """))
  make_room(edit tx, [schedule.section(edit tx, id)])
  section
}

// Call this when sections may be overloaded. Orders stand, and are owed whatever can't be
// delivered. Makeups give way, and are offered again unless the debt is small.
pub fn make_room(edit tx: Tx, sections: [capacity.Section]) {
  now = Clock.now()
  order_ids = offers.stop_over_capacity(edit tx, sections, now)
  settlement.review_soon(edit tx, order_ids, now)
  debts.pay_off_small(edit tx, order_ids)
}
