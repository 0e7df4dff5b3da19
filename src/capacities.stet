// A manager changes what a section can carry, as for weeds, a breach or a repair.
import error
import json { Json }
import server/db { Tx }
import server/http
import server/verbs { Verbs }
import ./access { Manager }
import ./canals { Section }
import ./debts
import ./offers
import ./rules/capacity
import ./rules/water { Flow }
import ./settlement

pub fn add_routes(edit router: http.Router<Text>) {
  router.change("PUT /sections/:id/capacity", change_capacity)
}

data NewCapacity is Json { capacity: Flow }

// This states a fact about the canal, so it's never refused. Orders stand, and are owed whatever
// can't be delivered. Makeups give way, and are offered again unless the debt is small.
fn change_capacity(manager: Manager, edit tx: Tx, id: Int, new: NewCapacity) -> Section {
  sections = access.managed_sections(manager)
  before = error.found(tx.find<Section>(sections, id))
  after = Section { ..copy before, capacity: new.capacity }
  tx.save(sections, before, after)

  now = Clock.now()
  section = capacity.Section { id, capacity: new.capacity }
  order_ids = offers.stop_over_capacity(edit tx, [section], now)
  settlement.review_soon(edit tx, order_ids, now)
  debts.pay_off_small(edit tx, order_ids)
  after
}
