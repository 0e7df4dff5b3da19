// A manager moves a gate to another section, as when it was entered on the wrong one, or its field
// is now piped from another lateral.
import error
import json { Json }
import server/db { Tx }
import server/http
import server/verbs { Verbs }
import ./access { Manager }
import ./canals { Gate, Section }
import ./capacity_changes
import ./schedule
import ./terms

pub fn add_routes(edit router: http.Router<Text>) {
  router.change("PUT /gates/:id/section", move_gate)
}

data NewPlace is Json { section_id: Int }

// This states a fact about the ground, so it's never refused. The gate's orders, makeups and debts
// go with it, since they only name the gate.
fn move_gate(manager: Manager, edit tx: Tx, id: Int, new: NewPlace) -> Gate {
  // These are the only ways to write to a reading, a credit or a bill.
  claim access.recorded_readings never called and access.all_readings never called
  claim access.all_credits never called and access.managed_bills never called

  gates = access.managed_gates(manager)
  before = error.found(tx.find<Gate>(gates, id))
  found = tx.find<Section>(access.sections(), new.section_id)
  section = error.check_field("section_id", found, "isn't a section")
  if new.section_id == before.section_id { return before }

  old_route = schedule.route_to(edit tx, id)
  after = Gate { ..copy before, section_id: new.section_id }
  tx.save(gates, before, after)

  // This comes first, so that an offer which is paid off doesn't push out another.
  terms.apply_to_gate(edit tx, section.canal_id, id)

  // A section that fed the gate before carries no more than it did.
  joined = schedule.route_to(edit tx, id).sections.filter(each => not old_route.sections.has(each))
  capacity_changes.make_room(edit tx, joined)
  after
}
