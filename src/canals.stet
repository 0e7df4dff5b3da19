// The district's canals, their sections and the field gates on them. Each section is fed by one
// other, which may be another canal's, or by the district's source.
import error
import json { Json }
import sql { Row }
import server/db { Page, Tx }
import server/http { Created }
import server/row
import server/row_ids { Id }
import server/verbs { Verbs }
import ./access { Canals, Gates, Manager, Role, Sections, User }
import ./inputs { Name, Paging, QueryOnly }
import ./rules/payoff { ShortestMakeup }
import ./rules/pricing { Price }
import ./rules/water { Flow }

pub fn add_routes(edit router: http.Router<Text>) {
  router.read("GET /canals", list_canals)
  router.change("POST /canals", add_canal)
  router.read("GET /sections", list_sections)
  router.change("POST /sections", add_section)
  router.read("GET /gates", list_gates)
  router.change("POST /gates", add_gate)
}

// A canal has both of its terms, or neither.
pub data Canal is Json, Row {
  id: Id<Canals>,
  name: Text,
  shortest_makeup: ShortestMakeup?,
  payoff_price: Price?,
}

data NewCanal is Json { name: Name }

fn list_canals(_: User, paging: Paging, _: QueryOnly<Paging>) -> Page<Canal> {
  db.page<Canal>(access.canals(), "id", paging.page())
}

fn add_canal(manager: Manager, edit tx: Tx, new: NewCanal) -> Created<Canal> {
  canal = tx.execute_one<Canal>("""
    insert into {access.managed_canals(manager)} (name) values ({new.name})
    on conflict (name) do nothing returning *
    """)
  Created(canal else fail error.conflict("another canal has that name", code: "name_taken"))
}

pub data Section is Json, Row {
  id: Id<Sections>,
  canal_id: Int,
  name: Text,
  capacity: Flow,
  above: List<Int>,  // The sections that its water passes through first, from the source down.
}

data NewSection is Json { canal_id: Int, name: Name, capacity: Flow, fed_by: Int? }

fn list_sections(_: User, paging: Paging, _: QueryOnly<Paging>) -> Page<Section> {
  db.page<Section>(access.sections(), "id", paging.page())
}

// A section can only be fed by one that's already there, so the canals can't form a loop.
fn add_section(manager: Manager, edit tx: Tx, new: NewSection) -> Created<Section> {
  _ = error.check_field("canal_id", tx.find<Canal>(access.canals(), new.canal_id), "isn't a canal")

  var above = List<Int>()
  if new.fed_by is some(id) {
    feeder = error.check_field("fed_by", tx.find<Section>(access.sections(), id), "isn't a section")
    above = feeder.above + [id]
  }

  Created(row.required(tx.execute_one<Section>("""
    insert into {access.managed_sections(manager)} (canal_id, name, capacity, above)
    values ({new.canal_id}, {new.name}, {new.capacity}, {above}::bigint[]) returning *
    """)))
}

pub data Gate is Json, Row { id: Id<Gates>, section_id: Int, farmer_id: Int, name: Text }
data NewGate is Json { section_id: Int, farmer_id: Int, name: Name }

fn list_gates(user: User, paging: Paging, _: QueryOnly<Paging>) -> Page<Gate> {
  db.page<Gate>(access.gates(user), "id", paging.page())
}

fn add_gate(manager: Manager, edit tx: Tx, new: NewGate) -> Created<Gate> {
  section = tx.find<Section>(access.sections(), new.section_id)
  _ = error.check_field("section_id", section, "isn't a section")

  farmer = tx.one<Int>(
    "select id from {access.accounts(manager)} where id = {new.farmer_id} and role = {Role.farmer}"
  )
  _ = error.check_field("farmer_id", farmer, "isn't a farmer")

  Created(row.required(tx.execute_one<Gate>("""
    insert into {access.managed_gates(manager)} (section_id, farmer_id, name)
    values ({new.section_id}, {new.farmer_id}, {new.name}) returning *
    """)))
}
