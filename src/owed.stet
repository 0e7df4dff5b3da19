// Managers see the water that's still owed along each canal. A lateral is a canal of its own.
import error
import json { Json }
import sql { Row }
import server/db { Page, Tx }
import server/http
import server/verbs { Verbs }
import ./access { Manager }
import ./canals { Canal }
import ./coverage
import ./inputs { NoQuery, Paging, QueryOnly }
import ./offers
import ./orders
import ./rules/water { Litres }

pub fn add_routes(edit router: http.Router<Text>) {
  router.read("GET /owed", list_canals)
  router.query("GET /canals/:id/owed", show_canal)
}

// `without_makeup` is the part of each order's debt that its open makeup isn't going to bring. A
// second of a makeup that has been read has brought all that it will.
data AtGate is Json, Row {
  canal_id: Int,
  section_id: Int,
  gate_id: Int,
  farmer_id: Int,
  owed: Litres,
  without_makeup: Litres,
}

fn owed_at_gates(manager: Manager) -> sql.Rows<AtGate> {
  me = manager.user
  open_makeups = coverage.of(offers.open_runs(access.makeups(me)), access.readings(me))
  """
    select section.canal_id, gate.section_id, gate.id as gate_id, gate.farmer_id,
      sum({orders.litres_owed})::bigint as owed,
      sum(greatest({orders.litres_owed} - coalesce(to_bring.litres, 0), 0))::bigint
        as without_makeup
    from {access.orders(me)}
      join {access.gates(me)} on gate.id = water_order.gate_id
      join {access.sections()} on section.id = gate.section_id
      left join (
        select order_id, litres - flow * seconds_read as litres from {open_makeups} open
      ) to_bring on to_bring.order_id = water_order.id
    where {orders.is_owed}
    group by section.canal_id, gate.section_id, gate.id, gate.farmer_id
    """
}

data CanalTotal is Json, Row { canal_id: Int, name: Text, owed: Litres, without_makeup: Litres }

fn list_canals(manager: Manager, paging: Paging, _: QueryOnly<Paging>) -> Page<CanalTotal> {
  totals: sql.Rows<CanalTotal> = """
    select canal.id as canal_id, canal.name, coalesce(sum(owed), 0)::bigint as owed,
      coalesce(sum(without_makeup), 0)::bigint as without_makeup
    from {access.canals()} left join {owed_at_gates(manager)} gates on gates.canal_id = canal.id
    group by canal.id, canal.name
    """
  db.page<CanalTotal>(totals, "canal_id", paging.page())
}

data AlongCanal is Json {
  canal_id: Int,
  name: Text,
  owed: Litres,
  without_makeup: Litres,
  gates: List<AtGate>,
}

// A section is added after the one that feeds it, so this lists the gates from the head down.
fn show_canal(manager: Manager, edit tx: Tx, id: Int, _: QueryOnly<NoQuery>) -> AlongCanal {
  canal = error.found(tx.find<Canal>(access.canals(), id))
  gates = tx.all<AtGate>(
    "select * from {owed_at_gates(manager)} gates where canal_id = {id} order by section_id, gate_id"
  )
  AlongCanal {
    canal_id: id,
    name: canal.name,
    owed: gates.sum(gate => gate.owed),
    without_makeup: gates.sum(gate => gate.without_makeup),
    gates,
  }
}
