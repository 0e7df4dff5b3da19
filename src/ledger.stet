// Keeps the stored credits in step with a gate's readings. Readings are matched in order of time,
// so the result doesn't depend on the order in which riders sent them in.
import json { Json }
import sql { Row }
import server/db { Tx }
import ./access
import ./debts
import ./rules/matching { Order, Reading }
import ./rules/water { Flow, Litres, PositiveFlow, Run, Span }
import ./settlement

data ReadingRow is Row {
  id: Int,
  starts_at: Moment,
  ends_at: Moment,
  flow: Flow,
  turned_away_flow: Flow,
  unordered: Litres,
}

fn ReadingRow.span(self) -> Span { Span.between(@starts_at, @ends_at) }

pub data Credit is Json, Row {
  reading_id: Int,
  order_id: Int,
  delivered: Litres,
  turned_away: Litres,
}

// Call this after adding or voiding the gate's reading for `changed`. That can alter what each
// later reading finds due, so those are matched again too.
pub fn rematch(edit tx: Tx, gate_id: Int, changed: Span, now: Moment) {
  tx.execute("""
    delete from {access.all_credits()} where reading_id in (
      select reading.id from {access.all_readings()}
      where reading.gate_id = {gate_id} and reading.ends_at > {changed.starts_at()})
    """)
  readings = tx.all<ReadingRow>("""
    select * from {access.all_readings()}
    where gate_id = {gate_id} and ends_at > {changed.starts_at()} and voided_by is null
    order by ends_at
    """)

  until = max(changed.to, readings.last().map(last => last.span().to) else changed.to)
  var orders = orders_during(edit tx, gate_id, Span { from: changed.from, to: until })
  var credits = List<Credit>()
  for reading in readings {
    unordered = credit(reading, edit orders, edit credits)
    tx.save(access.all_readings(), reading, ReadingRow { ..reading, unordered })
  }

  _ = tx.insert_all(access.all_credits(), credits)

  // Matching ignores payoffs, so what an order is still due is its shortfall.
  debts.resize_payoffs(edit tx, Map.of_pairs(orders.map((id, order) => (id, order.due))))
  add_up(edit tx, orders.keys())
  settlement.review(edit tx, orders.keys(), now)
}

// Takes the reading's water off what the orders are due, and returns how much of it is unordered.
fn credit(row: ReadingRow, edit orders: Map<Int, Order>, edit credits: List<Credit>) -> Litres {
  reading = Reading { span: row.span(), flow: row.flow, turned_away_flow: row.turned_away_flow }
  overlapped = orders.filter_map((_, order) => {
    if order.runs.any(run => run.span.seconds_shared(reading.span) > 0) { copy order } else { none }
  })

  matched = matching.match_reading(reading, overlapped)
  for share in matched.credits {
    matching.Credit { order_id, delivered, turned_away } = share
    if delivered + turned_away == 0 { continue }

    edit order = orders.get(order_id) else panic("each credit is for one of these orders")
    order.due -= delivered + turned_away
    credits.push(Credit { reading_id: row.id, order_id, delivered, turned_away })
  }

  matched.unordered
}

data RunRow is Row {
  order_id: Int,
  due: Litres,
  flow: PositiveFlow,
  starts_at: Moment,
  ends_at: Moment,
}

// The gate's orders that have a run during `span`, from the oldest to the newest. A makeup that was
// accepted is one more run of the order that it makes up. A run's flow is the most that can count
// as turned away, so an old makeup that's above its order's flow is given the order's.
fn orders_during(edit tx: Tx, gate_id: Int, span: Span) -> Map<Int, Order> {
  rows = tx.all<RunRow>("""
    select run.order_id, least(run.flow, water_order.flow) as flow, run.starts_at, run.ends_at,
      ordered - (
        select coalesce(sum(credit.delivered + credit.turned_away), 0)::bigint
        from {access.all_credits()} where credit.order_id = run.order_id) as due
    from (
      select id as order_id, gate_id, flow, starts_at, ends_at from {access.all_orders()}
      where status <> 'cancelled'
      union all
      select order_id, gate_id, flow, starts_at, ends_at from {access.all_makeups()}
      where status in ('accepted', 'finished')
    ) run
      join {access.all_orders()} on water_order.id = run.order_id
    where run.gate_id = {gate_id}
      and run.ends_at > {span.starts_at()} and run.starts_at < {span.ends_at()}
    order by water_order.starts_at
    """)

  var orders = Map<Int, Order>()
  for row in rows {
    edit order =
      orders.get_or_insert(row.order_id, Order { id: row.order_id, due: row.due, runs: [] })
    order.runs.push(Run { span: Span.between(row.starts_at, row.ends_at), flow: row.flow })
  }

  orders
}

fn add_up(edit tx: Tx, order_ids: [Int]) {
  tx.execute("""
    update {access.all_orders()} set
      delivered = (
        select coalesce(sum(credit.delivered), 0)
        from {access.all_credits()} where credit.order_id = water_order.id),
      turned_away = (
        select coalesce(sum(credit.turned_away), 0)
        from {access.all_credits()} where credit.order_id = water_order.id),
      paid_off = (
        select coalesce(sum(payoff.litres), 0)
        from {access.all_payoffs()} where payoff.order_id = water_order.id)
    where id = any({order_ids})
    """)
}
