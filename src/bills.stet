// Managers close each month into bills. A reading is billed whole, in the month in which it ends,
// so that closing a month never has to wait for a gate to shut. Payoffs are credited on the same
// bills, and a later bill makes up the difference if one changes.
import error
import format
import json { Json }
import sql { Row }
import time { YearMonth }
import server/db { Page, Tx }
import server/http { Created }
import server/row
import server/row_ids
import server/verbs { Verbs }
import ./access { Customer, Manager, User }
import ./inputs { Paging, QueryOnly }
import ./rules/pricing { Money, Price }
import ./rules/shortfall
import ./rules/water { Litres }

pub fn add_routes(edit router: http.Router<Text>) {
  router.read("GET /months", list_months)
  router.change("POST /months/:month/close", close)
  router.read("GET /bills", list_bills)
}

data ClosedMonth is Json, Row { month: YearMonth, ordered_price: Price, unordered_price: Price }
ClosedMonth is row_ids.Searchable { skip month }

fn list_months(_: User, paging: Paging, _: QueryOnly<Paging>) -> Page<ClosedMonth> {
  db.page<ClosedMonth>(access.closed_months(), "month", paging.page())
}

// Whether the water up to this time has been billed. Closing a month closes all before it too.
pub fn is_closed(edit tx: Tx, at: Moment) -> Bool {
  tx.one<Int>("select 1 from {access.closed_months()} where ends_at >= {at} limit 1") is not none
}

data Prices is Json { ordered_price: Price, unordered_price: Price }

fn close(manager: Manager, edit tx: Tx, month: YearMonth, prices: Prices) -> Created<ClosedMonth> {
  starts_at = month.first_day().start_of_day()
  ends_at = month.last_day().start_of_day() + 24h
  if Clock.now() < ends_at + shortfall.grace {
    fail error.conflict("riders have until a day after the month ends", code: "too_early")
  }

  if is_closed(edit tx, ends_at) { fail error.conflict("it's closed", code: "month_closed") }
  if first_unbilled(edit tx, manager) is some(at) and at <= starts_at {
    fail error.conflict("the water up to {at} hasn't been billed", code: "earlier_month_open")
  }

  user = manager.user
  closed = row.required(tx.execute_one<ClosedMonth>("""
    insert into {access.managed_months(manager)}
      (month, ends_at, ordered_price, unordered_price, closed_by)
    values ({month}, {ends_at}, {prices.ordered_price}, {prices.unordered_price}, {user.id})
    returning *
    """))

  uncredited = access.managed_payoffs(manager).where("""
    payoff.amount <> payoff.credited and payoff.order_id in (
      select water_order.id from {access.orders(user)} where water_order.ends_at <= {ends_at})
    """)
  usages = tx.all<Usage>("""
    select gate.farmer_id, sum(delivered)::bigint as delivered, sum(unordered)::bigint as unordered,
      sum(payoffs) as payoffs
    from (
      select gate_id, measured - unordered as delivered, unordered, 0 as payoffs
      from {access.readings(user)}
      where voided_by is null and ends_at > {starts_at} and ends_at <= {ends_at}
      union all
      select gate_id, 0, 0, amount - credited from {uncredited}
    ) line join {access.gates(user)} on gate.id = line.gate_id
    group by gate.farmer_id order by gate.farmer_id
    """)
  tx.execute("update {uncredited} set credited = amount")
  _ = tx.insert_all(access.managed_bills(manager), usages.map(usage => Charges.of(usage, closed)))
  Created(closed)
}

// The end of the earliest reading that no closed month covers.
fn first_unbilled(edit tx: Tx, manager: Manager) -> Moment? {
  tx.one<Moment>("""
    select ends_at from {access.readings(manager.user)}
    where voided_by is null and ends_at > (
      select coalesce(max(closed_month.ends_at), '-infinity') from {access.closed_months()})
    order by ends_at limit 1
    """)
}

// `delivered` is the water that was credited to orders, in their own hours or in makeups.
// `payoffs` is negative if they've shrunk by more than they've grown since they were last credited.
data Usage is Row { farmer_id: Int, delivered: Litres, unordered: Litres, payoffs: Money }

data Charges is Json, Row {
  month: YearMonth,
  farmer_id: Int,
  delivered: Litres,
  delivered_charge: Money,
  unordered: Litres,
  unordered_charge: Money,
  payoffs: Money,
  total: Money,
}

fn Charges.of(usage: Usage, closed: ClosedMonth) -> Charges {
  claim result.delivered == usage.delivered and result.unordered == usage.unordered
  claim result.payoffs == usage.payoffs

  // The total is within a cent of what each kind of water costs at its own price, less the payoffs.
  spec exact =
    usage.delivered * closed.ordered_price.units + usage.unordered * closed.unordered_price.units
  claim -1_000_000 < (result.total.units + usage.payoffs.units) * 1_000_000 - exact <= 1_000_000

  Usage { farmer_id, delivered, unordered, payoffs } = usage
  delivered_charge = pricing.charge(delivered, closed.ordered_price)
  unordered_charge = pricing.charge(unordered, closed.unordered_price)
  total = delivered_charge + unordered_charge - payoffs
  Charges {
    month: closed.month,
    farmer_id,
    delivered,
    delivered_charge,
    unordered,
    unordered_charge,
    payoffs,
    total,
  }
}

data Bill is Json, Row { id: Int, charges: format.Flat<Charges> }
data Filter is http.Query { month: YearMonth? = none, farmer_id: Int? = none }

fn list_bills(
  customer: Customer,
  filter: Filter,
  paging: Paging,
  _: QueryOnly<Filter, Paging>,
) -> Page<Bill> {
  var rows = access.bills(customer)
  if filter.month is some(month) { rows = rows.where("month = {month}") }
  if filter.farmer_id is some(farmer_id) { rows = rows.where("farmer_id = {farmer_id}") }
  db.page<Bill>(rows, "id", paging.page())
}
