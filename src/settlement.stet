// Decides each order's shortfall once its readings are in, and offers makeup runs for what's owed,
// unless that's small enough to pay off.
import sql
import server/db { Tx }
import server/jobs_sql
import ./access
import ./coverage
import ./debts
import ./orders { Order }
import ./rules/shortfall
import ./offers { Makeup }
import ./rules/makeup_run

// ## The job

pub fn review_when_due() {
  jobs_sql.times(access.orders_for_job(), "review_at", key: "id").when_due(catch_up_then_offer)
}

// The job gets a turn for each order that's due. Offers mustn't hold up a settlement or a payoff,
// so every turn first catches up on those, for the whole district. Only then may its own order be
// offered a makeup.
fn catch_up_then_offer(_: access.Job, edit tx: Tx, id: Str) {
  now = Clock.now()
  order_id = id.to_int() else panic("an order's id is a number")
  match review_urgent_batch(edit tx, now) {
    :caught_up => for order in review(edit tx, [order_id], now) {
      offer_makeup(edit tx, order, now)
    }
    :behind => review_soon(edit tx, [order_id], access.next_job_turn(now))
  }
}

// Thousands of orders can come due in one second, and other changes mustn't wait for all of them.
const reviews_per_turn = 500

type Progress = caught_up | behind

// An order that's due is urgent if it may have to settle, or its makeup to lapse or finish. Any
// other is only waiting for an offer.
fn review_urgent_batch(edit tx: Tx, now: Moment) -> Progress {
  urgent = tx.all<Int>("""
    select id from {access.all_orders()}
    where review_at <= {now} and (status = 'booked' or exists (
      select from {offers.all_open_runs()} open where open.order_id = water_order.id))
    order by review_at, id limit {reviews_per_turn}
    """)
  review(edit tx, urgent, now)
  if urgent.size < reviews_per_turn { :caught_up } else { :behind }
}

// Only the job makes offers unasked, one in each turn. Finding room can mean reading all of a
// canal's bookings, and a single request can leave hundreds of orders short.
fn offer_makeup(edit tx: Tx, order: Order, now: Moment) {
  review_at = match offers.offer(edit tx, order, offers.usual_start(now)) {
    some(makeup) => makeup.starts_at
    none => now + 1h  // A section is too small, until a manager raises its capacity again.
  }

  tx.save(access.all_orders(), order, Order { ..order, review_at })
}

// Leaves these orders to the job, so that a request needn't review them itself.
pub fn review_soon(edit tx: Tx, order_ids: [Int], at: Moment) {
  tx.execute("update {access.all_orders()} set review_at = {at} where id = any({order_ids})")
}

// ## Reviewing orders

// Brings orders up to date with their readings and the clock, and tells the job when to look at
// them again. It's safe to call this at any time. Returns those that are left waiting for an offer.
pub fn review(edit tx: Tx, order_ids: [Int], now: Moment) -> ignorable List<Order> {
  found =
    tx.all<Order>("select * from {access.all_orders()} where id = any({order_ids}) order by id")
  seconds_read = seconds_read_of_awaited_runs(edit tx, order_ids)

  var to_offer = List<Order>()
  for order in found {
    (status, need) = match order.status {
      :booked => review_booked(order, seconds_read[order.id], now)
      :settled => (order.status, review_settled(edit tx, order, seconds_read, now))
      :cancelled => (order.status, Need.nothing)
    }

    reviewed = Order { ..order, status, review_at: next_review(order, need, now) }
    tx.save(access.all_orders(), order, reviewed)
    if need is :offer { to_offer.push(reviewed) }
  }

  // This comes last, since an order may only now have settled, or its makeup have finished.
  paid_off = debts.pay_off_small(edit tx, order_ids)
  to_offer.filter(order => not paid_off.has(order.id))
}

// A booked order awaits the readings of its own hours, and a settled one those of its open makeup.
// This has an entry for each of those, by order id.
fn seconds_read_of_awaited_runs(edit tx: Tx, order_ids: [Int]) -> Map<Int, Size> {
  awaited: sql.Rows<coverage.RunRow> = """
    select id as order_id, gate_id, flow, ordered as litres, starts_at, ends_at
    from {access.all_orders()} where status = 'booked' and id = any({order_ids})
    union all
    select * from {offers.all_open_runs()} open where order_id = any({order_ids})
    """
  runs = coverage.of(awaited, access.all_readings().read_only())
  found = tx.all<coverage.ReadRun>("select * from {runs} run")
  Map.of(found, each => (each.run.order_id, each.seconds_read))
}

// What an order needs next from the job, unless it's paid off.
type Need = nothing | review_at(Moment) | offer

fn next_review(order: Order, need: Need, now: Moment) -> Moment? {
  match need {
    :nothing => none
    :review_at(later) => later
    :offer => min(order.review_at else now, now)  // If it's due already, it keeps its place.
  }
}

fn offer_if_owed(order: Order) -> Need {
  if order.tally().owed() > 0 { :offer } else { :nothing }
}

fn review_booked(order: Order, seconds_read: Size, now: Moment) -> (orders.Status, Need) {
  match shortfall.wait_for_readings(order.span(), seconds_read, order.tally(), now) {
    some(later) => (:booked, :review_at(later))
    none => (:settled, offer_if_owed(order))
  }
}

fn review_settled(edit tx: Tx, order: Order, seconds_read: Map<Int, Size>, now: Moment) -> Need {
  last = offers.latest(edit tx, order.id) else return offer_if_owed(order)
  if last.status.is_open {
    return review_open_makeup(edit tx, order, last, seconds_read[order.id], now)
  }

  // The same time would only be offered again, so it's for the farmer to ask for another.
  if last.status.was_passed_up { :nothing } else { offer_if_owed(order) }
}

fn review_open_makeup(
  edit tx: Tx,
  order: Order,
  open: Makeup,
  seconds_read: Size,
  now: Moment,
) -> Need {
  if open.status == :offered and now >= open.starts_at {
    offers.set_status(edit tx, open, :lapsed)
    return :nothing
  }

  // A late reading may show that the water was delivered after all, or was turned away.
  end = makeup_run.earned_end(open.run(), seconds_read, order.tally(), now.seconds())
  makeup = offers.end_at(edit tx, open, end)
  if makeup.status == :withdrawn { return :nothing }
  if makeup.status == :offered { return :review_at(makeup.starts_at) }

  // Cutting it short only took seconds that are still to come, so none of those were read.
  span = makeup.run().span
  if shortfall.wait_for_readings(span, seconds_read, order.tally(), now) is some(later) {
    return :review_at(later)
  }

  offers.set_status(edit tx, makeup, :finished)
  offer_if_owed(order)
}
