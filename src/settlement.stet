// Decides each order's shortfall once its readings are in, and offers makeup runs for what's owed,
// unless that's small enough to pay off.
import server/db { Tx }
import server/jobs_sql
import server/row
import ./access
import ./debts
import ./orders { Order }
import ./rules/shortfall
import ./rules/water { Span }
import ./offers { Makeup }
import ./rules/makeup_run

pub fn review_when_due() {
  jobs_sql.times(access.orders_for_job(), "review_at", key: "id").when_due(review_due)
}

// Only this job makes offers unasked, one in each transaction. Finding room means reading all of a
// canal's bookings, and a single request can leave hundreds of orders short.
fn review_due(_: access.Job, edit tx: Tx, id: Str) {
  now = Clock.now()
  order_id = id.to_int() else panic("an order's id is a number")
  need = bring_up_to_date(edit tx, order_id, now)
  if debts.pay_off_small(edit tx, [order_id]) > 0 or need is not :offer { return }

  order = row.required(tx.find<Order>(access.all_orders(), order_id))
  review_at = match offers.offer(edit tx, order, offers.usual_start(now)) {
    some(makeup) => makeup.starts_at
    none => now + 1h  // A section is too small, until a manager raises its capacity again.
  }

  tx.save(access.all_orders(), order, Order { ..order, review_at })
}

// Leaves these orders to the job, so that a request needn't review them one by one.
pub fn review_soon(edit tx: Tx, order_ids: [Int], now: Moment) {
  tx.execute("update {access.all_orders()} set review_at = {now} where id = any({order_ids})")
}

// Brings orders up to date with their readings and the clock, and tells the job when to look at
// them again. It's safe to call this at any time.
pub fn review(edit tx: Tx, order_ids: [Int], now: Moment) {
  for id in order_ids { _ = bring_up_to_date(edit tx, id, now) }

  // This comes last, since an order may only now have settled, or its makeup have finished.
  debts.pay_off_small(edit tx, order_ids)
}

// What an order needs next from the job, unless it's paid off.
type Need = nothing | review_at(Moment) | offer

fn bring_up_to_date(edit tx: Tx, order_id: Int, now: Moment) -> Need {
  order = row.required(tx.find<Order>(access.all_orders(), order_id))
  (status, need) = match order.status {
    :cancelled => (order.status, Need.nothing)
    :settled => (order.status, make_up(edit tx, order, now))
    :booked => match wait_for_readings(edit tx, order, order.span(), now) {
      some(later) => (order.status, Need.review_at(later))
      none => (orders.Status.settled, offer_if_owed(order))
    }
  }

  review_at: Moment? = match need {
    :nothing => none
    :review_at(later) => later
    :offer => now
  }

  tx.save(access.all_orders(), order, Order { ..order, status, review_at })
  need
}

fn offer_if_owed(order: Order) -> Need {
  if order.tally().owed() > 0 { :offer } else { :nothing }
}

fn make_up(edit tx: Tx, order: Order, now: Moment) -> Need {
  last = offers.latest(edit tx, order.id) else return offer_if_owed(order)
  if last.status.is_open { return follow(edit tx, order, last, now) }

  // The same time would only be offered again, so it's for the farmer to ask for another.
  if last.status.was_passed_up { :nothing } else { offer_if_owed(order) }
}

fn follow(edit tx: Tx, order: Order, open: Makeup, now: Moment) -> Need {
  if open.status == :offered and now >= open.starts_at {
    offers.set_status(edit tx, open, :lapsed)
    return :nothing
  }

  // A late reading may show that the water was delivered after all, or was turned away.
  seconds = seconds_read(edit tx, order.gate_id, open.run().span)
  end = makeup_run.earned_end(open.run(), seconds, order.tally(), now.seconds())
  makeup = offers.end_at(edit tx, open, end)
  if makeup.status == :withdrawn { return :nothing }
  if makeup.status == :offered { return :review_at(makeup.starts_at) }

  if wait_for_readings(edit tx, order, makeup.run().span, now) is some(later) {
    return :review_at(later)
  }

  offers.set_status(edit tx, makeup, :finished)
  offer_if_owed(order)
}

fn wait_for_readings(edit tx: Tx, order: Order, run: Span, now: Moment) -> Moment? {
  shortfall.wait_for_readings(run, seconds_read(edit tx, order.gate_id, run), order.tally(), now)
}

// How much of `span` the gate's readings cover.
fn seconds_read(edit tx: Tx, gate_id: Int, span: Span) -> Int {
  (from, to) = (span.starts_at(), span.ends_at())
  row.required(tx.one<Int>("""
    select coalesce(sum(extract(epoch from least(ends_at, {to}) - greatest(starts_at, {from}))), 0)::bigint
    from {access.all_readings()}
    where gate_id = {gate_id} and voided_by is null and ends_at > {from} and starts_at < {to}
    """))
}
