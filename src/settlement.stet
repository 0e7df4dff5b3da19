// Decides each order's shortfall once its readings are in, and offers makeup runs for what's owed.
import server/db { Tx }
import server/jobs_sql
import server/row
import ./access
import ./orders { Order }
import ./rules/shortfall
import ./rules/water { Span }
import ./offers { Makeup }
import ./rules/makeup_run

pub fn review_when_due() {
  jobs_sql.times(access.orders_for_job(), "review_at", key: "id").when_due(review_due)
}

fn review_due(_owner: Text, edit tx: Tx, id: Str) {
  review(edit tx, id.to_int() else panic("an order's id is a number"), Clock.now())
}

// Brings an order up to date with its readings and the clock, and notes when time alone could next
// change it. It's safe to call this at any time.
pub fn review(edit tx: Tx, order_id: Int, now: Moment) {
  order = row.required(tx.find<Order>(access.all_orders(), order_id))
  var status = order.status, review_at: Moment? = none
  if status == :booked {
    seconds = seconds_read(edit tx, order.gate_id, order.span())
    review_at = shortfall.wait_for_readings(order.span(), seconds, order.tally(), now)
    if review_at is none { status = :settled }
  }

  if status == :settled { review_at = make_up(edit tx, order, now) }
  tx.save(access.all_orders(), order, Order { ..order, status, review_at })
}

// Returns when to look at the order again, if ever.
fn make_up(edit tx: Tx, order: Order, now: Moment) -> Moment? {
  if offers.latest(edit tx, order.id) is some(last) {
    if last.status.is_open { return follow(edit tx, order, last, now) }

    // The same time would only be offered again, so it's for the farmer to ask for another.
    if last.status.was_passed_up { return none }
  }

  offer_if_owed(edit tx, order, now)
}

fn follow(edit tx: Tx, order: Order, open: Makeup, now: Moment) -> Moment? {
  if open.status == :offered and now >= open.starts_at {
    offers.set_status(edit tx, open, :lapsed)
    return none
  }

  // A late reading may show that the water was delivered after all, or was turned away.
  seconds = seconds_read(edit tx, order.gate_id, open.run().span)
  end = makeup_run.earned_end(open.run(), seconds, order.tally(), now.seconds())
  makeup = offers.end_at(edit tx, open, end)
  if makeup.status == :withdrawn { return none }
  if makeup.status == :offered { return makeup.starts_at }

  later = shortfall.wait_for_readings(makeup.run().span, seconds, order.tally(), now)
  if later is not none { return later }
  offers.set_status(edit tx, makeup, :finished)
  offer_if_owed(edit tx, order, now)
}

fn offer_if_owed(edit tx: Tx, order: Order, now: Moment) -> Moment? {
  if order.tally().owed() == 0 { return none }
  match offers.offer(edit tx, order, order.flow, offers.usual_start(now)) {
    some(makeup) => makeup.starts_at
    none => now + 1h  // A section is too small, until a manager raises its capacity again.
  }
}

// How much of `span` the gate's readings cover.
fn seconds_read(edit tx: Tx, gate_id: Int, span: Span) -> Int {
  (from, to) = (span.starts_at(), span.ends_at())
  row.required(tx.one<Int>("""
    select coalesce(sum(extract(epoch from least(ends_at, {to}) - greatest(starts_at, {from}))), 0)::bigint
    from {access.all_readings()}
    where gate_id = {gate_id} and voided_by is null and ends_at > {from} and starts_at < {to}
    """))
}
