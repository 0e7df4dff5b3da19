// Decides each order's shortfall once its readings are in, and offers makeup runs for what's owed,
// unless that's small enough to pay off.
import server/db { Tx }
import server/jobs_sql
import server/row
import ./access
import ./debts
import ./orders { Order }
import ./rules/shortfall
import ./rules/water { Span }
import ./offers { Makeup }
import ./rules/makeup_run

pub fn review_when_due() {
  jobs_sql.times(access.orders_for_job(), "review_at", key: "id").when_due(review_due)
}

// Thousands of orders can come due in one second, and other changes mustn't wait for all of them.
const reviews_per_turn = 500

// Whichever order a turn is for, it first goes to those that may have more to do than be offered a
// makeup. So offers never hold up a settlement or a payoff.
fn review_due(_: access.Job, edit tx: Tx, id: Str) {
  now = Clock.now()
  order_id = id.to_int() else panic("an order's id is a number")
  urgent = tx.all<Int>("""
    select id from {access.all_orders()}
    where review_at <= {now} and (status = 'booked' or exists (
      select from {offers.orders_with_open()} open where open.order_id = water_order.id))
    order by review_at, id limit {reviews_per_turn}
    """)
  review(edit tx, urgent, now)

  if urgent.size < reviews_per_turn {
    review_and_offer(edit tx, order_id, now)
  } else {
    // The job takes a step that leaves its time as it was to have failed.
    review_soon(edit tx, [order_id], now + 1ms)
  }
}

// Only the job makes offers unasked, one in each transaction. Finding room can mean reading all of
// a canal's bookings, and a single request can leave hundreds of orders short.
fn review_and_offer(edit tx: Tx, order_id: Int, now: Moment) {
  [found] = load(edit tx, [order_id]) else panic("an order is never deleted")
  need = bring_up_to_date(edit tx, found, now)
  if debts.pay_off_small(edit tx, [order_id]) > 0 or need is not :offer { return }

  order = row.required(tx.find<Order>(access.all_orders(), order_id))
  review_at = match offers.offer(edit tx, order, offers.usual_start(now)) {
    some(makeup) => makeup.starts_at
    none => now + 1h  // A section is too small, until a manager raises its capacity again.
  }

  tx.save(access.all_orders(), order, Order { ..order, review_at })
}

// Leaves these orders to the job, so that a request needn't review them one by one.
pub fn review_soon(edit tx: Tx, order_ids: [Int], now: Moment) {
  tx.execute("update {access.all_orders()} set review_at = {now} where id = any({order_ids})")
}

// Brings orders up to date with their readings and the clock, and tells the job when to look at
// them again. It's safe to call this at any time.
pub fn review(edit tx: Tx, order_ids: [Int], now: Moment) {
  for found in load(edit tx, order_ids) { _ = bring_up_to_date(edit tx, found, now) }

  // This comes last, since an order may only now have settled, or its makeup have finished.
  debts.pay_off_small(edit tx, order_ids)
}

// An order, and how much of its own hours the gate's readings cover.
data ReadOrder { order: Order, seconds_read: Int }

fn load(edit tx: Tx, order_ids: [Int]) -> List<ReadOrder> {
  found =
    tx.all<Order>("select * from {access.all_orders()} where id = any({order_ids}) order by id")
  seconds = seconds_read(edit tx, found.map(order => (order.gate_id, order.span())))
  List.filled_by(found.size, i => ReadOrder { order: found[i], seconds_read: seconds[i] })
}

// What an order needs next from the job, unless it's paid off.
type Need = nothing | review_at(Moment) | offer

fn bring_up_to_date(edit tx: Tx, found: ReadOrder, now: Moment) -> Need {
  order = found.order
  (status, need) = match order.status {
    :cancelled => (order.status, Need.nothing)
    :settled => (order.status, make_up(edit tx, order, now))
    :booked => match shortfall.wait_for_readings(
      order.span(),
      found.seconds_read,
      order.tally(),
      now,
    ) {
      some(later) => (order.status, Need.review_at(later))
      none => (orders.Status.settled, offer_if_owed(order))
    }
  }

  review_at: Moment? = match need {
    :nothing => none
    :review_at(later) => later
    :offer => min(order.review_at else now, now)  // If it's due already, it keeps its place.
  }

  tx.save(access.all_orders(), order, Order { ..order, status, review_at })
  need
}

fn offer_if_owed(order: Order) -> Need {
  if order.tally().owed() > 0 { :offer } else { :nothing }
}

fn make_up(edit tx: Tx, order: Order, now: Moment) -> Need {
  last = offers.latest(edit tx, order.id) else return offer_if_owed(order)
  if last.status.is_open { return follow(edit tx, order, last, now) }

  // The same time would only be offered again, so it's for the farmer to ask for another.
  if last.status.was_passed_up { :nothing } else { offer_if_owed(order) }
}

fn follow(edit tx: Tx, order: Order, open: Makeup, now: Moment) -> Need {
  if open.status == :offered and now >= open.starts_at {
    offers.set_status(edit tx, open, :lapsed)
    return :nothing
  }

  // A late reading may show that the water was delivered after all, or was turned away.
  seconds = seconds_read(edit tx, [(order.gate_id, open.run().span)])[0]
  end = makeup_run.earned_end(open.run(), seconds, order.tally(), now.seconds())
  makeup = offers.end_at(edit tx, open, end)
  if makeup.status == :withdrawn { return :nothing }
  if makeup.status == :offered { return :review_at(makeup.starts_at) }

  span = makeup.run().span
  covered = seconds_read(edit tx, [(order.gate_id, span)])[0]
  if shortfall.wait_for_readings(span, covered, order.tally(), now) is some(later) {
    return :review_at(later)
  }

  offers.set_status(edit tx, makeup, :finished)
  offer_if_owed(order)
}

// How much of each span its gate's readings cover.
fn seconds_read(edit tx: Tx, at_gates: [(Int, Span)]) -> List<Int> {
  gate_ids = at_gates.map(((gate_id, _)) => gate_id)
  starts = at_gates.map(((_, span)) => span.starts_at())
  ends = at_gates.map(((_, span)) => span.ends_at())
  tx.all<Int>("""
    select (
      select coalesce(sum(extract(epoch from
        least(reading.ends_at, span.ends_at) - greatest(reading.starts_at, span.starts_at))), 0)::bigint
      from {access.all_readings()}
      where reading.gate_id = span.gate_id and reading.voided_by is null
        and reading.ends_at > span.starts_at and reading.starts_at < span.ends_at)
    from unnest({gate_ids}::bigint[], {starts}::timestamptz[], {ends}::timestamptz[])
      with ordinality span (gate_id, starts_at, ends_at, place)
    order by span.place
    """)
}
