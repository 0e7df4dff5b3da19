// Decides each order's shortfall once its readings are in, and offers makeup runs for what's owed,
// unless that's small enough to pay off.
import server/db { Tx }
import server/jobs_sql
import ./access
import ./debts
import ./orders { Order }
import ./rules/shortfall
import ./rules/water { Span }
import ./offers { Makeup }
import ./rules/makeup_run

// ## The job

pub fn review_when_due() {
  jobs_sql.times(access.orders_for_job(), "review_at", key: "id").when_due(catch_up_then_offer)
}

// The job gets a turn for each order that's due. Offers mustn't hold up a settlement or a payoff,
// so every turn first catches up on those, for the whole district. Only then may its own order be
// offered a makeup.
fn catch_up_then_offer(_: access.Job, edit tx: Tx, id: Str) {
  now = Clock.now()
  order_id = id.to_int() else panic("an order's id is a number")
  match review_urgent_batch(edit tx, now) {
    :caught_up => for order in review(edit tx, [order_id], now) {
      offer_makeup(edit tx, order, now)
    }
    :behind => review_soon(edit tx, [order_id], access.next_job_turn(now))
  }
}

// Thousands of orders can come due in one second, and other changes mustn't wait for all of them.
const reviews_per_turn = 500

type Progress = caught_up | behind

// An order that's due is urgent if it may have to settle, or its makeup to lapse or finish. Any
// other is only waiting for an offer.
fn review_urgent_batch(edit tx: Tx, now: Moment) -> Progress {
  urgent = tx.all<Int>("""
    select id from {access.all_orders()}
    where review_at <= {now} and (status = 'booked' or exists (
      select from {offers.orders_with_open()} open where open.order_id = water_order.id))
    order by review_at, id limit {reviews_per_turn}
    """)
  review(edit tx, urgent, now)
  if urgent.size < reviews_per_turn { :caught_up } else { :behind }
}

// Only the job makes offers unasked, one in each turn. Finding room can mean reading all of a
// canal's bookings, and a single request can leave hundreds of orders short.
fn offer_makeup(edit tx: Tx, order: Order, now: Moment) {
  review_at = match offers.offer(edit tx, order, offers.usual_start(now)) {
    some(makeup) => makeup.starts_at
    none => now + 1h  // A section is too small, until a manager raises its capacity again.
  }

  tx.save(access.all_orders(), order, Order { ..order, review_at })
}

// Leaves these orders to the job, so that a request needn't review them itself.
pub fn review_soon(edit tx: Tx, order_ids: [Int], at: Moment) {
  tx.execute("update {access.all_orders()} set review_at = {at} where id = any({order_ids})")
}

// ## Reviewing orders

// Brings orders up to date with their readings and the clock, and tells the job when to look at
// them again. It's safe to call this at any time. Returns those that are left waiting for an offer.
pub fn review(edit tx: Tx, order_ids: [Int], now: Moment) -> ignorable List<Order> {
  var to_offer = List<Order>()
  for found in with_seconds_read(edit tx, order_ids) {
    (order, need) = bring_up_to_date(edit tx, found, now)
    if need is :offer { to_offer.push(order) }
  }

  // This comes last, since an order may only now have settled, or its makeup have finished.
  paid_off = debts.pay_off_small(edit tx, order_ids)
  to_offer.filter(order => not paid_off.has(order.id))
}

// An order, and how much of its own hours the gate's readings cover.
data ReadOrder { order: Order, seconds_read: Int }

fn with_seconds_read(edit tx: Tx, order_ids: [Int]) -> List<ReadOrder> {
  found =
    tx.all<Order>("select * from {access.all_orders()} where id = any({order_ids}) order by id")
  seconds = seconds_read(edit tx, found.map(order => (order.gate_id, order.span())))
  List.filled_by(found.size, i => ReadOrder { order: found[i], seconds_read: seconds[i] })
}

// What an order needs next from the job, unless it's paid off.
type Need = nothing | review_at(Moment) | offer

fn bring_up_to_date(edit tx: Tx, found: ReadOrder, now: Moment) -> (Order, Need) {
  order = found.order
  (status, need) = match order.status {
    :cancelled => (order.status, Need.nothing)
    :settled => (order.status, review_settled(edit tx, order, now))
    :booked => match shortfall.wait_for_readings(
      order.span(),
      found.seconds_read,
      order.tally(),
      now,
    ) {
      some(later) => (order.status, Need.review_at(later))
      none => (orders.Status.settled, offer_if_owed(order))
    }
  }

  review_at: Moment? = match need {
    :nothing => none
    :review_at(later) => later
    :offer => min(order.review_at else now, now)  // If it's due already, it keeps its place.
  }

  reviewed = Order { ..order, status, review_at }
  tx.save(access.all_orders(), order, reviewed)
  (reviewed, need)
}

fn offer_if_owed(order: Order) -> Need {
  if order.tally().owed() > 0 { :offer } else { :nothing }
}

fn review_settled(edit tx: Tx, order: Order, now: Moment) -> Need {
  last = offers.latest(edit tx, order.id) else return offer_if_owed(order)
  if last.status.is_open { return review_open_makeup(edit tx, order, last, now) }

  // The same time would only be offered again, so it's for the farmer to ask for another.
  if last.status.was_passed_up { :nothing } else { offer_if_owed(order) }
}

fn review_open_makeup(edit tx: Tx, order: Order, open: Makeup, now: Moment) -> Need {
  if open.status == :offered and now >= open.starts_at {
    offers.set_status(edit tx, open, :lapsed)
    return :nothing
  }

  // A late reading may show that the water was delivered after all, or was turned away.
  seconds = seconds_read(edit tx, [(order.gate_id, open.run().span)])[0]
  end = makeup_run.earned_end(open.run(), seconds, order.tally(), now.seconds())
  makeup = offers.end_at(edit tx, open, end)
  if makeup.status == :withdrawn { return :nothing }
  if makeup.status == :offered { return :review_at(makeup.starts_at) }

  span = makeup.run().span
  covered = seconds_read(edit tx, [(order.gate_id, span)])[0]
  if shortfall.wait_for_readings(span, covered, order.tally(), now) is some(later) {
    return :review_at(later)
  }

  offers.set_status(edit tx, makeup, :finished)
  offer_if_owed(order)
}

// How much of each span its gate's readings cover.
fn seconds_read(edit tx: Tx, at_gates: [(Int, Span)]) -> List<Int> {
  gate_ids = at_gates.map(((gate_id, _)) => gate_id)
  starts = at_gates.map(((_, span)) => span.starts_at())
  ends = at_gates.map(((_, span)) => span.ends_at())
  tx.all<Int>("""
    select (
      select coalesce(sum(extract(epoch from
        least(reading.ends_at, span.ends_at) - greatest(reading.starts_at, span.starts_at))), 0)::bigint
      from {access.all_readings()}
      where reading.gate_id = span.gate_id and reading.voided_by is null
        and reading.ends_at > span.starts_at and reading.starts_at < span.ends_at)
    from unnest({gate_ids}::bigint[], {starts}::timestamptz[], {ends}::timestamptz[])
      with ordinality span (gate_id, starts_at, ends_at, place)
    order by span.place
    """)
}
