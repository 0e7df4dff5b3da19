# Notes

## Open questions about the spec
None.

## Rules that must always hold
1. Each measured litre is credited to one order or marked as unordered.
2. Water that a farmer turned away never earns a makeup, even if it ran late in the same reading.
   No refused litre counts twice. Refusing more flow than was ordered never counts, in an order, in
   any of its makeups or late after them, so the district can't clear a debt with a flood.
3. A makeup run never puts any canal section above its gate over capacity.
4. No order is credited with more than it asked for, and each litre of a settled order is exactly one
   of delivered, turned away, paid off or owed. So water that the district failed to deliver stays
   owed until it's one of the others, refused water earns no money, and paid-off water no makeup.
5. Nobody is billed twice for the same water, and a bill never changes.
6. A farmer can't see or change another farmer's water or bills, can't see or make another's payoff,
   and can't write a reading.
7. Once a month closes, the bills together have credited each payoff that it takes in with exactly
   its amount then.
8. Moving a gate changes no reading, credit or bill, and no order's shortfall.
9. Only a manager can move a gate.
10. No new offer is sooner, or at a higher flow, than the order's last request asked for.

## Other rules
**Orders**
- An order starts in the future, within 366 days, and lasts 1 to 744 hours. It can be cancelled
  until it starts.
- A gate takes one order or makeup at a time. A flow or a capacity is at most 10,000,000 L/s.
- An order that doesn't fit is refused. It doesn't push out a makeup that was offered first.
- There's no quota. A farmer may book a whole canal for a year, and cancel it or turn it away for free.
- A farmer may learn how much flow is booked, from `no_room` and an offer's time, even where that
  gives away a sole neighbour's. Gaps in ids count other farmers' rows. Neither breaks rule 6.
- One account may send 5,000 requests an hour to order, cancel, answer or ask for makeups, ask for
  payoffs, and read payoffs and bills.

**Readings**
- A reading has ended, within the last 366 days, and is at most 31 days long. Any rider may read any
  gate, or void any reading. A voided one stays on file, and counts for nothing.
- Water is only turned away if the rider says so, in the reading. Any other shortfall is the
  district's, even for hours that nobody read.
- A run is an order that wasn't cancelled, or a makeup that was accepted, and not then declined or
  withdrawn. An order's hours are those of its runs.
- An order first gets the water that ran in its own hours, up to its volume. The rest of the reading
  fills the orders that it overlaps, oldest first. A reading that overlaps none is all unordered,
  even if it continues one that does.
- Then the reading's late seconds are taken in order of time. A second is late if it's in no run's
  hours at the gate, and a run that the reading overlaps has ended.
- A late second's refusal counts against one order: the oldest (the first to start) that's still due
  water and has such a run. It counts as it would have in the last of them to end, up to what's due.
  What that order can't use of the second isn't passed on.
- A refusal counts nothing against a run that hasn't started, or that the reading doesn't overlap.
- Water that was turned away is no longer due, so later water doesn't refill it.
- A gate's readings are matched in order of time, so a late or voided one can change later credits.
  If it shows that a makeup wasn't earned, the water of that makeup becomes unordered.
- Credits that an older version saved stand until their reading is next matched.

**Shortfalls and makeups**
- Readings that come after an order is settled still change what it's owed.
- Even when 2,000 orders reach their deadline together, within 30 seconds they're all settled, in the
  reports, and paid off if they're small. Offers may take longer, and never hold any of that up.
- An offer is at the order's flow, in the first opening from 12 hours ahead, rounded up to the hour.
  If a section is too small for that flow, it's tried again each hour. It doesn't drop its flow
  unless someone asks for a lower one.
- Each unasked offer follows the order's last successful request for a makeup. It has that flow, and
  takes the first opening from the usual start or the request's `not_before`, whichever is later. A
  new request replaces both choices, and one that it leaves out goes back to the usual. A request that
  an older version didn't save doesn't count.
- A request for a makeup above the order's flow gets 400, after 404 and before any 409.
- A makeup is rounded up to a second, so running all of it can leave a little unordered water.
- An order has one open (offered or accepted) makeup at a time, of at most 31 days. If that falls
  short, another follows.
- An offer holds its room. It can be accepted or declined until it starts, and otherwise lapses.
  After a decline or a lapse, the farmer or a manager has to ask for the next.
- Declining an offer isn't turning water away: it stays owed, with no expiry. Turning away a makeup
  run at the gate does forfeit it.
- A makeup is shortened, stopped or withdrawn when a reading lowers what's owed. Voiding that reading
  doesn't restore the makeup, or undo a payoff that it set off.
- In the reports, `without_makeup` is what each settled order is owed, less what its open makeup has
  yet to bring, and never below zero. That makeup has yet to bring its flow for each of its seconds
  that no reading at the gate covers.
- A debt counts under the canal that its gate is on now, and goes by that canal's terms or lack of
  them. A canal that only feeds that one has no part in it.

**Payoffs**
- Without terms, nothing is paid off. Terms can be changed, but not removed. A price of 0 writes
  debts off.
- A payoff is at the canal's price then, and withdraws any open makeup. It can't be undone, and later
  terms or moves don't alter it.
- Asking for one is refused with `nothing_owed`, `no_terms` or `already_begun`, checked in that
  order. The last is for an accepted makeup that has started and isn't finished.
- A small debt is paid off unasked, within seconds, however it came to be small, and even if a makeup
  is on offer, was declined or lapsed. Only an accepted makeup holds that off, while it's open.
- An order's shortfall is `ordered` less `delivered` and `turned_away`. Matching and the `fault` go
  by that, whatever has been paid off.
- The shortfall is shared among the order's payoffs, and only what's left over is `owed`. So a payoff
  can shrink, and grow back. Its `amount` is its share at its price, rounded like a charge.

**Changing a capacity, or moving a gate**
- Neither is ever refused for lack of room. Orders stand, even running ones, and even if they
  overload a section.
- Makeups give way instead (rule 3), whoever's gate they're at. One stays if all that's left of it
  fits in all of its sections, beside the orders and the older makeups that stay. The others are
  stopped or withdrawn at once, and are offered again.
- A move takes effect at once, for the gate's orders and makeups too. The gate keeps its id, name and
  farmer. Moving it to the section that it's on changes nothing.
- A debt that a move makes small is paid off first, so its offer pushes out no other. If the gate has
  over 2,000 debts, the older ones are paid off afterward, within seconds.

**Bills**
- Measured water is billed, at two prices that the manager gives when closing the month: one for
  ordered water, makeups included, and one for unordered. Water that was turned away is free.
- Months are in UTC. A reading is billed whole, in the month in which it ends. Midnight on the 1st
  ends the month before.
- A month can't be closed until each earlier month with readings is. Closing it closes the earlier
  ones without any, too.
- A closed month can't be corrected. A reading that ends in one is refused, even if it records a
  refusal, so that water stays owed.
- Each of a bill's two charges is rounded, half a cent up. A price is at most 100,000.00.
- Closing a month takes in every payoff whose order had ended by that month's end, even in an
  earlier month. Each contributes its `amount` less what's been `credited`, which may be negative.
  A bill's `payoffs` is the farmer's sum of those, or 0 if there were none.
- A farmer gets a bill if they have a reading in the month, or if any of their payoffs contributes
  something, even if those cancel out.
