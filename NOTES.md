# Notes

## Open questions about the spec
None.

## Rules that must always hold
1. Each measured litre is credited to one order or marked as unordered.
2. Water that a farmer turned away never earns a makeup, even if it ran late in the same reading.
   No refused litre counts twice, and refusing more flow than was ordered never counts, in an order
   or its makeups.
3. A makeup run never puts any canal section above its gate over capacity.
4. Water that the district failed to deliver stays owed until it's delivered, turned away or paid
   off, and no order is credited with more than it asked for.
5. Nobody is billed twice for the same water, and a bill never changes.
6. A farmer can't see or change another farmer's water or bills, can't see or make another's payoff,
   and can't write a reading.
7. Each litre of a settled order is exactly one of delivered, turned away, paid off or owed. So
   refused water earns no money, and paid-off water earns no makeup.
8. Once a month closes, the bills together have credited each payoff that it takes in with exactly
   its amount then.
9. Moving a gate changes no reading, credit or bill, and no order's shortfall.
10. Only a manager can move a gate.
11. No new offer is sooner, or at a higher flow, than the order's last request asked for.

## Other rules
Changes are saved one at a time, in the order that they come, so a long one makes the rest wait.
Volumes are in litres, flows in litres a second, and months in UTC.

**Orders**
- An order starts in the future, within 366 days, and lasts 1 to 744 hours. It can be cancelled
  until it starts.
- A gate takes one order or makeup at a time. A flow or a capacity is at most 10,000,000 L/s.
- An order that doesn't fit is refused. It doesn't push out a makeup that was offered first.
- There's no quota. A farmer may book a whole canal for a year, and cancel it or turn it away for
  free, even if that makes others' changes wait. A manager can cancel an unreasonable order.
- A farmer may learn how much flow is booked, from `no_room` and an offer's time, even where that
  gives away a sole neighbour's. Gaps in ids count other farmers' rows. Neither breaks rule 6.
- One account may send 5,000 requests an hour to order, cancel, answer or ask for makeups, ask for
  payoffs, and read payoffs and bills.

**Readings**
- A reading has ended, within the last 366 days, and is at most 31 days long. Any rider may read any
  gate, or void any reading. A voided one stays on file, and counts for nothing.
- Water is only turned away if the rider says so, in the reading. Any other shortfall is the
  district's, even for hours that nobody read. Those count as dry for a payoff too.
- Only flow that was ordered counts as turned away, so the district can't clear a debt with a flood.
  An old makeup that's above its order's flow stands, but a refusal in it, or late after it, counts
  as if it had the order's flow.
- An order first gets the water that ran in its own hours, up to its volume. The rest of the reading
  fills the orders that it overlaps, oldest first. A reading that overlaps none is all unordered.
- Then the reading's late seconds are taken in order of time. A second is late if it's in no run's
  hours at the gate, and a run that the reading overlaps has ended. A run is an order that wasn't
  cancelled, or a makeup that was accepted, and not then declined or withdrawn.
- A late second's refusal counts against one order: the oldest (the first to start) that's still due
  water and has such a run. It counts as it would have in the last of them to end, up to what's due.
  What that order can't use of the second isn't passed on.
- A refusal counts nothing against a run that hasn't started, or that the reading doesn't overlap.
- Water that was turned away is no longer due, so later water doesn't refill it.
- A gate's readings are matched in order of time, so a late or voided one can change later credits.
  If it shows that a makeup wasn't earned, the water of that makeup becomes unordered.
- A reading that was saved under older rules for refusals keeps its credits until it's next matched.

**Shortfalls and makeups**
- An order is settled once its hours are over and it's filled or wholly read, or else 24 hours
  later. A makeup is finished in the same way, and counts as filled once nothing is owed. Later
  readings still change what's owed.
- Even when 2,000 orders reach their deadline together, within 30 seconds they're all settled, in the
  reports, and paid off if they're small. Offers may take longer, and never hold any of that up.
- An offer is at the order's flow, in the first opening from 12 hours ahead, rounded up to the hour.
  If a section is too small for that flow, it's tried again each hour. It doesn't drop its flow
  unless someone asks for a lower one.
- Each unasked offer follows the order's last successful request for a makeup. It has that flow, and
  takes the first opening from the usual start or the request's `not_before`, whichever is later. A
  new request replaces both choices, and one that it leaves out goes back to the usual. Requests from
  before choices were kept don't count.
- Nobody may ask for a makeup above the order's flow. That gets 400, after 404 and before any 409.
- A makeup is rounded up to a second, so running all of it can leave a little unordered water.
- An order has one open makeup at a time, of at most 31 days. If that falls short, another follows.
- An offer holds its room. It can be accepted or declined until it starts, and otherwise lapses.
  After a decline or a lapse, the farmer or a manager has to ask for the next.
- Declining an offer isn't turning water away: it stays owed, with no expiry. Turning away a makeup
  run at the gate does forfeit it.
- A makeup is shortened, stopped or withdrawn when a reading lowers what's owed. Voiding that reading
  doesn't restore the makeup, or undo a payoff that it set off.
- A change of capacity is never refused. Orders stand. Makeups that no longer fit are stopped or
  withdrawn, with older ones kept first, and are offered again.
- In the reports, `without_makeup` is what each settled order is owed, less what its open makeup
  (offered or accepted) has yet to bring, and never below zero. That makeup has yet to bring its flow
  for each of its seconds that no reading at the gate covers, leaving out voided ones.
- The water owed on a lateral counts under that canal, and not under the one that feeds it.

**Payoffs**
- An order goes by the terms of its gate's own canal, and not of one that feeds it. Without terms,
  nothing is paid off. Terms can be changed, but not removed. A price of 0 writes debts off.
- A payoff covers all that a settled order is owed, at the canal's price then, and withdraws any open
  makeup. It can't be undone, and later terms don't alter it.
- Asking for one is refused with `nothing_owed`, `no_terms` or `already_begun`, checked in that
  order. The last is for an accepted makeup that has started and isn't finished.
- A debt is small if it's less than the order's flow brings in `shortest_makeup` minutes. It's paid
  off unasked, within seconds, however it came to be small, and even if a makeup is on offer, was
  declined or lapsed. Only an accepted makeup holds that off, while it's open.
- Matching ignores payoffs. An order's shortfall is `ordered` less `delivered` and `turned_away`, and
  its `fault` goes by that.
- The shortfall is shared among the order's payoffs, oldest first, each up to its `agreed`. So a
  payoff can shrink, and grow back. Its `amount` is its share at its price, rounded like a charge.
- Only what's left over is `owed`, and in the reports. It gets a makeup or a payoff by the usual
  rules, so if the order's last makeup was declined or lapsed, someone has to ask for the next.

**Moving a gate**
- A gate can move to any section of any canal, at once, and is never refused for lack of room. It
  keeps its id, name and farmer. Moving it to the section that it's on changes nothing.
- From then on, its water passes through the new section and those that feed it. That goes for its
  orders and makeups too. Orders stand, even running ones, and even if they overload a section.
- Makeups give way instead (rule 3), as for a change of capacity, and whoever's gate they're at. One
  stays if it fits in all of its sections beside the orders and the older makeups that stay. So the
  moved gate's makeup can push out a newer one that was there already.
- What the gate is owed counts under its new canal, and goes by that canal's terms or lack of them.
  A debt that they make small is paid off first, so its offer pushes out no other. If the gate has
  over 2,000 debts, the older ones are paid off afterward, within seconds.
- A debt that was waiting for a large enough section gets its offer at the next hourly try.

**Bills**
- Measured water is billed, at two prices that the manager gives when closing the month: one for
  ordered water, makeups included, and one for unordered. Water that was turned away is free.
- A reading is billed whole, in the month in which it ends. Midnight on the 1st ends the month before.
- A month can be closed from 24 hours after its end, once each earlier month with readings is.
  That closes the earlier ones without any, too.
- A closed month can't be corrected. A reading that ends in one is refused, even if it records a
  refusal, so that water stays owed.
- Each farmer with a reading in the month gets a bill. Each of its two charges is rounded, half a
  cent up. A price is at most 100,000.00.
- Closing a month takes in every payoff whose order had ended by that month's end, even in an
  earlier month. Each contributes its `amount` less what's been `credited`, which may be negative.
- A bill's `payoffs` is the farmer's sum of those, and its `total` is the two charges less that. Both
  may be negative. Bills from before there were payoffs show 0.
- A farmer with no reading in the month gets a bill if any of their payoffs contributes something,
  even if those cancel out.
