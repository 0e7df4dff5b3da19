# Reviews
The three bugs below have since been fixed, and so have gaps 1 and 5 of the second review. The owner
has settled the other gaps as the rules stand.

## 2027-01-07, at f6f1d60
One bug was found, which is a delay. No lost water, wrong bill or leak between farmers was found.

**Tried.** On the running server, with past orders loaded by SQL: odd names, times, ids, prices and
months; strangers, other farmers and riders; a repeated and a borrowed `Idempotency-Key`; and 30
races of payoffs, asking for a makeup, voiding, reading and moving, on one order each. In scenes:
late water, orders placed out of order, a restart across a deadline, and the gaps below. At size:
voiding the first of 44,640 readings (8 s), closing a month of 520,800 readings twice at once (6 s,
and one was refused), and moving a gate among 102,000 booked orders (11 s).

### Bug: a small debt waits minutes for its payoff when many orders settle together
- **Input:** the district of `load_district` in test/district.py, which has 2,000 gates and 10,000
  orders to come. Give its main canal `shortest_makeup` 30 and `payoff_price` 50. Each gate has an
  order of 40 L/s for the same six hours. At every tenth gate, a reading with flow 40 covers all but
  the last ten minutes, which leaves a small debt of 24,000 L. Nobody reads the others. Wait until
  24 hours after the orders' end.
- **Right answer:** all 2,000 orders are settled then, and the 200 small debts are paid off within
  seconds. NOTES.md says so of a small debt "however it came to be small", as the owner's ticket did.
- **What it did:** with no other writes, 6 were paid off after 7 s, 96 after 129 s, and the last
  after 343 s. Meanwhile the orders that were waiting showed as `booked`, with `owed` 0. After 37 s,
  `GET /owed` showed 237,600,000 L of the 1,555,200,000, with no sign that more was to come. Every
  amount was right in the end.

### Gaps for the owner to decide
Each was seen, and follows NOTES.md. Unless it says otherwise, the order is 100 L/s from 06:00 to
12:00, and a megalitre costs 20.00 if ordered, 100.00 if unordered and 50.00 in a payoff.

1. **Where a rider splits a reading changes the bill.** The water runs from 08:00 to 14:00. As one
   reading, it fills the order, for 43.20. Split at 12:00, the bill is 100.80, and 720,000 L is still
   owed. If all of it is refused, one reading leaves nothing owed, but two earn a two-hour makeup for
   water that was turned away. Should a reading that continues the last one count with it?
2. **A move made by mistake can write debts off for good.** The order is owed 1,080,000 L. Its gate
   is moved to a canal with `shortest_makeup` 1,440 and a price of 0, and straight back. The offer is
   withdrawn and the debt is paid off for 0.00. The move's reply doesn't mention it.
3. **A running makeup stops at once for a clash that's days away.** A ten-day makeup is an hour in,
   and a cut in capacity leaves it no room for one hour, nine days on. It's stopped now, and offered
   again after that hour, so the field misses 226 hours for which the canal had room.
4. **An offer that's run without being accepted is billed as unordered.** A rider delivers all
   1,080,000 L in the offer's own hours. It's all unordered, and all still owed.
5. **Offers come slowly after a breach.** In test/breach.py's district, closing the head and opening
   it again withdraws 6,000 makeups. Offering them again took 18 minutes, on a busy machine. Two
   writes that were timed meanwhile took 0.6 s each. No time is promised for an offer.
6. **Two that the owner has already accepted.** A makeup runs for an unread order, and then the
   order's own reading turns up: the makeup is billed as unordered, for 216.00. And a refusal can't
   be recorded once its month is closed, so the farmer can take 108.00 for water that they refused.

## 2027-01-07, a second review, at 33f498b
Two more bugs were found. The code is as it was for the first review, so that one's bug is still open.

**Tried.** All on the built server, with past orders and bulk bookings loaded by SQL.
- Two copies on one database took 12,000 random writes from eight callers. One copy was killed 13
  times, and lost requests were retried with their `Idempotency-Key`. No reading was lost or doubled.
  The orders' totals agreed with a separate model that goes second by second, no debt missed its
  offer or payoff, and two months' bills added up. A dump of that database restored, and served.
- Paging through all eleven lists, a page of readings with 74,400 credits, and misspelled or
  repeated fields.
- Makeups at flows and dates of the caller's choosing, and a mistyped reading that's then corrected.
- Up to 660,000 booked orders, and a canal 200 sections long.

### Bug 1: the district can clear a debt with a flood, by way of a makeup
- **Input:** a gate on a section of capacity 100,000 has an order of 100 L/s for six hours. Nobody
  reads it, so it's owed 2,160,000 L. A manager declines its offer, sends `POST /makeups` with `flow`
  100,000 and a `not_before` two seconds away, and accepts the 22-second makeup that comes back. A
  rider reads those 22 seconds with `flow` 100 and `turned_away_flow` 99,900. So the farmer took all
  the flow that they had ordered, and never asked for or accepted more.
- **Right answer:** the makeup is refused, or else 2,157,800 L is still owed, with the fault
  `district`. Rule 2 of NOTES.md says that "refusing more flow than was ordered never counts", and it
  later says "so the district can't clear a debt with a flood". It only mentions asking for a lower flow.
- **What it did:** the order showed `turned_away` 2,157,800, `owed` 0 and the fault `farmer`. The
  farmer's request for a payoff, which was worth 107.89 at a price of 50.00, got `nothing_owed`.

### Bug 2: on a heavily booked canal, a breach or a move can't be recorded
- **Input:** `load_district` and `load_makeups` of test/district.py, which give 2,000 gates along 50
  sections, and 6,000 offers. Each gate also books a season: 20 L/s for 12 hours a day, for 150 days
  from 40 days ahead. That's 310,000 orders in all, within capacity and every stated limit. Then send
  `PUT /sections/1/capacity` with `capacity` 0, or `PUT /gates/2001/section` with `section_id` 50.
- **Right answer:** 200 for both, and closing the head withdraws every offer. NOTES.md says that a
  change of capacity is never refused, and the owner's ticket says the same of a valid move.
- **What it did:** each got 500 within a second, with "this needs more than a request's memory limit",
  and saved nothing. Retrying didn't help. The head kept its capacity and all 6,000 offers stood, so
  a makeup was then accepted, and an order placed, through the breach. `POST /makeups` got that 500 too.
- **Where it starts:** the change of capacity and `POST /makeups` worked with 270,000 orders. The move
  worked with 190,000, and failed with 200,000. Along 200 sections, it worked with 50,000, and failed
  with 90,000, which is 45 for each gate.

### More gaps for the owner to decide
Each was seen, and NOTES.md doesn't rule it out. The order is 100 L/s for six hours.

1. **A makeup that's offered again forgets the date and flow that were asked for.** In January a
   farmer asks for 40 L/s in April, and accepts that. The section is closed and opened again. The new
   offer is for 100 L/s the next morning, and the April run is gone. Should it keep their choices?
2. **Correcting a mistyped reading doesn't undo what it set off.** Each was voided straight away.
   - Flow 99, typed for 9, cuts an accepted makeup to 21,600 L. It stays so, with 1,965,600 L owed,
     and asking for another gets `makeup_open`.
   - A wrong reading that fills the order stops its running makeup. The next offer is 12 hours on.
   - Flow 95, typed for 59, on a canal with `shortest_makeup` 30 and a price of 0, writes off
     108,000 L for good, though the true debt of 885,600 L was never small.
3. **A makeup that's run exactly as planned can leave unordered water,** since it's rounded up to a
   second. Taken in full, the makeup of bug 1 left 40,000 L, which goes at the unordered price.
4. **A makeup that's asked for can be shorter than `shortest_makeup`.** The 22 seconds of bug 1 were
   offered on a canal whose shortest is 30 minutes.
5. **A misspelled filter is ignored,** though a misspelled field in a body gets 400. For a manager,
   `GET /bills?farmer=999` lists other farmers' bills, and `GET /orders?gate=2` other gates' orders.
