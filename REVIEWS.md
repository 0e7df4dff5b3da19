# Reviews

## 2027-01-07, at f6f1d60
One bug was found, which is a delay. No lost water, wrong bill or leak between farmers was found.

**Tried.** On the running server, with past orders loaded by SQL: odd names, times, ids, prices and
months; strangers, other farmers and riders; a repeated and a borrowed `Idempotency-Key`; and 30
races of payoffs, asking for a makeup, voiding, reading and moving, on one order each. In scenes:
late water, orders placed out of order, a restart across a deadline, and the gaps below. At size:
voiding the first of 44,640 readings (8 s), closing a month of 520,800 readings twice at once (6 s,
and one was refused), and moving a gate among 102,000 booked orders (11 s).

### Bug: a small debt waits minutes for its payoff when many orders settle together
- **Input:** the district of `load_district` in test/district.py, which has 2,000 gates and 10,000
  orders to come. Give its main canal `shortest_makeup` 30 and `payoff_price` 50. Each gate has an
  order of 40 L/s for the same six hours. At every tenth gate, a reading with flow 40 covers all but
  the last ten minutes, which leaves a small debt of 24,000 L. Nobody reads the others. Wait until
  24 hours after the orders' end.
- **Right answer:** all 2,000 orders are settled then, and the 200 small debts are paid off within
  seconds. NOTES.md says so of a small debt "however it came to be small", as the owner's ticket did.
- **What it did:** with no other writes, 6 were paid off after 7 s, 96 after 129 s, and the last
  after 343 s. Meanwhile the orders that were waiting showed as `booked`, with `owed` 0. After 37 s,
  `GET /owed` showed 237,600,000 L of the 1,555,200,000, with no sign that more was to come. Every
  amount was right in the end.

### Gaps for the owner to decide
Each was seen, and follows NOTES.md. Unless it says otherwise, the order is 100 L/s from 06:00 to
12:00, and a megalitre costs 20.00 if ordered, 100.00 if unordered and 50.00 in a payoff.

1. **Where a rider splits a reading changes the bill.** The water runs from 08:00 to 14:00. As one
   reading, it fills the order, for 43.20. Split at 12:00, the bill is 100.80, and 720,000 L is still
   owed. If all of it is refused, one reading leaves nothing owed, but two earn a two-hour makeup for
   water that was turned away. Should a reading that continues the last one count with it?
2. **A move made by mistake can write debts off for good.** The order is owed 1,080,000 L. Its gate
   is moved to a canal with `shortest_makeup` 1,440 and a price of 0, and straight back. The offer is
   withdrawn and the debt is paid off for 0.00. The move's reply doesn't mention it.
3. **A running makeup stops at once for a clash that's days away.** A ten-day makeup is an hour in,
   and a cut in capacity leaves it no room for one hour, nine days on. It's stopped now, and offered
   again after that hour, so the field misses 226 hours for which the canal had room.
4. **An offer that's run without being accepted is billed as unordered.** A rider delivers all
   1,080,000 L in the offer's own hours. It's all unordered, and all still owed.
5. **Offers come slowly after a breach.** In test/breach.py's district, closing the head and opening
   it again withdraws 6,000 makeups. Offering them again took 18 minutes, on a busy machine. Two
   writes that were timed meanwhile took 0.6 s each. No time is promised for an offer.
6. **Two that the owner has already accepted.** A makeup runs for an unread order, and then the
   order's own reading turns up: the makeup is billed as unordered, for 216.00. And a refusal can't
   be recorded once its month is closed, so the farmer can take 108.00 for water that they refused.
