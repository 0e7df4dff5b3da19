# Irrigation orders and makeups

An irrigation district's HTTP service, on Postgres. It compares farmers' water orders with gate
readings, and schedules makeup runs where the canals have room.

Farmers order a flow at a gate for some hours. Ditch riders record what went through the gate, and
what the farmer turned away. The service credits each reading to the orders that it runs across,
decides whose doing a shortfall was, and offers a makeup run for the district's share. Where a
canal has terms, a debt can be paid off in money instead, and a small one always is. Managers see
what's owed along each canal, move gates between sections, and close each month into bills.
NOTES.md has the finer rules.

## Running it
Postgres 14 or later has to be installed. This serves port 8080, on a development database:

    export ADMIN_TOKEN=choose-a-long-secret
    stet run

`stet release` builds it into out/, to run on the Postgres that `DATABASE_URL` names. `HOST` and
`PORT` say where it listens, and `HOSTS` lists the names that it answers to. Keep its clock within
four minutes of the database's, or a request that stops a running makeup can fail with 500.

`ADMIN_TOKEN` signs in the first manager, even once that account has been given a token of its own.
In another shell that has it, and with GNU `date`:

    post() { curl -s "127.0.0.1:8080$1" -H "Authorization: Bearer $ADMIN_TOKEN" --json "$2"; echo; }
    post /accounts '{"name": "Ann", "role": "farmer"}'
    post /canals '{"name": "Main"}'
    post /sections '{"canal_id": 1, "name": "Head", "capacity": 500}'
    post /gates '{"section_id": 1, "farmer_id": 2, "name": "North field"}'

    start=$(date -u -d '2 seconds' +%FT%TZ)
    post /orders '{"gate_id": 1, "flow": 100, "starts_at": "'$start'", "hours": 1}'
    sleep 5
    post /readings '{"gate_id": 1, "flow": 60, "turned_away_flow": 25,
      "starts_at": "'$start'", "ends_at": "'$(date -u +%FT%TZ)'"}'

## Routes
Flows are in litres a second, volumes in litres, and prices for a megalitre. Times are RFC 3339, in
whole seconds. A list takes `limit`, and `after` with the last page's `next`. A list or a report
refuses a query name that it doesn't take with 400, after any 401 or 403. A write may have an
`Idempotency-Key` header. A manager may call every route, and a farmer reaches only their own gates.
Changes are saved one at a time, in the order that they come, so a long one makes the rest wait.

| Route | Who else | Takes (`?` is optional) |
|-|-|-|
| `GET /accounts`, `POST /accounts` | | `name`, `role` (`farmer`, `rider` or `manager`) |
| `POST /accounts/:id/token` | | Nothing. It returns a bearer token, and ends the last one |
| `GET /canals`, `/sections`, `/gates`, `/months` | Farmers, riders | |
| `POST /canals` | | `name` |
| `PUT /canals/:id/terms` | | `shortest_makeup` (minutes, 0 to 1,440), `payoff_price` |
| `POST /sections` | | `canal_id`, `name`, `capacity`, `fed_by?` (a section of any canal) |
| `PUT /sections/:id/capacity` | | `capacity` |
| `POST /gates` | | `section_id`, `farmer_id`, `name` |
| `PUT /gates/:id/section` | | `section_id` (of any canal). Makeups that then have no room are offered again |
| `GET /orders`, `/orders/:id` | Farmers, riders | `gate_id?`, `status?` |
| `POST /orders` | Farmers | `gate_id`, `flow`, `starts_at`, `hours` |
| `POST /orders/:id/cancel` | Farmers | |
| `GET /readings`, `/readings/:id` | Farmers, riders | `gate_id?` |
| `POST /readings` | Riders | `gate_id`, `starts_at`, `ends_at`, `flow`, `turned_away_flow?` |
| `POST /readings/:id/void` | Riders | |
| `GET /makeups` | Farmers, riders | `order_id?`, `gate_id?`, `status?` |
| `POST /makeups` | Farmers | `order_id`, `not_before?`, `flow?` (at most the order's). It asks for a new offer, and later ones follow it |
| `POST /makeups/:id/accept`, `/decline` | Farmers | |
| `POST /orders/:id/payoff` | Farmers | Nothing. It pays for all that the order is owed |
| `GET /payoffs` | Farmers | `order_id?`, `gate_id?` |
| `GET /owed`, `/canals/:id/owed` | | |
| `POST /months/:month/close` | | `ordered_price`, `unordered_price`. A month is written 2027-03, and can be closed from 24 hours after its end |
| `GET /bills` | Farmers | `month?`, `farmer_id?` |

An order is `booked`, and then `settled` or `cancelled`. It shows the litres `ordered`, `delivered`,
`turned_away`, `paid_off` and `owed`, and once it's settled, a `fault`: `nobody`, `district`, `farmer`
or `both`. A payoff shows its `price`, the litres that were `agreed`, its `litres` and `amount` now,
and what bills have `credited` for it.
A bill's `total` is its two charges less its `payoffs`, and both may be negative.
A makeup is `offered`, `accepted` and then `finished`, or else `declined`, `lapsed` or `withdrawn`.
The reports show the litres `owed`, and as `without_makeup`, those that no open makeup will bring.
A refusal has an `error`, and most have a `code`, such as `no_room`, or the `field` at fault.

## What's proved, and what isn't
**Proved,** of the functions that make each decision. The proofs take the orders, readings, sections
and prices as they're given. Finding the right ones, putting them oldest first, carrying what's due
from one reading to the next, and acting on each answer aren't proved. Nor is how soon that happens,
or how much memory it takes.
- A reading's credits and its unordered water add up to exactly what was measured, and no order gets
  more than it's due. Water is only unordered if each order that the reading overlaps is full,
  counting what was turned away in its hours. Spare water goes to the oldest that isn't.
- Ordered flow that a farmer turned away during a run is taken off what they're due. So is what they
  turned away late, as NOTES.md says, but only in a reading that overlaps the run. Nothing else
  counts as turned away.
- If a gate takes one run at a time, a reading never counts more as turned away than the rider
  recorded, or any flow above that of the largest run. That an old makeup counts as a run at no more
  than its order's flow isn't proved.
- What's owed is exactly what was ordered, less what was delivered, turned away or paid off. The
  `fault` is the same whether or not any was paid off.
- A makeup is planned for no more than what's owed, rounded up to a whole second of flow. If a
  reading lowers what's owed, the part that hasn't run yet is cut to match.
- A new payoff is for exactly what's owed, at the canal's price, to the nearest cent. A debt counts
  as small just when it's less than the order's flow brings in `shortest_makeup` minutes.
- A shortfall is shared among an order's payoffs, oldest first, each up to what was agreed. Together
  they have all of it, or all that was agreed if that's less.
- An order or a makeup is ready to be judged once it's over, if nothing is owed or it's wholly read.
  Otherwise it's ready 24 hours after its end, and no sooner.
- An order or a makeup is found to fit just when it has its gate to itself, and keeps each section
  above the gate within capacity at every second. A makeup gets the earliest start that fits, from
  the time that the search is given. The server repeats that search on a stretch of the bookings at a
  time, and that this comes to the same is only tested. So is which sections each booking shares.
- After a change of capacity or a move, every order stands, and each makeup that stays fits in the
  sections that changed or that the gate joined. One is only dropped if it has no room in one of
  those, beside the orders and the older makeups that stay.
- A charge is the volume times the price, to the nearest cent. A bill's total is within a cent of
  what its water costs, less its payoffs. Adding up a month's water and payoffs isn't proved.

Two things are proved of the server itself:
- No route or job saves anything before it has asked for its turn. That changes then run one at a
  time is only tested, by test/turns.py and the scenes that race.
- A move calls none of the four functions that give access to write a reading, a credit or a bill
  (rule 8). That it changes no shortfall rests on the database, which checks each order against its
  credits.

**Checked by the database at each commit,** whoever sent it. This isn't proved: a request that broke
one of these would fail, and save nothing. src/database.tests tries each by plain SQL. The
numbers are those of NOTES.md's rules.

| Rule | What's checked | Where that stops |
|-|-|-|
| 1, 4 | Each reading and each order agrees with its credits, and no order is overfilled. A credit is for an order at the reading's gate, with a run that it overlaps, and has no more turned away than the reading does. A gate's readings don't overlap. Orders and readings are never deleted or moved, and a settled order stays settled | How a reading is split between those orders and unordered water isn't checked |
| 2 | A new makeup is at a settled order's gate, and is for no more than it's owed, rounded up to a second. It never grows, moves or opens again. When less is owed, it has to be cut to match. A new credit has no more turned away than its reading lacked of the order's flow | It goes by the credits, so it wouldn't notice a refusal that was never credited. It doesn't check in which of a reading's seconds a refusal counted. A makeup that ends within five minutes needn't be cut |
| 3 | No new makeup, new order, lower capacity or move of a gate leaves a section over capacity while an offered or accepted makeup runs through it | A lower capacity or a move isn't checked against runs that end within five minutes. It trusts each section's list of those above it, which can't change |
| 5 | A farmer has one bill a month, whose volumes are their credits and unordered water in it, and whose charges follow from its prices. A month can't close with a reading unbilled. After that its prices, end, readings, credits and bills are final, and a gate never changes farmer | A bill with no readings is only checked to be for a farmer who has a payoff |
| 4 | A new payoff is for all that a settled order is owed, at its canal's price, and leaves no makeup open. It keeps its order, price and `agreed`, and is never deleted. Its `litres` are its share of the shortfall, its `amount` follows from them, and the order's `paid_off` is their sum | It goes by the credits, like rule 2. It doesn't check that a small debt is paid off, or that a withdrawn makeup hadn't begun |
| 7 | When a month closes, each payoff that it takes in is credited with its amount and no later one with anything, and each farmer's bills add up to what their payoffs were credited | If a payoff is marked as credited in between, that's only caught at the next closing |
| 10 | A new makeup has any flow that's saved as its order's last request, and starts no sooner than any time that is. That flow is at most the order's | That the request is saved is only tested |

The checks of new makeups, credits and bills don't look back at rows that were saved before they were added.

**Only tested:** loading the right rows for the proved functions, oldest first, and saving their
answers; that a valid request is accepted and what's owed does get an offer, or a payoff if it's
small; the life of an order or an offer; the reports of what's owed; who may do what (rules 6 and
9); that a moved gate's debts go with it; that offers follow the last request, and hold nothing up;
which query names a list takes; and requests that race or are retried.
- src/season.tests plays random weeks across two months, and compares each credit, each payoff, each
  bill and both reports with a plain model. In some weeks the gates move. It also sends random
  requests at the same time.
- src/schedule.tests compares which orders fit, when each makeup that's asked for starts, and which
  makeups stand with a plain model, on random branching canals.
- src/access.tests tries every route as another farmer and as a rider. It also compares a farmer's
  replies in two worlds that differ only in a neighbour's reading or order.
- test/large_district.py and test/breach.py run the built server with 2,000 gates and 10,000 orders,
  and send its largest requests while others are writing.
- test/small_debts.py gives that canal terms that pay off 20,000 debts, and bills them. That takes
  about ten seconds, and other changes get a turn after every 2,000.
- test/moved_gate.py moves a gate with a year of hourly orders to the end of that canal, among 6,000
  makeups. That takes about a second, and other changes wait for it.
- test/settling_together.py and test/settling_behind_offers.py have 2,000 orders reach their deadline
  together. Settling them takes under five seconds, and their 1,800 offers under two minutes.
- The scripts test/wide_canal_*.py move a gate, offer makeups and record a breach, among
  310,000 orders along 50 sections, and 90,000 along 200. Each takes about three seconds at most.
- test/narrowing_canal_*.py is the hard case, with offers all through the season, on a canal that narrows
  at every section. A move then takes about five seconds. `slow/run` repeats it at larger sizes.

**The largest size tried** is 2,000,000 orders along 50 sections, and 1,000,000 along 200, in that hard
case and with 6,000 offers. A breach took about ten seconds, and a move 20 to 50. Other changes wait
meanwhile, and get 503 after 30 seconds. There's no limit on orders, but a move or a change of
capacity may use 2 GiB and five minutes.
