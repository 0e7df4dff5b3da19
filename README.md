# Irrigation orders and makeups

This is an HTTP service for an irrigation district. It compares the water that farmers ordered with
the water that reached their gates, and schedules a makeup run when the district has fallen short.
It keeps its data in Postgres.

A farmer orders a flow at a field gate for some hours. A ditch rider, who opens the gates, records
a reading of what went through and what the farmer turned away. The service credits that water to
the orders that it ran across. If the district still owes some, the service offers a makeup at a
time when the canals have room. Where a manager has given a canal terms, a debt can be paid off in
money instead, and a small one is paid off unasked. Managers see what's owed along each canal, and
close each month into bills. NOTES.md has the finer rules.

## Running it
You need Stet, and Postgres 14 or later. This starts a development database, and serves port 8080:

    export ADMIN_TOKEN=choose-a-long-secret
    stet run

`ADMIN_TOKEN` has to be at least 16 bytes long. It signs in the first manager, even once that
account has been given a token of its own.

For real use, `stet release` builds the server into out/. It runs on the Postgres that `DATABASE_URL`
names. `HOST` and `PORT` say where it listens, and `HOSTS` lists the names that it answers to. Keep its
clock within four minutes of the database's, or a request that stops a running makeup can fail with 500.

## From an order to a bill
Run these steps on a new database, in a second Bash shell with `curl` and GNU `date`. They take about
an hour, because that's the shortest order. Each reply is shown as a comment, and your dates will differ.

**1. Set up a farmer with a gate on a canal.** Flows and capacities are in litres a second.

    export ADMIN_TOKEN=choose-a-long-secret
    get() { curl -s "127.0.0.1:8080$1" -H "Authorization: Bearer $ADMIN_TOKEN" "${@:2}"; echo; }
    post() { get "$1" --json "$2"; }

    post /accounts '{"name": "Ann", "role": "farmer"}'
    # {"id":2}
    post /canals '{"name": "Main"}'
    # {"id":1,"name":"Main"}
    post /sections '{"canal_id": 1, "name": "Head", "capacity": 500}'
    # {"id":1,"canal_id":1,"name":"Head","capacity":500,"above":[]}
    post /gates '{"section_id": 1, "farmer_id": 2, "name": "North field"}'
    # {"id":1,"section_id":1,"farmer_id":2,"name":"North field"}

**2. Order 100 L/s for an hour,** starting a minute from now. That comes to 360,000 litres.

    start=$(date -u -d '1 minute' +%FT%TZ)
    post /orders '{"gate_id": 1, "flow": 100, "starts_at": "'$start'", "hours": 1}'
    # {"id":1,"gate_id":1,"flow":100,"starts_at":"2027-01-07T23:22:57.000Z",
    #  "ends_at":"2027-01-08T00:22:57.000Z","status":"booked","ordered":360000,
    #  "delivered":0,"turned_away":0,"paid_off":0,"owed":0}

**3. Wait for that hour to end, and record a reading.** Ann took 60 L/s and turned away 25, so the
district owes her the other 15, which is 54,000 litres.

    sleep 61m
    post /readings '{"gate_id": 1, "flow": 60, "turned_away_flow": 25,
      "starts_at": "'$start'", "ends_at": "'$(date -u -d "$start 1 hour" +%FT%TZ)'"}'
    # {"id":1,…,"measured":216000,"unordered":0,"recorded_by":1,
    #  "credits":[{"reading_id":1,"order_id":1,"delivered":216000,"turned_away":90000}]}
    get /orders/1
    # {"id":1,…,"status":"settled","ordered":360000,"delivered":216000,"turned_away":90000,
    #  "paid_off":0,"owed":54000,"fault":"both"}

**4. Wait a moment for the offer of a makeup, and accept it.** It starts at least 12 hours ahead.

    sleep 3
    get /makeups
    # {"items":[{"id":1,"order_id":1,"gate_id":1,"flow":100,"starts_at":"2027-01-08T13:00:00.000Z",
    #  "ends_at":"2027-01-08T13:09:00.000Z","litres":54000,"status":"offered"}]}
    post /makeups/1/accept
    # {"id":1,…,"litres":54000,"status":"accepted"}

**5. See what's owed.** The water stays owed until the makeup has run, and has been read as in step 3.

    get /owed
    # {"items":[{"canal_id":1,"name":"Main","owed":54000,"without_makeup":0}]}

**6. Close a month,** with a price for a megalitre of each kind of water. A month can only be closed
from 24 hours after its end, so this one has to wait until the 2nd of the next, in UTC.

    post /months/$(date -u +%Y-%m)/close '{"ordered_price": 20, "unordered_price": 100}'
    # {"error":"riders have until a day after the month ends","code":"too_early"}

To see a bill today, record some water in an earlier month, and close that one. Nobody ordered this
water, so it's billed at the second price.

    month=$(date -u -d '40 days ago' +%Y-%m)
    post /readings '{"gate_id": 1, "flow": 50,
      "starts_at": "'$month'-01T06:00:00Z", "ends_at": "'$month'-01T08:00:00Z"}'
    # {"id":2,…,"measured":360000,"unordered":360000,"recorded_by":1,"credits":[]}
    post /months/$month/close '{"ordered_price": 20, "unordered_price": 100}'
    # {"month":"2026-11","ordered_price":20.00,"unordered_price":100.00}
    get /bills
    # {"items":[{"id":1,"month":"2026-11","farmer_id":2,"delivered":0,"delivered_charge":0.00,
    #  "unordered":360000,"unordered_charge":36.00,"payoffs":0.00,"total":36.00}]}

## Routes
Flows are in litres a second, volumes in litres, and prices for a megalitre. Times are RFC 3339, in
whole seconds. A list takes `limit`, and `after` with the last page's `next`. A list or a report
refuses a query name that it doesn't take with 400, after any 401 or 403. A write may have an
`Idempotency-Key` header. A manager may call every route, and a farmer reaches only their own gates.
Changes are saved one at a time, in the order that they come, so a long one makes the rest wait.

| Route | Who else | Takes (`?` is optional) |
|-|-|-|
| `GET /accounts`, `POST /accounts` | | `name`, `role` (`farmer`, `rider` or `manager`) |
| `POST /accounts/:id/token` | | Nothing. It returns a bearer token, and ends the last one |
| `GET /canals`, `/sections`, `/gates`, `/months` | Farmers, riders | |
| `POST /canals` | | `name` |
| `PUT /canals/:id/terms` | | `shortest_makeup` (minutes, 0 to 1,440), `payoff_price` |
| `POST /sections` | | `canal_id`, `name`, `capacity`, `fed_by?` (a section of any canal) |
| `PUT /sections/:id/capacity` | | `capacity` |
| `POST /gates` | | `section_id`, `farmer_id`, `name` |
| `PUT /gates/:id/section` | | `section_id` (of any canal). Makeups that then have no room are offered again |
| `GET /orders`, `/orders/:id` | Farmers, riders | `gate_id?`, `status?` |
| `POST /orders` | Farmers | `gate_id`, `flow`, `starts_at`, `hours` |
| `POST /orders/:id/cancel` | Farmers | |
| `GET /readings`, `/readings/:id` | Farmers, riders | `gate_id?` |
| `POST /readings` | Riders | `gate_id`, `starts_at`, `ends_at`, `flow`, `turned_away_flow?` |
| `POST /readings/:id/void` | Riders | |
| `GET /makeups` | Farmers, riders | `order_id?`, `gate_id?`, `status?` |
| `POST /makeups` | Farmers | `order_id`, `not_before?`, `flow?` (at most the order's). It asks for a new offer, and later ones follow it |
| `POST /makeups/:id/accept`, `/decline` | Farmers | |
| `POST /orders/:id/payoff` | Farmers | Nothing. It pays for all that the order is owed |
| `GET /payoffs` | Farmers | `order_id?`, `gate_id?` |
| `GET /owed`, `/canals/:id/owed` | | |
| `POST /months/:month/close` | | `ordered_price`, `unordered_price`. A month is written 2027-03, and can be closed from 24 hours after its end |
| `GET /bills` | Farmers | `month?`, `farmer_id?` |

The replies use these words:
- An order is `booked`, and then `settled` or `cancelled`. Once it's settled, its `fault` says whose
  doing any shortfall was: `nobody`, `district`, `farmer` or `both`.
- A makeup is `offered`, `accepted` and then `finished`, or else `declined`, `lapsed` or `withdrawn`.
- A payoff shows its `price`, the litres that were `agreed`, its `litres` and `amount` now, and what
  bills have `credited` for it.
- The reports show the litres `owed`, and as `without_makeup`, those that no open makeup will bring.
- A bill's `total` is its two charges less its `payoffs`, and both may be negative.
- A refusal has an `error`, and most have a `code`, such as `no_room`, or the `field` at fault.

## How far you can trust it
`stet prove --thorough` checks the proofs, and `stet test --thorough --scripts` runs the tests. The
rule numbers below are those of NOTES.md.

### What's proved
The functions that make the decisions are proved to do the following, for whatever orders, readings,
sections and prices they're given.
- **Every measured litre is counted once** (rule 1). It goes to one order or is unordered, and no
  order gets more than it's due. None is unordered while an order that the reading overlaps is due any.
- **What's owed is exact** (rules 2 and 4). It's what was ordered, less what was delivered, turned
  away or paid off.
- **Ordered water that a farmer turns away during a run is no longer due** (rule 2). Nor is what they
  turn away late, as NOTES.md describes. If a gate takes one run at a time, no more counts as turned
  away than the rider recorded, and no flow counts above that of the largest run.
- **No run is judged early.** An order is ready to settle, or a makeup to finish, once it's over, if
  nothing is owed or it's wholly read. Otherwise it's ready 24 hours after its end.
- **A makeup is for no more than is owed** (rule 2), rounded up to a whole second. If a reading lowers
  the debt, the part that hasn't run is cut to match.
- **A new order or makeup has room** (rule 3). It has its gate to itself, and keeps each section above
  the gate within capacity. A makeup gets the earliest start that fits, from the time that it's given.
- **Only makeups give way to a lower capacity or a move** (rule 3). Each one that stays fits in the
  sections concerned. One is only dropped if orders and older makeups leave it no room there.
- **A new payoff is for exactly what's owed** (rule 4), at the canal's price, to the nearest cent. A
  shortfall is shared among an order's payoffs, oldest first, each up to what was agreed. A debt is
  small just when it's less than the order's flow brings in `shortest_makeup` minutes.
- **A charge is its volume times its price,** to the nearest cent. A bill's total is within a cent of
  what its water costs, less its payoffs.

Two things are proved of the server itself. No route or job saves anything before it has asked for
its turn. A move never asks for the access that it takes to write a reading, a credit or a bill (rule 8).

### What the database checks
Postgres refuses to commit a change that breaks one of these checks, whoever sends it. They aren't
proofs: a request that broke one would fail, and save nothing. src/database/ has each one in full.

| Rules | It checks that | It doesn't check |
|-|-|-|
| 1, 4 | Readings and orders agree with their credits, and no order is overfilled | How a reading is split among the orders that it overlaps |
| 2 | A makeup is for no more than is owed, rounded up to a second, and is cut when less is | A refusal that was never credited, or the cutting of a makeup that ends within five minutes |
| 3 | No section is over capacity while an open makeup runs through it | A lower capacity or a move against runs that end within five minutes |
| 4 | A new payoff is for all that's owed, and each has its share of the shortfall | That a small debt is paid off |
| 5, 7 | A month's bills match its readings, prices and payoffs, and are then final | A payoff that's wrongly marked as credited, until the next month closes |
| 10 | A new makeup follows its order's last saved request | That the request was saved |

The checks of new makeups, credits and bills don't look back at rows that are older than the checks.

### What's only tested
No proof covers these:
- The server gives the proved functions the right rows, oldest first, and saves their answers. This
  takes in carrying what's due from one reading to the next, holding an old makeup to its order's
  flow, finding the bookings that share a section, and adding up a month's water and payoffs.
- A valid request is accepted, and a debt does get an offer or a payoff, and soon enough.
- The reports of what's owed are right, and a moved gate's shortfalls go with it, unchanged.
- Each caller can only see and do what their role allows (rules 6 and 9).
- Changes do run one at a time, and requests that race or are retried do no harm.

The tests play random weeks and random canals against plain models, and try every route as the
wrong caller. The scripts in test/ run the built server with 2,000 gates and up to 310,000 orders,
where no request takes much over five seconds. `slow/run` goes on to 1,000,000 orders.

### The largest size tried
The largest canals tried had 2,000,000 orders along 50 sections, and 1,000,000 along 200. Each
narrowed at every section and had 6,000 offers all through the season, which is the hard case. Closing
a section took up to about ten seconds, and moving a gate took 15 to 50. Other changes wait meanwhile, and
get 503 after 30 seconds. There's no limit on orders, but a move or a change of capacity may use
2 GiB and five minutes.
