# Irrigation orders and makeups

An irrigation district's HTTP service, on Postgres. It compares farmers' water orders with gate
readings, and schedules makeup runs where the canals have room.

Farmers order a flow at a gate for some hours. Ditch riders record what went through the gate, and
what the farmer turned away. The service credits each reading to the orders that it runs across,
decides whose doing a shortfall was, and offers a makeup run for the district's share. Managers see
what's owed along each canal, and close each month into bills. NOTES.md has the finer rules.

## Running it
Postgres 14 or later has to be installed. This serves port 8080, on a development database:

    export ADMIN_TOKEN=choose-a-long-secret
    stet run

`stet release` builds it into out/, to run on the Postgres that `DATABASE_URL` names. `HOST` and
`PORT` say where it listens, and `HOSTS` lists the names that it answers to.

`ADMIN_TOKEN` signs in the first manager. In another shell that has it, and with GNU `date`:

    post() { curl -s "127.0.0.1:8080$1" -H "Authorization: Bearer $ADMIN_TOKEN" --json "$2"; echo; }
    post /accounts '{"name": "Ann", "role": "farmer"}'
    post /canals '{"name": "Main"}'
    post /sections '{"canal_id": 1, "name": "Head", "capacity": 500}'
    post /gates '{"section_id": 1, "farmer_id": 2, "name": "North field"}'

    start=$(date -u -d '2 seconds' +%FT%TZ)
    post /orders '{"gate_id": 1, "flow": 100, "starts_at": "'$start'", "hours": 1}'
    sleep 5
    post /readings '{"gate_id": 1, "flow": 60, "turned_away_flow": 25,
      "starts_at": "'$start'", "ends_at": "'$(date -u +%FT%TZ)'"}'

## Routes
Flows are in litres a second, volumes in litres, and prices for a megalitre. Times are RFC 3339, in
whole seconds. A list takes `limit`, and `after` with the last page's `next`. A write may have an
`Idempotency-Key` header. A manager may call every route, and a farmer reaches only their own gates.

| Route | Who else | Takes (`?` is optional) |
|-|-|-|
| `GET /accounts`, `POST /accounts` | | `name`, `role` (`farmer`, `rider` or `manager`) |
| `POST /accounts/:id/token` | | Nothing. It returns a bearer token, and ends the last one |
| `GET /canals`, `/sections`, `/gates`, `/months` | Farmers, riders | |
| `POST /canals` | | `name` |
| `POST /sections` | | `canal_id`, `name`, `capacity`, `fed_by?` (a section of any canal) |
| `PUT /sections/:id/capacity` | | `capacity` |
| `POST /gates` | | `section_id`, `farmer_id`, `name` |
| `GET /orders`, `/orders/:id` | Farmers, riders | `gate_id?`, `status?` |
| `POST /orders` | Farmers | `gate_id`, `flow`, `starts_at`, `hours` |
| `POST /orders/:id/cancel` | Farmers | |
| `GET /readings`, `/readings/:id` | Farmers, riders | `gate_id?` |
| `POST /readings` | Riders | `gate_id`, `starts_at`, `ends_at`, `flow`, `turned_away_flow?` |
| `POST /readings/:id/void` | Riders | |
| `GET /makeups` | Farmers, riders | `order_id?`, `gate_id?`, `status?` |
| `POST /makeups` | Farmers | `order_id`, `not_before?`, `flow?`. It asks for a new offer |
| `POST /makeups/:id/accept`, `/decline` | Farmers | |
| `GET /owed`, `/canals/:id/owed` | | |
| `POST /months/:month/close` | | `ordered_price`, `unordered_price`. A month is written 2027-03 |
| `GET /bills` | Farmers | `month?`, `farmer_id?` |

An order is `booked`, and then `settled` or `cancelled`. It shows the litres `ordered`, `delivered`,
`turned_away` and `owed`, and once it's settled, a `fault`: `nobody`, `district`, `farmer` or `both`.
A makeup is `offered`, `accepted` and then `finished`, or else `declined`, `lapsed` or `withdrawn`.
A refusal has an `error`, and most have a `code`, such as `no_room`, or the `field` at fault.

## What's proved, and what isn't
**Proved,** of the functions in src/rules/, for whatever rows they're given:
- A reading's credits and its unordered water add up to exactly what was measured. No order gets
  more than it's due, and none that the reading overlaps is left short while water is unordered.
- Ordered water that a farmer turned away is taken off what they're due, and they're blamed for no
  other. A makeup is planned for the rest alone, rounded up to a whole second of flow. If a reading
  lowers that, the end that's worked out for a makeup lets no more run from then on.
- A new order or makeup keeps each section above its gate within capacity at every second of its
  run. An order that fits is found to fit, and a makeup gets the earliest start that does.
- After a change of capacity, the makeups that are kept fit in that section.
- A charge is the volume times the price, to the nearest cent.

**Checked by the database at each commit:** each reading and each order agrees with its credits, no
order is overfilled, a gate's readings don't overlap, a closed month's readings can't be added to or
updated, and a farmer has one bill a month, which can't be changed or deleted.

**Only tested:** loading the right rows for the proved functions and saving their answers, the life
of an order or an offer, the volumes in bills and reports, who may do what, and requests that race
or are retried. src/season.tests plays random weeks against a plain model, and
test/large_district.py runs the built server with 2,000 gates and 10,000 orders.
