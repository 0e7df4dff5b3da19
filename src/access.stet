// Who is calling, and which rows they may reach. A statement takes each table from one of these
// functions, so a handler can't forget whose rows it's reading.

import error
import json { Json }
import keys
import sql { Row }
import server/auth
import server/db { Tx }
import server/http { SignedIn }
import server/owned
import server/rate
import server/row_ids
import server/tables
import server/verbs

// ## Callers

// In order of rank, since the library knows a role by its number.
pub type Role = farmer | rider | manager
pub Role is Json
pub Role is Row

// Anyone who has signed in. They don't take a turn, so they can only read.
pub check User { pub id: Int, pub role: Role }

pub fn User.of(caller: SignedIn<Text>) -> User {
  id = caller.id.to_int() else panic("sign_in only gives out accounts' ids")
  User { id, role: Role.all[caller.role] }
}

pub User is verbs.Caller<Text> {
  checks = []
  never_refuses = true
  may_write = false
  fn admit(take by: SignedIn<Text>, _given: (), edit _tx: verbs.NoDatabase) -> User { User.of(by) }
}

// Someone who may order water: a farmer for their own gates, or a manager for anyone's.
pub check Customer { pub user: User }

const customer_writes = rate.Rate { name: "customer writes", n: 5_000, per: 1h }

pub Customer is verbs.Caller<Text> {
  checks = ["not a rider"]

  fn admit(take by: SignedIn<Text>, _given: (), edit tx: Tx) -> Customer {
    user = User.of(by)
    if user.role == :rider {
      fail error.forbidden("only farmers and managers may do that")
    }

    take_turn(edit tx)
    Customer { user }
  }

  fn enter(by: SignedIn<Text>, _request: http.Request) { rate.enforce(customer_writes, by.id) }
}

// Someone who may record readings: a ditch rider, or a manager.
pub check Rider { pub user: User }

pub Rider is verbs.Caller<Text> {
  checks = ["not a farmer"]
  role = Int(Role.rider)

  fn admit(take by: SignedIn<Text>, _given: (), edit tx: Tx) -> Rider {
    take_turn(edit tx)
    Rider { user: User.of(by) }
  }
}

pub check Manager { pub user: User }

pub Manager is verbs.Caller<Text> {
  checks = ["a manager"]
  role = Int(Role.manager)

  fn admit(take by: SignedIn<Text>, _given: (), edit tx: Tx) -> Manager {
    take_turn(edit tx)
    Manager { user: User.of(by) }
  }
}

// The server itself, when it reviews an order that's due or applies a canal's new terms.
pub check Job {}

pub Job is owned.Worker<Text> {
  fn admit(take _owner: Text, _work: Str, edit tx: Tx) -> Job {
    take_turn(edit tx)
    Job {}
  }
}

// When a job should come back to a row that it hasn't finished with. The library counts a turn as
// failed unless it changes the row's due time, and that may be `now` already.
pub fn next_job_turn(now: Moment) -> Moment { now + 1ms }

// Changes run one at a time, in the order that they come, across all copies of the server. So what
// a handler has checked is still true when it commits, and a long change isn't crowded out by
// quick ones. Each waits here before it reads anything. A route that only reads doesn't wait.
pub fn take_turn(edit tx: Tx) {
  _ = tx.one<Text>("""
    select pg_advisory_xact_lock(hashtext(current_schema() || '.changes'))::text
    where current_setting('transaction_read_only') = 'off'
    """)
}

// The first migration adds this account, which is a manager's.
const admin_id: Str = "1"

data TokenOwner is Row { id: Int, role: Role }

// The admin's token is a setting. Every other is stored, as its hash.
pub fn sign_in(request: http.SignInRequest, admin_token: keys.Key) -> auth.SignIn<Text> {
  proof = auth.verify_key("ADMIN_TOKEN", request.bearer(), admin_token) catch e {
    return auth.key_unavailable(e)
  }

  if proof is not none {
    return auth.by_proof_lookup(proof, _ => :found(copy admin_id, Int(Role.manager)))
  }

  auth.by_hash(request.bearer(), hash => {
    owner = Accounts.whole().find_by_token<TokenOwner>("token_hash", hash) else return :unknown
    :found("{owner.id}", Int(owner.role))
  })
}

// ## Tables

pub type Accounts {}

Accounts is tables.Shared {
  name = "account"
  fixed = ["role"]
}

pub fn accounts(_: Manager) -> sql.Writable<Accounts, sql.Everyone> { Accounts.rows() }

pub type Canals {}
Canals is tables.Shared { name = "canal" }

pub Canals is row_ids.Table {
  Key = Int
  fn column() -> row_ids.Column { Canals.whole().ids_in("id") }
}

pub fn canals() -> sql.Rows<Canals> { Canals.rows().read_only() }
pub fn managed_canals(_: Manager) -> sql.Writable<Canals, sql.Everyone> { Canals.rows() }

pub type Sections {}

Sections is tables.Shared {
  name = "section"
  fixed = ["canal_id", "above"]
}

pub Sections is row_ids.Table {
  Key = Int
  fn column() -> row_ids.Column { Sections.whole().ids_in("id") }
}

pub fn sections() -> sql.Rows<Sections> { Sections.rows().read_only() }
pub fn managed_sections(_: Manager) -> sql.Writable<Sections, sql.Everyone> { Sections.rows() }

pub type Gates {}

Gates is tables.Shared {
  name = "gate"
  fixed = ["farmer_id"]
}

pub Gates is row_ids.Table {
  Key = Int
  fn column() -> row_ids.Column { Gates.whole().ids_in("id") }
}

// A farmer sees their own gates, and the district's staff see them all.
pub fn gates(user: User) -> sql.Rows<Gates> {
  Gates.rows()
    .where(if user.role == :farmer { "farmer_id = {user.id}" } else { "true" })
    .read_only()
}

pub fn managed_gates(_: Manager) -> sql.Writable<Gates, sql.Everyone> { Gates.rows() }

pub type Orders {}

Orders is tables.Shared {
  name = "water_order"
  fixed = ["gate_id", "flow", "starts_at", "ends_at", "ordered"]
}

pub fn orders(user: User) -> sql.Rows<Orders> { orders_of(user).read_only() }

pub fn own_orders(customer: Customer) -> sql.Writable<Orders, sql.Everyone> {
  orders_of(customer.user)
}

fn orders_of(user: User) -> sql.Writable<Orders, sql.Everyone> {
  Orders.rows().where("water_order.gate_id in (select gate.id from {gates(user)})")
}

pub type Readings {}

Readings is tables.Shared {
  name = "reading"
  fixed = ["gate_id", "starts_at", "ends_at", "flow", "turned_away_flow", "measured", "recorded_by"]
}

pub fn readings(user: User) -> sql.Rows<Readings> {
  Readings.rows().where("reading.gate_id in (select gate.id from {gates(user)})").read_only()
}

pub fn recorded_readings(_: Rider) -> sql.Writable<Readings, sql.Everyone> { Readings.rows() }

pub type Credits {}
Credits is tables.Shared { name = "credit" }

pub fn credits(user: User) -> sql.Rows<Credits> {
  Credits.rows().where("credit.reading_id in (select reading.id from {readings(user)})").read_only()
}

pub type Makeups {}

Makeups is tables.Shared {
  name = "makeup"
  fixed = ["order_id", "gate_id", "flow", "starts_at"]
}

pub fn makeups(user: User) -> sql.Rows<Makeups> {
  Makeups.rows().where("makeup.gate_id in (select gate.id from {gates(user)})").read_only()
}

pub type Payoffs {}

Payoffs is tables.Shared {
  name = "payoff"
  fixed = ["order_id", "gate_id", "price", "agreed"]
}

pub fn payoffs(customer: Customer) -> sql.Rows<Payoffs> {
  Payoffs.rows().where("payoff.gate_id in (select gate.id from {gates(customer.user)})").read_only()
}

pub fn managed_payoffs(_: Manager) -> sql.Writable<Payoffs, sql.Everyone> { Payoffs.rows() }

pub type Months {}
Months is tables.Shared { name = "closed_month" }

pub fn closed_months() -> sql.Rows<Months> { Months.rows().read_only() }
pub fn managed_months(_: Manager) -> sql.Writable<Months, sql.Everyone> { Months.rows() }

pub type Bills {}
Bills is tables.Shared { name = "bill" }

pub fn bills(customer: Customer) -> sql.Rows<Bills> {
  user = customer.user
  Bills.rows()
    .where(if user.role == :manager { "true" } else { "farmer_id = {user.id}" })
    .read_only()
}

pub fn managed_bills(_: Manager) -> sql.Writable<Bills, sql.Everyone> { Bills.rows() }

// ## Everyone's rows
// These have no caller, so package.stet says which modules may use them.

pub fn all_canals() -> sql.Writable<Canals, sql.Everyone> { Canals.rows() }
pub fn all_gates() -> sql.Rows<Gates> { Gates.rows().read_only() }
pub fn all_orders() -> sql.Writable<Orders, sql.Everyone> { Orders.rows() }
pub fn all_readings() -> sql.Writable<Readings, sql.Everyone> { Readings.rows() }
pub fn all_credits() -> sql.Writable<Credits, sql.Everyone> { Credits.rows() }
pub fn all_makeups() -> sql.Writable<Makeups, sql.Everyone> { Makeups.rows() }
pub fn all_payoffs() -> sql.Writable<Payoffs, sql.Everyone> { Payoffs.rows() }
pub fn canals_for_job() -> owned.Whole<Canals, tables.Nobody> { Canals.whole() }
pub fn orders_for_job() -> owned.Whole<Orders, tables.Nobody> { Orders.whole() }
