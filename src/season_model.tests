// A plain model of credits, payoffs, reports and bills, which works each one out from scratch.
// Nothing here may call the server's own rules.
import sql
import server/scenarios { Reply }
import server/test_db
import ./district { District, Farmer, manager, numbers }
import ./rules/pricing { Money }

// A reading or a run, with its times in seconds. A run has its order's `id`, and nothing `refused`.
pub data Stretch { id: Int, gate_id: Int, from: Int, to: Int, flow: Int, refused: Int }

// `id` and `refused` are columns of `rows`.
fn stretches(rows: Sql, id: Sql, refused: Sql = "0") -> List<Stretch> {
  numbers(test_db.rows("""
    select {id}, gate_id, extract(epoch from starts_at)::int8, extract(epoch from ends_at)::int8,
      flow, {refused}
    from {rows}
    """))
    .map(n => Stretch { id: n[0], gate_id: n[1], from: n[2], to: n[3], flow: n[4], refused: n[5] })
}

pub fn standing_readings() -> List<Stretch> {
  stretches("reading where voided_by is null order by starts_at, id", "id", "turned_away_flow")
}

pub fn orders_where(condition: Sql) -> List<Stretch> {
  stretches("water_order where {condition} order by id", "id")
}

pub fn makeups_where(condition: Sql) -> List<Stretch> {
  stretches("makeup where {condition} order by id", "order_id")
}

// The runs that water can be credited to. A makeup counts at no more than its order's flow.
fn creditable_runs() -> List<Stretch> {
  orders = orders_where("status <> 'cancelled'")
  flows = Map.of(orders, order => (order.id, order.flow))
  makeups = makeups_where("status in ('accepted', 'finished')")
  orders + makeups.map(run => Stretch { ..run, flow: min(run.flow, flows[run.id]) })
}

pub fn shared_seconds(a: Stretch, b: Stretch) -> Int {
  if a.gate_id == b.gate_id { max(0, min(a.to, b.to) - max(a.from, b.from)) } else { 0 }
}

data Account { id: Int, left: Int, delivered: Int = 0, refused: Int = 0 }

// Returns the water that's left over.
fn Account.pour(edit self, water: Int) -> Int {
  taken = min(water, @left)
  @delivered += taken
  @left -= taken
  water - taken
}

// Counts so many seconds of the reading's refusal, as if they were in this run.
fn Account.refuse(edit self, reading: Stretch, run: Stretch, seconds: Int) {
  refused = min((run.flow - reading.flow).clamp(0, reading.refused) * seconds, @left)
  @refused += refused
  @left -= refused
}

fn refuse_late_seconds(edit accounts: List<Account>, reading: Stretch, runs: [Stretch]) {
  overlapped = runs.filter(run => shared_seconds(run, reading) > 0).sorted_by(run => run.to)
  positions = overlapped.filter_map(run => accounts.find_where(each => each.id == run.id)).sorted()
  for second in reading.from..reading.to {
    if overlapped.any(run => run.from <= second < run.to) { continue }

    for at in positions {
      edit account = accounts[at]
      ended = overlapped.last_where(run => run.id == account.id and run.to <= second)
      if account.left > 0 and ended is some(run) {
        account.refuse(reading, run, 1)
        break
      }
    }
  }
}

// A reading's water, by whether it was ordered.
data Split { reading: Stretch, delivered: Int, unordered: Int }

// `credits` has a row for each reading and order that it gave anything, as in the table.
data Ledger { accounts: List<Account>, splits: List<Split>, credits: List<List<Int>> }

fn model_ledger() -> Ledger {
  var accounts = numbers(test_db.rows("select id, ordered from water_order order by starts_at, id"))
    .map(n => Account { id: n[0], left: n[1] })
  runs = creditable_runs()

  var splits = List<Split>(), credits = List<List<Int>>()
  for reading in standing_readings() {
    before = copy accounts
    var spare = reading.flow * (reading.to - reading.from)
    for edit account in accounts {
      own = runs.filter(run => run.id == account.id)
      in_hours = own.sum(run => shared_seconds(run, reading) * reading.flow)
      spare -= in_hours - account.pour(in_hours)
      for run in own { account.refuse(reading, run, shared_seconds(run, reading)) }
    }

    for edit account in accounts {
      if runs.any(run => run.id == account.id and shared_seconds(run, reading) > 0) {
        spare = account.pour(spare)
      }
    }

    refuse_late_seconds(edit accounts, reading, runs)

    var delivered = 0
    for i, account in accounts {
      (poured, refused) =
        (account.delivered - before[i].delivered, account.refused - before[i].refused)
      if poured + refused > 0 { credits.push([reading.id, account.id, poured, refused]) }
      delivered += poured
    }

    splits.push(Split { reading, delivered, unordered: spare })
  }

  Ledger { accounts, splits, credits }
}

pub fn expect_credits_match_model() {
  Ledger { accounts, splits, credits } = model_ledger()
  unordered: List<List<Int>> = splits.map(split => [split.reading.id, split.unordered])
  expect unordered == numbers(
    test_db.rows("select id, unordered from reading where voided_by is null order by starts_at, id")
  )
  expect credits.sorted() == numbers(
    test_db.rows("select reading_id, order_id, delivered, turned_away from credit order by 1, 2")
  )

  totals: List<List<Int>> = accounts.map(each => [each.id, each.delivered, each.refused])
  expect totals == numbers(
    test_db.rows("select id, delivered, turned_away from water_order order by starts_at, id")
  )
}

// `amount` is in cents, and `ends` is when its order did.
pub data Payoff { id: Int, order_id: Int, gate_id: Int, ends: Int, litres: Int, amount: Int }

// Shares each order's shortfall among its payoffs, from scratch.
fn model_payoffs() -> List<Payoff> {
  var left = Map.of(model_ledger().accounts, account => (account.id, account.left))
  var payoffs = List<Payoff>()
  for n in numbers(test_db.rows("""
    select payoff.id, order_id, payoff.gate_id, extract(epoch from ends_at)::int8, agreed, (price * 100)::int8
    from payoff join water_order on water_order.id = order_id order by payoff.id
    """)) {
    litres = min(n[4], left[n[1]])
    left[n[1]] -= litres
    amount = (litres * n[5] + 500_000) / 1_000_000
    payoffs.push(Payoff { id: n[0], order_id: n[1], gate_id: n[2], ends: n[3], litres, amount })
  }

  payoffs
}

pub fn expect_payoffs_match_model() {
  payoffs = model_payoffs()
  shares: List<List<Int>> = payoffs.map(each => [each.id, each.litres, each.amount])
  expect shares
    == numbers(test_db.rows("select id, litres, (amount * 100)::int8 from payoff order by id"))

  for n in numbers(test_db.rows("select id, paid_off from water_order")) {
    expect n[1] == payoffs.filter(each => each.order_id == n[0]).sum(each => each.litres)
  }
}

data Debt { canal_id: Int, gate_id: Int, owed: Int, without_makeup: Int }

// One for each settled order that's owed any, by section and then by gate.
fn model_debts() -> List<Debt> {
  readings = standing_readings()
  open = makeups_where("status in ('offered', 'accepted')")
  numbers(test_db.rows("""
    select water_order.id, canal_id, gate_id, ordered - delivered - turned_away - paid_off
    from water_order join gate on gate.id = gate_id join section on section.id = section_id
    where status = 'settled' order by section_id, gate_id
    """))
    .filter(n => n[3] > 0)
    .map(n => {
      to_come = open.filter(run => run.id == n[0]).sum(run => {
        run.flow * (run.to - run.from - readings.sum(reading => shared_seconds(run, reading)))
      })

      Debt { canal_id: n[1], gate_id: n[2], owed: n[3], without_makeup: max(n[3] - to_come, 0) }
    })
}

// `at` is the path of a line of the report.
fn expect_totals(report: Reply, at: Str, debts: [Debt]) {
  expect report.int_at("{at}owed") == debts.sum(debt => debt.owed)
  expect report.int_at("{at}without_makeup") == debts.sum(debt => debt.without_makeup)
}

pub fn expect_reports_match_model(world: District) {
  district.let_jobs_run()
  (debts, totals) = (model_debts(), manager().get("/owed"))
  for i, canal_id in [world.main, world.lateral] {
    on_canal = debts.filter(debt => debt.canal_id == canal_id)
    along = manager().get("/canals/{canal_id}/owed")
    expect_totals(totals, "items.{i}.", on_canal)
    expect_totals(along, "", on_canal)

    gate_ids = Set.of(on_canal.map(debt => debt.gate_id)).keys()
    expect along.int_at("gates.size") == gate_ids.size
    for j, gate_id in gate_ids {
      expect along.int_at("gates.{j}.gate_id") == gate_id
      expect_totals(along, "gates.{j}.", on_canal.filter(debt => debt.gate_id == gate_id))
    }
  }
}

// `from` and `to` are hours, and the prices are in cents for a megalitre.
pub data Month { name: Text, from: Int, to: Int, ordered_price: Int, unordered_price: Int }

pub const march = Month {
  name: "2027-03",
  from: -24,
  to: 720,
  ordered_price: 4250,
  unordered_price: 9999,
}

pub const april = Month {
  name: "2027-04",
  from: 720,
  to: 1440,
  ordered_price: 1275,
  unordered_price: 301,
}

fn money(cents: Int) -> Text {
  if cents < 0 { "-{money(-cents)}" } else { "{cents / 100}.{(cents % 100).zero_pad(2)}" }
}

// Returns the payoffs that it takes in, as they then are.
pub fn Month.close(self) -> List<Payoff> {
  closed = district.close_month(@name, Money.units(@ordered_price), Money.units(@unordered_price))
  expect closed.status() == 201

  taken_in = model_payoffs().filter(each => each.ends <= district.at_hour(@to).seconds())
  for n in numbers(test_db.rows("select id, (credited * 100)::int8 from payoff")) {
    expect n[1] == amount_of(n[0], taken_in)
  }

  taken_in
}

fn amount_of(id: Int, payoffs: [Payoff]) -> Int {
  payoffs.filter(each => each.id == id).sum(each => each.amount)
}

// `before` are the payoffs that the month before took in.
pub fn expect_bills_match_model(
  month: Month,
  farmers: [Farmer],
  before: [Payoff],
  payoffs: [Payoff],
) {
  (from, to) = (district.at_hour(month.from).seconds(), district.at_hour(month.to).seconds())
  in_month = model_ledger().splits.filter(split => from < split.reading.to <= to)
  for farmer in farmers {
    own = in_month.filter(split => split.reading.gate_id == farmer.gate_id)
    bills = farmer.client.get("/bills?month={month.name}")
    changes = payoffs
      .filter(each => each.gate_id == farmer.gate_id)
      .map(each => each.amount - amount_of(each.id, before))
    is_billed = not own.is_empty() or changes.any(cents => cents != 0)
    expect bills.int_at("items.size") == if is_billed { 1 } else { 0 }
    if not is_billed { continue }

    (delivered, unordered) = (own.sum(split => split.delivered), own.sum(split => split.unordered))
    expect bills.int_at("items.0.delivered") == delivered
    expect bills.int_at("items.0.unordered") == unordered

    delivered_cents = (delivered * month.ordered_price + 500_000) / 1_000_000
    unordered_cents = (unordered * month.unordered_price + 500_000) / 1_000_000
    expect bills.json_at("items.0.delivered_charge") == money(delivered_cents)
    expect bills.json_at("items.0.unordered_charge") == money(unordered_cents)
    expect bills.json_at("items.0.payoffs") == money(changes.sum())
    expect bills.json_at("items.0.total")
      == money(delivered_cents + unordered_cents - changes.sum())
  }

  // A month that lacked either kind of water would show little.
  expect in_month.any(split => split.delivered > 0) and in_month.any(split => split.unordered > 0)
}
