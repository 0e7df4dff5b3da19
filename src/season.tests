// Plays random days in a small district, and after each step checks the stored rows against a plain
// model and NOTES.md's rules. Nothing here calls the server's own rules.
import keys
import random { Rng }
import sql
import tasks
import server/scenarios { Reply }
import server/test_db
import ./district { District, Farmer, add_district, add_farmer, go_to_hour, manager, numbers }
import ./district { set_capacity }
import ./main { with_server }
import ./rules/pricing { Money }

with scenarios
with Keys, keys.KeyChecks = district.server_keys()

// ## The model, which matches every reading from scratch

// A reading or a run, with its times in seconds. A run has its order's `id`, and nothing `refused`.
pub data Stretch { id: Int, gate_id: Int, from: Int, to: Int, flow: Int, refused: Int }

// `id` and `refused` are columns of `rows`.
fn stretches(rows: Sql, id: Sql, refused: Sql = "0") -> List<Stretch> {
  numbers(test_db.rows("""
    select {id}, gate_id, extract(epoch from starts_at)::int8, extract(epoch from ends_at)::int8,
      flow, {refused}
    from {rows}
    """))
    .map(n => Stretch { id: n[0], gate_id: n[1], from: n[2], to: n[3], flow: n[4], refused: n[5] })
}

pub fn standing_readings() -> List<Stretch> {
  stretches("reading where voided_by is null order by starts_at, id", "id", "turned_away_flow")
}

pub fn orders_where(condition: Sql) -> List<Stretch> {
  stretches("water_order where {condition} order by id", "id")
}

pub fn makeups_where(condition: Sql) -> List<Stretch> {
  stretches("makeup where {condition} order by id", "order_id")
}

// The runs that water can be credited to. A makeup counts at no more than its order's flow.
fn creditable_runs() -> List<Stretch> {
  orders = orders_where("status <> 'cancelled'")
  flows = Map.of(orders, order => (order.id, order.flow))
  makeups = makeups_where("status in ('accepted', 'finished')")
  orders + makeups.map(run => Stretch { ..run, flow: min(run.flow, flows[run.id]) })
}

fn shared_seconds(a: Stretch, b: Stretch) -> Int {
  if a.gate_id == b.gate_id { max(0, min(a.to, b.to) - max(a.from, b.from)) } else { 0 }
}

data Account { id: Int, left: Int, delivered: Int = 0, refused: Int = 0 }

// Returns the water that's left over.
fn Account.pour(edit self, water: Int) -> Int {
  taken = min(water, @left)
  @delivered += taken
  @left -= taken
  water - taken
}

// Counts so many seconds of the reading's refusal, as if they were in this run.
fn Account.refuse(edit self, reading: Stretch, run: Stretch, seconds: Int) {
  refused = min((run.flow - reading.flow).clamp(0, reading.refused) * seconds, @left)
  @refused += refused
  @left -= refused
}

fn refuse_late_seconds(edit accounts: List<Account>, reading: Stretch, runs: [Stretch]) {
  overlapped = runs.filter(run => shared_seconds(run, reading) > 0).sorted_by(run => run.to)
  positions = overlapped.filter_map(run => accounts.find_where(each => each.id == run.id)).sorted()
  for second in reading.from..reading.to {
    if overlapped.any(run => run.from <= second < run.to) { continue }

    for at in positions {
      edit account = accounts[at]
      ended = overlapped.last_where(run => run.id == account.id and run.to <= second)
      if account.left > 0 and ended is some(run) {
        account.refuse(reading, run, 1)
        break
      }
    }
  }
}

// A reading's water, by whether it was ordered.
data Split { reading: Stretch, delivered: Int, unordered: Int }

// `credits` has a row for each reading and order that it gave anything, as in the table.
data Ledger { accounts: List<Account>, splits: List<Split>, credits: List<List<Int>> }

fn model_ledger() -> Ledger {
  var accounts = numbers(test_db.rows("select id, ordered from water_order order by starts_at, id"))
    .map(n => Account { id: n[0], left: n[1] })
  runs = creditable_runs()

  var splits = List<Split>(), credits = List<List<Int>>()
  for reading in standing_readings() {
    before = copy accounts
    var spare = reading.flow * (reading.to - reading.from)
    for edit account in accounts {
      own = runs.filter(run => run.id == account.id)
      in_hours = own.sum(run => shared_seconds(run, reading) * reading.flow)
      spare -= in_hours - account.pour(in_hours)
      for run in own { account.refuse(reading, run, shared_seconds(run, reading)) }
    }

    for edit account in accounts {
      if runs.any(run => run.id == account.id and shared_seconds(run, reading) > 0) {
        spare = account.pour(spare)
      }
    }

    refuse_late_seconds(edit accounts, reading, runs)

    var delivered = 0
    for i, account in accounts {
      (poured, refused) =
        (account.delivered - before[i].delivered, account.refused - before[i].refused)
      if poured + refused > 0 { credits.push([reading.id, account.id, poured, refused]) }
      delivered += poured
    }

    splits.push(Split { reading, delivered, unordered: spare })
  }

  Ledger { accounts, splits, credits }
}

fn expect_credits_match_model() {
  Ledger { accounts, splits, credits } = model_ledger()
  unordered: List<List<Int>> = splits.map(split => [split.reading.id, split.unordered])
  expect unordered == numbers(
    test_db.rows("select id, unordered from reading where voided_by is null order by starts_at, id")
  )
  expect credits.sorted() == numbers(
    test_db.rows("select reading_id, order_id, delivered, turned_away from credit order by 1, 2")
  )

  totals: List<List<Int>> = accounts.map(each => [each.id, each.delivered, each.refused])
  expect totals == numbers(
    test_db.rows("select id, delivered, turned_away from water_order order by starts_at, id")
  )
}

// `amount` is in cents, and `ends` is when its order did.
data Payoff { id: Int, order_id: Int, gate_id: Int, ends: Int, litres: Int, amount: Int }

// Shares each order's shortfall among its payoffs, from scratch.
fn model_payoffs() -> List<Payoff> {
  var left = Map.of(model_ledger().accounts, account => (account.id, account.left))
  var payoffs = List<Payoff>()
  for n in numbers(test_db.rows("""
    select payoff.id, order_id, payoff.gate_id, extract(epoch from ends_at)::int8, agreed, (price * 100)::int8
    from payoff join water_order on water_order.id = order_id order by payoff.id
    """)) {
    litres = min(n[4], left[n[1]])
    left[n[1]] -= litres
    amount = (litres * n[5] + 500_000) / 1_000_000
    payoffs.push(Payoff { id: n[0], order_id: n[1], gate_id: n[2], ends: n[3], litres, amount })
  }

  payoffs
}

fn expect_payoffs_match_model() {
  payoffs = model_payoffs()
  shares: List<List<Int>> = payoffs.map(each => [each.id, each.litres, each.amount])
  expect shares
    == numbers(test_db.rows("select id, litres, (amount * 100)::int8 from payoff order by id"))

  for n in numbers(test_db.rows("select id, paid_off from water_order")) {
    expect n[1] == payoffs.filter(each => each.order_id == n[0]).sum(each => each.litres)
  }
}

data Debt { canal_id: Int, gate_id: Int, owed: Int, without_makeup: Int }

// One for each settled order that's owed any, by section and then by gate.
fn model_debts() -> List<Debt> {
  readings = standing_readings()
  open = makeups_where("status in ('offered', 'accepted')")
  numbers(test_db.rows("""
    select water_order.id, canal_id, gate_id, ordered - delivered - turned_away - paid_off
    from water_order join gate on gate.id = gate_id join section on section.id = section_id
    where status = 'settled' order by section_id, gate_id
    """))
    .filter(n => n[3] > 0)
    .map(n => {
      to_come = open.filter(run => run.id == n[0]).sum(run => {
        run.flow * (run.to - run.from - readings.sum(reading => shared_seconds(run, reading)))
      })

      Debt { canal_id: n[1], gate_id: n[2], owed: n[3], without_makeup: max(n[3] - to_come, 0) }
    })
}

// `at` is the path of a line of the report.
fn expect_totals(report: Reply, at: Str, debts: [Debt]) {
  expect report.int_at("{at}owed") == debts.sum(debt => debt.owed)
  expect report.int_at("{at}without_makeup") == debts.sum(debt => debt.without_makeup)
}

fn expect_reports_match_model(world: District) {
  district.let_jobs_run()
  (debts, totals) = (model_debts(), manager().get("/owed"))
  for i, canal_id in [world.main, world.lateral] {
    on_canal = debts.filter(debt => debt.canal_id == canal_id)
    along = manager().get("/canals/{canal_id}/owed")
    expect_totals(totals, "items.{i}.", on_canal)
    expect_totals(along, "", on_canal)

    gate_ids = Set.of(on_canal.map(debt => debt.gate_id)).keys()
    expect along.int_at("gates.size") == gate_ids.size
    for j, gate_id in gate_ids {
      expect along.int_at("gates.{j}.gate_id") == gate_id
      expect_totals(along, "gates.{j}.", on_canal.filter(debt => debt.gate_id == gate_id))
    }
  }
}

// `from` and `to` are hours, and the prices are in cents for a megalitre.
data Month { name: Text, from: Int, to: Int, ordered_price: Int, unordered_price: Int }

const march = Month {
  name: "2027-03",
  from: -24,
  to: 720,
  ordered_price: 4250,
  unordered_price: 9999,
}

const april = Month {
  name: "2027-04",
  from: 720,
  to: 1440,
  ordered_price: 1275,
  unordered_price: 301,
}

fn money(cents: Int) -> Text {
  if cents < 0 { "-{money(-cents)}" } else { "{cents / 100}.{(cents % 100).zero_pad(2)}" }
}

// Returns the payoffs that it takes in, as they then are.
fn Month.close(self) -> List<Payoff> {
  closed = district.close_month(@name, Money.units(@ordered_price), Money.units(@unordered_price))
  expect closed.status() == 201

  taken_in = model_payoffs().filter(each => each.ends <= district.at_hour(@to).seconds())
  for n in numbers(test_db.rows("select id, (credited * 100)::int8 from payoff")) {
    expect n[1] == amount_of(n[0], taken_in)
  }

  taken_in
}

fn amount_of(id: Int, payoffs: [Payoff]) -> Int {
  payoffs.filter(each => each.id == id).sum(each => each.amount)
}

// `before` are the payoffs that the month before took in.
fn expect_bills_match_model(month: Month, farmers: [Farmer], before: [Payoff], payoffs: [Payoff]) {
  (from, to) = (district.at_hour(month.from).seconds(), district.at_hour(month.to).seconds())
  in_month = model_ledger().splits.filter(split => from < split.reading.to <= to)
  for farmer in farmers {
    own = in_month.filter(split => split.reading.gate_id == farmer.gate_id)
    bills = farmer.client.get("/bills?month={month.name}")
    changes = payoffs
      .filter(each => each.gate_id == farmer.gate_id)
      .map(each => each.amount - amount_of(each.id, before))
    is_billed = not own.is_empty() or changes.any(cents => cents != 0)
    expect bills.int_at("items.size") == if is_billed { 1 } else { 0 }
    if not is_billed { continue }

    (delivered, unordered) = (own.sum(split => split.delivered), own.sum(split => split.unordered))
    expect bills.int_at("items.0.delivered") == delivered
    expect bills.int_at("items.0.unordered") == unordered

    delivered_cents = (delivered * month.ordered_price + 500_000) / 1_000_000
    unordered_cents = (unordered * month.unordered_price + 500_000) / 1_000_000
    expect bills.json_at("items.0.delivered_charge") == money(delivered_cents)
    expect bills.json_at("items.0.unordered_charge") == money(unordered_cents)
    expect bills.json_at("items.0.payoffs") == money(changes.sum())
    expect bills.json_at("items.0.total")
      == money(delivered_cents + unordered_cents - changes.sum())
  }

  // A month that lacked either kind of water would show little.
  expect in_month.any(split => split.delivered > 0) and in_month.any(split => split.unordered > 0)
}

// ## The rules, as queries that find whatever breaks them

fn expect_rules_hold() {
  // A load only rises when a run starts, so it's enough to look at those times, and at now.
  expect test_db.rows("""
    with run as (
      select run.*, unnest(section.above || section.id) as section_id
      from (select gate_id, starts_at, ends_at, flow, false as is_makeup from water_order
          where status <> 'cancelled'
        union all select gate_id, starts_at, ends_at, flow, true from makeup
          where status in ('offered', 'accepted')) run
        join gate on gate.id = gate_id join section on section.id = gate.section_id),
    instant as (select distinct greatest(starts_at, now()) as t from run)
    select t, section.id
    from instant join run on starts_at <= t and t < ends_at join section on section.id = section_id
    group by t, section.id
    having (bool_or(is_makeup) and sum(flow) > capacity or count(*) > count(distinct gate_id))
    """)
    == []

  // No makeup that's yet to run is for more than the district owes.
  expect test_db.rows("""
    select makeup.id from makeup join water_order on water_order.id = order_id
    where makeup.status in ('offered', 'accepted') and makeup.starts_at > now()
      and (water_order.status <> 'settled'
        or litres - makeup.flow >= ordered - delivered - turned_away - paid_off)
    """)
    == []

  // No order is forgotten: it's waiting for a time that's still to come, or for its farmer to ask.
  expect test_db.rows("""
    select id from water_order
    where (status = 'booked' or status = 'settled' and delivered + turned_away + paid_off < ordered)
      and not coalesce(review_at > now() - interval '5 seconds', false)
      and coalesce((select status from makeup where order_id = water_order.id order by id desc limit 1), '')
        not in ('declined', 'lapsed')
    """)
    == []

  // Only an accepted makeup keeps a small debt from being paid off.
  expect test_db.rows("""
    select water_order.id
    from water_order join gate on gate.id = gate_id join section on section.id = section_id
      join canal on canal.id = canal_id
    where status = 'settled'
      and ordered - delivered - turned_away - paid_off between 1 and flow * 60 * shortest_makeup - 1
      and not exists (select from makeup where order_id = water_order.id and status = 'accepted')
    """)
    == []
}

// The payoffs after this one were made unasked, under the terms as they are. Returns the last.
fn expect_small_payoffs_after(id: Int) -> Int {
  made = numbers(test_db.rows("""
    select payoff.id, (price = payoff_price and agreed < flow * 60 * shortest_makeup)::int
    from payoff join water_order on water_order.id = order_id join gate on gate.id = payoff.gate_id
      join section on section.id = section_id join canal on canal.id = canal_id
    where payoff.id > {id} order by payoff.id
    """))
  expect made.all(n => n[1] == 1)
  made.last().map(n => n[0]) else id
}

// ## The days

// The week runs from March into April, and goes on after March is closed.
const first_hour = march.to - 77

fn act(world: District, farmer: Farmer, hour: Int, edit rng: Rng) {
  flow = [0, 30, 50, 50, 100, 120][rng.below(6)]
  reply = match rng.below(12) {
    0..=2 => {
      from = hour + 1 + rng.below(16)
      farmer.order(max(flow, 40), from, from + 1 + rng.below(8))
    }
    3..=6 => {
      to = hour - rng.below(10)
      world.read(
        farmer,
        flow,
        to - 1 - rng.below(8),
        to,
        turned_away: [0, 0, 20, 100][rng.below(4)],
      )
    }
    7 => world.void(1 + rng.below(4 + (hour - first_hour) / 4))
    8 => set_capacity([world.head, world.tail][rng.below(2)], [0, 60, 100, 150, 150][rng.below(5)])
    9 => manager().post("/orders/{1 + rng.below(36)}/cancel", "")
    10 => manager().post("/makeups/{1 + rng.below(24)}/decline", "")
    else => district.ask_for(manager(), 1 + rng.below(24))
  }

  expect reply.status() is 200 | 201 | 404 | 409
}

fn change_terms(world: District, edit rng: Rng) {
  canal_id = [world.main, world.lateral][rng.below(2)]
  price = Money.units([0, 1, 3333, 5000, 8000][rng.below(5)])
  expect district.set_terms(canal_id, [0, 30, 120, 240][rng.below(4)], price).status() == 200
}

// Asks for one of the debts to be paid off, and returns the payoff's id if it is.
fn ask_for_payoff(edit rng: Rng) -> Int? {
  owed = numbers(test_db.rows("""
    select water_order.id, ordered - delivered - turned_away - paid_off, (payoff_price is null)::int,
      (select count(*) from makeup
        where order_id = water_order.id and status = 'accepted' and starts_at <= now())
    from water_order join gate on gate.id = gate_id join section on section.id = section_id
      join canal on canal.id = canal_id
    where status = 'settled' and delivered + turned_away + paid_off < ordered order by 1
    """))
  debt = try rng.choice(owed)
  reply = manager().post("/orders/{debt[0]}/payoff", "")
  if debt[2] + debt[3] > 0 {
    expect reply.text_at("code") == if debt[2] > 0 { "no_terms" } else { "already_begun" }
    return none
  }

  expect reply.int_at("agreed") == debt[1]
  reply.int_at("id")
}

fn farmer_of(run: Stretch, farmers: [Farmer]) -> Farmer {
  farmers.first_where(each => each.gate_id == run.gate_id) else panic("it's one of these")
}

// Random readings seldom change an order that's been paid off, so this reads one again.
fn correct_paid_order(world: District, farmers: [Farmer], hour: Int, edit rng: Rng) {
  paid = orders_where("id in (select order_id from payoff)")
  run = rng.choice(paid) else return
  farmer = farmer_of(run, farmers)
  midnight = district.at_hour(0).seconds()
  (from, to) = ((run.from - midnight) / 3600, min((run.to - midnight) / 3600 + 3, hour))
  wanted = Stretch { ..run, to: district.at_hour(to).seconds() }
  for reading in standing_readings().filter(each => shared_seconds(each, wanted) > 0) {
    expect world.void(reading.id).status() is 200 | 409
  }

  flow = [0, run.flow / 4, run.flow / 2, run.flow][rng.below(4)]
  expect world.read(farmer, flow, from, to, turned_away: [0, 10][rng.below(2)]).status() is 201
    | 409
}

// `checked` is the last payoff that's known to have been asked for, or to have been small.
fn deal_in_payoffs(world: District, edit checked: Int, edit rng: Rng) {
  checked = expect_small_payoffs_after(checked)
  if rng.below(3) == 0 { change_terms(world, edit rng) }
  checked = expect_small_payoffs_after(checked)
  checked = ask_for_payoff(edit rng) else checked
}

fn move_anywhere(farmer: Farmer, edit rng: Rng) {
  sections = numbers(test_db.rows("select id from section order by id"))
  expect farmer.move_to(sections[rng.below(sections.size)][0]).status() == 200
}

fn what_no_move_changes() -> List<List<List<Text?>>> {
  [
    test_db.rows("select * from reading order by id"),
    test_db.rows("select * from credit order by reading_id, order_id"),
    test_db.rows("select * from bill order by id"),
    test_db.rows("select id, name, farmer_id from gate order by id"),
    test_db.rows("""
      select id, gate_id, flow, starts_at, ends_at, status, ordered, delivered, turned_away
      from water_order order by id
      """),
  ]
}

// Payoffs are checked before each move, while the terms that they were made under still apply.
fn move_gates(farmers: [Farmer], edit checked: Int, edit rng: Rng) {
  district.let_jobs_run()
  before = what_no_move_changes()
  for farmer in farmers {
    checked = expect_small_payoffs_after(checked)
    move_anywhere(farmer, edit rng)
    expect_rules_hold()
    district.let_jobs_run()
    expect what_no_move_changes() == before
  }
}

fn accept_most_offers(edit rng: Rng) {
  for row in numbers(test_db.rows("select id from makeup where status = 'offered' order by id")) {
    if rng.below(4) > 0 {
      expect manager().post("/makeups/{row[0]}/accept", "").status() == 200
    }
  }
}

// Random readings seldom land on a makeup, so these aim at the ones that have just run.
fn read_makeups(world: District, farmers: [Farmer], edit rng: Rng) {
  for run in makeups_where("status = 'accepted' and starts_at < now() - interval '1 hour'") {
    farmer = farmer_of(run, farmers)
    midnight = district.at_hour(0).seconds()
    (from, to) = ((run.from - midnight) / 3600, (run.to - midnight).ceil_div(3600))
    flow = [run.flow, run.flow / 2][rng.below(2)]
    reply = world.read(farmer, flow, from, to, turned_away: [0, 10][rng.below(2)])
    expect reply.status() == 201 or reply.text_at("code") is "overlaps" | "in_the_future"
  }
}

// They often miss the orders too. These begin or end up to two hours out, at about the right flow.
fn read_orders(world: District, farmers: [Farmer], edit rng: Rng) {
  for run in orders_where("""
    status = 'booked' and ends_at between now() - interval '9 hours' and now() - interval '2 hours'
    """) {
    if rng.below(4) == 0 { continue }

    farmer = farmer_of(run, farmers)
    midnight = district.at_hour(0).seconds()
    (from, to) = ((run.from - midnight) / 3600, (run.to - midnight) / 3600)
    flow = [run.flow, run.flow / 2, run.flow + 15][rng.below(3)]
    turned_away = [0, 0, 10][rng.below(3)]
    reply = world.read(farmer, flow, from - rng.below(3), to + rng.below(3), turned_away)
    expect reply.status() == 201 or reply.text_at("code") == "overlaps"
  }
}

fn play(seed: Int, has_payoffs: Bool, has_moves: Bool = false) {
  world = add_district()
  farmers = [world.ann, world.bo, add_farmer("cy", world.tail)]

  // An early cut in capacity can refuse every later order, so each month begins with some booked.
  for farmer in farmers {
    for from in [first_hour + 8, first_hour + 12, march.to - 2, march.to + 2] {
      expect farmer.order(40, from, from + 4).status() == 201
    }
  }

  var rng = random.new(u64(seed)), in_march = List<Payoff>(), checked = 0
  for round in 0..24 {
    hour = first_hour + round * 7
    go_to_hour(hour)
    if round == 20 { in_march = march.close() }
    read_makeups(world, farmers, edit rng)
    read_orders(world, farmers, edit rng)
    for _ in 0..5 {
      act(world, farmers[rng.below(3)], hour, edit rng)
      expect_rules_hold()
      scenarios.wait(1s)  // The job makes its offers in this time.
      expect_rules_hold()
    }

    if has_payoffs {
      correct_paid_order(world, farmers, hour, edit rng)
      deal_in_payoffs(world, edit checked, edit rng)
      expect_rules_hold()
      expect_payoffs_match_model()
    }

    if has_moves { move_gates(farmers, edit checked, edit rng) }
    accept_most_offers(edit rng)
    expect_credits_match_model()
    expect_reports_match_model(world)
  }

  go_to_hour(april.to + 24)
  in_april = april.close()
  expect_bills_match_model(march, farmers, [], in_march)
  expect_bills_match_model(april, farmers, in_march, in_april)
  expect in_april.any(each => each.amount > 0) == has_payoffs
  expect test_db.rows(
    "select farmer_id, sum(delivered + unordered)::int8 from bill group by 1 order by 1"
  )
    == test_db.rows("""
      select farmer_id, sum(flow * extract(epoch from ends_at - starts_at))::int8
      from reading join gate on gate.id = gate_id where voided_by is null group by 1 order by 1
      """)
}

test "the rules hold through a random week" {
  set_time_limit(5m)
  seed = each(0..8)
  with_server(() => play(seed, has_payoffs: false))
}

test "the rules hold through a random week with payoffs" {
  set_time_limit(5m)
  seed = each(8..14)
  with_server(() => play(seed, has_payoffs: true))
}

test "the rules hold through a random week in which gates move" {
  set_time_limit(5m)
  seed = each(14..18)
  with_server(() => play(seed, has_payoffs: seed % 2 == 0, has_moves: true))
}

test "the rules hold when farmers, riders and managers all act at once" {
  set_time_limit(5m)
  seed = each(0..3)
  (has_payoffs, has_moves) = each((false, false), (true, false), (true, true))
  with_server(() => {
    world = add_district()
    farmers = [world.ann, world.bo, add_farmer("cy", world.tail)]
    for farmer in farmers {
      _ = [0, 4, 8].map(i => farmer.order(40, first_hour + i, first_hour + i + 4).status())
    }

    var rng = random.new(u64(seed))
    for round in 1..9 {
      hour = first_hour + round * 7
      go_to_hour(hour)
      read_orders(world, farmers, edit rng)
      accept_most_offers(edit rng)
      seeds = List.filled_by(8, _ => rng.below(1_000_000))
      _ = tasks.map_index(seeds.size, i => {
        var own = random.new(u64(seeds[i]))
        act(world, farmers[i % 3], hour, edit own)
        if has_moves and i % 2 == 1 { move_anywhere(farmers[own.below(3)], edit own) }
        if has_payoffs and i % 4 == 0 { change_terms(world, edit own) }
        if has_payoffs {
          expect manager().post("/orders/{1 + own.below(12)}/payoff", "").status() is 201 | 404
            | 409
        }
      })

      scenarios.wait(2s)
      expect_rules_hold()
      expect_credits_match_model()
      expect_payoffs_match_model()
      expect_reports_match_model(world)
    }
  })
}
