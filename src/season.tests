// Plays random days in a small district, and after each step checks the stored rows against
// season_model.tests and season_rules.tests.
import keys
import random { Rng }
import tasks
import server/scenarios { Reply }
import server/test_db
import ./district { District, Farmer, add_district, add_farmer, go_to_hour, manager, numbers }
import ./district { set_capacity }
import ./main { with_server }
import ./rules/pricing { Money }
import ./season_model { Payoff, Stretch, april, makeups_where, march, orders_where, shared_seconds }
import ./season_model { expect_bills_match_model, expect_credits_match_model }
import ./season_model { expect_payoffs_match_model, expect_reports_match_model, standing_readings }
import ./season_rules { expect_rules_hold, expect_small_payoffs_after, what_no_move_changes }

with scenarios
with Keys, keys.KeyChecks = district.server_keys()

// The week runs from March into April, and goes on after March is closed.
const first_hour = march.to - 77

fn act(world: District, farmer: Farmer, hour: Int, edit rng: Rng) {
  flow = [0, 30, 50, 50, 100, 120][rng.below(6)]
  reply = match rng.below(12) {
    0..=2 => {
      from = hour + 1 + rng.below(16)
      farmer.order(max(flow, 40), from, from + 1 + rng.below(8))
    }
    3..=6 => {
      to = hour - rng.below(10)
      world.read(
        farmer,
        flow,
        to - 1 - rng.below(8),
        to,
        turned_away: [0, 0, 20, 100][rng.below(4)],
      )
    }
    7 => world.void(1 + rng.below(4 + (hour - first_hour) / 4))
    8 => set_capacity([world.head, world.tail][rng.below(2)], [0, 60, 100, 150, 150][rng.below(5)])
    9 => manager().post("/orders/{1 + rng.below(36)}/cancel", "")
    10 => manager().post("/makeups/{1 + rng.below(24)}/decline", "")
    else => district.ask_for(manager(), 1 + rng.below(24))
  }

  expect reply.status() is 200 | 201 | 404 | 409
}

fn change_terms(world: District, edit rng: Rng) {
  canal_id = [world.main, world.lateral][rng.below(2)]
  price = Money.units([0, 1, 3333, 5000, 8000][rng.below(5)])
  expect district.set_terms(canal_id, [0, 30, 120, 240][rng.below(4)], price).status() == 200
}

// Asks for one of the debts to be paid off, and returns the payoff's id if it is.
fn ask_for_payoff(edit rng: Rng) -> Int? {
  owed = numbers(test_db.rows("""
    select water_order.id, ordered - delivered - turned_away - paid_off, (payoff_price is null)::int,
      (select count(*) from makeup
        where order_id = water_order.id and status = 'accepted' and starts_at <= now())
    from water_order join gate on gate.id = gate_id join section on section.id = section_id
      join canal on canal.id = canal_id
    where status = 'settled' and delivered + turned_away + paid_off < ordered order by 1
    """))
  debt = try rng.choice(owed)
  reply = manager().post("/orders/{debt[0]}/payoff", "")
  if debt[2] + debt[3] > 0 {
    expect reply.text_at("code") == if debt[2] > 0 { "no_terms" } else { "already_begun" }
    return none
  }

  expect reply.int_at("agreed") == debt[1]
  reply.int_at("id")
}

fn farmer_of(run: Stretch, farmers: [Farmer]) -> Farmer {
  farmers.first_where(each => each.gate_id == run.gate_id) else panic("it's one of these")
}

// Random readings seldom change an order that's been paid off, so this reads one again.
fn correct_paid_order(world: District, farmers: [Farmer], hour: Int, edit rng: Rng) {
  paid = orders_where("id in (select order_id from payoff)")
  run = rng.choice(paid) else return
  farmer = farmer_of(run, farmers)
  midnight = district.at_hour(0).seconds()
  (from, to) = ((run.from - midnight) / 3600, min((run.to - midnight) / 3600 + 3, hour))
  wanted = Stretch { ..run, to: district.at_hour(to).seconds() }
  for reading in standing_readings().filter(each => shared_seconds(each, wanted) > 0) {
    expect world.void(reading.id).status() is 200 | 409
  }

  flow = [0, run.flow / 4, run.flow / 2, run.flow][rng.below(4)]
  expect world.read(farmer, flow, from, to, turned_away: [0, 10][rng.below(2)]).status() is 201
    | 409
}

// `checked` is the last payoff that's known to have been asked for, or to have been small.
fn deal_in_payoffs(world: District, edit checked: Int, edit rng: Rng) {
  checked = expect_small_payoffs_after(checked)
  if rng.below(3) == 0 { change_terms(world, edit rng) }
  checked = expect_small_payoffs_after(checked)
  checked = ask_for_payoff(edit rng) else checked
}

fn move_anywhere(farmer: Farmer, edit rng: Rng) {
  sections = numbers(test_db.rows("select id from section order by id"))
  expect farmer.move_to(sections[rng.below(sections.size)][0]).status() == 200
}

// Payoffs are checked before each move, while the terms that they were made under still apply.
fn move_gates(farmers: [Farmer], edit checked: Int, edit rng: Rng) {
  district.let_jobs_run()
  before = what_no_move_changes()
  for farmer in farmers {
    checked = expect_small_payoffs_after(checked)
    move_anywhere(farmer, edit rng)
    expect_rules_hold()
    district.let_jobs_run()
    expect what_no_move_changes() == before
  }
}

fn accept_most_offers(edit rng: Rng) {
  for row in numbers(test_db.rows("select id from makeup where status = 'offered' order by id")) {
    if rng.below(4) > 0 {
      expect manager().post("/makeups/{row[0]}/accept", "").status() == 200
    }
  }
}

// Random readings seldom land on a makeup, so these aim at the ones that have just run.
fn read_makeups(world: District, farmers: [Farmer], edit rng: Rng) {
  for run in makeups_where("status = 'accepted' and starts_at < now() - interval '1 hour'") {
    farmer = farmer_of(run, farmers)
    midnight = district.at_hour(0).seconds()
    (from, to) = ((run.from - midnight) / 3600, (run.to - midnight).ceil_div(3600))
    flow = [run.flow, run.flow / 2][rng.below(2)]
    reply = world.read(farmer, flow, from, to, turned_away: [0, 10][rng.below(2)])
    expect reply.status() == 201 or reply.text_at("code") is "overlaps" | "in_the_future"
  }
}

// They often miss the orders too. These begin or end up to two hours out, at about the right flow.
fn read_orders(world: District, farmers: [Farmer], edit rng: Rng) {
  for run in orders_where("""
    status = 'booked' and ends_at between now() - interval '9 hours' and now() - interval '2 hours'
    """) {
    if rng.below(4) == 0 { continue }

    farmer = farmer_of(run, farmers)
    midnight = district.at_hour(0).seconds()
    (from, to) = ((run.from - midnight) / 3600, (run.to - midnight) / 3600)
    flow = [run.flow, run.flow / 2, run.flow + 15][rng.below(3)]
    turned_away = [0, 0, 10][rng.below(3)]
    reply = world.read(farmer, flow, from - rng.below(3), to + rng.below(3), turned_away)
    expect reply.status() == 201 or reply.text_at("code") == "overlaps"
  }
}

fn play(seed: Int, has_payoffs: Bool, has_moves: Bool = false) {
  world = add_district()
  farmers = [world.ann, world.bo, add_farmer("cy", world.tail)]

  // An early cut in capacity can refuse every later order, so each month begins with some booked.
  for farmer in farmers {
    for from in [first_hour + 8, first_hour + 12, march.to - 2, march.to + 2] {
      expect farmer.order(40, from, from + 4).status() == 201
    }
  }

  var rng = random.new(u64(seed)), in_march = List<Payoff>(), checked = 0
  for round in 0..24 {
    hour = first_hour + round * 7
    go_to_hour(hour)
    if round == 20 { in_march = march.close() }
    read_makeups(world, farmers, edit rng)
    read_orders(world, farmers, edit rng)
    for _ in 0..5 {
      act(world, farmers[rng.below(3)], hour, edit rng)
      expect_rules_hold()
      scenarios.wait(1s)  // The job makes its offers in this time.
      expect_rules_hold()
    }

    if has_payoffs {
      correct_paid_order(world, farmers, hour, edit rng)
      deal_in_payoffs(world, edit checked, edit rng)
      expect_rules_hold()
      expect_payoffs_match_model()
    }

    if has_moves { move_gates(farmers, edit checked, edit rng) }
    accept_most_offers(edit rng)
    expect_credits_match_model()
    expect_reports_match_model(world)
  }

  go_to_hour(april.to + 24)
  in_april = april.close()
  expect_bills_match_model(march, farmers, [], in_march)
  expect_bills_match_model(april, farmers, in_march, in_april)
  expect in_april.any(each => each.amount > 0) == has_payoffs
  expect test_db.rows(
    "select farmer_id, sum(delivered + unordered)::int8 from bill group by 1 order by 1"
  )
    == test_db.rows("""
      select farmer_id, sum(flow * extract(epoch from ends_at - starts_at))::int8
      from reading join gate on gate.id = gate_id where voided_by is null group by 1 order by 1
      """)
}

test "the rules hold through a random week" {
  set_time_limit(5m)
  seed = each(0..8)
  with_server(() => play(seed, has_payoffs: false))
}

test "the rules hold through a random week with payoffs" {
  set_time_limit(5m)
  seed = each(8..14)
  with_server(() => play(seed, has_payoffs: true))
}

test "the rules hold through a random week in which gates move" {
  set_time_limit(5m)
  seed = each(14..18)
  with_server(() => play(seed, has_payoffs: seed % 2 == 0, has_moves: true))
}

test "the rules hold when farmers, riders and managers all act at once" {
  set_time_limit(5m)
  seed = each(0..3)
  (has_payoffs, has_moves) = each((false, false), (true, false), (true, true))
  with_server(() => {
    world = add_district()
    farmers = [world.ann, world.bo, add_farmer("cy", world.tail)]
    for farmer in farmers {
      _ = [0, 4, 8].map(i => farmer.order(40, first_hour + i, first_hour + i + 4).status())
    }

    var rng = random.new(u64(seed))
    for round in 1..9 {
      hour = first_hour + round * 7
      go_to_hour(hour)
      read_orders(world, farmers, edit rng)
      accept_most_offers(edit rng)
      seeds = List.filled_by(8, _ => rng.below(1_000_000))
      _ = tasks.map_index(seeds.size, i => {
        var own = random.new(u64(seeds[i]))
        act(world, farmers[i % 3], hour, edit own)
        if has_moves and i % 2 == 1 { move_anywhere(farmers[own.below(3)], edit own) }
        if has_payoffs and i % 4 == 0 { change_terms(world, edit own) }
        if has_payoffs {
          expect manager().post("/orders/{1 + own.below(12)}/payoff", "").status() is 201 | 404
            | 409
        }
      })

      scenarios.wait(2s)
      expect_rules_hold()
      expect_credits_match_model()
      expect_payoffs_match_model()
      expect_reports_match_model(world)
    }
  })
}
