// Compares the server's answers about room with a plain model, which looks at every booking in
// every hour. The proofs take the bookings as they're given, so this checks that none is left out.
import keys
import random { Rng }
import server/scenarios
import server/test_db
import ./district { Farmer, add_canal, add_farmer, add_section, ask_for, at_hour, numbers }
import ./main { with_server }

with scenarios
with Keys, keys.KeyChecks = district.server_keys()

// `from` and `to` are hours, and an order's `makeup_id` is 0.
data Booked { gate_id: Int, flow: Int, from: Int, to: Int, makeup_id: Int = 0 }

// The orders come first, and then the open makeups from the oldest on.
fn all_booked() -> List<Booked> {
  midnight = at_hour(0).seconds()
  numbers(test_db.rows("""
    select gate_id, flow, extract(epoch from starts_at)::int8, extract(epoch from ends_at)::int8, id
    from (select gate_id, flow, starts_at, ends_at, 0 as id from water_order
      union all select gate_id, flow, starts_at, ends_at, id from makeup where status = 'offered') run
    order by id
    """))
    .map(n => {
      (from, to) = ((n[2] - midnight) / 3600, (n[3] - midnight) / 3600)
      Booked { gate_id: n[0], flow: n[1], from, to, makeup_id: n[4] }
    })
}

data Reach { capacity: Int, gate_ids: List<Int> }

// Each section that feeds any gates.
fn all_reaches() -> List<Reach> {
  numbers(test_db.rows("""
    select feeder.id, feeder.capacity, gate.id
    from gate join section own on own.id = gate.section_id
      join section feeder on feeder.id = any(own.above || own.id)
    order by 1, 3
    """))
    .group_by(n => n[0])
    .map((_, rows) => Reach { capacity: rows[0][1], gate_ids: rows.map(n => n[2]) })
}

fn fits(run: Booked, others: [Booked], reaches: [Reach]) -> Bool {
  for hour in run.from..run.to {
    running = others.filter(other => other.from <= hour < other.to)
    if running.any(other => other.gate_id == run.gate_id) { return false }

    for reach in reaches.filter(each => each.gate_ids.has(run.gate_id)) {
      load = running.filter(other => reach.gate_ids.has(other.gate_id)).sum(other => other.flow)
      if load + run.flow > reach.capacity { return false }
    }
  }

  true
}

fn first_fit(wanted: Booked, others: [Booked], reaches: [Reach]) -> Booked {
  var run = wanted
  while not fits(run, others, reaches) {
    run = Booked { ..run, from: run.from + 1, to: run.to + 1 }
  }

  run
}

fn try_order(farmer: Farmer, edit rng: Rng) {
  from = 100 + rng.below(200)
  run = Booked {
    gate_id: farmer.gate_id,
    flow: 20 * (1 + rng.below(3)),
    from,
    to: from + 1 + rng.below(50),
  }

  status = if fits(run, all_booked(), all_reaches()) { 201 } else { 409 }
  expect farmer.order(run.flow, run.from, run.to).status() == status
}

// The order is owed 40 L/s for eight hours.
fn try_request(farmer: Farmer, order_id: Int, edit rng: Rng) {
  _ = farmer.answer(order_id, "decline")
  (flow, from) = ([10, 20, 40][rng.below(3)], 100 + rng.below(100))
  (others, reaches) = (all_booked(), all_reaches())
  wanted = Booked { gate_id: farmer.gate_id, flow, from, to: from + 320 / flow }
  reply = ask_for(farmer.client, order_id, from, flow)
  if fits(wanted, [], reaches) {
    expect district.hour_of(reply.text_at("starts_at")) == first_fit(wanted, others, reaches).from
  } else {
    expect reply.text_at("code") == "no_room"
  }
}

// `before` is what was booked before a change of capacity or a move.
fn expect_oldest_to_stand(before: [Booked]) {
  reaches = all_reaches()
  var standing = List<Booked>()
  for run in before {
    if run.makeup_id == 0 or fits(run, standing, reaches) { standing.push(run) }
  }

  expect all_booked().filter(run => run.makeup_id > 0 and before.has(run))
    == standing.filter(run => run.makeup_id > 0)
}

test "orders, offers, changes of capacity and moves find the same room as a plain model" {
  set_time_limit(120s)
  seed = each(0..4)
  with_server(() => {
    var rng = random.new(u64(seed))
    canal_id = add_canal("Main")
    var sections: List<Int> = [add_section(canal_id, 120), add_section(canal_id, 80)]
    for _ in 0..5 {
      sections.push(add_section(canal_id, 40 + 20 * rng.below(4), fed_by: rng.choice(sections)))
    }

    farmers = List.filled_by(8, i => add_farmer("farmer{i}", sections[rng.below(7)]))
    debts = List.filled_by(8, i => farmers[i].order(40, i * 8, i * 8 + 8).int_at("id"))
    district.go_to_hour(90)
    for _ in 0..25 {
      for _ in 0..2 { try_order(farmers[rng.below(8)], edit rng) }
      asker = rng.below(8)
      try_request(farmers[asker], debts[asker], edit rng)

      (before, section) = (all_booked(), sections[rng.below(7)])
      reply = if rng.below(2) == 0 {
        district.set_capacity(section, 20 * (1 + rng.below(6)))
      } else {
        farmers[rng.below(8)].move_to(section)
      }

      expect reply.status() == 200
      expect_oldest_to_stand(before)
      district.let_jobs_run()
    }
  })
}
