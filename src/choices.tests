// An order's unasked offers follow its last request for a makeup.
import keys
import random { Rng }
import tasks
import time
import server/scenarios
import ./district { District, add_district, add_farmer, add_section, ask_for, at_hour, go_to_hour }
import ./district { manager, set_capacity }
import ./main { with_server }

with scenarios
with Keys, keys.KeyChecks = district.server_keys()

data Offer { flow: Int, starts_at: Moment, length: Duration }

fn open_offer(order_id: Int) -> Offer? {
  district.let_jobs_run()
  page = manager().get("/makeups?order_id={order_id}&status=offered")
  if page.int_at("items.size") == 0 { return none }

  starts_at = time.parse(page.text_at("items.0.starts_at")) else panic("that's a time")
  ends_at = time.parse(page.text_at("items.0.ends_at")) else panic("that's a time")
  Offer { flow: page.int_at("items.0.flow"), starts_at, length: ends_at - starts_at }
}

fn offer(flow: Int, from: Int, length: Duration) -> Offer {
  Offer { flow, starts_at: at_hour(from), length }
}

fn hour_of_day(day: Int, hour: Int) -> Int { (day - 1) * 24 + hour }

// Closes Ann's section, opens it with this capacity, and waits for the next hourly try.
fn close_and_open(world: District, capacity: Int) {
  expect set_capacity(world.tail, 0).status() == 200
  district.let_jobs_run()
  expect set_capacity(world.tail, capacity).status() == 200
  scenarios.move_clock(1h)
}

test "the date and flow that were asked for outlast a breach and a move" {
  with_server(() => {
    world = add_district()
    id = world.book_and_read_morning(0)
    _ = world.ann.answer(id, "decline")
    wanted = hour_of_day(90, 6)
    _ = ask_for(world.ann.client, id, wanted, flow: 40)
    _ = world.ann.answer(id, "accept")

    close_and_open(world, 50)
    expect open_offer(id) == offer(40, wanted, 15h)

    section = add_section(world.lateral, 100)
    _ = add_farmer("cy", section).order(100, wanted, wanted + 2)
    _ = world.ann.move_to(section)
    expect open_offer(id) == offer(40, wanted + 2, 15h)
    expect world.makeups(id)[1..3] == ["withdrawn 2142-2157", "withdrawn 2142-2157"]
  })
}

test "a refused request changes no choice, and a new one replaces both" {
  with_server(() => {
    world = add_district()
    id = world.book_and_read_morning(0)
    _ = world.ann.answer(id, "decline")
    (from, to) = (hour_of_day(3, 6), hour_of_day(3, 21))
    _ = ask_for(world.ann.client, id, from, flow: 40)
    _ = world.ann.answer(id, "accept")
    expect ask_for(world.ann.client, id, flow: 10).text_at("code") == "makeup_open"

    go_to_hour(to)
    scenarios.move_clock(30m)
    _ = world.read(world.ann, 30, from, to)
    expect world.settled(id).owed == 540_000
    expect open_offer(id) == offer(40, hour_of_day(4, 10), 225m)

    _ = world.ann.answer(id, "decline")
    _ = ask_for(world.ann.client, id)
    expect open_offer(id) == offer(100, hour_of_day(4, 10), 90m)
    close_and_open(world, 100)
    expect open_offer(id) == offer(100, hour_of_day(4, 11), 90m)
  })
}

test "of requests that are sent at once, later offers follow the one that succeeded" {
  with_server(() => {
    world = add_district()
    id = world.book_and_read_morning(0)
    _ = world.ann.answer(id, "decline")
    statuses = tasks.map_index(4, i => ask_for(manager(), id, 100 + i, flow: 10 + 10 * i).status())
    expect statuses.sorted() == [201, 409, 409, 409]

    asked = open_offer(id)
    close_and_open(world, 100)
    expect world.makeups(id).size == 3 and open_offer(id) == asked
  })
}

data Choices { from: Int? = none, flow: Int? = none }

// Some of these are in the past or above the order's flow, and some are before the usual start.
fn draw_choices(edit rng: Rng) -> Choices {
  var choices = Choices {}
  if rng.below(3) > 0 {
    choices.from = district.hour_now() + [-1, 3, 20, 200][rng.below(4)]
  }

  if rng.below(3) > 0 { choices.flow = [10, 40, 70, 100, 101][rng.below(5)] }
  choices
}

// Ends the offer in one of the ways that lead to another.
fn spoil(world: District, order_id: Int, open: Offer, edit rng: Rng) {
  match rng.below(4) {
    0 => close_and_open(world, 100)
    1 => {
      _ = world.ann.move_to(add_section(world.lateral, 0))
      district.let_jobs_run()
      _ = world.ann.move_to(world.tail)
      scenarios.move_clock(1h)
    }
    2 => _ = world.void(world.read(world.ann, 100, 6, 12).int_at("id"))
    else => {
      _ = world.ann.answer(order_id, "accept")  // Nobody reads it.
      scenarios.move_clock(open.starts_at + open.length + 24h + 1m - Clock.now())
    }
  }
}

test "every unasked offer follows the last request that succeeded" {
  set_time_limit(120s)
  seed = each(0..4)
  with_server(() => {
    world = add_district()
    id = world.book_morning()
    go_to_hour(36)

    var rng = random.new(u64(seed)), last = Choices {}
    for _ in 0..12 {
      spoil(world, id, open_offer(id) else panic("each round leaves an offer"), edit rng)
      next = open_offer(id) else panic("it's still owed")
      usual = district.hour_now() + 13
      expect next.flow == (last.flow else 100)
      expect next.starts_at == at_hour(max(usual, last.from else usual))

      expect ask_for(world.ann.client, id, usual + 50, flow: 5).text_at("code") == "makeup_open"
      if rng.below(3) == 0 { continue }

      _ = world.ann.answer(id, "decline")
      client = if rng.below(2) == 0 { manager() } else { copy world.ann.client }
      loop {
        last = draw_choices(edit rng)
        if ask_for(client, id, last.from, last.flow).status() == 201 { break }
      }
    }
  })
}
