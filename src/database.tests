// No route sends these statements, but a later one or a person with a SQL prompt might.
import keys
import sql
import server/db { Db }
import server/scenarios
import server/test_db
import ./district { District, add_district, at_hour, go_to_hour, manager }
import ./main { with_server }
import ./rules/pricing { Money }

with scenarios
with Keys, keys.KeyChecks = district.server_keys()

test "the database refuses to lose water, count it twice or change a bill" {
  with_server(() => {
    world = add_district()
    _ = world.short_order()
    go_to_hour(31 * 24)
    _ = district.close_month("2027-03", 1.00, 1.00)
    _ = world.read(world.ann, 10, 730, 731)

    expect refusal("update reading set unordered = 0 where id = 3").contains("reading_adds_up")
    expect refusal("update credit set turned_away = 1").contains("order_adds_up")
    expect refusal("update water_order set turned_away = ordered").contains("within_order")
    expect refusal(copy_of_reading(3, "0 hours")).contains("measured_once")
    expect refusal(copy_of_reading(3, "100 hours")).contains("no_reading_in_closed_month")
    expect refusal("update reading set voided_by = 1 where id = 2")
      .contains("billed_reading_is_final")
    expect refusal("update bill set delivered = 0").contains("bill_is_final")
    expect refusal("delete from bill").contains("bill_is_kept")
  })
}

test "a reading's water can only be credited to an order that it ran across" {
  with_server(() => {
    world = add_district()
    anns = world.ann.order(50, 0, 10).int_at("id")
    bos = world.bo.order(50, 0, 10).int_at("id")
    cancelled = world.ann.order(50, 10, 11).int_at("id")
    _ = world.ann.client.post("/orders/{cancelled}/cancel", "")
    (next, later) =
      (world.ann.order(50, 10, 12).int_at("id"), world.ann.order(50, 12, 20).int_at("id"))
    go_to_hour(12)
    _ = world.read(world.ann, 10, 0, 1)
    _ = world.read(world.ann, 0, 10, 12)

    for other in [bos, later] {
      expect refusal_of_all(["update credit set order_id = {other}", add_up_orders()])
        .contains("credit_fits_its_reading")
    }

    // The second reading is dry, and has nothing turned away.
    expect refusal_of_all(["insert into credit values (2, {next}, 0, 1)", add_up_orders()])
      .contains("credit_fits_its_reading")
    expect refusal("insert into credit values (2, {cancelled}, 0, 0)")
      .contains("credit_fits_its_reading")
    expect refusal("update water_order set status = 'cancelled' where id = {anns}")
      .contains("credit_fits_its_reading")

    expect refusal("insert into credit values (2, {next}, 0, 0)") == saved
    expect refusal("update reading set voided_by = 1 where id = 2")
      .contains("credit_fits_its_reading")
  })
}

test "flow above the order's can't be credited as turned away" {
  with_server(() => {
    world = add_district()
    id = world.ann.order(50, 0, 10).int_at("id")
    go_to_hour(1)
    _ = world.read(world.ann, 20, 0, 1, turned_away: 1000)

    for (litres, answer) in [(108_001, "refusal_is_of_ordered_flow"), (108_000, saved)] {
      credit: Sql = "insert into credit values (1, {id}, 72000, {litres})"
      expect refusal_of_all(["delete from credit", credit, add_up_orders()]).contains(answer)
    }
  })
}

test "what was ordered and what was measured stay on file as they were" {
  with_server(() => {
    world = add_district()
    _ = world.bo.order(50, 0, 10)
    go_to_hour(40)  // Nobody has read Bo's order, so all of it is owed.
    _ = world.read(world.ann, 10, 0, 1)
    _ = world.void(world.read(world.ann, 0, 1, 2).int_at("id"))

    expect_each_refused("measurement_is_final", [
      "update reading set gate_id = 2",
      "update reading set starts_at = starts_at - interval '1 day', ends_at = ends_at - interval '1 day'",
      "update reading set flow = 0, measured = 0, unordered = 0",
      "update reading set turned_away_flow = 1",
      "update reading set recorded_by = 1",
      "update reading set voided_by = null",
    ])
    expect_each_refused("order_is_final", [
      "update water_order set gate_id = 1",
      "update water_order set starts_at = starts_at - interval '1 day', ends_at = ends_at - interval '1 day'",
      "update water_order set flow = flow * 2, ordered = ordered * 2",
      "update water_order set status = 'cancelled'",
      "update water_order set status = 'booked'",
    ])

    expect refusal("delete from reading where id = 1").contains("reading_is_kept")
    expect refusal_of_all(["delete from makeup", "delete from water_order"])
      .contains("order_is_kept")
    expect refusal("update gate set farmer_id = {world.bo.id}").contains("gate_keeps_its_farmer")
  })
}

test "a closed month keeps its prices, its end, its readings and their credits" {
  with_server(() => {
    world = add_district()
    _ = [0, 1].map(from => world.ann.order(50, from, from + 1))
    go_to_hour(31 * 24)
    _ = world.read(world.ann, 10, 0, 2)
    _ = world.read(world.ann, 10, 5, 6)  // This one has no credits.
    _ = district.close_month("2027-03", 1.00, 1.00)

    expect refusal("delete from reading where id = 2").contains("reading_is_kept")
    expect refusal("update closed_month set ordered_price = 0").contains("closed_month_is_final")
    expect refusal("update closed_month set ends_at = ends_at - interval '1 day'")
      .contains("ends_with_its_month")

    // Each of these moves the water of Ann's first order to her second, and all totals still agree.
    to_second: Sql = "update credit set delivered = 72000 where order_id = 2"
    expect refusal_of_all(["update credit set delivered = 0", to_second, add_up_orders()])
      .contains("billed_credit_is_final")
    expect refusal_of_all([
      "delete from credit",
      "insert into credit values (1, 2, 72000, 0)",
      add_up_orders(),
    ]).contains("no_credit_in_closed_month")
  })
}

test "a billed refusal can't be erased, and a month with no bills can't be opened again" {
  with_server(() => {
    world = add_district()
    _ = district.close_month("2027-01", 1.00, 1.00)
    expect refusal("delete from closed_month").contains("closed_month_is_kept")
    expect refusal("update closed_month set month = '2026-12', ends_at = '2027-01-01Z'")
      .contains("closed_month_is_final")

    _ = world.ann.order(50, 0, 1)
    go_to_hour(31 * 24)
    _ = world.read(world.ann, 0, 0, 1, turned_away: 50)
    _ = district.close_month("2027-03", 1.00, 1.00)
    expect refusal_of_all(["delete from credit", add_up_orders()]).contains("billed_credit_is_kept")
  })
}

test "a month can only be closed into the bills that its readings come to" {
  with_server(() => {
    world = add_district()
    _ = world.ann.order(100, 0, 10)
    go_to_hour(61 * 24)
    _ = world.read(world.ann, 125, 0, 10)     // This is 3.6 ML that she ordered, and 0.9 ML more.
    _ = world.read(world.ann, 125, 720, 730)  // This is April's.
    _ = world.void(world.read(world.bo, 10, 0, 1).int_at("id"))

    (ann, bo) = (world.ann.id, world.bo.id)
    march = closing("2027-03", ends_on: "2027-04-01")
    right = bill("2027-03", ann, 3_600_000, 3.60, 900_000, 1.80)
    for wrong in [
      bill("2027-03", ann, 900_000, 0.90, 3_600_000, 7.20),
      bill("2027-03", ann, 3_600_001, 3.60, 900_000, 1.80),
      bill("2027-03", ann, 3_600_000, 3.60, 5_400_000, 10.80),
    ] {
      expect refusal_of_all([march, wrong]).contains("bill_matches_readings")
    }

    expect refusal_of_all([march, right, bill("2027-03", bo, 0, 0.00, 0, 0.00)])
      .contains("bill_matches_readings")

    for wrong in [
      bill("2027-03", ann, 3_600_000, 7.20, 900_000, 1.80),
      bill("2027-03", ann, 3_600_000, 3.60, 900_000, 1.79),
    ] {
      expect refusal_of_all([march, wrong]).contains("bill_matches_prices")
    }

    expect refusal(march).contains("month_bills_every_reading")
    expect refusal(closing("2027-03", ends_on: "2027-04-02")).contains("ends_with_its_month")

    april = closing("2027-04", ends_on: "2027-05-01")
    aprils = bill("2027-04", ann, 0, 0.00, 4_500_000, 9.00)
    expect refusal_of_all([april, aprils]).contains("month_bills_every_reading")
    expect refusal_of_all([march, right]) == saved and refusal_of_all([april, aprils]) == saved
    expect refusal(right).contains("billed_once")
  })
}

test "a makeup can only be offered for what the district owes, at the order's gate" {
  with_server(() => {
    world = add_district()
    (short, refused) =
      (world.ann.order(50, 0, 4).int_at("id"), world.bo.order(50, 0, 4).int_at("id"))
    to_come = world.ann.order(50, 100, 104).int_at("id")
    go_to_hour(4)
    _ = world.read(world.ann, 0, 0, 4, turned_away: 25)
    _ = world.read(world.bo, 0, 0, 4, turned_away: 50)
    _ = world.ann.answer(short, "decline")

    (ann, bo) = (world.ann.gate_id, world.bo.gate_id)
    expect_each_refused("makeup_is_earned", [
      makeup(refused, bo, 100, 20, 4h),
      makeup(refused, bo, 1, 20, 1s),
      makeup(to_come, ann, 50, 20, 1h),
      makeup(short, ann, 50, 20, 2h + 1s),
      makeup(short, bo, 50, 20, 2h),
      makeup(short, ann, 50, 20, 2h, status: "finished"),
    ])
    expect refusal(makeup(short, ann, 50, 20, 2h)) == saved
  })
}

test "a makeup can only be offered as its order's last request asked" {
  with_server(() => {
    world = add_district()
    id = world.short_order()
    _ = world.ann.answer(id, "decline")
    _ = district.ask_for(world.ann.client, id, 50, flow: 40)
    _ = world.ann.answer(id, "decline")

    ann = world.ann.gate_id
    expect_each_refused("makeup_is_as_asked", [
      makeup(id, ann, 41, 50, 1h),
      makeup(id, ann, 40, 49, 1h),
    ])
    expect refusal("update water_order set asked_flow = 101").contains("asked_within_order")
    expect refusal(makeup(id, ann, 40, 50, 1h)) == saved
  })
}

test "a makeup can't grow, move or be opened again" {
  with_server(() => {
    world = add_district()
    _ = world.bo.order(10, 0, 1)
    id = world.short_order()
    expect_each_refused("makeup_only_shrinks", [
      "update makeup set flow = flow + 1",
      "update makeup set starts_at = starts_at - interval '1 second'",
      "update makeup set ends_at = ends_at + interval '1 second'",
      "update makeup set gate_id = {world.bo.gate_id}",
      "update makeup set order_id = 1",
      "update makeup set status = 'finished'",
    ])

    _ = world.ann.answer(id, "decline")
    expect refusal("update makeup set status = 'accepted'").contains("makeup_only_shrinks")
  })
}

test "water can't be marked as turned away while its makeup is left to run" {
  with_server(() => {
    world = add_district()
    id = world.ann.order(100, 0, 4).int_at("id")
    go_to_hour(4)
    _ = world.read(world.ann, 0, 0, 4, turned_away: 25)
    _ = world.ann.answer(id, "accept")

    // The makeup is from hour 17 to 20. This takes a second of its flow off what's owed.
    var refuse_more: List<Sql> = [
      "update reading set voided_by = 1 where id = 1",
      """
        insert into reading (id, gate_id, starts_at, ends_at, flow, turned_away_flow, measured, recorded_by)
        select 99, gate_id, starts_at, ends_at, 0, 100, 0, 1 from reading where id = 1
        """,
      "update credit set reading_id = 99, turned_away = turned_away + 100 where reading_id = 1",
      add_up_orders(),
    ]
    expect refusal_of_all(refuse_more).contains("makeup_stays_earned")

    go_to_hour(18)
    _ = world.read(world.ann, 100, 17, 18)
    expect refusal_of_all(refuse_more).contains("makeup_stays_earned")

    refuse_more.push("update makeup set ends_at = ends_at - interval '1 second'")
    expect refusal_of_all(refuse_more) == saved
  })
}

test "no new makeup, new order or lower capacity can overload a section while a makeup runs" {
  with_server(() => {
    world = add_district()
    _ = world.bo.order(60, 30, 40)
    _ = world.bo.order(50, 40, 50)
    _ = world.bo.client.post("/orders/{world.bo.order(100, 50, 60).int_at("id")}/cancel", "")
    id = world.short_order()
    _ = world.ann.answer(id, "decline")

    // Ann's section carries 100 L/s, and she shares the head's 150 with Bo.
    (ann, bo) = (world.ann.gate_id, world.bo.gate_id)
    expect_each_refused("makeup_has_room", [
      makeup(id, ann, 9999, 20, 1s),
      makeup(id, ann, 101, 20, 1h),
      makeup(id, ann, 91, 29, 1h + 1s),
      makeup(id, ann, 91, 39, 2h),
    ])
    expect refusal_of_all([makeup(id, ann, 100, 49, 4h), order(bo, 51, 52, 53)]).contains("_room")
    expect refusal(makeup(id, ann, 100, 49, 4h)) == saved

    expect refusal(order(bo, 51, 52, 54)).contains("order_leaves_makeups_room")
    expect refusal(order(bo, 100, 53, 54)) == saved

    expect_each_refused("capacity_leaves_makeups_room", [
      "update section set capacity = 149 where id = {world.head}",
      "update section set capacity = 99 where id = {world.tail}",
    ])
    expect refusal("update section set capacity = 0 where canal_id = {world.lateral}") == saved
    expect refusal("update section set above = array[]::bigint[]").contains("section_is_fixed")
  })
}

test "no move of a gate can overload a section while a makeup runs" {
  with_server(() => {
    world = add_district()
    _ = world.bo.order(1, 26, 30)
    id = world.short_order()
    expect world.makeups(id) == ["offered 23-27"]

    // Her makeup fills her section, and would fill his.
    (ann, bo) = (world.ann.gate_id, world.bo.gate_id)
    below_tail = district.add_section(world.main, 1000, fed_by: world.tail)
    expect_each_refused("move_leaves_makeups_room", [
      move(bo, world.tail),
      move(bo, below_tail),
      move(ann, district.add_section(world.lateral, 99, fed_by: world.head)),
    ])
    expect refusal(move(ann, district.add_section(world.lateral, 100))) == saved
    expect refusal(move(bo, district.add_section(world.lateral, 0, fed_by: world.head))) == saved

    shorten: Sql = "update makeup set ends_at = {at_hour(26)}"
    expect refusal_of_all([move(ann, world.tail), move(bo, world.tail), shorten]) == saved
  })
}

test "a payoff can only be made for all that's owed, at the canal's price, in place of a makeup" {
  with_server(() => {
    world = district.add_with_terms()
    to_come = world.ann.order(100, 100, 101).int_at("id")
    id = world.book_and_read_morning(50, turned_away: 20)  // It's owed 648,000 L.
    district.let_jobs_run()

    (ann, bo) = (world.ann.gate_id, world.bo.gate_id)
    withdraw: Sql = "update makeup set status = 'withdrawn'"
    for wrong in [
      payoff(id, ann, 50.00, 647_999),
      payoff(id, ann, 50.01, 648_000),
      payoff(id, bo, 50.00, 648_000),
      payoff(to_come, ann, 50.00, 360_000),
    ] {
      expect refusal_of_all([withdraw, wrong, add_up_payoffs()]).contains("payoff_is_earned")
    }

    expect refusal_of_all([withdraw, payoff(id, ann, 50.00, 648_001), add_up_payoffs()])
      .contains("paid_within_order")

    right = payoff(id, ann, 50.00, 648_000)
    expect refusal_of_all([right, add_up_payoffs()]).contains("payoff_is_earned")
    expect refusal_of_all([withdraw, right, add_up_payoffs()]) == saved
    expect refusal(makeup(id, ann, 1, 20, 1s)).contains("makeup_is_earned")
  })
}

test "a payoff stays as it was made, and always has its share of the shortfall" {
  with_server(() => {
    world = district.add_with_terms()
    id = world.short_order()
    _ = world.ann.pay_off(id)
    _ = world.void(1)
    _ = world.ann.pay_off(id)
    _ = world.read(world.ann, 100, 0, 5)  // The second now has 360,000 of its 2,160,000 L.

    expect_each_refused("payoff_is_final", [
      "update payoff set price = 0, amount = 0",
      "update payoff set agreed = litres",
      "update payoff set gate_id = {world.bo.gate_id}",
    ])
    expect_each_refused("payoffs_share_shortfall", [
      "update water_order set paid_off = 0",
      "update payoff set litres = 900000, amount = 45",
    ])
    expect refusal("update payoff set amount = amount + 0.01").contains("amount_matches_price")
    expect refusal_of_all(["delete from payoff", add_up_payoffs()]).contains("payoff_is_kept")
  })
}

test "a month can only be closed if its bills credit each payoff that it takes in" {
  with_server(() => {
    world = district.add_with_terms()
    ids = [0, 720].map(from => world.ann.order(100, from, from + 1).int_at("id"))
    go_to_hour(32 * 24)
    for id in ids { _ = world.ann.pay_off(id) }  // Each is for 18.00, and the second is April's.

    expect refusal(closing("2027-02", ends_on: "2027-03-01")) == saved
    march = closing("2027-03", ends_on: "2027-04-01")
    credit: Sql = "update payoff set credited = amount where id = 1"
    expect refusal(march).contains("month_credits_every_payoff")
    expect refusal_of_all([march, "update payoff set credited = amount", payoff_bill(world, 36.00)])
      .contains("month_credits_every_payoff")
    expect refusal_of_all([march, credit]).contains("month_bills_every_payoff")
    expect refusal_of_all([march, credit, payoff_bill(world, 18.01)])
      .contains("month_bills_every_payoff")

    expect refusal_of_all([march, credit, payoff_bill(world, 18.00)]) == saved
    expect refusal("update payoff set credited = 0").contains("payoff_is_final")

    expect refusal(payoff_bill(world, 18.00, month: "2027-02")).contains("bill_matches_payoffs")
  })
}

fn payoff(order_id: Int, gate_id: Int, price: Money, litres: Int) -> Sql {
  """
    insert into payoff (order_id, gate_id, price, agreed, litres, amount)
    values ({order_id}, {gate_id}, {price}, {litres}, {litres}, {price}::numeric * {litres} / 1000000)
    """
}

fn add_up_payoffs() -> Sql {
  """
    update water_order
    set paid_off = (select coalesce(sum(litres), 0) from payoff where order_id = water_order.id)
    """
}

// A bill of Ann's, with no water on it.
fn payoff_bill(world: District, payoffs: Money, month: Str = "2027-03") -> Sql {
  """
    insert into bill
      (month, farmer_id, delivered, delivered_charge, unordered, unordered_charge, payoffs, total)
    values ({month}, {world.ann.id}, 0, 0, 0, 0, {payoffs}, {-payoffs})
    """
}

fn move(gate_id: Int, section_id: Int) -> Sql {
  "update gate set section_id = {section_id} where id = {gate_id}"
}

fn order(gate_id: Int, flow: Int, from: Int, to: Int) -> Sql {
  """
    insert into water_order (gate_id, flow, starts_at, ends_at, ordered)
    values ({gate_id}, {flow}, {at_hour(from)}, {at_hour(to)}, {district.litres(flow, to - from)})
    """
}

fn makeup(
  order_id: Int,
  gate_id: Int,
  flow: Int,
  from: Int,
  length: Duration,
  status: Str = "offered",
) -> Sql {
  """
    insert into makeup (order_id, gate_id, flow, starts_at, ends_at, status)
    values ({order_id}, {gate_id}, {flow}, {at_hour(from)}, {at_hour(from) + length}, {status})
    """
}

// A megalitre costs 1.00 if it was ordered, and otherwise 2.00.
fn closing(month: Str, ends_on: Str) -> Sql {
  """
    insert into closed_month (month, ends_at, ordered_price, unordered_price, closed_by)
    values ({month}, {ends_on}::timestamp at time zone 'UTC', 1, 2, 1)
    """
}

fn bill(
  month: Str,
  farmer_id: Int,
  delivered: Int,
  delivered_charge: Money,
  unordered: Int,
  unordered_charge: Money,
) -> Sql {
  """
    insert into bill (month, farmer_id, delivered, delivered_charge, unordered, unordered_charge, total)
    values ({month}, {farmer_id}, {delivered}, {delivered_charge}, {unordered}, {unordered_charge},
      {delivered_charge + unordered_charge})
    """
}

const saved: Str = "it was saved"

fn refusal(statement: Sql) -> Text { refusal_of_all([statement]) }

// Sends the statements in one transaction, and returns the database's reason for refusing it.
fn refusal_of_all(statements: [Sql]) -> Text {
  with db.Pool = db.new_pool(), Db = test_db.of_scene() {
    db.transaction(tx => {
      for statement in statements { tx.execute(db.unchecked(statement)) }
    }) catch e {
      return e.operator_message()
    }
  }

  saved
}

fn expect_each_refused(rule: Str, statements: [Sql]) {
  for statement in statements { expect refusal(statement).contains(rule) }
}

// This keeps each order's totals in step with its credits, so that it isn't those that are refused.
fn add_up_orders() -> Sql {
  """
    update water_order set (delivered, turned_away) = (
      select coalesce(sum(delivered), 0), coalesce(sum(turned_away), 0)
      from credit where order_id = water_order.id)
    """
}

fn copy_of_reading(id: Int, earlier_by: Str) -> Sql {
  """
    insert into reading (gate_id, starts_at, ends_at, flow, turned_away_flow, measured, unordered, recorded_by)
    select gate_id, starts_at - {earlier_by}::interval, ends_at - {earlier_by}::interval, flow, 0, measured, unordered, 1
    from reading where id = {id}
    """
}
