// No route sends these statements, but a later one or a person with a SQL prompt might.
import keys
import sql
import server/db { Db }
import server/scenarios
import server/test_db
import ./district { add_district, go_to_hour, manager }
import ./main { with_server }

with scenarios
with Keys, keys.KeyChecks = district.server_keys()

test "the database refuses to lose water, count it twice or change a bill" {
  with_server(() => {
    world = add_district()
    _ = world.short_order()
    go_to_hour(31 * 24)
    _ = manager().post("/months/2027-03/close", `{"ordered_price":1,"unordered_price":1}`)
    _ = world.read(world.ann, 10, 730, 731)

    expect refusal("update reading set unordered = 0 where id = 3").contains("reading_adds_up")
    expect refusal("update credit set turned_away = 1").contains("order_adds_up")
    expect refusal("update water_order set turned_away = ordered").contains("within_order")
    expect refusal(copy_of_reading(3, "0 hours")).contains("measured_once")
    expect refusal(copy_of_reading(3, "100 hours")).contains("no_reading_in_closed_month")
    expect refusal("update reading set voided_by = 1 where id = 2")
      .contains("billed_reading_is_final")
    expect refusal("update bill set delivered = 0").contains("bill_is_final")
    expect refusal("delete from bill").contains("bill_is_kept")
  })
}

test "a reading's water can only be credited to an order that it ran across" {
  with_server(() => {
    world = add_district()
    anns = world.ann.order(50, 0, 10).int_at("id")
    bos = world.bo.order(50, 0, 10).int_at("id")
    cancelled = world.ann.order(50, 10, 11).int_at("id")
    _ = world.ann.client.post("/orders/{cancelled}/cancel", "")
    (next, later) =
      (world.ann.order(50, 10, 12).int_at("id"), world.ann.order(50, 12, 20).int_at("id"))
    go_to_hour(12)
    _ = world.read(world.ann, 10, 0, 1)
    _ = world.read(world.ann, 0, 10, 12)

    for other in [bos, later] {
      expect refusal_of_all(["update credit set order_id = {other}", add_up_orders()])
        .contains("credit_fits_its_reading")
    }

    // The second reading is dry, and has nothing turned away.
    expect refusal_of_all(["insert into credit values (2, {next}, 0, 1)", add_up_orders()])
      .contains("credit_fits_its_reading")
    expect refusal("insert into credit values (2, {cancelled}, 0, 0)")
      .contains("credit_fits_its_reading")
    expect refusal("update water_order set status = 'cancelled' where id = {anns}")
      .contains("credit_fits_its_reading")

    expect refusal("insert into credit values (2, {next}, 0, 0)") == saved
    expect refusal("update reading set voided_by = 1 where id = 2")
      .contains("credit_fits_its_reading")
  })
}

test "what was ordered and what was measured stay on file as they were" {
  with_server(() => {
    world = add_district()
    _ = world.bo.order(50, 0, 10)
    go_to_hour(40)  // Nobody has read Bo's order, so all of it is owed.
    _ = world.read(world.ann, 10, 0, 1)
    _ = world.void(world.read(world.ann, 0, 1, 2).int_at("id"))

    expect_each_refused("measurement_is_final", [
      "update reading set gate_id = 2",
      "update reading set starts_at = starts_at - interval '1 day', ends_at = ends_at - interval '1 day'",
      "update reading set flow = 0, measured = 0, unordered = 0",
      "update reading set turned_away_flow = 1",
      "update reading set recorded_by = 1",
      "update reading set voided_by = null",
    ])
    expect_each_refused("order_is_final", [
      "update water_order set gate_id = 1",
      "update water_order set starts_at = starts_at - interval '1 day', ends_at = ends_at - interval '1 day'",
      "update water_order set flow = flow * 2, ordered = ordered * 2",
      "update water_order set status = 'cancelled'",
      "update water_order set status = 'booked'",
    ])

    expect refusal("delete from reading where id = 1").contains("reading_is_kept")
    expect refusal_of_all(["delete from makeup", "delete from water_order"])
      .contains("order_is_kept")
    expect refusal("update gate set farmer_id = {world.bo.id}").contains("gate_is_fixed")
    expect refusal("update gate set section_id = {world.head}").contains("gate_is_fixed")
  })
}

test "a closed month keeps its prices, its end, its readings and their credits" {
  with_server(() => {
    world = add_district()
    _ = [0, 1].map(from => world.ann.order(50, from, from + 1))
    go_to_hour(31 * 24)
    _ = world.read(world.ann, 10, 0, 2)
    _ = world.read(world.ann, 10, 5, 6)  // This one has no credits.
    _ = manager().post("/months/2027-03/close", `{"ordered_price":1,"unordered_price":1}`)

    expect refusal("delete from reading where id = 2").contains("reading_is_kept")
    expect_each_refused("closed_month_is_final", [
      "update closed_month set ordered_price = 0",
      "update closed_month set ends_at = ends_at - interval '1 day'",
    ])

    // Each of these moves the water of Ann's first order to her second, and all totals still agree.
    to_second: Sql = "update credit set delivered = 72000 where order_id = 2"
    expect refusal_of_all(["update credit set delivered = 0", to_second, add_up_orders()])
      .contains("billed_credit_is_final")
    expect refusal_of_all([
      "delete from credit",
      "insert into credit values (1, 2, 72000, 0)",
      add_up_orders(),
    ]).contains("no_credit_in_closed_month")
  })
}

test "a billed refusal can't be erased, and a month with no bills can't be opened again" {
  with_server(() => {
    world = add_district()
    _ = manager().post("/months/2027-01/close", `{"ordered_price":1,"unordered_price":1}`)
    expect refusal("delete from closed_month").contains("closed_month_is_kept")

    _ = world.ann.order(50, 0, 1)
    go_to_hour(31 * 24)
    _ = world.read(world.ann, 0, 0, 1, turned_away: 50)
    _ = manager().post("/months/2027-03/close", `{"ordered_price":1,"unordered_price":1}`)
    expect refusal_of_all(["delete from credit", add_up_orders()]).contains("billed_credit_is_kept")
  })
}

const saved: Str = "it was saved"

fn refusal(statement: Sql) -> Text { refusal_of_all([statement]) }

// Sends the statements in one transaction, and returns the database's reason for refusing it.
fn refusal_of_all(statements: [Sql]) -> Text {
  with db.Pool = db.new_pool(), Db = test_db.of_scene() {
    db.transaction(tx => {
      for statement in statements { tx.execute(db.unchecked(statement)) }
    }) catch e {
      return e.operator_message()
    }
  }

  saved
}

fn expect_each_refused(rule: Str, statements: [Sql]) {
  for statement in statements { expect refusal(statement).contains(rule) }
}

// This keeps each order's totals in step with its credits, so that it isn't those that are refused.
fn add_up_orders() -> Sql {
  """
    update water_order set (delivered, turned_away) = (
      select coalesce(sum(delivered), 0), coalesce(sum(turned_away), 0)
      from credit where order_id = water_order.id)
    """
}

fn copy_of_reading(id: Int, earlier_by: Str) -> Sql {
  """
    insert into reading (gate_id, starts_at, ends_at, flow, turned_away_flow, measured, unordered, recorded_by)
    select gate_id, starts_at - {earlier_by}::interval, ends_at - {earlier_by}::interval, flow, 0, measured, unordered, 1
    from reading where id = {id}
    """
}
