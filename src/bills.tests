import json
import keys
import tasks
import server/scenarios { Reply, TestClient }
import server/test_db
import ./district { add_district, go_to_hour, litres, manager }
import ./main { with_server }

with scenarios
with Keys, keys.KeyChecks = district.server_keys()

// The hours at which these months of 2027 begin.
const april = 30 * 24
const may = april + 30 * 24
const june = may + 31 * 24

fn close_month(month: Str, client: TestClient = manager()) -> Reply {
  client.post("/months/{month}/close", `{"ordered_price":42.50,"unordered_price":100}`)
}

test "a farmer pays for ordered, made-up and unordered water, and not for what they turned away" {
  with_server(() => {
    world = add_district()
    _ = world.bo.order(50, 0, 10)
    id = world.short_order()
    _ = world.ann.answer(id, "accept")
    _ = world.read(world.bo, 0, 0, 10, turned_away: 50)
    go_to_hour(30)
    _ = world.read(world.ann, 100, 23, 28)
    _ = world.void(world.read(world.ann, 999, 28, 29).int_at("id"))

    go_to_hour(april + 24)
    expect close_month("2027-03").status() == 201
    bills = world.ann.client.get("/bills?month=2027-03")
    expect bills.int_at("items.size") == 1
    expect bills.int_at("items.0.delivered") == litres(100, 10)
    expect bills.int_at("items.0.unordered") == litres(100, 1)
    expect bills.json_at("items.0.delivered_charge") == "153.00"
    expect bills.json_at("items.0.total") == "189.00"
    expect manager().get("/bills?farmer_id={world.bo.id}").json_at("items.0.total") == "0.00"
    expect world.bo.client.get("/bills?farmer_id={world.ann.id}").int_at("items.size") == 0
    expect world.rider.get("/bills").status() == 403
  })
}

test "a reading is billed once, in the month in which it ends" {
  with_server(() => {
    world = add_district()
    go_to_hour(may + 24)
    _ = world.read(world.ann, 10, april - 1, april)
    _ = world.read(world.bo, 10, april - 1, april + 1)
    expect close_month("2027-04").text_at("code") == "earlier_month_open"
    expect close_month("2027-03").status() == 201 and close_month("2027-04").status() == 201
    expect test_db.rows("select month, farmer_id, unordered from bill order by id")
      == [["2027-03", "{world.ann.id}", "36000"], ["2027-04", "{world.bo.id}", "72000"]]
  })
}

test "a month is closed once, by a manager, and not before the riders' day is up" {
  with_server(() => {
    world = add_district()
    go_to_hour(april + 23)
    _ = world.read(world.ann, 10, 0, 1)
    expect close_month("2027-03").text_at("code") == "too_early"
    expect close_month("9999-12").text_at("code") == "too_early"

    go_to_hour(april + 24)
    expect close_month("2027-03", world.rider).status() == 403
    expect tasks.map_index(2, _ => close_month("2027-03").status()).sorted() == [201, 409]
    expect close_month("2027-02").text_at("code") == "month_closed"
    expect manager().get("/bills").int_at("items.size") == 1

    // A month with no readings needn't be closed by itself.
    go_to_hour(june + 24)
    expect close_month("2027-05").status() == 201
    expect world.ann.client.get("/months").text_at("items.1.month") == "2027-05"
    expect world.read(world.ann, 10, april, april + 1).text_at("code") == "month_closed"
  })
}

test "the database agrees about when each month ends, and about half a cent" {
  with_server(() => {
    world = add_district()
    _ = world.read(world.ann, 125, -2000, -1999)  // This is 0.45 ML, in December.
    for month in ["0000-01", "2024-02"] { expect close_month(month).status() == 201 }

    prices = `{"ordered_price":0,"unordered_price":0.10}`
    expect manager().post("/months/2026-12/close", prices).status() == 201
    expect world.ann.client.get("/bills").json_at("items.0.total") == "0.05"
  })
}

test "a closed month's readings are final, but what it left owed can still be made up" {
  with_server(() => {
    world = add_district()
    id = world.short_order()
    go_to_hour(april + 24)
    _ = close_month("2027-03")
    expect world.void(2).text_at("code") == "month_closed"
    expect world.read(world.ann, 10, april - 1, april).text_at("code") == "month_closed"

    _ = world.ann.client.post("/makeups", json.object().int("order_id", id).finish())
    _ = world.ann.answer(id, "accept")
    go_to_hour(may + 24)
    expect world.read(world.ann, 100, april + 37, april + 41).int_at("unordered") == 0
    _ = close_month("2027-04")
    expect world.ann.client.get("/bills").int_at("items.1.delivered") == litres(100, 4)
  })
}

test "a reading that arrives as its month is closed is either billed or refused" {
  with_server(() => {
    world = add_district()
    go_to_hour(april + 24)
    replies = tasks.map_index(2, i => {
      if i == 0 { world.read(world.ann, 10, 0, 1) } else { close_month("2027-03") }
    })

    expect replies[1].status() == 201
    is_billed = manager().get("/bills").int_at("items.size") == 1
    expect replies[0].status() == if is_billed { 201 } else { 409 }
  })
}
