import keys
import tasks
import server/scenarios { Reply, TestClient }
import server/test_db
import ./district { Farmer, add_district, add_with_terms, go_to_hour, litres, manager, payoffs_of }
import ./district { close_month }
import ./main { with_server }

with scenarios
with Keys, keys.KeyChecks = district.server_keys()

// The hours at which these months of 2027 begin.
const april = 30 * 24
const may = april + 30 * 24
const june = may + 31 * 24

test "a farmer pays for ordered, made-up and unordered water, and not for what they turned away" {
  with_server(() => {
    world = add_district()
    _ = world.bo.order(50, 0, 10)
    id = world.short_order()
    _ = world.ann.answer(id, "accept")
    _ = world.read(world.bo, 0, 0, 10, turned_away: 50)
    go_to_hour(30)
    _ = world.read(world.ann, 100, 23, 28)
    _ = world.void(world.read(world.ann, 999, 28, 29).int_at("id"))

    go_to_hour(april + 24)
    expect close_month("2027-03").status() == 201
    bills = world.ann.client.get("/bills?month=2027-03")
    expect bills.int_at("items.size") == 1
    expect bills.int_at("items.0.delivered") == litres(100, 10)
    expect bills.int_at("items.0.unordered") == litres(100, 1)
    expect bills.json_at("items.0.delivered_charge") == "153.00"
    expect bills.json_at("items.0.total") == "189.00"
    expect manager().get("/bills?farmer_id={world.bo.id}").json_at("items.0.total") == "0.00"
    expect world.bo.client.get("/bills?farmer_id={world.ann.id}").int_at("items.size") == 0
    expect world.rider.get("/bills").status() == 403
  })
}

test "a reading is billed once, in the month in which it ends" {
  with_server(() => {
    world = add_district()
    go_to_hour(may + 24)
    _ = world.read(world.ann, 10, april - 1, april)
    _ = world.read(world.bo, 10, april - 1, april + 1)
    expect close_month("2027-04").text_at("code") == "earlier_month_open"
    expect close_month("2027-03").status() == 201 and close_month("2027-04").status() == 201
    expect test_db.rows("select month, farmer_id, unordered from bill order by id")
      == [["2027-03", "{world.ann.id}", "36000"], ["2027-04", "{world.bo.id}", "72000"]]
  })
}

test "a month is closed once, by a manager, and not before the riders' day is up" {
  with_server(() => {
    world = add_district()
    go_to_hour(april + 23)
    _ = world.read(world.ann, 10, 0, 1)
    expect close_month("2027-03").text_at("code") == "too_early"
    expect close_month("9999-12").text_at("code") == "too_early"

    go_to_hour(april + 24)
    expect close_month("2027-03", client: world.rider).status() == 403
    expect tasks.map_index(2, _ => close_month("2027-03").status()).sorted() == [201, 409]
    expect close_month("2027-02").text_at("code") == "month_closed"
    expect manager().get("/bills").int_at("items.size") == 1

    // A month with no readings needn't be closed by itself.
    go_to_hour(june + 24)
    expect close_month("2027-05").status() == 201
    expect world.ann.client.get("/months").text_at("items.1.month") == "2027-05"
    expect world.read(world.ann, 10, april, april + 1).text_at("code") == "month_closed"
  })
}

test "the database agrees about when each month ends, and about half a cent" {
  with_server(() => {
    world = add_district()
    _ = world.read(world.ann, 125, -2000, -1999)  // This is 0.45 ML, in December.
    for month in ["0000-01", "2024-02"] { expect close_month(month).status() == 201 }

    expect close_month("2026-12", ordered_price: 0.00, unordered_price: 0.10).status() == 201
    expect world.ann.client.get("/bills").json_at("items.0.total") == "0.05"
  })
}

test "a closed month's readings are final, but what it left owed can still be made up" {
  with_server(() => {
    world = add_district()
    id = world.short_order()
    go_to_hour(april + 24)
    _ = close_month("2027-03")
    expect world.void(2).text_at("code") == "month_closed"
    expect world.read(world.ann, 10, april - 1, april).text_at("code") == "month_closed"

    _ = district.ask_for(world.ann.client, id)
    _ = world.ann.answer(id, "accept")
    go_to_hour(may + 24)
    expect world.read(world.ann, 100, april + 37, april + 41).int_at("unordered") == 0
    _ = close_month("2027-04")
    expect world.ann.client.get("/bills").int_at("items.1.delivered") == litres(100, 4)
  })
}

test "a reading that arrives as its month is closed is either billed or refused" {
  with_server(() => {
    world = add_district()
    go_to_hour(april + 24)
    replies = tasks.map_index(2, i => {
      if i == 0 { world.read(world.ann, 10, 0, 1) } else { close_month("2027-03") }
    })

    expect replies[1].status() == 201
    is_billed = manager().get("/bills").int_at("items.size") == 1
    expect replies[0].status() == if is_billed { 201 } else { 409 }
  })
}

// ## Payoffs

fn close_at(hour: Int, month: Str) {
  go_to_hour(hour)
  expect close_month(month, ordered_price: 20.00).status() == 201
}

// Each of a farmer's bills, as its month and how its total comes about.
fn sums(farmer: Farmer) -> List<Text> {
  page = farmer.client.get("/bills")
  List.filled_by(page.int_at("items.size"), i => {
    [charge, payoffs, total] = ["delivered_charge", "payoffs", "total"].map(
      field => page.json_at("items.{i}.{field}")
    ) else panic("there are three")
    "{page.text_at("items.{i}.month")}: {charge} - {payoffs} = {total}"
  })
}

fn credited(farmer: Farmer) -> List<Text> {
  page = farmer.client.get("/payoffs")
  List.filled_by(page.int_at("items.size"), i => page.json_at("items.{i}.credited"))
}

test "a bill credits the payoffs of the orders that had ended by the month's end" {
  with_server(() => {
    world = add_with_terms()
    _ = world.ann.order(100, april - 5, april + 1)
    _ = world.book_and_read_morning(98)
    go_to_hour(april + 1)
    _ = world.read(world.ann, 99, april - 5, april + 1)

    close_at(april + 24, "2027-03")
    expect sums(world.ann) == ["2027-03: 42.34 - 2.16 = 40.18"]
    expect credited(world.ann) == ["2.16", "0.00"]

    close_at(may + 24, "2027-04")
    expect sums(world.ann)[1] == "2027-04: 42.77 - 1.08 = 41.69"
    expect credited(world.ann) == ["2.16", "1.08"]
  })
}

test "a payoff that shrinks after it was credited is taken back on the next bill" {
  with_server(() => {
    world = add_with_terms()
    id = world.ann.order(100, april - 6, april).int_at("id")
    go_to_hour(april + 24)
    _ = world.ann.pay_off(id)
    close_at(april + 24, "2027-03")
    march = "2027-03: 0.00 - 108.00 = -108.00"
    expect sums(world.ann) == [march] and sums(world.bo) == []

    _ = world.read(world.ann, 100, april - 3, april + 1)
    expect payoffs_of(id) == ["720000 of 2160000 L for 36.00"] and credited(world.ann) == ["108.00"]

    close_at(may + 24, "2027-04")
    close_at(june + 24, "2027-05")
    expect sums(world.ann) == [march, "2027-04: 28.80 - -72.00 = 100.80"]
    expect credited(world.ann) == ["36.00"]
  })
}

test "a payoff that grows back after it was credited has the rest on the next bill" {
  with_server(() => {
    world = add_with_terms()
    id = world.ann.order(100, april - 6, april).int_at("id")
    go_to_hour(april + 24)
    _ = world.ann.pay_off(id)
    mistake = world.read(world.ann, 100, april - 3, april + 1).int_at("id")
    close_at(april + 24, "2027-03")

    _ = world.void(mistake)
    close_at(may + 24, "2027-04")
    expect sums(world.ann) == ["2027-03: 0.00 - 36.00 = -36.00", "2027-04: 0.00 - 72.00 = -72.00"]
  })
}

test "a payoff for a closed month's order goes on the next bill, unless it's worth nothing" {
  with_server(() => {
    world = add_with_terms()
    _ = district.set_terms(world.lateral, 30, 0.00)
    ids = [world.ann, world.bo].map(farmer => farmer.order(50, 0, 10).int_at("id"))
    close_at(april + 24, "2027-03")
    expect world.ann.pay_off(ids[0]).status() == 201 and world.bo.pay_off(ids[1]).status() == 201

    // April has no readings, so it needn't be closed by itself.
    close_at(june + 24, "2027-05")
    expect sums(world.ann) == ["2027-05: 0.00 - 90.00 = -90.00"] and sums(world.bo) == []
  })
}

test "a farmer whose payoffs cancel out still gets a bill" {
  with_server(() => {
    world = add_with_terms()
    ids = [0, april - 1].map(from => world.ann.order(100, from, from + 1).int_at("id"))
    go_to_hour(april + 24)
    _ = world.ann.pay_off(ids[1])
    close_at(april + 24, "2027-03")

    // This reading is May's, and shows that the order which was paid off was turned away.
    go_to_hour(may + 1)
    _ = world.read(world.ann, 0, april - 1, may + 1, turned_away: 100)
    _ = world.ann.pay_off(ids[0])
    close_at(may + 24, "2027-04")
    expect sums(world.ann) == ["2027-03: 0.00 - 18.00 = -18.00", "2027-04: 0.00 - 0.00 = 0.00"]
    expect credited(world.ann) == ["0.00", "18.00"]
  })
}

test "a payoff that's made as its month is closed is credited once" {
  with_server(() => {
    world = add_with_terms()
    id = world.book_morning()
    go_to_hour(april + 24)
    statuses = tasks.map_index(2, i => {
      if i == 0 { world.ann.pay_off(id).status() } else { close_month("2027-03").status() }
    })

    expect statuses == [201, 201]
    close_at(may + 24, "2027-04")
    expect test_db.rows("select payoffs from bill") == [["108.00"]]
  })
}
