// Helpers for scenes, which run the real server beside an empty database, on a simulated network
// and clock.
import json
import keys { FakeKeys }
import time
import server/scenarios { Reply, TestClient, as_user, checkpoint, move_clock, wait }
import ./rules/pricing { Money }

const admin_token: Str = "the admin's token for tests"

// The test database accepts any client, so its password is empty.
pub fn server_keys() -> FakeKeys {
  FakeKeys.with_keys([("DATABASE_URL", "".bytes), ("ADMIN_TOKEN", admin_token.bytes)])
}

pub fn with_token(name: Str, token: Str) -> TestClient {
  as_user(name).with_header("authorization", "Bearer {token}")
}

pub fn manager() -> TestClient { with_token("admin", admin_token) }

pub data Person { id: Int, client: TestClient }

pub fn add_person(name: Str, role: Str) -> Person {
  body = json.object().text("name", name).text("role", role).finish()
  id = manager().post("/accounts", body).int_at("id")
  token = manager().post("/accounts/{id}/token", "").text_at("token")
  Person { id, client: with_token(name, token) }
}

pub fn add_canal(name: Str) -> Int {
  manager().post("/canals", json.object().text("name", name).finish()).int_at("id")
}

pub fn add_section(canal_id: Int, capacity: Int, fed_by: Int? = none) -> Int {
  var body = json.object().int("canal_id", canal_id).text("name", "reach").int("capacity", capacity)
  if fed_by is some(id) { body = body.int("fed_by", id) }
  manager().post("/sections", body.finish()).int_at("id")
}

pub data Farmer { id: Int, client: TestClient, gate_id: Int }

pub fn add_farmer(name: Str, section_id: Int) -> Farmer {
  Person { id, client } = add_person(name, "farmer")
  body = json.object().int("section_id", section_id).int("farmer_id", id).text("name", name)
  Farmer { id, client, gate_id: manager().post("/gates", body.finish()).int_at("id") }
}

// The main canal has a head of 150 L/s and then a tail of 100, where Ann's gate is. A lateral of
// 100 also leaves the head, and has Bo's gate.
pub data District {
  main: Int,
  lateral: Int,
  head: Int,
  tail: Int,
  ann: Farmer,
  bo: Farmer,
  rider: TestClient,
}

pub fn add_district() -> District {
  (main, lateral) = (add_canal("Main"), add_canal("Lateral"))
  head = add_section(main, 150)
  tail = add_section(main, 100, fed_by: head)
  ann = add_farmer("ann", tail)
  bo = add_farmer("bo", add_section(lateral, 100, fed_by: head))
  District { main, lateral, head, tail, ann, bo, rider: add_person("rex", "rider").client }
}

// Scenes count in hours from the first midnight, which is 15 hours after they begin.
pub fn at_hour(hour: Int) -> Moment {
  (time.parse("2027-03-02T00:00:00Z") else panic("that's a time")) + 1h * hour
}

pub fn Farmer.order(self, flow: Int, from: Int, to: Int) -> Reply {
  body = json.object().int("gate_id", @gate_id).int("flow", flow).int("hours", to - from)
  @client.post("/orders", body.put("starts_at", at_hour(from)).finish())
}

pub fn hour_now() -> Int { (checkpoint().at - at_hour(0).ms()).floor_div(3_600_000) }

pub fn let_jobs_run() { wait(3s) }

pub fn go_to_hour(hour: Int) {
  move_clock(at_hour(hour) - Moment.from_ms(checkpoint().at))
  let_jobs_run()
}

// The litres in so many hours at this flow.
pub fn litres(flow: Int, hours: Int) -> Int { flow * hours * 3600 }

pub fn post_reading(
  rider: TestClient,
  farmer: Farmer,
  flow: Int,
  starts_at: Moment,
  length: Duration,
  turned_away: Int? = none,
) -> Reply {
  var body = json.object().int("gate_id", farmer.gate_id).int("flow", flow)
  if turned_away is some(refused) { body = body.int("turned_away_flow", refused) }
  rider.post(
    "/readings",
    body.put("starts_at", starts_at).put("ends_at", starts_at + length).finish(),
  )
}

// The district's own rider reads the farmer's gate, from one hour to another.
pub fn District.read(
  self,
  farmer: Farmer,
  flow: Int,
  from: Int,
  to: Int,
  turned_away: Int = 0,
) -> Reply {
  post_reading(@rider, farmer, flow, at_hour(from), at_hour(to) - at_hour(from), turned_away)
}

pub fn District.void(self, reading_id: Int) -> Reply {
  @rider.post("/readings/{reading_id}/void", "")
}

pub fn hour_of(text: Str) -> Int {
  ((time.parse(text) else panic("that's a time")) - at_hour(0)).seconds() / 3600
}

// Each of an order's makeups, as its status and hours.
pub fn District.makeups(self, order_id: Int) -> List<Text> {
  let_jobs_run()
  page = @rider.get("/makeups?order_id={order_id}")
  List.filled_by(page.int_at("items.size"), i => {
    (from, to) = (page.text_at("items.{i}.starts_at"), page.text_at("items.{i}.ends_at"))
    "{page.text_at("items.{i}.status")} {hour_of(from)}-{hour_of(to)}"
  })
}

// Answers the order's latest makeup.
pub fn Farmer.answer(self, order_id: Int, verb: Str) -> Reply {
  let_jobs_run()
  page = @client.get("/makeups?order_id={order_id}")
  @client.post("/makeups/{page.int_at("items.{page.int_at("items.size") - 1}.id")}/{verb}", "")
}

// Asks for a makeup. `from` is the hour that it mustn't start before.
pub fn ask_for(client: TestClient, order_id: Int, from: Int? = none, flow: Int? = none) -> Reply {
  var body = json.object().int("order_id", order_id)
  if from is some(hour) { body = body.put("not_before", at_hour(hour)) }
  if flow is some(wanted) { body = body.int("flow", wanted) }
  client.post("/makeups", body.finish())
}

// Ann orders 100 L/s for the first 10 hours, and the last 4 are dry. It's then just after hour 10.
pub fn District.short_order(self) -> Int {
  id = @ann.order(100, 0, 10).int_at("id")
  go_to_hour(10)
  _ = @read(@ann, 100, 0, 6)
  _ = @read(@ann, 0, 6, 10)
  let_jobs_run()
  id
}

pub fn set_capacity(section_id: Int, capacity: Int) -> Reply {
  manager().put("/sections/{section_id}/capacity", json.object().int("capacity", capacity).finish())
}

pub fn Farmer.move_to(self, section_id: Int) -> Reply {
  manager().put("/gates/{@gate_id}/section", json.object().int("section_id", section_id).finish())
}

pub fn set_terms(canal_id: Int, shortest_makeup: Int, payoff_price: Money) -> Reply {
  body = json.object().int("shortest_makeup", shortest_makeup).put("payoff_price", payoff_price)
  manager().put("/canals/{canal_id}/terms", body.finish())
}

// On the main canal a megalitre is paid off for 50.00, and a debt of under 30 minutes is small.
pub fn add_with_terms() -> District {
  world = add_district()
  expect set_terms(world.main, 30, 50.00).status() == 200
  world
}

// Ann orders 100 L/s from 06:00 to 12:00, which is 2,160,000 L.
pub fn District.book_morning(self) -> Int { @ann.order(100, 6, 12).int_at("id") }

// Books that morning, moves the clock to its end, and covers all of it with one reading.
pub fn District.book_and_read_morning(self, flow: Int, turned_away: Int = 0) -> Int {
  id = @book_morning()
  go_to_hour(12)
  _ = @read(@ann, flow, 6, 12, turned_away)
  id
}

pub fn Farmer.pay_off(self, order_id: Int) -> Reply {
  @client.post("/orders/{order_id}/payoff", "")
}

// Each of an order's payoffs, as its litres, what was agreed and its amount.
pub fn payoffs_of(order_id: Int) -> List<Text> {
  page = manager().get("/payoffs?order_id={order_id}")
  List.filled_by(page.int_at("items.size"), i => {
    (share, agreed) = (page.int_at("items.{i}.litres"), page.int_at("items.{i}.agreed"))
    "{share} of {agreed} L for {page.json_at("items.{i}.amount")}"
  })
}

pub fn close_month(
  month: Str,
  ordered_price: Money = 42.50,
  unordered_price: Money = 100.00,
  client: TestClient = manager(),
) -> Reply {
  prices = json.object().put("ordered_price", ordered_price).put("unordered_price", unordered_price)
  client.post("/months/{month}/close", prices.finish())
}

// What became of a settled order's litres, and whose fault any shortfall was.
pub data Settled {
  delivered: Int = 0,
  turned_away: Int = 0,
  paid_off: Int = 0,
  owed: Int = 0,
  fault: Text,
}

pub fn District.settled(self, order_id: Int) -> Settled {
  order = @rider.get("/orders/{order_id}")
  expect order.text_at("status") == "settled"
  Settled {
    delivered: order.int_at("delivered"),
    turned_away: order.int_at("turned_away"),
    paid_off: order.int_at("paid_off"),
    owed: order.int_at("owed"),
    fault: order.text_at("fault"),
  }
}

pub fn numbers(rows: [List<Text?>]) -> List<List<Int>> {
  rows.map(row => row.map(cell => (cell else "").to_int() else panic("each column is a number")))
}
