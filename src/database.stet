// The database's migrations, in order. Their text is in src/database/:
// - layout.stet has the tables. `stet test` checks every statement in the program against them.
// - The files named *_rules.stet have the rules that the database checks at each commit.
// - retired.stet has the rules that have been dropped.
import server/db
import server/db_rules
import server/idempotency_sql
import server/jobs_sql
import ./database/bill_rules
import ./database/layout
import ./database/makeup_rules
import ./database/payoff_rules
import ./database/retired
import ./database/room_rules
import ./database/water_rules

// Tests start from these two older databases, to see that their rows still work.
pub const before_payoffs: List<db.Step> = [
  // Another app has another id, so neither starts on the other's database. Only change it if you
  // copy this project to begin a new app.
  db.app_id("c3d4d3549f40f2ca"),
  idempotency_sql.create_table,
  layout.create_account,
  layout.create_canals,
  layout.create_orders,
  layout.create_readings,
  water_rules.reading_adds_up,
  water_rules.order_adds_up,
  jobs_sql.create_calls_table,
  layout.settle_orders,
  layout.create_makeups,
  layout.index_owed_orders,
  layout.create_bills,
  bill_rules.no_reading_in_closed_month,
  bill_rules.billed_reading_is_final,
  bill_rules.bill_is_final,
  bill_rules.bill_is_kept,
  water_rules.credit_fits_its_reading,
  water_rules.measurement_is_final,
  water_rules.reading_is_kept,
  water_rules.order_is_final,
  water_rules.order_is_kept,
  retired.gate_is_fixed,
  bill_rules.closed_month_is_final,
  bill_rules.closed_month_is_kept,
  bill_rules.no_credit_in_closed_month,
  bill_rules.billed_credit_is_final,
  bill_rules.billed_credit_is_kept,
  layout.check_month_end,
  retired.bill_matches_readings,
  bill_rules.bill_matches_prices,
  bill_rules.month_bills_every_reading,
  makeup_rules.makeup_only_shrinks,
  retired.makeup_is_earned,
  retired.makeup_stays_earned,
  retired.makeup_has_room,
  retired.order_leaves_makeups_room,
  room_rules.capacity_leaves_makeups_room,
  room_rules.section_is_fixed,
]

pub const before_flood_check: List<db.Step> = before_payoffs + [
  layout.add_canal_terms,
  layout.create_payoffs,
  layout.add_bill_payoffs,
  db_rules.drop("bill_matches_readings"),
  bill_rules.bill_matches_readings_2,
  payoff_rules.payoff_is_earned,
  payoff_rules.payoff_is_final,
  payoff_rules.payoff_is_kept,
  payoff_rules.payoffs_share_shortfall,
  db_rules.drop("makeup_is_earned"),
  makeup_rules.makeup_is_earned_2,
  db_rules.drop("makeup_stays_earned"),
  makeup_rules.makeup_stays_earned_2,
  bill_rules.month_credits_every_payoff,
  bill_rules.month_bills_every_payoff,
  bill_rules.bill_matches_payoffs,
  layout.sweep_canals,
  db_rules.drop("gate_is_fixed"),
  bill_rules.gate_keeps_its_farmer,
  retired.move_leaves_makeups_room,
]

pub type Migrations {}

// At startup the server runs any of these that it hasn't run before. Add a step at the end, and
// never edit, rename or reorder one that has run. For a rule that spans rows, such as a total, use
// server/db_rules (`stet doc SQL-RULES.checked`). To change a rule, add one under a new name, drop
// the old one, and move its text to retired.stet.
pub Migrations is db.Schema {
  steps = before_flood_check + [
    water_rules.refusal_is_of_ordered_flow,
    layout.add_makeup_choices,
    makeup_rules.makeup_is_as_asked,
    layout.index_order_times,
    layout.index_makeup_times,
    room_rules.makeup_has_room_2,
    room_rules.order_leaves_makeups_room_2,
    room_rules.move_leaves_makeups_room_2,
    db_rules.drop("makeup_has_room"),
    db_rules.drop("order_leaves_makeups_room"),
    db_rules.drop("move_leaves_makeups_room"),
  ]
}
