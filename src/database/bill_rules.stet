// The database's rules in force about closed months and bills (rules 5 and 7 of NOTES.md).
import server/db_rules

// ## Closing a month

// A bill's volumes are those of its farmer's readings in the month. This works them out from the
// credits, which `bills.close` doesn't read. A farmer with no readings may only have a bill if they
// have a payoff.
pub const bill_matches_readings_2 = db_rules.on_insert(
  "bill_matches_readings_2",
  "bill",
  """
    (
      select case
        when count(*) > 0 then (new.delivered, new.unordered) = (
          sum((select coalesce(sum(credit.delivered), 0) from credit where credit.reading_id = reading.id)),
          sum(reading.unordered))
        else (new.delivered, new.unordered) = (0, 0) and exists (
          select from gate own join payoff on payoff.gate_id = own.id
          where own.farmer_id = new.farmer_id)
        end
      from closed_month, gate join reading on reading.gate_id = gate.id
      where closed_month.month = new.month and gate.farmer_id = new.farmer_id
        and reading.voided_by is null and reading.ends_at <= closed_month.ends_at
        and reading.ends_at
          > (closed_month.ends_at at time zone 'UTC' - interval '1 month') at time zone 'UTC')
    """,
)

// Each charge is its volume at the month's price, to the nearest cent.
pub const bill_matches_prices = db_rules.on_insert(
  "bill_matches_prices",
  "bill",
  """
    (new.delivered_charge, new.unordered_charge) = (
      select round(new.delivered * ordered_price * 0.000001, 2),
        round(new.unordered * unordered_price * 0.000001, 2)
      from closed_month where month = new.month)
    """,
)

// Each reading that the month makes final is one of its own, and its farmer has a bill.
pub const month_bills_every_reading = db_rules.on_insert(
  "month_bills_every_reading",
  "closed_month",
  """
    not exists (
      select from reading join gate on gate.id = reading.gate_id
        left join bill on bill.month = new.month and bill.farmer_id = gate.farmer_id
      where reading.voided_by is null and reading.ends_at <= new.ends_at
        and reading.ends_at > (
          select coalesce(max(earlier.ends_at), '-infinity') from closed_month earlier
          where earlier.ends_at < new.ends_at)
        and (bill.id is null
          or reading.ends_at <= (new.ends_at at time zone 'UTC' - interval '1 month') at time zone 'UTC'))
    """,
)

// A month leaves each payoff that it takes in credited with its amount, and no later one with
// anything.
pub const month_credits_every_payoff = db_rules.on_insert(
  "month_credits_every_payoff",
  "closed_month",
  """
    not exists (
      select from payoff join water_order on water_order.id = payoff.order_id
      where payoff.credited
        <> case when water_order.ends_at <= new.ends_at then payoff.amount else 0 end)
    """,
)

// What a farmer's payoffs say was credited is what their bills say. This checks that for each new
// month, and the next rule for each new bill. A check for each payoff would add up all of its
// farmer's again.
pub const month_bills_every_payoff = db_rules.on_insert(
  "month_bills_every_payoff",
  "closed_month",
  """
    not exists (
      select from (
        select farmer_id, payoffs as amount from bill
        union all
        select gate.farmer_id, -payoff.credited from payoff join gate on gate.id = payoff.gate_id
      ) line
      group by line.farmer_id having sum(line.amount) <> 0)
    """,
)

pub const bill_matches_payoffs = db_rules.on_insert(
  "bill_matches_payoffs",
  "bill",
  """
    (select sum(payoffs) from bill where farmer_id = new.farmer_id) = (
      select coalesce(sum(payoff.credited), 0) from gate join payoff on payoff.gate_id = gate.id
      where gate.farmer_id = new.farmer_id)
    """,
)

// ## A bill is final, and so is all that it was worked out from

pub const bill_is_final = db_rules.on_update("bill_is_final", "bill", "false")

pub const bill_is_kept = db_rules.on_delete("bill_is_kept", "bill", "false")

pub const closed_month_is_final =
  db_rules.on_update("closed_month_is_final", "closed_month", "false")

pub const closed_month_is_kept = db_rules.on_delete("closed_month_is_kept", "closed_month", "false")

pub const no_reading_in_closed_month = db_rules.on_insert(
  "no_reading_in_closed_month",
  "reading",
  "not exists (select from closed_month where ends_at >= new.ends_at)",
)

pub const billed_reading_is_final = db_rules.on_update(
  "billed_reading_is_final",
  "reading",
  "not exists (select from closed_month where ends_at >= old.ends_at)",
)

pub const no_credit_in_closed_month = db_rules.on_insert(
  "no_credit_in_closed_month",
  "credit",
  """
    not exists (
      select from reading join closed_month on closed_month.ends_at >= reading.ends_at
      where reading.id = new.reading_id)
    """,
)

pub const billed_credit_is_final = db_rules.on_update(
  "billed_credit_is_final",
  "credit",
  """
    not exists (
      select from reading join closed_month on closed_month.ends_at >= reading.ends_at
      where reading.id in (old.reading_id, new.reading_id))
    """,
)

pub const billed_credit_is_kept = db_rules.on_delete(
  "billed_credit_is_kept",
  "credit",
  """
    not exists (
      select from reading join closed_month on closed_month.ends_at >= reading.ends_at
      where reading.id = old.reading_id)
    """,
)

pub const gate_keeps_its_farmer =
  db_rules.on_update("gate_keeps_its_farmer", "gate", "new.farmer_id = old.farmer_id")
