// The database's rules in force about payoffs (rule 4 of NOTES.md).
import server/db_rules

// A new payoff is for all that a settled order is owed, at its canal's price. It leaves no makeup
// open.
pub const payoff_is_earned = db_rules.on_insert(
  "payoff_is_earned",
  "payoff",
  """
    new.litres = new.agreed and new.credited = 0 and exists (
      select from water_order join gate on gate.id = water_order.gate_id
        join section on section.id = gate.section_id join canal on canal.id = section.canal_id
      where water_order.id = new.order_id and water_order.gate_id = new.gate_id
        and water_order.status = 'settled' and canal.payoff_price = new.price
        and water_order.delivered + water_order.turned_away + water_order.paid_off
          = water_order.ordered
    ) and not exists (
      select from makeup where order_id = new.order_id and status in ('offered', 'accepted'))
    """,
)

// A payoff keeps its order, its price and what was agreed. It's only ever credited with its amount.
pub const payoff_is_final = db_rules.on_update(
  "payoff_is_final",
  "payoff",
  """
    (new.id, new.order_id, new.gate_id, new.price, new.agreed)
      = (old.id, old.order_id, old.gate_id, old.price, old.agreed)
      and new.credited in (old.credited, new.amount)
    """,
)

pub const payoff_is_kept = db_rules.on_delete("payoff_is_kept", "payoff", "false")

// An order's shortfall is shared among its payoffs, oldest first, and its `paid_off` is their sum.
pub const payoffs_share_shortfall = db_rules.always(
  "payoffs_share_shortfall",
  "water_order",
  """
    paid_off = (select coalesce(sum(litres), 0) from payoff where order_id = water_order.id)
      and not exists (
        select from (
          select litres, agreed, sum(agreed) over (order by id) - agreed as older
          from payoff where order_id = water_order.id
        ) share
        where share.litres <> least(share.agreed, greatest(
          water_order.ordered - water_order.delivered - water_order.turned_away - share.older, 0)))
    """,
)
