// The database's rules in force about orders, readings and credits (rules 1, 2 and 4 of NOTES.md).
import server/db_rules

// A reading's credits and its unordered water come to what it measured, or to 0 if it's voided.
pub const reading_adds_up = db_rules.always(
  "reading_adds_up",
  "reading",
  """
    unordered + (select coalesce(sum(delivered), 0) from credit where reading_id = reading.id)
      = case when voided_by is null then measured else 0 end
    """,
)

// An order's totals are the sums of its credits.
pub const order_adds_up = db_rules.always(
  "order_adds_up",
  "water_order",
  """
    delivered = (select coalesce(sum(delivered), 0) from credit where order_id = water_order.id)
      and turned_away
        = (select coalesce(sum(turned_away), 0) from credit where order_id = water_order.id)
    """,
)

// Water is only credited to an order that was meant to be flowing at that gate, and only counts as
// turned away if the rider said that some was.
pub const credit_fits_its_reading = db_rules.always(
  "credit_fits_its_reading",
  "water_order",
  """
    not exists (
      select from credit join reading on reading.id = credit.reading_id
      where credit.order_id = water_order.id and not (
        reading.gate_id = water_order.gate_id
        and reading.voided_by is null and water_order.status <> 'cancelled'
        and credit.turned_away
          <= reading.turned_away_flow * extract(epoch from reading.ends_at - reading.starts_at)
        and (water_order.starts_at < reading.ends_at and reading.starts_at < water_order.ends_at
          or exists (
            select from makeup
            where makeup.order_id = water_order.id and makeup.status in ('accepted', 'finished')
              and makeup.starts_at < reading.ends_at and reading.starts_at < makeup.ends_at))))
    """,
)

// A refusal only counts as far as the gate lacked the order's own flow, whatever the run was.
// Credits that were saved before this stay as they are, until their readings are matched again.
pub const refusal_is_of_ordered_flow = db_rules.on_insert(
  "refusal_is_of_ordered_flow",
  "credit",
  """
    new.turned_away <= (
      select greatest(water_order.flow - reading.flow, 0)
        * extract(epoch from reading.ends_at - reading.starts_at)
      from reading, water_order
      where reading.id = new.reading_id and water_order.id = new.order_id)
    """,
)

// What a rider recorded never changes, and voiding it can't be undone.
pub const measurement_is_final = db_rules.on_update(
  "measurement_is_final",
  "reading",
  """
    (new.gate_id, new.starts_at, new.ends_at, new.flow, new.turned_away_flow, new.recorded_by)
      = (old.gate_id, old.starts_at, old.ends_at, old.flow, old.turned_away_flow, old.recorded_by)
      and (old.voided_by is null or new.voided_by = old.voided_by)
    """,
)

pub const reading_is_kept = db_rules.on_delete("reading_is_kept", "reading", "false")

// What was ordered never changes, and an order that's settled or cancelled stays so.
pub const order_is_final = db_rules.on_update(
  "order_is_final",
  "water_order",
  """
    (new.gate_id, new.flow, new.starts_at, new.ends_at)
      = (old.gate_id, old.flow, old.starts_at, old.ends_at)
      and (new.status = old.status
        or old.status = 'booked' and new.status in ('settled', 'cancelled'))
    """,
)

pub const order_is_kept = db_rules.on_delete("order_is_kept", "water_order", "false")
