// The database's rules in force about what a makeup may be for (rules 2 and 10 of NOTES.md).
import server/db_rules

// A new makeup is an offer at a settled order's gate. It's for no more than the order is owed,
// rounded up to a second.
pub const makeup_is_earned_2 = db_rules.on_insert(
  "makeup_is_earned_2",
  "makeup",
  """
    new.status = 'offered' and exists (
      select from water_order
      where water_order.id = new.order_id and water_order.gate_id = new.gate_id
        and water_order.status = 'settled'
        and new.litres - new.flow < ordered - delivered - turned_away - paid_off)
    """,
)

// When less is owed, the part of an open makeup that nobody has read is cut to match. One that ends
// within five minutes is let off, since the server cuts a run by its own clock, which may be that
// far ahead of the database's.
pub const makeup_stays_earned_2 = db_rules.on_update(
  "makeup_stays_earned_2",
  "water_order",
  """
    new.delivered + new.turned_away + new.paid_off <= old.delivered + old.turned_away + old.paid_off
    or not exists (
      select from makeup join water_order on water_order.id = makeup.order_id
      where makeup.order_id = new.id and makeup.status in ('offered', 'accepted')
        and makeup.ends_at > now() + interval '5 minutes'
        and makeup.litres - makeup.flow * (1 + (
          select coalesce(sum(extract(epoch from
            least(reading.ends_at, makeup.ends_at) - greatest(reading.starts_at, makeup.starts_at))), 0)
          from reading
          where reading.gate_id = makeup.gate_id and reading.voided_by is null
            and reading.ends_at > makeup.starts_at and reading.starts_at < makeup.ends_at))
          >= water_order.ordered - water_order.delivered - water_order.turned_away
            - water_order.paid_off)
    """,
)

// A new makeup has any flow that its order's last request gave, and starts no sooner than it asked.
pub const makeup_is_as_asked = db_rules.on_insert(
  "makeup_is_as_asked",
  "makeup",
  """
    not exists (
      select from water_order
      where water_order.id = new.order_id
        and (new.flow <> asked_flow or new.starts_at < asked_not_before))
    """,
)

// A makeup begins as an offer, and from then on it only moves forward or gets shorter. So the rules
// about a new one needn't look at it again when it changes.
pub const makeup_only_shrinks = db_rules.on_update(
  "makeup_only_shrinks",
  "makeup",
  """
    (new.order_id, new.gate_id, new.flow, new.starts_at)
      = (old.order_id, old.gate_id, old.flow, old.starts_at)
      and new.ends_at <= old.ends_at
      and (new.status = old.status
        or old.status = 'offered' and new.status in ('accepted', 'declined', 'lapsed', 'withdrawn')
        or old.status = 'accepted' and new.status in ('finished', 'declined', 'withdrawn'))
    """,
)
