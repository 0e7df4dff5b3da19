// None of these rules is in force, since a later migration drops each one. They're only kept
// because a step that has run can't be removed or edited.
import server/db_rules

// Replaced by `bill_rules.gate_keeps_its_farmer`, since a gate may now move.
pub const gate_is_fixed = db_rules.on_update(
  "gate_is_fixed",
  "gate",
  "(new.section_id, new.farmer_id) = (old.section_id, old.farmer_id)",
)

// Replaced by `bill_rules.bill_matches_readings_2`, since a bill may be for payoffs alone.
pub const bill_matches_readings = db_rules.on_insert(
  "bill_matches_readings",
  "bill",
  """
    (new.delivered, new.unordered) = (
      select
        sum((select coalesce(sum(credit.delivered), 0) from credit where credit.reading_id = reading.id)),
        sum(reading.unordered)
      from closed_month, gate join reading on reading.gate_id = gate.id
      where closed_month.month = new.month and gate.farmer_id = new.farmer_id
        and reading.voided_by is null and reading.ends_at <= closed_month.ends_at
        and reading.ends_at
          > (closed_month.ends_at at time zone 'UTC' - interval '1 month') at time zone 'UTC')
    """,
)

// Replaced by `makeup_rules.makeup_is_earned_2`, since water that's paid off isn't owed.
pub const makeup_is_earned = db_rules.on_insert(
  "makeup_is_earned",
  "makeup",
  """
    new.status = 'offered' and exists (
      select from water_order
      where water_order.id = new.order_id and water_order.gate_id = new.gate_id
        and water_order.status = 'settled'
        and new.litres - new.flow < ordered - delivered - turned_away)
    """,
)

// Replaced by `makeup_rules.makeup_stays_earned_2`, since water that's paid off isn't owed.
pub const makeup_stays_earned = db_rules.on_update(
  "makeup_stays_earned",
  "water_order",
  """
    new.delivered + new.turned_away <= old.delivered + old.turned_away or not exists (
      select from makeup join water_order on water_order.id = makeup.order_id
      where makeup.order_id = new.id and makeup.status in ('offered', 'accepted')
        and makeup.ends_at > now() + interval '5 minutes'
        and makeup.litres - makeup.flow * (1 + (
          select coalesce(sum(extract(epoch from
            least(reading.ends_at, makeup.ends_at) - greatest(reading.starts_at, makeup.starts_at))), 0)
          from reading
          where reading.gate_id = makeup.gate_id and reading.voided_by is null
            and reading.ends_at > makeup.starts_at and reading.starts_at < makeup.ends_at))
          >= water_order.ordered - water_order.delivered - water_order.turned_away)
    """,
)

// Replaced by `room_rules.makeup_has_room_2`. This and the next two sorted a row for each run in
// each of its sections, which ran Postgres out of temporary space on a busy canal.
pub const makeup_has_room =
  db_rules.on_insert("makeup_has_room", "makeup", makeups_fit_during_new_run)

// Replaced by `room_rules.order_leaves_makeups_room_2`.
pub const order_leaves_makeups_room =
  db_rules.on_insert("order_leaves_makeups_room", "water_order", makeups_fit_during_new_run)

// Replaced by `room_rules.move_leaves_makeups_room_2`.
pub const move_leaves_makeups_room = db_rules.on_update(
  "move_leaves_makeups_room",
  "gate",
  """
    new.section_id = old.section_id or not exists (
      select from (
        select passed.id as section_id,
          sum(step.sign * run.flow) over (partition by passed.id order by step.at) as flow,
          sum(step.sign * run.makeups) over (partition by passed.id order by step.at) as makeups
        from (
          select gate_id, flow, starts_at, ends_at, 0 as makeups from water_order
          where status <> 'cancelled'
          union all
          select gate_id, flow, starts_at, ends_at, 1 from makeup
          where status in ('offered', 'accepted')
        ) run
          join gate on gate.id = run.gate_id join section on section.id = gate.section_id,
          unnest(section.above || section.id) passed (id),
          lateral (values (run.starts_at, 1), (run.ends_at, -1)) step (at, sign)
        where run.ends_at > now() + interval '5 minutes'
          and passed.id in (
            select unnest(joined.above || joined.id) from section joined
            where joined.id = new.section_id
            except
            select unnest(former.above || former.id) from section former
            where former.id = old.section_id)
      ) level join section on section.id = level.section_id
      where level.makeups > 0 and level.flow > section.capacity)
    """,
)

// Only the retired rules above use this.
const makeups_fit_during_new_run: Literal = """
  not exists (
    select from makeup
    where status in ('offered', 'accepted') and ends_at > new.starts_at and starts_at < new.ends_at
  ) or not exists (
    select from (
      select passed.id as section_id,
        sum(step.sign * run.flow) over (partition by passed.id order by step.at) as flow,
        sum(step.sign * run.makeups) over (partition by passed.id order by step.at) as makeups
      from (
        select gate_id, flow, starts_at, ends_at, 0 as makeups from water_order
        where status <> 'cancelled'
        union all
        select gate_id, flow, starts_at, ends_at, 1 from makeup
        where status in ('offered', 'accepted')
      ) run
        join gate on gate.id = run.gate_id join section on section.id = gate.section_id,
        unnest(section.above || section.id) passed (id),
        lateral (values (run.starts_at, 1), (run.ends_at, -1)) step (at, sign)
      where run.ends_at > new.starts_at and run.starts_at < new.ends_at
        and passed.id in (
          select unnest(own.above || own.id)
          from gate own_gate join section own on own.id = own_gate.section_id
          where own_gate.id = new.gate_id)
    ) level join section on section.id = level.section_id
    where level.makeups > 0 and level.flow > section.capacity)
  """
