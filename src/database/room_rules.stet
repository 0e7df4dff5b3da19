// The database's rules in force about room (rule 3 of NOTES.md): no section is over its capacity
// while an open makeup runs through it.
//
// Four changes could break that, and each has a rule here: a new makeup, a new order, a lower
// capacity and a gate's move. In each, a run steps the load up as it starts and down as it ends, so
// a running total gives every level that the load reaches.
import server/db_rules

pub const makeup_has_room_2 =
  db_rules.on_insert("makeup_has_room_2", "makeup", new_run_leaves_makeups_room)

pub const order_leaves_makeups_room_2 =
  db_rules.on_insert("order_leaves_makeups_room_2", "water_order", new_run_leaves_makeups_room)

// This judges the sections above the new run's gate, while that run lasts.
// - `judged` has those sections, and `reach` has how deep into them each section's water passes.
// - `step` has the steps of each run that's beside a makeup.
// - `narrow` has the sections that couldn't carry all of those runs. Only they are added up singly.
const new_run_leaves_makeups_room: Literal = """
  not exists (
    select from makeup
    where status in ('offered', 'accepted') and ends_at > new.starts_at and starts_at < new.ends_at
  ) or not exists (
    with judged as (
      select id, cardinality(above) as depth, capacity from section
      where id in (
        select unnest(own.above || own.id)
        from gate join section own on own.id = gate.section_id where gate.id = new.gate_id)),
    reach as (
      select section.id, max(judged.depth) as depth
      from section, unnest(section.above || section.id) passed (id)
        join judged on judged.id = passed.id
      group by section.id),
    step as materialized (
      select edge.at, reach.depth, edge.sign * run.flow::int as flow, edge.sign * run.makeups as makeups
      from (
        select gate_id, flow, starts_at, ends_at, 0 as makeups from water_order
        where status <> 'cancelled'
        union all
        select gate_id, flow, starts_at, ends_at, 1 from makeup
        where status in ('offered', 'accepted')
      ) run
        join gate on gate.id = run.gate_id join reach on reach.id = gate.section_id,
        lateral (values (run.starts_at, 1), (run.ends_at, -1)) edge (at, sign)
      where tstzrange(run.starts_at, run.ends_at) && (
        select range_agg(tstzrange(makeup.starts_at, makeup.ends_at) * during.span)
        from makeup, tstzrange(new.starts_at, new.ends_at) during (span)
        where makeup.status in ('offered', 'accepted')
          and tstzrange(makeup.starts_at, makeup.ends_at) && during.span)),
    narrow as materialized (
      select judged.depth, judged.capacity from judged where judged.capacity < (
        select max(level.flow) from (
          select sum(step.flow) over (order by step.at) as flow,
            sum(step.makeups) over (order by step.at) as makeups
          from step
        ) level
        where level.makeups > 0))
    select from narrow where exists (
      select from (
        select sum(step.flow) over (order by step.at) as flow,
          sum(step.makeups) over (order by step.at) as makeups
        from step where step.depth >= narrow.depth
      ) level
      where level.makeups > 0 and level.flow > narrow.capacity))
  """

// This judges a section whose capacity is lowered. It leaves out runs that end within five minutes,
// since the server stops a makeup by its own clock.
pub const capacity_leaves_makeups_room = db_rules.on_update(
  "capacity_leaves_makeups_room",
  "section",
  """
    new.capacity >= old.capacity or not exists (
      select from (
        select sum(step.sign * run.flow) over (order by step.at) as flow,
          sum(step.sign * run.makeups) over (order by step.at) as makeups
        from (
          select gate_id, flow, starts_at, ends_at, 0 as makeups from water_order
          where status <> 'cancelled'
          union all
          select gate_id, flow, starts_at, ends_at, 1 from makeup
          where status in ('offered', 'accepted')
        ) run
          join gate on gate.id = run.gate_id join section on section.id = gate.section_id,
          lateral (values (run.starts_at, 1), (run.ends_at, -1)) step (at, sign)
        where run.ends_at > now() + interval '5 minutes'
          and new.id = any(section.above || section.id)
      ) level
      where level.makeups > 0 and level.flow > new.capacity)
    """,
)

// This judges the sections that feed a moved gate and didn't before, from five minutes ahead on.
// Its parts are explained at `new_run_leaves_makeups_room`.
pub const move_leaves_makeups_room_2 = db_rules.on_update(
  "move_leaves_makeups_room_2",
  "gate",
  """
    new.section_id = old.section_id or not exists (
      with judged as (
        select id, cardinality(above) as depth, capacity from section
        where id in (
          select unnest(above || id) from section where id = new.section_id
          except
          select unnest(above || id) from section where id = old.section_id)),
      reach as (
        select section.id, max(judged.depth) as depth
        from section, unnest(section.above || section.id) passed (id)
          join judged on judged.id = passed.id
        group by section.id),
      step as materialized (
        select edge.at, reach.depth, edge.sign * run.flow::int as flow, edge.sign * run.makeups as makeups
        from (
          select gate_id, flow, starts_at, ends_at, 0 as makeups from water_order
          where status <> 'cancelled'
          union all
          select gate_id, flow, starts_at, ends_at, 1 from makeup
          where status in ('offered', 'accepted')
        ) run
          join gate on gate.id = run.gate_id join reach on reach.id = gate.section_id,
          lateral (values (run.starts_at, 1), (run.ends_at, -1)) edge (at, sign)
        where tstzrange(run.starts_at, run.ends_at) && (
          select range_agg(tstzrange(makeup.starts_at, makeup.ends_at) * during.span)
          from makeup, tstzrange(now() + interval '5 minutes', null) during (span)
          where makeup.status in ('offered', 'accepted')
            and tstzrange(makeup.starts_at, makeup.ends_at) && during.span)),
      narrow as materialized (
        select judged.depth, judged.capacity from judged where judged.capacity < (
          select max(level.flow) from (
            select sum(step.flow) over (order by step.at) as flow,
              sum(step.makeups) over (order by step.at) as makeups
            from step
          ) level
          where level.makeups > 0))
      select from narrow where exists (
        select from (
          select sum(step.flow) over (order by step.at) as flow,
            sum(step.makeups) over (order by step.at) as makeups
          from step where step.depth >= narrow.depth
        ) level
        where level.makeups > 0 and level.flow > narrow.capacity))
    """,
)

// The rules above trust each section's list of those that feed it.
pub const section_is_fixed =
  db_rules.on_update("section_is_fixed", "section", "new.above = old.above")
