// The tables. `stet test` checks every statement in the program against them.
import server/db
import server/db_rules
import server/idempotency_sql
import server/jobs_sql

pub type Migrations {}

// At startup the server runs any of these that it hasn't run before. To change a table, add a step
// at the end, and never edit one that has run. For a rule that spans rows, such as a total, add a
// step from server/db_rules (`stet doc SQL-RULES.checked`).
pub Migrations is db.Schema {
  steps = [
    // Another app has another id, so neither starts on the other's database. Only change it if you
    // copy this project to begin a new app.
    db.app_id("c3d4d3549f40f2ca"),
    idempotency_sql.create_table,
    db.step(
      "create_account",
      """
        create table account (
          id bigserial primary key,
          name text not null,
          role text not null check (role in ('farmer', 'rider', 'manager')),
          token_hash bytea unique);
        insert into account (name, role) values ('admin', 'manager')
        """,
    ),
    db.step(
      "create_canals",
      """
        create table canal (id bigserial primary key, name text not null unique);
        create table section (
          id bigserial primary key,
          canal_id bigint not null references canal,
          name text not null,
          capacity bigint not null check (capacity >= 0),
          above bigint[] not null);
        create index on section (canal_id);
        create table gate (
          id bigserial primary key,
          section_id bigint not null references section,
          farmer_id bigint not null references account,
          name text not null);
        create index on gate (section_id);
        create index on gate (farmer_id, id)
        """,
    ),
    db.step(
      "create_orders",
      """
        create table water_order (
          id bigserial primary key,
          gate_id bigint not null references gate,
          flow bigint not null check (flow > 0),
          starts_at timestamptz not null,
          ends_at timestamptz not null check (ends_at > starts_at),
          status text not null default 'booked',
          ordered bigint not null check (ordered = flow * extract(epoch from ends_at - starts_at)));
        create index on water_order (gate_id, ends_at);
        create index on water_order (ends_at)
        """,
    ),
    db.step(
      "create_readings",
      """
        create table reading (
          id bigserial primary key,
          gate_id bigint not null references gate,
          starts_at timestamptz not null,
          ends_at timestamptz not null check (ends_at > starts_at),
          flow bigint not null check (flow >= 0),
          turned_away_flow bigint not null check (turned_away_flow >= 0),
          measured bigint not null
            check (measured = flow * extract(epoch from ends_at - starts_at)),
          unordered bigint not null default 0 check (unordered >= 0),
          recorded_by bigint not null references account,
          voided_by bigint references account,
          constraint measured_once exclude using gist (
            int8range(gate_id, gate_id, '[]') with &&, tstzrange(starts_at, ends_at) with &&)
            where (voided_by is null));
        create index on reading (gate_id, ends_at);
        create table credit (
          reading_id bigint not null references reading,
          order_id bigint not null references water_order,
          delivered bigint not null check (delivered >= 0),
          turned_away bigint not null check (turned_away >= 0),
          primary key (reading_id, order_id));
        create index on credit (order_id);
        alter table water_order
          add delivered bigint not null default 0,
          add turned_away bigint not null default 0,
          add constraint within_order check (delivered + turned_away <= ordered)
        """,
    ),
    db_rules.always(
      "reading_adds_up",
      "reading",
      """
        unordered + (select coalesce(sum(delivered), 0) from credit where reading_id = reading.id)
          = case when voided_by is null then measured else 0 end
        """,
    ),
    db_rules.always(
      "order_adds_up",
      "water_order",
      """
        delivered = (select coalesce(sum(delivered), 0) from credit where order_id = water_order.id)
          and turned_away
            = (select coalesce(sum(turned_away), 0) from credit where order_id = water_order.id)
        """,
    ),
    jobs_sql.create_calls_table,
    db.step(
      "settle_orders",
      """
        alter table water_order add review_at timestamptz;
        create index on water_order (review_at, id) where review_at is not null
        """,
    ),
    db.step(
      "create_makeups",
      """
        create table makeup (
          id bigserial primary key,
          order_id bigint not null references water_order,
          gate_id bigint not null references gate,
          flow bigint not null check (flow > 0),
          starts_at timestamptz not null,
          ends_at timestamptz not null check (ends_at > starts_at),
          litres bigint not null
            generated always as (flow * extract(epoch from ends_at - starts_at)) stored,
          status text not null default 'offered');
        create unique index one_open_makeup on makeup (order_id)
          where status in ('offered', 'accepted');
        create index on makeup (order_id, id);
        create index on makeup (gate_id, ends_at);
        create index on makeup (ends_at)
        """,
    ),
    db.step(
      "index_owed_orders",
      """
        create index on water_order (gate_id)
          where status = 'settled' and delivered + turned_away < ordered
        """,
    ),
    db.step(
      "create_bills",
      """
        create table closed_month (
          month text primary key,
          ends_at timestamptz not null unique,
          ordered_price numeric(8, 2) not null,
          unordered_price numeric(8, 2) not null,
          closed_by bigint not null references account);
        create table bill (
          id bigserial primary key,
          month text not null references closed_month,
          farmer_id bigint not null references account,
          delivered bigint not null,
          delivered_charge numeric(19, 2) not null,
          unordered bigint not null,
          unordered_charge numeric(19, 2) not null,
          total numeric(19, 2) not null check (total = delivered_charge + unordered_charge),
          constraint billed_once unique (month, farmer_id));
        create index on bill (farmer_id, id);
        create index on reading (ends_at)
        """,
    ),
    db_rules.on_insert(
      "no_reading_in_closed_month",
      "reading",
      "not exists (select from closed_month where ends_at >= new.ends_at)",
    ),
    db_rules.on_update(
      "billed_reading_is_final",
      "reading",
      "not exists (select from closed_month where ends_at >= old.ends_at)",
    ),
    db_rules.on_update("bill_is_final", "bill", "false"),
    db_rules.on_delete("bill_is_kept", "bill", "false"),

    // Water is only credited to an order that was meant to be flowing at that gate, and only
    // counts as turned away if the rider said that some was.
    db_rules.always(
      "credit_fits_its_reading",
      "water_order",
      """
        not exists (
          select from credit join reading on reading.id = credit.reading_id
          where credit.order_id = water_order.id and not (
            reading.gate_id = water_order.gate_id
            and reading.voided_by is null and water_order.status <> 'cancelled'
            and credit.turned_away
              <= reading.turned_away_flow * extract(epoch from reading.ends_at - reading.starts_at)
            and (water_order.starts_at < reading.ends_at and reading.starts_at < water_order.ends_at
              or exists (
                select from makeup
                where makeup.order_id = water_order.id and makeup.status in ('accepted', 'finished')
                  and makeup.starts_at < reading.ends_at and reading.starts_at < makeup.ends_at))))
        """,
    ),
    db_rules.on_update(
      "measurement_is_final",
      "reading",
      """
        (new.gate_id, new.starts_at, new.ends_at, new.flow, new.turned_away_flow, new.recorded_by)
          = (old.gate_id, old.starts_at, old.ends_at, old.flow, old.turned_away_flow, old.recorded_by)
          and (old.voided_by is null or new.voided_by = old.voided_by)
        """,
    ),
    db_rules.on_delete("reading_is_kept", "reading", "false"),
    db_rules.on_update(
      "order_is_final",
      "water_order",
      """
        (new.gate_id, new.flow, new.starts_at, new.ends_at)
          = (old.gate_id, old.flow, old.starts_at, old.ends_at)
          and (new.status = old.status
            or old.status = 'booked' and new.status in ('settled', 'cancelled'))
        """,
    ),
    db_rules.on_delete("order_is_kept", "water_order", "false"),
    db_rules.on_update(
      "gate_is_fixed",
      "gate",
      "(new.section_id, new.farmer_id) = (old.section_id, old.farmer_id)",
    ),

    // What a bill was worked out from is as final as the bill.
    db_rules.on_update("closed_month_is_final", "closed_month", "false"),
    db_rules.on_delete("closed_month_is_kept", "closed_month", "false"),
    db_rules.on_insert(
      "no_credit_in_closed_month",
      "credit",
      """
        not exists (
          select from reading join closed_month on closed_month.ends_at >= reading.ends_at
          where reading.id = new.reading_id)
        """,
    ),
    db_rules.on_update(
      "billed_credit_is_final",
      "credit",
      """
        not exists (
          select from reading join closed_month on closed_month.ends_at >= reading.ends_at
          where reading.id in (old.reading_id, new.reading_id))
        """,
    ),
    db_rules.on_delete(
      "billed_credit_is_kept",
      "credit",
      """
        not exists (
          select from reading join closed_month on closed_month.ends_at >= reading.ends_at
          where reading.id = old.reading_id)
        """,
    ),
    db.step(
      "check_month_end",
      """
        alter table closed_month add constraint ends_with_its_month check (
          month ~ '^[0-9][0-9][0-9][0-9]-(0[1-9]|1[0-2])$'
          and ends_at at time zone 'UTC' = timestamp '2000-01-01'
            + make_interval(years => left(month, 4)::int - 2000, months => right(month, 2)::int))
        """,
    ),

    // This works each bill out again, and from the credits, which `bills.close` doesn't read.
    db_rules.on_insert(
      "bill_matches_readings",
      "bill",
      """
        (new.delivered, new.unordered) = (
          select
            sum((select coalesce(sum(credit.delivered), 0) from credit where credit.reading_id = reading.id)),
            sum(reading.unordered)
          from closed_month, gate join reading on reading.gate_id = gate.id
          where closed_month.month = new.month and gate.farmer_id = new.farmer_id
            and reading.voided_by is null and reading.ends_at <= closed_month.ends_at
            and reading.ends_at
              > (closed_month.ends_at at time zone 'UTC' - interval '1 month') at time zone 'UTC')
        """,
    ),
    db_rules.on_insert(
      "bill_matches_prices",
      "bill",
      """
        (new.delivered_charge, new.unordered_charge) = (
          select round(new.delivered * ordered_price * 0.000001, 2),
            round(new.unordered * unordered_price * 0.000001, 2)
          from closed_month where month = new.month)
        """,
    ),

    // Each reading that the month makes final is one of its own, and its farmer has a bill.
    db_rules.on_insert(
      "month_bills_every_reading",
      "closed_month",
      """
        not exists (
          select from reading join gate on gate.id = reading.gate_id
            left join bill on bill.month = new.month and bill.farmer_id = gate.farmer_id
          where reading.voided_by is null and reading.ends_at <= new.ends_at
            and reading.ends_at > (
              select coalesce(max(earlier.ends_at), '-infinity') from closed_month earlier
              where earlier.ends_at < new.ends_at)
            and (bill.id is null
              or reading.ends_at <= (new.ends_at at time zone 'UTC' - interval '1 month') at time zone 'UTC'))
        """,
    ),

    // A makeup begins as an offer, and from then on it only moves forward or gets shorter. So the
    // rules below needn't look at it again when it changes.
    db_rules.on_update(
      "makeup_only_shrinks",
      "makeup",
      """
        (new.order_id, new.gate_id, new.flow, new.starts_at)
          = (old.order_id, old.gate_id, old.flow, old.starts_at)
          and new.ends_at <= old.ends_at
          and (new.status = old.status
            or old.status = 'offered' and new.status in ('accepted', 'declined', 'lapsed', 'withdrawn')
            or old.status = 'accepted' and new.status in ('finished', 'declined', 'withdrawn'))
        """,
    ),
    db_rules.on_insert(
      "makeup_is_earned",
      "makeup",
      """
        new.status = 'offered' and exists (
          select from water_order
          where water_order.id = new.order_id and water_order.gate_id = new.gate_id
            and water_order.status = 'settled'
            and new.litres - new.flow < ordered - delivered - turned_away)
        """,
    ),

    // What has run can't be taken back, so this is about the rest. The server cuts a run off by its
    // own clock, which may be up to five minutes ahead of the database's.
    db_rules.on_update(
      "makeup_stays_earned",
      "water_order",
      """
        new.delivered + new.turned_away <= old.delivered + old.turned_away or not exists (
          select from makeup join water_order on water_order.id = makeup.order_id
          where makeup.order_id = new.id and makeup.status in ('offered', 'accepted')
            and makeup.ends_at > now() + interval '5 minutes'
            and makeup.litres - makeup.flow * (1 + (
              select coalesce(sum(extract(epoch from
                least(reading.ends_at, makeup.ends_at) - greatest(reading.starts_at, makeup.starts_at))), 0)
              from reading
              where reading.gate_id = makeup.gate_id and reading.voided_by is null
                and reading.ends_at > makeup.starts_at and reading.starts_at < makeup.ends_at))
              >= water_order.ordered - water_order.delivered - water_order.turned_away)
        """,
    ),

    // A section's load can only pass its capacity in these three ways.
    db_rules.on_insert("makeup_has_room", "makeup", makeups_fit_during_new_run),
    db_rules.on_insert("order_leaves_makeups_room", "water_order", makeups_fit_during_new_run),
    db_rules.on_update(
      "capacity_leaves_makeups_room",
      "section",
      """
        new.capacity >= old.capacity or not exists (
          select from (
            select sum(step.sign * run.flow) over (order by step.at) as flow,
              sum(step.sign * run.makeups) over (order by step.at) as makeups
            from (
              select gate_id, flow, starts_at, ends_at, 0 as makeups from water_order
              where status <> 'cancelled'
              union all
              select gate_id, flow, starts_at, ends_at, 1 from makeup
              where status in ('offered', 'accepted')
            ) run
              join gate on gate.id = run.gate_id join section on section.id = gate.section_id,
              lateral (values (run.starts_at, 1), (run.ends_at, -1)) step (at, sign)
            where run.ends_at > now() + interval '5 minutes'
              and new.id = any(section.above || section.id)
          ) level
          where level.makeups > 0 and level.flow > new.capacity)
        """,
    ),
    db_rules.on_update("section_is_fixed", "section", "new.above = old.above"),
    db.step(
      "add_canal_terms",
      """
        alter table canal
          add shortest_makeup bigint check (shortest_makeup between 0 and 1440),
          add payoff_price numeric(8, 2) check (payoff_price between 0 and 100000),
          add constraint terms_are_whole check ((shortest_makeup is null) = (payoff_price is null))
        """,
    ),
    db.step(
      "create_payoffs",
      """
        create table payoff (
          id bigserial primary key,
          order_id bigint not null references water_order,
          gate_id bigint not null references gate,
          price numeric(8, 2) not null,
          agreed bigint not null check (agreed > 0),
          litres bigint not null,
          amount numeric(19, 2) not null,
          credited numeric(19, 2) not null default 0,
          constraint within_agreed check (litres between 0 and agreed),
          constraint amount_matches_price check (amount = round(litres * price * 0.000001, 2)));
        create index on payoff (order_id, id);
        create index on payoff (gate_id, id);
        alter table water_order
          add paid_off bigint not null default 0,
          add constraint paid_within_order
            check (paid_off between 0 and ordered - delivered - turned_away);
        drop index water_order_gate_id_idx;
        create index on water_order (gate_id)
          where status = 'settled' and delivered + turned_away + paid_off < ordered
        """,
    ),
    db.step(
      "add_bill_payoffs",
      """
        alter table bill
          add payoffs numeric(19, 2) not null default 0,
          drop constraint bill_check,
          add constraint bill_check check (total = delivered_charge + unordered_charge - payoffs)
        """,
    ),

    // A farmer with no readings may now have a bill, but only if they have a payoff.
    db_rules.drop("bill_matches_readings"),
    db_rules.on_insert(
      "bill_matches_readings_2",
      "bill",
      """
        (
          select case
            when count(*) > 0 then (new.delivered, new.unordered) = (
              sum((select coalesce(sum(credit.delivered), 0) from credit where credit.reading_id = reading.id)),
              sum(reading.unordered))
            else (new.delivered, new.unordered) = (0, 0) and exists (
              select from gate own join payoff on payoff.gate_id = own.id
              where own.farmer_id = new.farmer_id)
            end
          from closed_month, gate join reading on reading.gate_id = gate.id
          where closed_month.month = new.month and gate.farmer_id = new.farmer_id
            and reading.voided_by is null and reading.ends_at <= closed_month.ends_at
            and reading.ends_at
              > (closed_month.ends_at at time zone 'UTC' - interval '1 month') at time zone 'UTC')
        """,
    ),
    db_rules.on_insert(
      "payoff_is_earned",
      "payoff",
      """
        new.litres = new.agreed and new.credited = 0 and exists (
          select from water_order join gate on gate.id = water_order.gate_id
            join section on section.id = gate.section_id join canal on canal.id = section.canal_id
          where water_order.id = new.order_id and water_order.gate_id = new.gate_id
            and water_order.status = 'settled' and canal.payoff_price = new.price
            and water_order.delivered + water_order.turned_away + water_order.paid_off
              = water_order.ordered
        ) and not exists (
          select from makeup where order_id = new.order_id and status in ('offered', 'accepted'))
        """,
    ),
    db_rules.on_update(
      "payoff_is_final",
      "payoff",
      """
        (new.id, new.order_id, new.gate_id, new.price, new.agreed)
          = (old.id, old.order_id, old.gate_id, old.price, old.agreed)
          and new.credited in (old.credited, new.amount)
        """,
    ),
    db_rules.on_delete("payoff_is_kept", "payoff", "false"),
    db_rules.always(
      "payoffs_share_shortfall",
      "water_order",
      """
        paid_off = (select coalesce(sum(litres), 0) from payoff where order_id = water_order.id)
          and not exists (
            select from (
              select litres, agreed, sum(agreed) over (order by id) - agreed as older
              from payoff where order_id = water_order.id
            ) share
            where share.litres <> least(share.agreed, greatest(
              water_order.ordered - water_order.delivered - water_order.turned_away - share.older, 0)))
        """,
    ),

    // These two are as they were, except that water which is paid off isn't owed.
    db_rules.drop("makeup_is_earned"),
    db_rules.on_insert(
      "makeup_is_earned_2",
      "makeup",
      """
        new.status = 'offered' and exists (
          select from water_order
          where water_order.id = new.order_id and water_order.gate_id = new.gate_id
            and water_order.status = 'settled'
            and new.litres - new.flow < ordered - delivered - turned_away - paid_off)
        """,
    ),
    db_rules.drop("makeup_stays_earned"),
    db_rules.on_update(
      "makeup_stays_earned_2",
      "water_order",
      """
        new.delivered + new.turned_away + new.paid_off <= old.delivered + old.turned_away + old.paid_off
        or not exists (
          select from makeup join water_order on water_order.id = makeup.order_id
          where makeup.order_id = new.id and makeup.status in ('offered', 'accepted')
            and makeup.ends_at > now() + interval '5 minutes'
            and makeup.litres - makeup.flow * (1 + (
              select coalesce(sum(extract(epoch from
                least(reading.ends_at, makeup.ends_at) - greatest(reading.starts_at, makeup.starts_at))), 0)
              from reading
              where reading.gate_id = makeup.gate_id and reading.voided_by is null
                and reading.ends_at > makeup.starts_at and reading.starts_at < makeup.ends_at))
              >= water_order.ordered - water_order.delivered - water_order.turned_away
                - water_order.paid_off)
        """,
    ),

    // A month leaves each payoff that it takes in credited with its amount, and no later one with
    // anything. What a farmer's payoffs say was credited is what their bills say. That's checked
    // for each month and bill, since a check for each payoff would add up all of its farmer's
    // again.
    db_rules.on_insert(
      "month_credits_every_payoff",
      "closed_month",
      """
        not exists (
          select from payoff join water_order on water_order.id = payoff.order_id
          where payoff.credited
            <> case when water_order.ends_at <= new.ends_at then payoff.amount else 0 end)
        """,
    ),
    db_rules.on_insert(
      "month_bills_every_payoff",
      "closed_month",
      """
        not exists (
          select from (
            select farmer_id, payoffs as amount from bill
            union all
            select gate.farmer_id, -payoff.credited from payoff join gate on gate.id = payoff.gate_id
          ) line
          group by line.farmer_id having sum(line.amount) <> 0)
        """,
    ),
    db_rules.on_insert(
      "bill_matches_payoffs",
      "bill",
      """
        (select sum(payoffs) from bill where farmer_id = new.farmer_id) = (
          select coalesce(sum(payoff.credited), 0) from gate join payoff on payoff.gate_id = gate.id
          where gate.farmer_id = new.farmer_id)
        """,
    ),
    db.step(
      "sweep_canals",
      """
        alter table canal add sweep_at timestamptz, add swept_to bigint not null default 0;
        create index on canal (sweep_at, id) where sweep_at is not null
        """,
    ),

    // A gate may now move, which is a fourth way for a section's load to pass its capacity. This is
    // `capacity_leaves_makeups_room`, for each section that didn't feed the gate before.
    db_rules.drop("gate_is_fixed"),
    db_rules.on_update("gate_keeps_its_farmer", "gate", "new.farmer_id = old.farmer_id"),
    db_rules.on_update(
      "move_leaves_makeups_room",
      "gate",
      """
        new.section_id = old.section_id or not exists (
          select from (
            select passed.id as section_id,
              sum(step.sign * run.flow) over (partition by passed.id order by step.at) as flow,
              sum(step.sign * run.makeups) over (partition by passed.id order by step.at) as makeups
            from (
              select gate_id, flow, starts_at, ends_at, 0 as makeups from water_order
              where status <> 'cancelled'
              union all
              select gate_id, flow, starts_at, ends_at, 1 from makeup
              where status in ('offered', 'accepted')
            ) run
              join gate on gate.id = run.gate_id join section on section.id = gate.section_id,
              unnest(section.above || section.id) passed (id),
              lateral (values (run.starts_at, 1), (run.ends_at, -1)) step (at, sign)
            where run.ends_at > now() + interval '5 minutes'
              and passed.id in (
                select unnest(joined.above || joined.id) from section joined
                where joined.id = new.section_id
                except
                select unnest(former.above || former.id) from section former
                where former.id = old.section_id)
          ) level join section on section.id = level.section_id
          where level.makeups > 0 and level.flow > section.capacity)
        """,
    ),

    // A refusal only counts as far as the gate lacked the order's own flow, whatever the run was.
    // Credits that were saved before this stay as they are, until their readings are matched again.
    db_rules.on_insert(
      "refusal_is_of_ordered_flow",
      "credit",
      """
        new.turned_away <= (
          select greatest(water_order.flow - reading.flow, 0)
            * extract(epoch from reading.ends_at - reading.starts_at)
          from reading, water_order
          where reading.id = new.reading_id and water_order.id = new.order_id)
        """,
    ),

    // These are the choices in an order's last request for a makeup, or null if it left them out.
    db.step(
      "add_makeup_choices",
      """
        alter table water_order
          add asked_flow bigint,
          add asked_not_before timestamptz,
          add constraint asked_within_order check (asked_flow between 1 and flow)
        """,
    ),
    db_rules.on_insert(
      "makeup_is_as_asked",
      "makeup",
      """
        not exists (
          select from water_order
          where water_order.id = new.order_id
            and (new.flow <> asked_flow or new.starts_at < asked_not_before))
        """,
    ),

    db.step(
      "index_order_times",
      """
        create index concurrently if not exists order_times on water_order
          using gist (tstzrange(starts_at, ends_at))
        """,
    ),
    db.step(
      "index_makeup_times",
      """
        create index concurrently if not exists makeup_times on makeup
          using gist (tstzrange(starts_at, ends_at))
        """,
    ),

    // These three say what they did, but no longer sort a row for each run in each of its sections.
    // The last is `new_run_leaves_makeups_room`, for the sections that a moved gate has joined.
    db_rules.on_insert("makeup_has_room_2", "makeup", new_run_leaves_makeups_room),
    db_rules.on_insert("order_leaves_makeups_room_2", "water_order", new_run_leaves_makeups_room),
    db_rules.on_update(
      "move_leaves_makeups_room_2",
      "gate",
      """
        new.section_id = old.section_id or not exists (
          with judged as (
            select id, cardinality(above) as depth, capacity from section
            where id in (
              select unnest(above || id) from section where id = new.section_id
              except
              select unnest(above || id) from section where id = old.section_id)),
          reach as (
            select section.id, max(judged.depth) as depth
            from section, unnest(section.above || section.id) passed (id)
              join judged on judged.id = passed.id
            group by section.id),
          step as materialized (
            select edge.at, reach.depth, edge.sign * run.flow::int as flow, edge.sign * run.makeups as makeups
            from (
              select gate_id, flow, starts_at, ends_at, 0 as makeups from water_order
              where status <> 'cancelled'
              union all
              select gate_id, flow, starts_at, ends_at, 1 from makeup
              where status in ('offered', 'accepted')
            ) run
              join gate on gate.id = run.gate_id join reach on reach.id = gate.section_id,
              lateral (values (run.starts_at, 1), (run.ends_at, -1)) edge (at, sign)
            where tstzrange(run.starts_at, run.ends_at) && (
              select range_agg(tstzrange(makeup.starts_at, makeup.ends_at) * during.span)
              from makeup, tstzrange(now() + interval '5 minutes', null) during (span)
              where makeup.status in ('offered', 'accepted')
                and tstzrange(makeup.starts_at, makeup.ends_at) && during.span)),
          narrow as materialized (
            select judged.depth, judged.capacity from judged where judged.capacity < (
              select max(level.flow) from (
                select sum(step.flow) over (order by step.at) as flow,
                  sum(step.makeups) over (order by step.at) as makeups
                from step
              ) level
              where level.makeups > 0))
          select from narrow where exists (
            select from (
              select sum(step.flow) over (order by step.at) as flow,
                sum(step.makeups) over (order by step.at) as makeups
              from step where step.depth >= narrow.depth
            ) level
            where level.makeups > 0 and level.flow > narrow.capacity))
        """,
    ),
    db_rules.drop("makeup_has_room"),
    db_rules.drop("order_leaves_makeups_room"),
    db_rules.drop("move_leaves_makeups_room"),
  ]
}

// While the new order or makeup runs, no section above its gate is over capacity with a makeup in
// it. Each run steps a section's load up and then down, so a running total gives every level. Two
// steps that have run use this, so it can't be edited either.
const makeups_fit_during_new_run: Literal = """
  not exists (
    select from makeup
    where status in ('offered', 'accepted') and ends_at > new.starts_at and starts_at < new.ends_at
  ) or not exists (
    select from (
      select passed.id as section_id,
        sum(step.sign * run.flow) over (partition by passed.id order by step.at) as flow,
        sum(step.sign * run.makeups) over (partition by passed.id order by step.at) as makeups
      from (
        select gate_id, flow, starts_at, ends_at, 0 as makeups from water_order
        where status <> 'cancelled'
        union all
        select gate_id, flow, starts_at, ends_at, 1 from makeup
        where status in ('offered', 'accepted')
      ) run
        join gate on gate.id = run.gate_id join section on section.id = gate.section_id,
        unnest(section.above || section.id) passed (id),
        lateral (values (run.starts_at, 1), (run.ends_at, -1)) step (at, sign)
      where run.ends_at > new.starts_at and run.starts_at < new.ends_at
        and passed.id in (
          select unnest(own.above || own.id)
          from gate own_gate join section own on own.id = own_gate.section_id
          where own_gate.id = new.gate_id)
    ) level join section on section.id = level.section_id
    where level.makeups > 0 and level.flow > section.capacity)
  """

// The same rule, which can't be edited either. Each run that's beside a makeup steps the load up
// and down once, in the gate's sections as far as its `depth`. A section is then added up by
// itself, and only if it's too narrow for the most that all of those runs come to.
const new_run_leaves_makeups_room: Literal = """
  not exists (
    select from makeup
    where status in ('offered', 'accepted') and ends_at > new.starts_at and starts_at < new.ends_at
  ) or not exists (
    with judged as (
      select id, cardinality(above) as depth, capacity from section
      where id in (
        select unnest(own.above || own.id)
        from gate join section own on own.id = gate.section_id where gate.id = new.gate_id)),
    reach as (
      select section.id, max(judged.depth) as depth
      from section, unnest(section.above || section.id) passed (id)
        join judged on judged.id = passed.id
      group by section.id),
    step as materialized (
      select edge.at, reach.depth, edge.sign * run.flow::int as flow, edge.sign * run.makeups as makeups
      from (
        select gate_id, flow, starts_at, ends_at, 0 as makeups from water_order
        where status <> 'cancelled'
        union all
        select gate_id, flow, starts_at, ends_at, 1 from makeup
        where status in ('offered', 'accepted')
      ) run
        join gate on gate.id = run.gate_id join reach on reach.id = gate.section_id,
        lateral (values (run.starts_at, 1), (run.ends_at, -1)) edge (at, sign)
      where tstzrange(run.starts_at, run.ends_at) && (
        select range_agg(tstzrange(makeup.starts_at, makeup.ends_at) * during.span)
        from makeup, tstzrange(new.starts_at, new.ends_at) during (span)
        where makeup.status in ('offered', 'accepted')
          and tstzrange(makeup.starts_at, makeup.ends_at) && during.span)),
    narrow as materialized (
      select judged.depth, judged.capacity from judged where judged.capacity < (
        select max(level.flow) from (
          select sum(step.flow) over (order by step.at) as flow,
            sum(step.makeups) over (order by step.at) as makeups
          from step
        ) level
        where level.makeups > 0))
    select from narrow where exists (
      select from (
        select sum(step.flow) over (order by step.at) as flow,
          sum(step.makeups) over (order by step.at) as makeups
        from step where step.depth >= narrow.depth
      ) level
      where level.makeups > 0 and level.flow > narrow.capacity))
  """
