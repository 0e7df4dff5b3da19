// The migrations that create and alter tables, in the order that they ran. None can be edited.
import server/db

pub const create_account = db.step(
  "create_account",
  """
    create table account (
      id bigserial primary key,
      name text not null,
      role text not null check (role in ('farmer', 'rider', 'manager')),
      token_hash bytea unique);
    insert into account (name, role) values ('admin', 'manager')
    """,
)

pub const create_canals = db.step(
  "create_canals",
  """
    create table canal (id bigserial primary key, name text not null unique);
    create table section (
      id bigserial primary key,
      canal_id bigint not null references canal,
      name text not null,
      capacity bigint not null check (capacity >= 0),
      above bigint[] not null);
    create index on section (canal_id);
    create table gate (
      id bigserial primary key,
      section_id bigint not null references section,
      farmer_id bigint not null references account,
      name text not null);
    create index on gate (section_id);
    create index on gate (farmer_id, id)
    """,
)

pub const create_orders = db.step(
  "create_orders",
  """
    create table water_order (
      id bigserial primary key,
      gate_id bigint not null references gate,
      flow bigint not null check (flow > 0),
      starts_at timestamptz not null,
      ends_at timestamptz not null check (ends_at > starts_at),
      status text not null default 'booked',
      ordered bigint not null check (ordered = flow * extract(epoch from ends_at - starts_at)));
    create index on water_order (gate_id, ends_at);
    create index on water_order (ends_at)
    """,
)

pub const create_readings = db.step(
  "create_readings",
  """
    create table reading (
      id bigserial primary key,
      gate_id bigint not null references gate,
      starts_at timestamptz not null,
      ends_at timestamptz not null check (ends_at > starts_at),
      flow bigint not null check (flow >= 0),
      turned_away_flow bigint not null check (turned_away_flow >= 0),
      measured bigint not null
        check (measured = flow * extract(epoch from ends_at - starts_at)),
      unordered bigint not null default 0 check (unordered >= 0),
      recorded_by bigint not null references account,
      voided_by bigint references account,
      constraint measured_once exclude using gist (
        int8range(gate_id, gate_id, '[]') with &&, tstzrange(starts_at, ends_at) with &&)
        where (voided_by is null));
    create index on reading (gate_id, ends_at);
    create table credit (
      reading_id bigint not null references reading,
      order_id bigint not null references water_order,
      delivered bigint not null check (delivered >= 0),
      turned_away bigint not null check (turned_away >= 0),
      primary key (reading_id, order_id));
    create index on credit (order_id);
    alter table water_order
      add delivered bigint not null default 0,
      add turned_away bigint not null default 0,
      add constraint within_order check (delivered + turned_away <= ordered)
    """,
)

pub const settle_orders = db.step(
  "settle_orders",
  """
    alter table water_order add review_at timestamptz;
    create index on water_order (review_at, id) where review_at is not null
    """,
)

pub const create_makeups = db.step(
  "create_makeups",
  """
    create table makeup (
      id bigserial primary key,
      order_id bigint not null references water_order,
      gate_id bigint not null references gate,
      flow bigint not null check (flow > 0),
      starts_at timestamptz not null,
      ends_at timestamptz not null check (ends_at > starts_at),
      litres bigint not null
        generated always as (flow * extract(epoch from ends_at - starts_at)) stored,
      status text not null default 'offered');
    create unique index one_open_makeup on makeup (order_id)
      where status in ('offered', 'accepted');
    create index on makeup (order_id, id);
    create index on makeup (gate_id, ends_at);
    create index on makeup (ends_at)
    """,
)

// `create_payoffs` replaces this index.
pub const index_owed_orders = db.step(
  "index_owed_orders",
  """
    create index on water_order (gate_id)
      where status = 'settled' and delivered + turned_away < ordered
    """,
)

// `add_bill_payoffs` replaces the check on `total`.
pub const create_bills = db.step(
  "create_bills",
  """
    create table closed_month (
      month text primary key,
      ends_at timestamptz not null unique,
      ordered_price numeric(8, 2) not null,
      unordered_price numeric(8, 2) not null,
      closed_by bigint not null references account);
    create table bill (
      id bigserial primary key,
      month text not null references closed_month,
      farmer_id bigint not null references account,
      delivered bigint not null,
      delivered_charge numeric(19, 2) not null,
      unordered bigint not null,
      unordered_charge numeric(19, 2) not null,
      total numeric(19, 2) not null check (total = delivered_charge + unordered_charge),
      constraint billed_once unique (month, farmer_id));
    create index on bill (farmer_id, id);
    create index on reading (ends_at)
    """,
)

pub const check_month_end = db.step(
  "check_month_end",
  """
    alter table closed_month add constraint ends_with_its_month check (
      month ~ '^[0-9][0-9][0-9][0-9]-(0[1-9]|1[0-2])$'
      and ends_at at time zone 'UTC' = timestamp '2000-01-01'
        + make_interval(years => left(month, 4)::int - 2000, months => right(month, 2)::int))
    """,
)

pub const add_canal_terms = db.step(
  "add_canal_terms",
  """
    alter table canal
      add shortest_makeup bigint check (shortest_makeup between 0 and 1440),
      add payoff_price numeric(8, 2) check (payoff_price between 0 and 100000),
      add constraint terms_are_whole check ((shortest_makeup is null) = (payoff_price is null))
    """,
)

pub const create_payoffs = db.step(
  "create_payoffs",
  """
    create table payoff (
      id bigserial primary key,
      order_id bigint not null references water_order,
      gate_id bigint not null references gate,
      price numeric(8, 2) not null,
      agreed bigint not null check (agreed > 0),
      litres bigint not null,
      amount numeric(19, 2) not null,
      credited numeric(19, 2) not null default 0,
      constraint within_agreed check (litres between 0 and agreed),
      constraint amount_matches_price check (amount = round(litres * price * 0.000001, 2)));
    create index on payoff (order_id, id);
    create index on payoff (gate_id, id);
    alter table water_order
      add paid_off bigint not null default 0,
      add constraint paid_within_order
        check (paid_off between 0 and ordered - delivered - turned_away);
    drop index water_order_gate_id_idx;
    create index on water_order (gate_id)
      where status = 'settled' and delivered + turned_away + paid_off < ordered
    """,
)

pub const add_bill_payoffs = db.step(
  "add_bill_payoffs",
  """
    alter table bill
      add payoffs numeric(19, 2) not null default 0,
      drop constraint bill_check,
      add constraint bill_check check (total = delivered_charge + unordered_charge - payoffs)
    """,
)

pub const sweep_canals = db.step(
  "sweep_canals",
  """
    alter table canal add sweep_at timestamptz, add swept_to bigint not null default 0;
    create index on canal (sweep_at, id) where sweep_at is not null
    """,
)

// These are the choices in an order's last request for a makeup, or null if it left them out.
pub const add_makeup_choices = db.step(
  "add_makeup_choices",
  """
    alter table water_order
      add asked_flow bigint,
      add asked_not_before timestamptz,
      add constraint asked_within_order check (asked_flow between 1 and flow)
    """,
)

pub const index_order_times = db.step(
  "index_order_times",
  """
    create index concurrently if not exists order_times on water_order
      using gist (tstzrange(starts_at, ends_at))
    """,
)

pub const index_makeup_times = db.step(
  "index_makeup_times",
  """
    create index concurrently if not exists makeup_times on makeup
      using gist (tstzrange(starts_at, ends_at))
    """,
)
