// NOTES.md's rules, as queries that find whatever breaks them. They share no SQL with the server.
import server/test_db
import ./district { numbers }

pub fn expect_rules_hold() {
  // A load only rises when a run starts, so it's enough to look at those times, and at now.
  expect test_db.rows("""
    with run as (
      select run.*, unnest(section.above || section.id) as section_id
      from (select gate_id, starts_at, ends_at, flow, false as is_makeup from water_order
          where status <> 'cancelled'
        union all select gate_id, starts_at, ends_at, flow, true from makeup
          where status in ('offered', 'accepted')) run
        join gate on gate.id = gate_id join section on section.id = gate.section_id),
    instant as (select distinct greatest(starts_at, now()) as t from run)
    select t, section.id
    from instant join run on starts_at <= t and t < ends_at join section on section.id = section_id
    group by t, section.id
    having (bool_or(is_makeup) and sum(flow) > capacity or count(*) > count(distinct gate_id))
    """)
    == []

  // No makeup that's yet to run is for more than the district owes.
  expect test_db.rows("""
    select makeup.id from makeup join water_order on water_order.id = order_id
    where makeup.status in ('offered', 'accepted') and makeup.starts_at > now()
      and (water_order.status <> 'settled'
        or litres - makeup.flow >= ordered - delivered - turned_away - paid_off)
    """)
    == []

  // No order is forgotten: it's waiting for a time that's still to come, or for its farmer to ask.
  expect test_db.rows("""
    select id from water_order
    where (status = 'booked' or status = 'settled' and delivered + turned_away + paid_off < ordered)
      and not coalesce(review_at > now() - interval '5 seconds', false)
      and coalesce((select status from makeup where order_id = water_order.id order by id desc limit 1), '')
        not in ('declined', 'lapsed')
    """)
    == []

  // Only an accepted makeup keeps a small debt from being paid off.
  expect test_db.rows("""
    select water_order.id
    from water_order join gate on gate.id = gate_id join section on section.id = section_id
      join canal on canal.id = canal_id
    where status = 'settled'
      and ordered - delivered - turned_away - paid_off between 1 and flow * 60 * shortest_makeup - 1
      and not exists (select from makeup where order_id = water_order.id and status = 'accepted')
    """)
    == []
}

// The payoffs after this one were made unasked, under the terms as they are. Returns the last.
pub fn expect_small_payoffs_after(id: Int) -> Int {
  made = numbers(test_db.rows("""
    select payoff.id, (price = payoff_price and agreed < flow * 60 * shortest_makeup)::int
    from payoff join water_order on water_order.id = order_id join gate on gate.id = payoff.gate_id
      join section on section.id = section_id join canal on canal.id = canal_id
    where payoff.id > {id} order by payoff.id
    """))
  expect made.all(n => n[1] == 1)
  made.last().map(n => n[0]) else id
}

pub fn what_no_move_changes() -> List<List<List<Text?>>> {
  [
    test_db.rows("select * from reading order by id"),
    test_db.rows("select * from credit order by reading_id, order_id"),
    test_db.rows("select * from bill order by id"),
    test_db.rows("select id, name, farmer_id from gate order by id"),
    test_db.rows("""
      select id, gate_id, flow, starts_at, ends_at, status, ordered, delivered, turned_away
      from water_order order by id
      """),
  ]
}
