import keys
import sql
import server/db { Db }
import server/scenarios
import server/test_db
import ./district { add_district, go_to_hour, manager }
import ./main { with_server }

with scenarios
with Keys, keys.KeyChecks = district.server_keys()

// No route sends these, but a later one or a person with a SQL prompt might.
test "the database refuses to lose water, count it twice or change a bill" {
  with_server(() => {
    world = add_district()
    _ = world.short_order()
    go_to_hour(31 * 24)
    _ = manager().post("/months/2027-03/close", `{"ordered_price":1,"unordered_price":1}`)
    _ = world.read(world.ann, 10, 730, 731)

    with db.Pool = db.new_pool(), Db = test_db.of_scene() {
      expect refusal("update reading set unordered = 0 where id = 3").contains("reading_adds_up")
      expect refusal("update credit set turned_away = 1").contains("order_adds_up")
      expect refusal("update water_order set turned_away = ordered").contains("within_order")
      expect refusal(copy_of_reading(3, "0 hours")).contains("measured_once")
      expect refusal(copy_of_reading(3, "100 hours")).contains("no_reading_in_closed_month")
      expect refusal("update reading set voided_by = 1 where id = 2")
        .contains("billed_reading_is_final")
      expect refusal("update bill set delivered = 0").contains("bill_is_final")
      expect refusal("delete from bill").contains("bill_is_kept")
    }
  })
}

fn refusal(statement: Sql) -> Text {
  _ = db.transaction(tx => tx.execute(db.unchecked(statement))) catch e {
    return e.operator_message()
  }

  "it was saved"
}

fn copy_of_reading(id: Int, earlier_by: Str) -> Sql {
  """
    insert into reading (gate_id, starts_at, ends_at, flow, turned_away_flow, measured, unordered, recorded_by)
    select gate_id, starts_at - {earlier_by}::interval, ends_at - {earlier_by}::interval, flow, 0, measured, unordered, 1
    from reading where id = {id}
    """
}
