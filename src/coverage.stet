// How much of a run the readings at its gate cover.
import sql { Row }
import ./access { Readings }
import ./rules/water { Litres, PositiveFlow }

// An order's own hours, or those of one of its makeups.
pub data RunRow is Row {
  order_id: Int,
  gate_id: Int,
  flow: PositiveFlow,
  litres: Litres,
  starts_at: Moment,
  ends_at: Moment,
}

pub data ReadRun is Row { run: RunRow, seconds_read: Size }

// A gate's readings never overlap unless they're voided, so no second counts twice.
pub fn of(runs: sql.Rows<RunRow>, readings: sql.Rows<Readings>) -> sql.Rows<ReadRun> {
  """
    select run.*, (
      select coalesce(sum(extract(epoch from
        least(reading.ends_at, run.ends_at) - greatest(reading.starts_at, run.starts_at))), 0)::bigint
      from {readings}
      where reading.gate_id = run.gate_id and reading.voided_by is null
        and reading.ends_at > run.starts_at and reading.starts_at < run.ends_at) as seconds_read
    from {runs} run
    """
}
